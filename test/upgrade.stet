// Starts the built server on old-data/, which was saved before tokens expired or responses had a
// limit. It has Ann's questionnaire, whose form is `sensitive` in src/samples.tests, and two
// responses. One is finished, and the other has only answered `name`.
import exec
import io
import json
import settings
import web

const old_data = embed "old-data/"
const study = "066468b1872f380f91068dd960504e7a"
const finished = "37431a98-81a1-4eb3-8b39-1a755439ea02"
const unfinished = "e54de615-9ea1-4f2c-98d0-193702d93499"

fn start_on_old_data() -> exec.Child {
  io.make_folders("data")
  for (name, contents) in old_data { io.save("data/{name}", contents) }

  program = settings.program("PROGRAM") else panic("PROGRAM isn't set")
  options = exec.Start { output: :pipe, error: :inherit, overrides: exec.any_environment() }
  :started(server) = exec.start(program, options) else panic("the server didn't start")
  if Exec.stream(server, :output)?.next() is none { panic("the server didn't start") }
  server
}

// Panics unless the reply has this status.
fn call(api: web.Client, status: Int, method: Str, path: Url, body: Str? = none) -> json.Tree {
  var request = web.Request { method }
  if body is some(text) { request.body = :json(text) }
  :response(reply) = api.send(path, request) else panic("there was no reply")
  if reply.status != status { panic("expected {status}, and got {reply.status}") }
  json.decode<json.Tree>(reply.body)
}

fn main() {
  url = settings.url("URL") else panic("URL isn't set")
  server = start_on_old_data()
  guest = web.Client { site: web.site(url) }
  _ = call(guest, 410, "GET", "/responses/{finished}")
  _ = call(guest, 410, "PUT", "/responses/{finished}/answers/more", `{"choice":"no"}`)

  _ = call(guest, 200, "PUT", "/responses/{unfinished}/answers/drugs", `{"choice":"no"}`)
  _ = call(guest, 200, "PUT", "/responses/{unfinished}/answers/more", `{"choice":"no"}`)
  ending = call(guest, 200, "GET", "/responses/{unfinished}")
  if ending.at("text").text() != "Thank you, Sam." { panic("wrong ending") }

  login = call(guest, 200, "POST", "/login", `{"name":"ann","password":"a long password"}`)
  ann = web.Client {
    site: web.site(url),
    auth: web.bearer_from_secret(login.at("token").text(), url),
  }

  listed = call(ann, 200, "GET", "/questionnaires/{study}/editions/1/responses")
  if listed.at("responses").items().count() != 2 { panic("a response isn't listed") }

  limit = call(ann, 200, "GET", "/questionnaires/{study}/limit")
  if limit.at("responses").int() != 100_000 { panic("wrong limit") }
  _ = call(ann, 200, "PUT", "/questionnaires/{study}/limit", `{"responses":2}`)
  refusal = call(guest, 409, "POST", "/questionnaires/{study}/responses")
  if refusal.at("error").text() != "full" { panic("wrong refusal") }

  if exec.stop(server, :term, 10s) is not :exited(0) { panic("the server didn't stop cleanly") }
}

// Starts the built server on data that earlier builds saved.
import exec
import io
import json
import settings
import web

// This was saved before tokens expired or responses had a limit. It has Ann's questionnaire, whose
// form is `sensitive` in src/samples.tests, and two responses. One is finished, and the other has
// only answered `name`.
const old_data = embed "old-data/"
const study = "066468b1872f380f91068dd960504e7a"
const finished = "37431a98-81a1-4eb3-8b39-1a755439ea02"
const unfinished = "e54de615-9ea1-4f2c-98d0-193702d93499"

fn start() -> exec.Child {
  program = settings.program("PROGRAM") else panic("PROGRAM isn't set")
  options = exec.Start { output: :pipe, error: :inherit, overrides: exec.any_environment() }
  :started(server) = exec.start(program, options) else panic("the server didn't start")
  if Exec.stream(server, :output)?.next() is none { panic("the server didn't start") }
  server
}

// Panics unless the reply has this status.
fn call(api: web.Client, status: Int, method: Str, path: Url, body: Str? = none) -> json.Tree {
  var request = web.Request { method }
  if body is some(text) { request.body = :json(text) }
  :response(reply) = api.send(path, request) else panic("there was no reply")
  if reply.status != status { panic("expected {status}, and got {reply.status}") }
  json.decode<json.Tree>(reply.body)
}

fn log_in(url: Url, name: Str) -> web.Client {
  guest = web.Client { site: web.site(url) }
  body = json.object().put("name", name).put("password", "a long password").finish()
  login = call(guest, 200, "POST", "/login", body)
  web.Client { site: web.site(url), auth: web.bearer_from_secret(login.at("token").text(), url) }
}

fn check_data_from_before_expiry(url: Url) {
  io.make_folders("data")
  for (name, contents) in old_data { io.save("data/{name}", contents) }

  server = start()
  guest = web.Client { site: web.site(url) }
  _ = call(guest, 410, "GET", "/responses/{finished}")
  _ = call(guest, 410, "PUT", "/responses/{finished}/answers/more", `{"choice":"no"}`)

  _ = call(guest, 200, "PUT", "/responses/{unfinished}/answers/drugs", `{"choice":"no"}`)
  _ = call(guest, 200, "PUT", "/responses/{unfinished}/answers/more", `{"choice":"no"}`)
  ending = call(guest, 200, "GET", "/responses/{unfinished}")
  if ending.at("text").text() != "Thank you, Sam." { panic("wrong ending") }

  ann = log_in(url, "ann")
  listed = call(ann, 200, "GET", "/questionnaires/{study}/editions/1/responses")
  if listed.at("responses").items().count() != 2 { panic("a response isn't listed") }

  limit = call(ann, 200, "GET", "/questionnaires/{study}/limit")
  if limit.at("responses").int() != 100_000 { panic("wrong limit") }
  _ = call(ann, 200, "PUT", "/questionnaires/{study}/limit", `{"responses":2}`)
  refusal = call(guest, 409, "POST", "/questionnaires/{study}/responses")
  if refusal.at("error").text() != "full" { panic("wrong refusal") }

  if exec.stop(server, :term, 10s) is not :exited(0) { panic("the server didn't stop cleanly") }
}

// This was saved before questions could be optional. Ann's questionnaire has two editions, with a
// split and a quote, and three finished responses. One more is at `fare`, in the first edition.
const before_declines = embed "before-declines/data/"
const commutes = "06647380df89b063db56604cc381d6b0"
const at_fare = "0ac9c8f9-73e0-4fc3-8708-ea0a4016576e"

// What the build that saved it replied.
const old_draft: [u8] = embed "before-declines/replies/draft.json"
const old_edition: [u8] = embed "before-declines/replies/edition.json"
const old_map: [u8] = embed "before-declines/replies/map.json"
const old_trend: [u8] = embed "before-declines/replies/trend.json"
const old_export: [u8] = embed "before-declines/replies/export.csv"

fn check_reply(api: web.Client, path: Url, expected: [u8]) {
  if api.get(path).text().bytes != expected { panic("a reply has changed") }
}

fn check_data_from_before_declines(url: Url) {
  io.make_folders("data")
  for (name, contents) in before_declines { io.save("data/{name}", contents) }

  server = start()
  (guest, ann) = (web.Client { site: web.site(url) }, log_in(url, "ann"))
  check_reply(ann, "/questionnaires/{commutes}/draft", old_draft)
  check_reply(ann, "/questionnaires/{commutes}/editions/2", old_edition)
  check_reply(ann, "/questionnaires/{commutes}/comparison?from=1&to=2", old_map)
  check_reply(ann, "/questionnaires/{commutes}/trend?first=1&last=2", old_trend)
  check_reply(ann, "/questionnaires/{commutes}/export?first=1&last=2", old_export)

  if call(guest, 200, "GET", "/responses/{at_fare}").at("optional").bool() {
    panic("it's optional")
  }

  refusal = call(guest, 400, "PUT", "/responses/{at_fare}/answers/fare", `{"decline":true}`)
  if refusal.at("error").text() != "not_offered" { panic("wrong refusal") }
  _ = call(guest, 200, "PUT", "/responses/{at_fare}/answers/fare", `{"choice":"low"}`)
  ending = call(guest, 200, "PUT", "/responses/{at_fare}/answers/note", `{"text":"z"}`)
  if not ending.at("finished").bool() { panic("they haven't finished") }

  if exec.stop(server, :term, 10s) is not :exited(0) { panic("the server didn't stop cleanly") }
}

// This was saved before an edition had a publisher, or an unfinished response a time. The leads are
// bob@example.org and Ann, and one respondent has answered `income` with `high`.
const before_publishers = embed "before-publishers/"
const earnings = "066477e948ef886061d77811328418bd"
const at_tax = "5053b8f7-8169-410a-acde-9e8e4a0ce2ff"

fn check_data_from_before_publishers(url: Url) {
  io.make_folders("data")
  for (name, contents) in before_publishers { io.save("data/{name}", contents) }

  server = start()
  (ann, bob) = (log_in(url, "ann"), log_in(url, "bob@example.org"))
  _ = call(bob, 200, "GET", "/questionnaires/{earnings}/team")
  _ = ann.request("/questionnaires/{earnings}/team/bob@example.org", web.Request {
    method: "DELETE",
  })

  _ = call(bob, 404, "GET", "/questionnaires/{earnings}/team")

  guest = web.Client { site: web.site(url) }
  refusal = call(guest, 409, "PUT", "/responses/{at_tax}/answers/income", `{"choice":"high"}`)
  if refusal.at("error").text() != "wrong_question" { panic("wrong refusal") }
  _ = call(guest, 200, "PUT", "/responses/{at_tax}/answers/tax", `{"choice":"yes"}`)
  ending = call(guest, 200, "PUT", "/responses/{at_tax}/answers/note", `{"text":"a"}`)
  if not ending.at("finished").bool() { panic("they haven't finished") }

  if exec.stop(server, :term, 10s) is not :exited(0) { panic("the server didn't stop cleanly") }
}

fn main() {
  url = settings.url("URL") else panic("URL isn't set")
  check_data_from_before_expiry(url)
  io.rename("data", "used")
  check_data_from_before_declines(url)
  io.rename("data", "used-too")
  check_data_from_before_publishers(url)
}

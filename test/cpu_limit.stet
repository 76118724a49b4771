// A read that ends just inside the 250 ms CPU limit goes over it while its reply is handed on, and
// must still be answered. This asks the built server for many trends of about that length. It
// starts in an empty folder, with the program in PROGRAM and its address in URL.
import exec
import json
import settings
import web

const edition_count = 200
const question_count = 500

fn call(api: web.Client, method: Str, path: Url, body: Str) -> json.Tree {
  api.request(path, web.Request { method, body: :json(body) }).parse_json<json.Tree>()
}

fn step(edition: Int, number: Int) -> Text {
  if number < question_count { "{edition}-{number}".pad_start(40, 'x') } else { "end" }
}

// No question is in two editions, so each one makes the trend longer.
fn publish(api: web.Client, id: Str, edition: Int) {
  questions = List.filled_by(question_count, at => {
    "\"{step(edition, at)}\":\{\"text\":\"t\",\"next\":\"{step(edition, at + 1)}\"}"
  })

  steps = "\"questions\":\{{questions.join(",")}},\"endings\":\{\"end\":\"Bye\"}"
  draft = "\{\"revision\":{2 * edition - 2},\"form\":\{\"start\":\"{step(edition, 0)}\",{steps}}}"
  _ = call(api, "PUT", "/questionnaires/{id}/draft", draft)
  _ = call(api, "POST", "/questionnaires/{id}/editions", "\{\"revision\":{2 * edition - 1}}")
}

// The span is steered toward the limit, since machines differ in speed.
fn check_trends_near_the_limit(api: web.Client, id: Str) {
  var last = edition_count
  for _ in 0..60 {
    began = Clock.monotonic()
    _ = api.get("/questionnaires/{id}/trend?first=1&last={last}")
    is_short = Clock.monotonic() - began < 265ms
    last = if is_short { min(last + 8, edition_count) } else { max(last - 8, 1) }
  }
}

fn main() {
  program = settings.program("PROGRAM") else panic("PROGRAM isn't set")
  options = exec.Start { output: :pipe, error: :inherit, overrides: exec.any_environment() }
  :started(server) = exec.start(program, options) else panic("the server didn't start")
  if Exec.stream(server, :output)?.next() is none { panic("the server didn't start") }

  url = settings.url("URL") else panic("URL isn't set")
  var api = web.Client { site: web.site(url) }
  joined = call(api, "POST", "/join", `{"name":"ann","password":"a long password"}`)
  api.auth = web.bearer_from_secret(joined.at("token").text(), url)
  id = call(api, "POST", "/questionnaires", `{"title":"Wide"}`).at("id").text()
  for edition in 1..=edition_count { publish(api, id, edition) }

  check_trends_near_the_limit(api, id)
  if exec.stop(server, :term, 10s) is not :exited(0) { panic("the server didn't stop cleanly") }
}

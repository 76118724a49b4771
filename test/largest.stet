// Takes the largest questionnaire through the built server: 500 questions, with as many jumps as
// fit in a request. It starts in an empty folder, with the program in PROGRAM and its address in
// URL.
import exec
import json
import settings
import web

const question_count = 500
const jumps_each = 29

fn step(number: Int) -> Text {
  if number < question_count { "{number}" } else { "end" }
}

// The last choice goes on to the next question, and each other one jumps a different distance.
fn question(number: Int) -> Text {
  jump_count = min(jumps_each, question_count - 1 - number)
  choices = List.filled_by(jump_count + 1, i => "\{\"id\":\"{i}\",\"label\":\"x\"}").join(",")
  jumps = List.filled_by(jump_count, i => {
    "\{\"question\":\"{number}\",\"choices\":[\"{i}\"],\"to\":\"{step(number + 2 + i)}\"}"
  })

  listed = if jumps.is_empty() { "" } else { "\"jumps\":[{jumps.join(",")}]," }
  "\"{number}\":\{\"text\":\"t\",\"choices\":[{choices}],{listed}\"next\":\"{step(number + 1)}\"}"
}

// It has as many jumps, but they all go to the next question, so any earlier one can be quoted.
fn unskippable_question(number: Int, text: Str) -> Text {
  choices = List.filled_by(jumps_each + 1, i => "\{\"id\":\"{i}\",\"label\":\"x\"}").join(",")
  next = step(number + 1)
  jumps = List.filled_by(jumps_each - 1, i => {
    "\{\"question\":\"{number}\",\"choices\":[\"{i}\"],\"to\":\"{next}\"}"
  })

  fields = "\"choices\":[{choices}],\"jumps\":[{jumps.join(",")}],\"next\":\"{next}\""
  "\"{number}\":\{\"text\":\"{text}\",{fields}}"
}

fn form(ending: Str, question_at: fn(Int) -> Text) -> Text {
  questions = List.filled_by(question_count, number => question_at(number)).join(",")
  "\{\"start\":\"0\",\"questions\":\{{questions}},\"endings\":\{\"end\":\"{ending}\"}}"
}

// Starts the server, and waits until it says that it's ready.
fn start() -> exec.Child {
  program = settings.program("PROGRAM") else panic("PROGRAM isn't set")
  options = exec.Start { output: :pipe, error: :inherit, overrides: exec.any_environment() }
  :started(server) = exec.start(program, options) else panic("the server didn't start")
  if Exec.stream(server, :output)?.next() is none { panic("the server didn't start") }
  server
}

fn call(api: web.Client, method: Str, path: Url, body: Str) -> json.Tree {
  api.request(path, web.Request { method, body: :json(body) }).parse_json<json.Tree>()
}

fn publish_ten_times(api: web.Client, draft: Str) {
  id = call(api, "POST", "/questionnaires", `{"title":"Often"}`).at("id").text()
  _ = call(api, "PUT", "/questionnaires/{id}/draft", "\{\"revision\":0,\"form\":{draft}}")
  for revision in 1..=10 {
    _ = call(api, "POST", "/questionnaires/{id}/editions", "\{\"revision\":{revision}}")
  }
}

// The best of three, since the machine may be busy.
fn time_to_restart(edit server: exec.Child) -> Duration {
  var best = 1h
  for _ in 0..3 {
    _ = exec.stop(server, :term, 10s)
    began = Clock.monotonic()
    server = start()
    best = min(best, Clock.monotonic() - began)
  }

  best
}

// An edition's quotes are checked as it's saved, while other writers wait, and again at each start.
fn check_that_quotes_are_cheap(api: web.Client, edit server: exec.Child) {
  publish_ten_times(api, form("Bye", number => unskippable_question(number, "t")))
  plain = time_to_restart(edit server)

  publish_ten_times(api, form("Bye", number => {
    unskippable_question(number, if number == 0 { "t" } else { "\{\{{number - 1}}}" })
  }))

  // There's now about twice as much to load.
  quoting = time_to_restart(edit server)
  if quoting > plain * 4 {
    panic("a start took {quoting} with quotes, and {plain} without")
  }
}

// The first question has 300 choices with this label and `was`, and all of the others quote it.
fn much_quoted(label: Str, was: Str) -> Text {
  choices = List.filled_by(300, i => "\{\"id\":\"{i}\",\"label\":\"{label}\",\"was\":[{was}]}")
  form("Bye", number => {
    fields = if number == 0 { "\"t\",\"choices\":[{choices.join(",")}]" } else { "\"\{\{0}}\"" }
    "\"{number}\":\{\"text\":{fields},\"next\":\"{step(number + 1)}\"}"
  })
}

// Every choice comes from every old one, which makes 90,000 labels to compare.
fn check_the_most_origins(api: web.Client) {
  id = call(api, "POST", "/questionnaires", `{"title":"Origins"}`).at("id").text()
  all = List.filled_by(300, i => "\"{i}\"").join(",")
  for i, draft in [much_quoted("x", ""), much_quoted("x", all)] {
    _ = call(api, "PUT", "/questionnaires/{id}/draft", "\{\"revision\":{2 * i},\"form\":{draft}}")
    _ = call(api, "POST", "/questionnaires/{id}/editions", "\{\"revision\":{2 * i + 1}}")
  }

  relabeled = much_quoted("y", all)
  _ = call(api, "PUT", "/questionnaires/{id}/draft", "\{\"revision\":4,\"form\":{relabeled}}")
  draft = api.get_json<json.Tree>("/questionnaires/{id}/draft")
  if draft.at("problems").items().count() != question_count - 1 { panic("wrong problems") }
}

// Each question is optional, and quotes the one before. That's safe if those who decline go to the
// ending, since every jump tests its own question.
fn optional_form(after_decline: fn(Int) -> Text) -> Text {
  form("Bye", number => {
    unskippable_question(number, if number == 0 { "t" } else { "\{\{{number - 1}}}" }).replace(
      "\"next\":\"{step(number + 1)}\"",
      "\"next\":\"{after_decline(number)}\",\"optional\":true",
    )
  })
}

fn check_declines(api: web.Client) {
  id = call(api, "POST", "/questionnaires", `{"title":"Optional"}`).at("id").text()
  unsafe = optional_form(number => step(number + 1))
  _ = call(api, "PUT", "/questionnaires/{id}/draft", "\{\"revision\":0,\"form\":{unsafe}}")
  draft = api.get_json<json.Tree>("/questionnaires/{id}/draft")
  if draft.at("problems").items().count() != question_count - 1 { panic("wrong problems") }
  if draft.at("form").json() != unsafe { panic("the draft didn't come back as it was sent") }

  safe = optional_form(_ => "end")
  _ = call(api, "PUT", "/questionnaires/{id}/draft", "\{\"revision\":1,\"form\":{safe}}")
  _ = call(api, "POST", "/questionnaires/{id}/editions", `{"revision":2}`)
  token = call(api, "POST", "/questionnaires/{id}/responses", "\{}").at("token").text()
  for number in 0..question_count {
    answer = if number < question_count - 1 { `{"choice":"0"}` } else { `{"decline":true}` }
    _ = call(api, "PUT", "/responses/{token}/answers/{number}", answer)
  }

  export = api.get("/questionnaires/{id}/export?first=1&last=1")
  if not export.text().ends_with(",0,0,\r\n") { panic("wrong cells") }
}

// Pooling makes a map for each edition, and all of those have to fit in one request's time.
fn check_pooling(api: web.Client, id: Str) {
  for revision in 4..22 {
    _ = call(api, "POST", "/questionnaires/{id}/editions", "\{\"revision\":{revision}}")
  }

  trend = api.get_json<json.Tree>("/questionnaires/{id}/trend?first=1&last=20")
  series = trend.at("questions").item(question_count - 1).at("series").item(0)
  if series.at("to").int() != 20 { panic("the series was cut short") }
  if series.at("groups").item(0).at("total").int() != 1 { panic("the response wasn't pooled") }

  export = api.get("/questionnaires/{id}/export?first=1&last=20")
  [_, row] = export.text().lines() else panic("wrong rows")
  if not row.ends_with(",3,2,1,0") { panic("wrong cells") }
}

fn main() {
  url = settings.url("URL") else panic("URL isn't set")
  var api = web.Client { site: web.site(url) }, server = start()
  joined = call(api, "POST", "/join", `{"name":"ann","password":"a long password"}`)
  api.auth = web.bearer_from_secret(joined.at("token").text(), url)
  id = call(api, "POST", "/questionnaires", `{"title":"Largest"}`).at("id").text()

  // Every question but the first can be skipped on the way to the ending.
  quoting = form(List.filled_by(question_count, number => "\{\{{number}}}").join(""), question)
  _ = call(api, "PUT", "/questionnaires/{id}/draft", "\{\"revision\":0,\"form\":{quoting}}")
  draft = api.get_json<json.Tree>("/questionnaires/{id}/draft")
  if draft.at("problems").items().count() != question_count - 1 { panic("wrong problems") }
  if draft.at("form").json() != quoting { panic("the draft didn't come back as it was sent") }

  _ = call(
    api,
    "PUT",
    "/questionnaires/{id}/draft",
    "\{\"revision\":1,\"form\":{form("Bye", question)}}",
  )
  for revision in [2, 3] {
    _ = call(api, "POST", "/questionnaires/{id}/editions", "\{\"revision\":{revision}}")
  }

  // The longest route, with the server killed halfway along it.
  token = call(api, "POST", "/questionnaires/{id}/responses", "\{}").at("token").text()
  for number in 0..question_count {
    if number == question_count / 2 {
      _ = exec.stop(server, :kill, 0s)
      server = start()
    }

    choice = min(jumps_each, question_count - 1 - number)
    _ = call(api, "PUT", "/responses/{token}/answers/{number}", "\{\"choice\":\"{choice}\"}")
  }

  map = api.get_json<json.Tree>("/questionnaires/{id}/comparison?from=1&to=2")
  last = map.at("questions").item(question_count - 1)
  if last.at("groups").item(0).at("total").int() != 1 { panic("the response wasn't counted") }

  check_that_quotes_are_cheap(api, edit server)
  check_the_most_origins(api)
  check_pooling(api, id)
  check_declines(api)
  if exec.stop(server, :term, 10s) is not :exited(0) { panic("the server didn't stop cleanly") }
}

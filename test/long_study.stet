// Pools the longest studies through the built server. It starts in an empty folder, with the
// program in PROGRAM and its address in URL.
import exec
import json
import settings
import web

const edition_count = 200
const question_count = 500

// Each has an account of its own, and so a quota of its own.
data Study { api: web.Client, id: Text }

fn Study.new(name: Str) -> Study {
  url = settings.url("URL") else panic("URL isn't set")
  var api = web.Client { site: web.site(url) }
  joined = call(api, "POST", "/join", "\{\"name\":\"{name}\",\"password\":\"a long password\"}")
  api.auth = web.bearer_from_secret(joined.at("token").text(), url)
  id = call(api, "POST", "/questionnaires", `{"title":"Long"}`).at("id").text()
  Study { api, id }
}

fn call(api: web.Client, method: Str, path: Url, body: Str) -> json.Tree {
  api.request(path, web.Request { method, body: :json(body) }).parse_json<json.Tree>()
}

fn Study.publish(self, number: Int, start: Str, questions: [Text]) {
  steps = "\"questions\":\{{questions.join(",")}},\"endings\":\{\"end\":\"Bye\"}"
  draft = "\{\"revision\":{2 * number - 2},\"form\":\{\"start\":\"{start}\",{steps}}}"
  _ = call(@api, "PUT", "/questionnaires/{@id}/draft", draft)
  _ = call(@api, "POST", "/questionnaires/{@id}/editions", "\{\"revision\":{2 * number - 1}}")
}

// Gives this answer to every question.
fn Study.respond(self, answer: Str) {
  var prompt = call(@api, "POST", "/questionnaires/{@id}/responses", "\{}")
  token = copy prompt.at("token").text()
  while not prompt.at("finished").bool() {
    prompt = call(@api, "PUT", "/responses/{token}/answers/{prompt.at("step").text()}", answer)
  }
}

fn Study.trend(self, last: Int) -> json.Tree {
  @api.get_json<json.Tree>("/questionnaires/{@id}/trend?first=1&last={last}")
}

// The lines of each page of the export.
fn Study.pages(self, last: Int) -> List<List<Text>> {
  var pages = List<List<Text>>(), from = ""
  loop {
    page = @api.get("/questionnaires/{@id}/export?first=1&last={last}&from={from}")
    pages.push(page.text().lines().map(line => "{line}"))
    from = page.header("next") else return pages
  }
}

fn step(prefix: Str, number: Int) -> Text {
  if number < question_count { "{prefix}{number}" } else { "end" }
}

// "b" jumps ahead by `distance`, if there is one.
fn question(number: Int, distance: Int?) -> Text {
  choices = `[{"id":"a","label":"A"},{"id":"b","label":"B"}]`
  jumps = if distance is some(steps) {
    "\{\"question\":\"{number}\",\"choices\":[\"b\"],\"to\":\"{step("", number + steps)}\"}"
  } else {
    ""
  }

  fields = "\"text\":\"t\",\"choices\":{choices},\"jumps\":[{jumps}]"
  "\"{number}\":\{{fields},\"next\":\"{step("", number + 1)}\"}"
}

// Each edition reroutes question 2, so no two in a row have the same jumps.
fn check_the_most_editions() {
  study = Study.new("ann")
  for number in 1..=edition_count {
    study.publish(number, "0", List.filled_by(question_count, at => {
      question(at, if at == 0 { 2 + number % 2 } else if at % 5 == 0 { 2 } else { none })
    }))

    if number == 1 or number == edition_count { study.respond(`{"choice":"a"}`) }
  }

  questions = study.trend(edition_count).at("questions")
  if questions.item(2).at("series").items().count() != edition_count { panic("wrong series") }
  pooled = questions.item(question_count - 1).at("series").item(0)
  if pooled.at("groups").item(0).at("total").int() != 2 { panic("wrong total") }

  [[names, _, row]] = study.pages(edition_count) else panic("wrong rows")
  if not names.ends_with(",499.1-200") { panic("wrong columns") }
  if row.split(',').list().count(cell => cell == "a") != question_count { panic("wrong cells") }
}

// No question is in two editions, so the names of the 100,000 columns fill the first page.
fn check_the_most_series() {
  study = Study.new("bo")
  for number in 1..=edition_count {
    prefix = "{number}-".pad_start(37, 'x')
    study.publish(
      number,
      step(prefix, 0),
      List.filled_by(question_count, at => {
        "\"{step(prefix, at)}\":\{\"text\":\"t\",\"next\":\"{step(prefix, at + 1)}\"}"
      }),
    )

    if number <= 3 { study.respond(`{"text":"a"}`) }
  }

  series_count = edition_count * question_count
  if study.trend(edition_count).at("questions").items().count() != series_count {
    panic("a question isn't listed")
  }

  [[names, first], [second, third]] = study.pages(edition_count) else panic("wrong pages")
  for number, line in [names, first, second, third] {
    cells = line.split(',').list()
    if cells.size != 3 + series_count { panic("wrong width") }
    if number > 0 and cells[1] != "{number}" { panic("wrong order") }
  }
}

fn check_the_usual_page() {
  study = Study.new("cy")
  study.publish(1, "q", [`"q":{"text":"t","next":"end"}`])
  for _ in 0..1_001 { study.respond(`{"text":"a"}`) }
  if study.pages(1).map(lines => lines.size) != [1_001, 1] { panic("a page isn't 1,000 rows") }
}

fn main() {
  program = settings.program("PROGRAM") else panic("PROGRAM isn't set")
  options = exec.Start { output: :pipe, error: :inherit, overrides: exec.any_environment() }
  :started(server) = exec.start(program, options) else panic("the server didn't start")
  if Exec.stream(server, :output)?.next() is none { panic("the server didn't start") }

  check_the_most_editions()
  check_the_most_series()
  check_the_usual_page()
  if exec.stop(server, :term, 10s) is not :exited(0) { panic("the server didn't stop cleanly") }
}

// Pools the longest studies through the built server.
import ./support/forms { Choice, form, form_of, Jump, Question, question_count, step }
import ./support/server
import ./support/study { most_editions, Study }

// "b" jumps ahead by `distance`, if there is one.
fn question(number: Int, distance: Int?) -> Question {
  choices: List<Choice> = [Choice { id: "a", label: "A" }, Choice { id: "b", label: "B" }]
  var jumps = List<Jump>()
  if distance is some(steps) {
    jumps.push(Jump { question: step(number), choices: ["b"], to: step(number + steps) })
  }

  Question { text: "t", choices, jumps, next: step(number + 1) }
}

// Each edition reroutes question 2, so no two in a row have the same jumps.
fn check_the_most_editions() {
  var long = Study.new("ann")
  for number in 1..=most_editions {
    long.publish(form(at => {
      question(at, if at == 0 { 2 + number % 2 } else if at % 5 == 0 { 2 } else { none })
    }))

    if number == 1 or number == most_editions { long.respond(_ => `{"choice":"a"}`) }
  }

  questions = long.trend_questions()
  if questions[2].at("series").items().count() != most_editions { panic("wrong series") }
  pooled = questions[question_count - 1].at("series").item(0)
  if pooled.at("groups").item(0).at("total").int() != 2 { panic("wrong total") }

  [page] = long.pages() else panic("wrong pages")
  [names, _, row] = page.lines() else panic("wrong rows")
  if not names.ends_with(",499.1-200") { panic("wrong columns") }
  if row.split(',').list().count(cell => cell == "a") != question_count { panic("wrong cells") }
}

// No question is in two editions, so the names of the 100,000 columns fill the first page.
fn check_the_most_series() {
  var wide = Study.new("bo")
  for number in 1..=most_editions {
    wide.publish(forms.all_new(number))
    if number <= 3 { wide.respond(_ => `{"text":"a"}`) }
  }

  series_count = most_editions * question_count
  if wide.trend_questions().size != series_count { panic("a question isn't listed") }

  pages = wide.pages()
  if pages.map(page => page.lines().size) != [2, 2] { panic("wrong pages") }
  for number, line in pages.join("").lines() {
    cells = line.split(',').list()
    if cells.size != 3 + series_count { panic("wrong width") }
    if number > 0 and cells[1] != "{number}" { panic("wrong order") }
  }
}

fn check_the_usual_page() {
  var busy = Study.new("cy")
  busy.publish(form_of([("q", Question { text: "t", next: "end" })]))
  for _ in 0..1_001 { busy.respond(_ => `{"text":"a"}`) }
  if busy.pages().map(page => page.lines().size) != [1_001, 1] { panic("a page isn't 1,000 rows") }
}

fn main() {
  child = server.start()
  check_the_most_editions()
  check_the_most_series()
  check_the_usual_page()
  server.stop(child)
}

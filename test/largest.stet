// Takes the largest questionnaires through the built server: 500 questions, with as many jumps as
// fit in a request.
import exec
import json
import ./support/forms { Choice, Form, form, Jump, Question, question_count, step }
import ./support/server
import ./support/study { Study }

const jumps_each = 29

fn quote_of(number: Int) -> Text { "\{\{{step(number)}}}" }

fn numbered_choices(count: Int) -> List<Choice> {
  List.filled_by(count, i => Choice { id: "{i}", label: "x" })
}

fn jump_count(number: Int) -> Int { min(jumps_each, question_count - 1 - number) }

// The last choice goes on to the next question, and each other one jumps a different distance.
fn branching(number: Int) -> Question {
  jumps = List.filled_by(jump_count(number), i => {
    Jump { question: step(number), choices: ["{i}"], to: step(number + 2 + i) }
  })

  Question { text: "t", choices: numbered_choices(jumps.size + 1), jumps, next: step(number + 1) }
}

// The answer to a branching question that skips nothing.
fn last_choice(number: Int) -> Text { "\{\"choice\":\"{jump_count(number)}\"}" }

// It has as many jumps, but they all go to the next question, so any earlier one can be quoted.
fn unskippable(number: Int) -> Question {
  next = step(number + 1)
  jumps = List.filled_by(jumps_each - 1, i => {
    Jump { question: step(number), choices: ["{i}"], to: next }
  })

  Question { text: "t", choices: numbered_choices(jumps_each + 1), jumps, next }
}

// The same, but it quotes the question before it.
fn quoting(number: Int) -> Question {
  Question { ..unskippable(number), text: if number == 0 { "t" } else { quote_of(number - 1) } }
}

// Saves a draft that has a problem for every question but one, and reads it back.
fn check_problems(edit large: Study, draft: Form) {
  large.save(draft)
  saved = large.draft()
  if saved.at("problems").items().count() != question_count - 1 { panic("wrong problems") }
  if saved.at("form").json() != json.encode(draft) {
    panic("the draft didn't come back as it was sent")
  }
}

// Every question but the first can be skipped on the way to the ending, which quotes them all.
fn check_the_most_skips() {
  var large = Study.new("skips")
  check_problems(
    edit large,
    form(branching, List.filled_by(question_count, number => quote_of(number)).join("")),
  )
}

// The server is killed halfway along it.
fn check_the_longest_route(edit child: exec.Child) {
  var large = Study.new("route")
  large.publish(form(branching), times: 2)
  large.respond(number => {
    if number == question_count / 2 {
      server.kill(child)
      child = server.start()
    }

    last_choice(number)
  })

  last = large.comparison(1, 2).at("questions").item(question_count - 1)
  if last.at("groups").item(0).at("total").int() != 1 { panic("the response wasn't counted") }
}

// The best of three, since the machine may be busy.
fn time_to_restart(edit child: exec.Child) -> Duration {
  var best = 1h
  for _ in 0..3 {
    server.stop(child)
    began = Clock.monotonic()
    child = server.start()
    best = min(best, Clock.monotonic() - began)
  }

  best
}

// An edition's quotes are checked as it's saved, while other writers wait, and again at each start.
fn check_that_quotes_are_cheap(edit child: exec.Child) {
  var plain = Study.new("plain")
  plain.publish(form(unskippable), times: 10)
  without_quotes = time_to_restart(edit child)

  // There's now about twice as much to load.
  var quoted = Study.new("quoted")
  quoted.publish(form(quoting), times: 10)
  with_quotes = time_to_restart(edit child)
  if with_quotes > without_quotes * 4 {
    panic("a start took {with_quotes} with quotes, and {without_quotes} without")
  }
}

// The first question has 300 choices with this label and `was`, and all of the others quote it.
fn much_quoted(label: Str, was: List<Text>) -> Form {
  form(number => {
    next = step(number + 1)
    if number > 0 { return Question { text: quote_of(0), next } }
    Question {
      text: "t",
      choices: List.filled_by(300, i => Choice { id: "{i}", label, was }),
      next,
    }
  })
}

// Every choice comes from every old one, which makes 90,000 labels to compare.
fn check_the_most_origins() {
  var large = Study.new("origins")
  all = List.filled_by(300, i => "{i}")
  large.publish(much_quoted("x", []))
  large.publish(much_quoted("x", all))
  check_problems(edit large, much_quoted("y", all))
}

// Pooling makes a map for each edition, and all of those have to fit in one request's time.
fn check_pooling() {
  var large = Study.new("pooling")
  large.publish(form(branching), times: 2)
  large.respond(last_choice)
  large.publish(form(branching), times: 18)

  series = large.trend_questions()[question_count - 1].at("series").item(0)
  if series.at("to").int() != 20 { panic("the series was cut short") }
  if series.at("groups").item(0).at("total").int() != 1 { panic("the response wasn't pooled") }

  [page] = large.pages() else panic("wrong pages")
  [_, row] = page.lines() else panic("wrong rows")
  if not row.ends_with(",3,2,1,0") { panic("wrong cells") }
}

// Each question is optional, and quotes the one before. That's safe if those who decline go to the
// ending, since every jump tests its own question.
fn check_declines() {
  var large = Study.new("declines")
  check_problems(edit large, form(number => Question { ..quoting(number), optional: true }))

  large.publish(form(number => Question { ..quoting(number), optional: true, next: "end" }))
  large.respond(number => if number < question_count - 1 {
    `{"choice":"0"}`
  } else {
    `{"decline":true}`
  })

  [page] = large.pages() else panic("wrong pages")
  if not page.ends_with(",0,0,\r\n") { panic("wrong cells") }
}

fn main() {
  var child = server.start()

  // This comes first, since anything else that was saved would slow both starts alike.
  check_that_quotes_are_cheap(edit child)
  check_the_most_skips()
  check_the_longest_route(edit child)
  check_the_most_origins()
  check_pooling()
  check_declines()
  server.stop(child)
}

import ./form { Jump }
import ./samples {
  all_routes, earnings, edition_of, form_of, id_of, sensitive, sketched, Sketches, travel,
}

// The problems of the travel questionnaire after one edit, as JSON.
fn after_edit(old_text: Str, new_text: Str) -> List<Text> {
  expect travel.count(old_text) == 1
  of_form(form_of(travel.replace(old_text, new_text))).map(problem => json.encode(problem))
}

expect of_form(form_of(travel)).is_empty()
expect of_form(Form.blank()) == [:no_questions]

test "a jump to nowhere is found, and so is what it leaves unconnected" {
  expect after_edit(`"to": "parking"`, `"to": "parkign"`) == [
    `{"problem":"unknown_target","question":"mode","to":"parkign"}`,
    `{"problem":"unconnected","step":"parking"}`,
  ]

  expect after_edit(`"start": "mode"`, `"start": "intro"`)[0] == `{"problem":"unknown_start"}`
}

test "a loop is found, even of one question" {
  expect after_edit(`"to": "walker"`, `"to": "parking"`)[0]
    == `{"problem":"loop","questions":["parking","happy"]}`

  expect after_edit(`park?", "next": "happy"`, `park?", "next": "parking"`)
    == [`{"problem":"loop","questions":["parking"]}`]
}

test "loops and unconnected steps agree with a list of every route" (sketches: Sketches) {
  form = sketched(sketches)
  (routes, problems) = (all_routes(form), of_form(form))
  repeats = routes.any(route => Set.of(route).size < route.size)
  expect flow.ends_on_every_route(form) == not repeats

  // A step that's on a route may be reported too, if no answers lead to it. reach.tests covers
  // that.
  unconnected = form.steps().filter(step => not routes.any(route => route.has(step)))
  for step in form.steps() {
    is_reported = problems.has(:unconnected(Step { step }))
    if repeats or unconnected.has(step) { expect is_reported == unconnected.has(step) }
  }

  if repeats or unconnected.is_empty() { expect problems.any(it => it is :loop(_)) == repeats }
}

test "a jump that tests an unknown question or choice is found" {
  wrong = each(`"question": "mood", "choices": ["car"]`, `"question": "mode", "choices": ["cra"]`)
  expect after_edit(`"question": "mode", "choices": ["car"]`, wrong)
    == [`{"problem":"unknown_test","question":"mode","jump":0}`]
}

test "a jump that tests a later question is dead, so its target is unconnected" {
  expect after_edit(`"mode", "choices": ["car"]`, `"happy", "choices": ["yes"]`) == [
    `{"problem":"dead_jump","question":"mode","jump":0}`,
    `{"problem":"unconnected","step":"parking"}`,
  ]
}

test "a jump for people who were sent elsewhere is dead" {
  jump = `park?", "jumps": [{"question": "mode", "choices": ["walk"], "to": "end"}],`
  expect after_edit(`park?",`, jump) == [`{"problem":"dead_jump","question":"parking","jump":0}`]
}

test "jumps may cover every choice, as long as that strands nothing" {
  expect after_edit(`["walk"]`, `["car", "transit", "walk"]`)
    == [`{"problem":"unconnected","step":"end"}`]

  rest = `"walker"}, {"question": "happy", "choices": ["yes", "no"], "to": "end"}`
  expect after_edit(`"walker"}`, rest).is_empty()
}

test "a jump that only those who decline can take isn't dead" {
  var form = form_of(earnings)
  form.questions["income"].jumps[0].choices = ["low", "high"]
  form.questions["income"].next = "tax"
  form.questions["note"].jumps = [
    Jump { question: "income", choices: ["low", "high"], to: "end" },
    Jump { question: "tax", choices: ["yes"], to: "end" },
  ]

  expect of_form(form).is_empty()
  form.questions["income"].optional = false
  expect of_form(form) == [:dead_jump(reach.JumpAt { question: "note", jump: 1 })]
}

test "a quote of an answer that can be skipped is found, with a route that skips it" {
  expect after_edit(`{{mode}}`, `{{parking}}`) == [
    `{"problem":"skippable_quote","quoted":"parking","steps":["happy"],"route":["mode","happy"]}`,
  ]

  expect after_edit("Thank you.", `{{parking}}`)[0].contains(`"route":["mode","happy","end"]`)
  expect after_edit("Thank you.", `{{happy}}`).is_empty()
}

test "a question can't quote itself, a later question, an ending or nothing" {
  expect after_edit("Where", each(`{{parking}}`, `{{happy}}`))[0].contains("skippable_quote")
  expect after_edit("Where", each(`{{end}}`, `{{age}}`))[0].contains("unknown_quote")
}

test "a quote of an answer that can be declined is found, although every route passes it" {
  quoting = earnings.replace("Anything else?", `{{income}}`).replace("Thank you.", `{{income}}`)
  expect json.encode(of_form(form_of(quoting)))
    == `[{"problem":"skippable_quote","quoted":"income",`
      + `"steps":["note","end"],"route":["income","note"]}]`

  expect Edition.of(form_of(quoting)) is none
}

test "an optional question can be quoted behind a jump that tests it, there or later" {
  expect of_form(form_of(earnings.replace("Do you pay tax?", `{{income}}`))).is_empty()
  form = travel.replace(`work?"`, `work?", "optional": true`).replace(`{{mode}}`, "something")
  expect of_form(form_of(form.replace("Keep walking!", `{{mode}}`))).is_empty()
  expect of_form(form_of(form.replace("Thank you.", `{{mode}}`))).size == 1
}

// Someone who declines `quoted` takes none of the jumps that test it.
fn is_open_after_declining(form: Form, quoted: Id, route: [Id]) -> Bool {
  for i in 1..route.size {
    question = form.questions[route[i - 1]]
    has_other_jump = question.jumps.any(jump => jump.to == route[i] and jump.question != quoted)
    if question.next != route[i] and not has_other_jump { return false }
  }

  form.questions[quoted].optional
}

test "quotes agree with a list of every route" (sketches: Sketches) {
  form = sketched(sketches)
  routes = all_routes(form)
  for quoted, _ in form.questions {
    skipping = routes.filter(route => {
      form.quotes(route[route.size - 1], quoted)
        and (not route[..route.size - 1].has(quoted)
          or is_open_after_declining(form, quoted, route))
    })

    match quotes.skipping(form, quoted) {
      none => expect skipping.is_empty()
      some(skip) => {
        expect skipping.has(skip.route)
        expect Set.of(skip.steps) == Set.of(skipping.map(route => id_of(route[route.size - 1])))
      }
    }
  }

  has_problem = of_form(form).any(it => it is :unknown_quote(_) | :skippable_quote(_))
  expect quotes.are_safe(form) == not has_problem
}

test "a question is in doubt once, however many of its quotes have changed" {
  earlier = sensitive.replace("May we", `{{name}}, {{drugs}} is {{drugs}}. May we`)
  later = earlier
    .replace(`name?"`, `name?", "comparable": false`)
    .replace(`"Yes"`, `"Often", "was": ["yes"]`)
    .replace(`"No"`, `"Never", "was": ["no"]`)

  expect of_draft(form_of(later), edition_of(form_of(earlier)))
    == [:redefined_quote(QuestionAt { question: "more" })]
}

test "a form with no problems makes an edition" (sketches: Sketches, forward: Bool) {
  form = sketched(sketches, forward)
  if of_form(form).is_empty() { expect Edition.of(form) is not none }
}

import ./samples { all_routes, form_of, sketched, Sketches, travel }

// The problems of the travel questionnaire after one edit, as JSON.
fn after_edit(old_text: Str, new_text: Str) -> List<Text> {
  expect travel.count(old_text) == 1
  of_form(form_of(travel.replace(old_text, new_text))).map(problem => json.encode(problem))
}

expect of_form(form_of(travel)).is_empty()
expect of_form(Form.blank()) == [:no_questions]

test "a jump to nowhere is found, and so is what it leaves unconnected" {
  expect after_edit(`"to": "parking"`, `"to": "parkign"`) == [
    `{"problem":"unknown_target","question":"mode","to":"parkign"}`,
    `{"problem":"unconnected","step":"parking"}`,
  ]

  expect after_edit(`"start": "mode"`, `"start": "intro"`)[0] == `{"problem":"unknown_start"}`
}

test "a loop is found, even of one question" {
  expect after_edit(`"to": "walker"`, `"to": "parking"`)[0]
    == `{"problem":"loop","questions":["parking","happy"]}`

  expect after_edit(`park?", "next": "happy"`, `park?", "next": "parking"`)
    == [`{"problem":"loop","questions":["parking"]}`]
}

test "loops and unconnected steps agree with a list of every route" (sketches: Sketches) {
  form = sketched(sketches)
  (routes, problems) = (all_routes(form), of_form(form))
  repeats = routes.any(route => Set.of(route).size < route.size)
  expect flow.ends_on_every_route(form) == not repeats

  unconnected = form.steps().filter(step => not routes.any(route => route.has(step)))
  for step in form.steps() {
    expect problems.has(:unconnected(Step { step })) == unconnected.has(step)
  }

  if repeats or unconnected.is_empty() { expect problems.any(it => it is :loop(_)) == repeats }
}

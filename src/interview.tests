import ./samples { all_journeys, edition_of, form_of, sketched, Sketches, travel }

fn interview_of(form: Str) -> Interview { Interview.begin(edition_of(form_of(form))) }

test "a driver is asked about parking, and their choice is quoted" {
  var interview = interview_of(travel)
  expect interview.answer(:choice("car")) and interview.text() == "Where do you park?"
  expect interview.answer(:text("In the street"))
  expect interview.text() == "You said: Car. Are you happy with that?"
  expect interview.answer(:choice("no"))
  expect interview.question() is none and interview.text() == "Thank you."
}

test "a jump can depend on an earlier answer" {
  var interview = interview_of(travel)
  expect interview.answer(:choice("walk")) and interview.answer(:choice("yes"))
  expect interview.route == ["mode", "happy", "walker"]
}

test "only what the question offers is accepted" {
  var interview = interview_of(travel)
  expect not interview.answer(each(:choice("yes"), :text("car")))
  expect interview.answer(:choice("car")) and not interview.answer(:choice("car"))
}

test "a respondent's own words are quoted as they are, even if they look like a quote" {
  var interview = interview_of(
    travel
      .replace(`park?", "next": "happy"`, `park?", "next": "parked"`)
      .replace(`"end": "Thank`, `"parked": "So: {{parking}}", "end": "Thank`)
  )

  expect interview.answer(:choice("car")) and interview.answer(:text(`{{happy}}`))
  expect interview.text() == `So: {{happy}}`
}

test "every respondent takes the route that a plain model does" (sketches: Sketches) {
  form = sketched(sketches, forward: true)
  if Edition.of(form) is none { return }

  edition = edition_of(form)
  for journey in all_journeys(form) {
    var interview = Interview.begin(edition)
    for step in journey.route[..journey.route.size - 1] {
      answer: Answer = if journey.chosen.get(step) is some(choice) {
        :choice(choice)
      } else {
        :decline(true)
      }

      expect not interview.text().contains(`{{`) and interview.answer(answer)
    }

    expect interview.route == journey.route and interview.question() is none
  }
}

fn resumed(answers: [(Id, Answer)]) -> Interview? {
  Interview.resume(edition_of(form_of(travel)), Map.of_pairs(answers))
}

test "answers are only resumed if they're a route through the edition" {
  walk: (Id, Answer) = ("mode", :choice("walk"))
  expect resumed([])?.route == ["mode"]
  expect resumed([("happy", :choice("no")), walk])?.route == ["mode", "happy", "walker"]
  expect resumed([("happy", :choice("no"))]) is none
  expect resumed([walk, ("parking", :text("Here"))]) is none
  expect resumed([walk, ("happy", :choice("car"))]) is none
  expect resumed([walk, ("happy", :choice("no")), ("walker", :text("Bye"))]) is none
}

// Questionnaires for the tests.
import json
import ./edition { Edition }
import ./form { Choice, Form, Jump, Question }
import ./id { Id }
import ./reach
import ./wording { Wording }

pub const travel: Str = `
  {
    "start": "mode",
    "questions": {
      "mode": {
        "text": "How do you get to work?",
        "choices": [
          {"id": "car", "label": "Car"},
          {"id": "transit", "label": "Bus or train"},
          {"id": "walk", "label": "On foot"}
        ],
        "jumps": [{"question": "mode", "choices": ["car"], "to": "parking"}],
        "next": "happy"
      },
      "parking": {"text": "Where do you park?", "next": "happy"},
      "happy": {
        "text": "You said: {{mode}}. Are you happy with that?",
        "choices": [{"id": "yes", "label": "Yes"}, {"id": "no", "label": "No"}],
        "jumps": [{"question": "mode", "choices": ["walk"], "to": "walker"}],
        "next": "end"
      }
    },
    "endings": {"end": "Thank you.", "walker": "Keep walking!"}
  }
  `

// The travel questionnaire, with its choice of "Bus or train" replaced by these.
pub fn travel_with(choices: Str) -> Text {
  travel.replace(`{"id": "transit", "label": "Bus or train"}`, choices)
}

pub const bus_and_train: Str = `
  {"id": "bus", "label": "Bus", "was": ["transit"]},
  {"id": "train", "label": "Train", "was": ["transit"]}
  `

// Says that `happy` is still comparable, as an author has to once it quotes other labels.
pub fn vouched(form: Str) -> Text { form.replace(`that?"`, `that?", "comparable": true`) }

// Its ending quotes an answer.
pub const sensitive: Str = `
  {
    "start": "name",
    "questions": {
      "name": {"text": "What's your name?", "next": "drugs"},
      "drugs": {
        "text": "Have you taken drugs?",
        "choices": [{"id": "yes", "label": "Yes"}, {"id": "no", "label": "No"}],
        "next": "more"
      },
      "more": {
        "text": "May we ask you again?",
        "choices": [{"id": "yes", "label": "Yes"}, {"id": "no", "label": "No"}],
        "next": "end"
      }
    },
    "endings": {"end": "Thank you, {{name}}."}
  }
  `

// Asks `mode`, which has "car" and `others`. Those who pick one of `paying` are asked `fare`, and
// everyone then types a `note`.
fn commute(others: Str, paying: Str) -> Text {
  form = `
    {
      "start": "mode",
      "questions": {
        "mode": {
          "text": "How do you get to work?",
          "choices": [{"id": "car", "label": "Car"}, OTHERS],
          "jumps": [{"question": "mode", "choices": PAYING, "to": "fare"}],
          "next": "note"
        },
        "fare": {
          "text": "How is the fare?",
          "choices": [{"id": "low", "label": "Low"}, {"id": "high", "label": "High"}],
          "next": "note"
        },
        "note": {"text": "Anything else?", "next": "end"}
      },
      "endings": {"end": "Thank you."}
    }
    `

  form.replace("OTHERS", others).replace("PAYING", paying)
}

// Five editions. The second splits "transit", and the fourth alone doesn't ask bus riders the fare.
pub fn commutes() -> List<Text> {
  (halves, both) = (bus_and_train.replace(`, "was": ["transit"]`, ""), `["bus", "train"]`)
  [
    commute(`{"id": "transit", "label": "Transit"}`, `["transit"]`),
    commute(bus_and_train, both),
    commute(halves, both),
    commute(halves, `["train"]`),
    commute(halves, both),
  ]
}

// Three editions. The second asks `town` in place of `job`, and the third redefines `age`.
pub fn censuses() -> List<Text> {
  form = `
    {
      "start": "age",
      "questions": {"age": {"text": "Age?", "next": "job"}, "job": {"text": "?", "next": "end"}},
      "endings": {"end": "Thank you."}
    }
    `

  [form, form.replace("job", "town"), form.replace(`"Age?"`, `"Age?", "comparable": false`)]
}

pub const one_note: Str = `
  {
    "start": "note",
    "questions": {"note": {"text": "Anything to say?", "next": "end"}},
    "endings": {"end": "Thank you."}
  }
  `

// Asks only `pet`, which has these choices.
pub fn pet_form(choices: [Str]) -> Text {
  form = `
    {
      "start": "pet",
      "questions": {"pet": {"text": "Which pet?", "choices": [CHOICES], "next": "end"}},
      "endings": {"end": "Thank you."}
    }
    `

  form.replace("CHOICES", choices.join(","))
}

// Three editions. The second merges "cat" and "dog", and the third splits them again.
pub fn pets() -> List<Text> {
  fish = `{"id": "fish", "label": "Fish"}`
  [
    pet_form([`{"id": "cat", "label": "Cat"}`, `{"id": "dog", "label": "Dog"}`, fish]),
    pet_form([`{"id": "furry", "label": "Furry", "was": ["cat", "dog"]}`, fish]),
    pet_form([
      fish,
      `{"id": "dog", "label": "Dog", "was": ["furry"]}`,
      `{"id": "cat", "label": "Cat", "was": ["furry"]}`,
    ]),
  ]
}

// `income` and `note` are optional. Only those whose income is high are asked `tax`.
pub const earnings: Str = `
  {
    "start": "income",
    "questions": {
      "income": {
        "text": "What's your income?", "optional": true,
        "choices": [{"id": "low", "label": "Low"}, {"id": "high", "label": "High"}],
        "jumps": [{"question": "income", "choices": ["high"], "to": "tax"}],
        "next": "note"
      },
      "tax": {
        "text": "Do you pay tax?",
        "choices": [{"id": "yes", "label": "Yes"}, {"id": "no", "label": "No"}],
        "next": "note"
      },
      "note": {"text": "Anything else?", "optional": true, "next": "end"}
    },
    "endings": {"end": "Thank you."}
  }
  `

// Asks `mode`, which has these choices, and then a question that quotes it. So does the ending.
pub fn reliability(choices: [Str]) -> Text {
  form = `
    {
      "start": "mode",
      "questions": {
        "mode": {"text": "How do you get to work?", "choices": [CHOICES], "next": "happy"},
        "happy": {"text": "How reliable is {{mode}}?", "next": "end"}
      },
      "endings": {"end": "Enjoy the {{mode}}."}
    }
    `

  form.replace("CHOICES", choices.join(","))
}

pub const car: Str = `{"id": "car", "label": "Car"}`
pub const transit: Str = `{"id": "transit", "label": "Transit"}`

// Whoever answers "no" goes straight to an ending of their own.
pub const consent: Str = `
  {
    "start": "consent",
    "questions": {
      "consent": {
        "text": "May we ask?",
        "choices": [{"id": "yes", "label": "Yes"}, {"id": "no", "label": "No"}],
        "jumps": [{"question": "consent", "choices": ["no"], "to": "out"}],
        "next": "note"
      },
      "note": {"text": "Anything else?", "next": "end"}
    },
    "endings": {"end": "Thank you.", "out": "Goodbye."}
  }
  `

// Only those who decline `pet` reach `end`.
pub const owners: Str = `
  {
    "start": "pet",
    "questions": {
      "pet": {
        "text": "Which pet?", "optional": true,
        "choices": [{"id": "cat", "label": "Cat"}, {"id": "dog", "label": "Dog"}],
        "next": "age"
      },
      "age": {
        "text": "Age?",
        "choices": [{"id": "young", "label": "Young"}, {"id": "old", "label": "Old"}],
        "jumps": [{"question": "pet", "choices": ["cat", "dog"], "to": "owner"}],
        "next": "end"
      }
    },
    "endings": {"owner": "Enjoy your pet.", "end": "Thank you."}
  }
  `

// `optional` says which of `earnings`' questions are. After the first edition, each is said to be
// comparable.
pub fn earnings_with(optional: [Bool; 3], is_first: Bool) -> Text {
  var form = form_of(earnings)
  for at, id in form.questions.keys() {
    form.questions[id].optional = optional[at]
    if not is_first { form.questions[id].comparable = true }
  }

  json.encode(form)
}

// The searches try each word of a scene in each input of each route, so this has as few as it can.
// Answering "a" finishes a response, and "b" doesn't.
pub const tiny: Str = `
  {
    "start": "a",
    "questions": {
      "a": {
        "text": "a",
        "choices": [{"id": "a", "label": "a"}, {"id": "b", "label": "b"}],
        "jumps": [{"question": "a", "choices": ["a"], "to": "end"}],
        "next": "b"
      },
      "b": {"text": "b", "next": "end"}
    },
    "endings": {"end": "end"}
  }
  `

// 500 questions in a row, from "0" to "499". Each has `fields`, except for the first.
pub fn long_form(fields: Str) -> Text {
  questions = List.filled_by(500, i => {
    own = if i == 0 { `"text":"Which?","choices":[{"id":"a","label":"A"}]` } else { fields }
    "\"{i}\":\{{own},\"next\":\"{i + 1}\"}"
  })

  "\{\"start\":\"0\",\"questions\":\{{questions.join(",")}},\"endings\":\{\"500\":\"Bye\"}}"
}

// 100 questions in a row, with 300 choices each. It takes over 3 MB of memory.
pub fn wide_form() -> Text {
  choices = List.filled_by(300, i => "\{\"id\":\"{i}\",\"label\":\"A\"}").join(",")
  questions = List.filled_by(100, i => {
    "\"{i}\":\{\"text\":\"Which?\",\"choices\":[{choices}],\"next\":\"{i + 1}\"}"
  })

  "\{\"start\":\"0\",\"questions\":\{{questions.join(",")}},\"endings\":\{\"100\":\"Bye\"}}"
}

// Each size that a form has a limit on.
pub type Measure = questions | endings | choices | label | text | id

// A form that's right at one limit, and then has `extra` more questions, endings, choices or bytes.
pub fn form_at_limit(measure: Measure, extra: Int) -> Text {
  more = "a".repeat(extra)
  match measure {
    :questions => travel.replace(
      `"parking": {`,
      numbered(497 + extra, `"#": {"text": "?", "next": "end"}`) + `, "parking": {`,
    )
    :endings => travel.replace(`"end": "Thank you."`, numbered(99 + extra, `"#": "Bye"`))
    :choices => pet_form([numbered(300 + extra, `{"id": "#", "label": "A"}`)])
    :label => travel.replace("On foot", "é".repeat(250) + more)
    :text => travel.replace("Where do you park?", "é".repeat(2_000) + more)
    :id => travel.replace("parking", "p".repeat(40) + more)
  }
}

// Copies of `item` with commas between them, each with its own number in place of #.
fn numbered(count: Int, item: Str) -> Text {
  List.filled_by(count, i => item.replace("#", "{i}")).join(",")
}

pub fn form_of(text: Str) -> Form { json.decode<Form>(text) }

pub fn edition_of(form: Form) -> Frozen<Edition> {
  Frozen.of(Edition.of(form) else panic("it isn't safe"))
}

pub fn editions_of(forms: [Text]) -> List<Frozen<Edition>> {
  forms.map(form => edition_of(form_of(form)))
}

pub fn id_of(text: Str) -> Id { Id.of(text) else panic("not an id") }

// The outline of a small form, for tests to generate. Its questions are q0, q1 and so on, and each
// has the choices c0, c1 and c2. A place past the last question is the ending.
pub type Place = Int where 0 <= it <= 5
pub data JumpSketch { question: Place, choices: [Bool; 3], to: Place }

pub data Sketch { jumps: List<JumpSketch>, next: Place, quote: Place?, is_optional: Bool }
  where jumps.size <= 3

pub type Sketches = List<Sketch> where 1 <= it.size <= 5

// With `forward`, a jump to an earlier question goes to the following one, so there are no loops.
pub fn sketched(sketches: Sketches, forward: Bool = false) -> Form {
  var questions = Map<Id, Question>()
  for at, sketch in sketches {
    earliest = if forward { at + 1 } else { 0 }
    jumps = sketch.jumps.map(jump => Jump {
      question: id_at(jump.question % sketches.size, sketches),
      choices: [0, 1, 2].filter(i => jump.choices[i]).map(i => id_of("c{i}")),
      to: id_at(max(jump.to, earliest), sketches),
    })

    text = if sketch.quote is some(place) { "\{\{{id_at(place, sketches)}}}?" } else { "Which?" }
    questions[id_at(at, sketches)] = Question {
      text: Wording.parse(text) else panic("not wording"),
      choices: [0, 1, 2].map(i => Choice { id: id_of("c{i}"), label: "Choice {i}" }),
      jumps,
      next: id_at(max(sketch.next, earliest), sketches),
      optional: sketch.is_optional,
    }
  }

  Form { start: "q0", questions, endings: Form.blank().endings }
}

fn id_at(place: Int, sketches: Sketches) -> Id {
  if place < sketches.size { id_of("q{place}") } else { "end" }
}

pub fn without_dead_jumps(form: Form) -> Form {
  reached = reach.of_form(form)
  var questions = copy form.questions
  for id, edit question in questions {
    if not reached.steps.has(id) { question.jumps.clear() }
  }

  for dead in reverse reached.dead_jumps { _ = questions[dead.question].jumps.remove(dead.jump) }

  Form { ..form, questions }
}

// Every route from the start, each cut off where it first repeats a step.
pub fn all_routes(form: Form) -> List<List<Id>> {
  var routes = List<List<Id>>(), waiting: List<List<Id>> = [[form.start]]
  while waiting.pop() is some(route) {
    routes.push(route)
    last = route[route.size - 1]
    question = form.questions.get(last) else continue
    if route.count(step => step == last) > 1 { continue }
    for jump in question.jumps { waiting.push(route + [jump.to]) }
    waiting.push(route + [question.next])
  }

  routes
}

// One respondent's way through a form: their steps, their choices, and the jumps that they took. A
// question that they declined is on their route, and has no choice.
pub data Journey { route: List<Id>, chosen: Map<Id, Id>, jumps: List<(Id, Int)> }

pub fn Journey.declined(self, question: Id) -> Bool {
  @route[..@route.size - 1].has(question) and not @chosen.has(question)
}

// Every way to answer a form that has no loops, and whose questions all have choices.
pub fn all_journeys(form: Form) -> List<Journey> {
  var finished = List<Journey>()
  var waiting: List<Journey> = [Journey { route: [form.start], chosen: Map(), jumps: [] }]
  while waiting.pop() is some(journey) {
    id = journey.route[journey.route.size - 1]
    question = form.questions.get(id) else {
      finished.push(journey)
      continue
    }

    var picks = question.choices.map(choice => some(choice.id))
    if question.optional { picks.push(none) }
    for pick in picks {
      var longer = copy journey
      if pick is some(choice) { longer.chosen[id] = choice }
      taken = question.jumps.find_where(jump => {
        longer.chosen.get(jump.question) is some(chosen) and jump.choices.has(chosen)
      })

      if taken is some(at) { longer.jumps.push((id, at)) }
      longer.route.push(if taken is some(at) { question.jumps[at].to } else { question.next })
      waiting.push(longer)
    }
  }

  finished
}

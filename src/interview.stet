// One respondent's progress through one edition.
import json { Json }
import ./edition { Edition }
import ./flow { is_route, is_route_without_testing }
import ./form { Form, Jump, Question }
import ./id { Id }

pub type OwnWords = Text where 1 <= it.size <= 2_000
pub type True = Bool where it, "must be true"

// A decline is sent and shown as {"decline": true}.
pub type Answer = choice(Id) | text(OwnWords) | decline(True)
pub Answer is Json

// `route` ends with the step that the respondent is at.
pub type Interview {
  pub readonly edition: Frozen<Edition>,
  pub readonly route: List<Id>,
  pub readonly answers: Map<Id, Answer>,
}
  claim is_route(@edition.form, @route)
  claim every step in @route[..@route.size - 1] { @answers.has(step) }
  claim every id, _ in @answers { @route[..@route.size - 1].has(id) }
  claim every i in 1..@route.size {
    step_after(@edition.form, @answers, @route[..i]) == @route[i]
  }

// Where someone goes once they've answered the questions in `asked`. It's none unless their answer
// to the last of those is one that it offers.
spec fn step_after(form: Form, answers: Map<Id, Answer>, asked: [Id]) -> Id? {
  last = try asked.last()
  question = try form.questions.get(last)
  if not is_offered(question, try answers.get(last)) { return none }

  taken = question.jumps.find_where(jump => asked.has(jump.question) and is_met(jump, answers))
  if taken is some(at) { question.jumps[at].to } else { question.next }
}

pub spec fn is_offered(question: Question, answer: Answer) -> Bool {
  match answer {
    :choice(id) => question.has_choice(id)
    :text(_) => question.choices.is_empty()
    :decline(_) => question.optional
  }
}

spec fn is_met(jump: Jump, answers: Map<Id, Answer>) -> Bool {
  any choice in jump.choices { answers.get(jump.question) == some(:choice(choice)) }
}

proof fn other_answers_are_ignored(
  form: Form,
  a: Map<Id, Answer>,
  b: Map<Id, Answer>,
  asked: [Id],
) {
  require every id in asked { a.get(id) == b.get(id) }
  claim step_after(form, a, asked) == step_after(form, b, asked)
}

pub fn Interview.begin(take edition: Frozen<Edition>) -> Interview {
  claim result.answers.is_empty() and identical(result.edition, old edition)

  Interview { route: [edition.form.start], edition, answers: Map() }
}

// Returns none unless `answers` are all that someone gave on their way through the edition.
pub fn Interview.resume(edition: Frozen<Edition>, answers: Map<Id, Answer>) -> Interview? {
  claim if result is some(resumed) {
    identical(resumed.edition, edition) and resumed.answers == answers
  }

  // Everyone can go on from the step where they left off.
  claim every left: Interview {
    if identical(left.edition, edition) and left.answers == answers {
      result is some(resumed) and resumed.route == left.route
    }
  }

  var interview = Interview.begin(edition)
  while answers.get(interview.step()) is some(answer) {
    invariant every id, given in interview.answers { answers.get(id) == some(given) }

    prove every left: Interview {
      if identical(left.edition, edition) and left.answers == answers {
        interview.question() is some(question) and is_offered(question, answer)
      }
    } by {
      same_answers_same_route(interview, left)
      prove interview.route.size < left.route.size
      prove step_after(edition.form, answers, left.route[..interview.route.size]) is not none
    }

    if not interview.answer(answer) { return none }
  }

  prove every left: Interview {
    if identical(left.edition, edition) and left.answers == answers {
      interview.route == left.route
    }
  } by {
    same_answers_same_route(interview, left)
  }

  if answers.all((id, _) => interview.answers.has(id)) { interview } else { none }
}

proof fn same_answers_same_route(behind: Interview, ahead: Interview) {
  require identical(behind.edition, ahead.edition)
  require every id, given in behind.answers { ahead.answers.get(id) == some(given) }
  claim behind.route.is_prefix_of(ahead.route)

  routes_agree(behind, ahead, behind.route.size)
}

proof fn routes_agree(behind: Interview, ahead: Interview, steps: Int) {
  require identical(behind.edition, ahead.edition), 1 <= steps <= behind.route.size
  require every id, given in behind.answers { ahead.answers.get(id) == some(given) }
  claim steps <= ahead.route.size and behind.route[..steps] == ahead.route[..steps]

  if steps > 1 {
    routes_agree(behind, ahead, steps - 1)
    nobody_is_asked_twice(ahead)
    other_answers_are_ignored(
      behind.edition.form,
      behind.answers,
      ahead.answers,
      behind.route[..steps - 1],
    )
  }
}

pub fn Interview.step(self) -> read Id { @route[@route.size - 1] }

pub fn Interview.last_answered(self) -> Id? { @route.get(@route.size - 2) }

// Returns none once the respondent has finished.
pub fn Interview.question(self) -> read Question? {
  claim result is not none or @edition.form.endings.has(@step())

  @edition.form.questions.get(@step())
}

pub proof fn nobody_is_asked_twice(interview: Interview) {
  claim not interview.answers.has(interview.step())
}

pub proof fn only_optional_is_declined(interview: Interview, id: Id) {
  require interview.answers.get(id) is some(:decline(_))
  claim interview.edition.form.is_optional(id)

  at = interview.route[..interview.route.size - 1].find(id) else 0
  prove step_after(interview.edition.form, interview.answers, interview.route[..at + 1]) is not none
}

proof fn no_jump_tests_a_decline(interview: Interview, id: Id) {
  require interview.answers.get(id) is some(:decline(_))
  claim is_route_without_testing(interview.edition.form, id, interview.route)
}

// Returns false if this isn't one of the answers that the current question offers.
pub fn Interview.answer(edit self, take answer: Answer) -> Bool {
  claim result == ((old self).question() is some(question) and is_offered(question, old answer))
  claim if result {
    @answers.get((old self).step()) == some(old answer)
  } else {
    @route == old @route
  }

  claim @route.size == (old @route).size + if result { 1 } else { 0 }
  claim identical(@edition, old @edition) and (old @route).is_prefix_of(@route)
  claim every id, earlier in old @answers { @answers.get(id) == some(earlier) }

  step = @route[@route.size - 1]
  question = @edition.form.questions.get(step) else return false
  if not offers(question, answer) { return false }

  @answers[step] = answer
  prove every i in 1..@route.size {
    step_after(@edition.form, @answers, @route[..i]) == @route[i]
  } by {
    other_answers_are_ignored(@edition.form, @answers, old @answers, @route[..i])
  }

  next = destination(question, @answers)
  prove every id: Id { @answers.has(id) == @route.has(id) }
  prove step_after(@edition.form, @answers, @route) == next
  @route.push(next)
  true
}

fn offers(question: Question, answer: Answer) -> Bool {
  claim result == is_offered(question, answer)

  match answer {
    :choice(id) => question.choice(id) is not none
    :text(_) => question.choices.is_empty()
    :decline(_) => question.optional
  }
}

fn destination(question: Question, answers: Map<Id, Answer>) -> Id {
  claim result == question.next or any jump in question.jumps { jump.to == result }
  claim result == match question.jumps.find_where(jump => is_met(jump, answers)) {
    some(at) => question.jumps[at].to
    none => question.next
  }

  question.jumps.first_where(jump => applies(jump, answers))?.to else question.next
}

// A jump that tests a skipped or declined question doesn't apply.
fn applies(jump: Jump, answers: Map<Id, Answer>) -> Bool {
  claim result == is_met(jump, answers)

  answers.get(jump.question) is some(:choice(chosen)) and jump.choices.has(chosen)
}

// The current step's wording, with the respondent's answers in place of its quotes.
pub fn Interview.text(self) -> Text {
  wording = @edition.form.wording(@step()) else panic("every step on a route exists")
  var text = ""
  for piece in wording.pieces {
    match piece {
      :words(words) => text.add(words)
      :quote(id) => {
        prove @edition.form.quotes(@step(), id)
        prove if @answers.get(id) is some(:decline(_)) {
          not @edition.form.quotes(@step(), id)
        } by {
          only_optional_is_declined(self, id)
          no_jump_tests_a_decline(self, id)
        }

        text.add(@quote(id))
      }
    }
  }

  text
}

fn Interview.quote(self, id: Id) -> Text {
  proved require @answers.get(id) is some(:choice(_) | :text(_))

  match @answers[id] {
    :text(words) => words
    :choice(chosen) => {
      choice = @edition.form.questions[id].choice(chosen) else panic("the choice was offered")
      choice.label
    }
    :decline(_) => panic("no edition quotes a question that may have been declined")
  }
}

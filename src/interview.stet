// One respondent's progress through one edition.
import json { Json }
import ./edition { Edition }
import ./flow { is_route }
import ./form { Jump, Question }
import ./id { Id }

pub type OwnWords = Text where 1 <= it.size <= 2_000
pub type Answer = choice(Id) | text(OwnWords)
pub Answer is Json

// `route` ends with the step that the respondent is at.
pub type Interview {
  pub readonly edition: Frozen<Edition>,
  pub readonly route: List<Id>,
  pub readonly answers: Map<Id, Answer>,
}
  claim is_route(@edition.form, @route)
  claim every step in @route[..@route.size - 1] { @answers.has(step) }
  claim every id, _ in @answers { @route[..@route.size - 1].has(id) }

pub fn Interview.begin(take edition: Frozen<Edition>) -> Interview {
  claim result.answers.is_empty()

  Interview { route: [edition.form.start], edition, answers: Map() }
}

pub fn Interview.step(self) -> read Id { @route[@route.size - 1] }

// Returns none once the respondent has finished.
pub fn Interview.question(self) -> read Question? {
  claim result is not none or @edition.form.endings.has(@step())

  @edition.form.questions.get(@step())
}

pub proof fn nobody_is_asked_twice(interview: Interview) {
  claim not interview.answers.has(interview.step())
}

// Returns false if this isn't one of the answers that the current question offers.
pub fn Interview.answer(edit self, take answer: Answer) -> Bool {
  claim result == ((old self).question() is some(question) and offers(question, old answer))
  claim if result {
    @answers.get((old self).step()) == some(old answer)
  } else {
    @route == old @route
  }

  claim @route.size == (old @route).size + if result { 1 } else { 0 }
  claim every id, earlier in old @answers { @answers.get(id) == some(earlier) }

  step = @route[@route.size - 1]
  question = @edition.form.questions.get(step) else return false
  if not offers(question, answer) { return false }

  @answers[step] = answer
  @route.push(destination(question, @answers))
  true
}

fn offers(question: Question, answer: Answer) -> Bool {
  match answer {
    :choice(id) => question.choice(id) is not none
    :text(_) => question.choices.is_empty()
  }
}

fn destination(question: Question, answers: Map<Id, Answer>) -> Id {
  claim result == question.next or any jump in question.jumps { jump.to == result }

  question.jumps.first_where(jump => applies(jump, answers))?.to else question.next
}

// A jump that tests a skipped question doesn't apply.
fn applies(jump: Jump, answers: Map<Id, Answer>) -> Bool {
  answers.get(jump.question) is some(:choice(chosen)) and jump.choices.has(chosen)
}

// The current step's wording, with the respondent's answers in place of its quotes.
pub fn Interview.text(self) -> Text {
  wording = @edition.form.wording(@step()) else panic("every step on a route exists")
  var text = ""
  for piece in wording.pieces {
    match piece {
      :words(words) => text.add(words)
      :quote(id) => {
        prove @edition.form.quotes(@step(), id)
        text.add(@quote(id))
      }
    }
  }

  text
}

fn Interview.quote(self, id: Id) -> Text {
  proved require @answers.has(id)

  match @answers[id] {
    :text(words) => words
    :choice(chosen) => {
      choice = @edition.form.questions[id].choice(chosen) else panic("the choice was offered")
      choice.label
    }
  }
}

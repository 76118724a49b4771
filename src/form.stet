// What authors write: questions, choices, jumps and endings. A Form may be unfinished or wrong, as
// a draft often is.
import json { Json }
import ./id { Id }
import ./wording { Wording }

pub type Label = Text
  where 1 <= it.size <= 500, "must have 1 to 500 bytes",
    not it.contains(wording.opening_mark), "can't quote an answer"

// `was` lists the previous edition's choices that the people who pick this one would have picked.
// A choice that keeps its id and label needn't list itself.
pub data Choice { id: Id, label: Label, was: List<Id> = [] }

pub type Choices = List<Choice>
  where it.size <= 300, "may have at most 300 choices",
    Set.of(it.map(choice => choice.id)).size == it.size, "must have a different id for each choice"

// Goes to `to` if `question` was answered with one of `choices`. That may be the question that the
// jump belongs to, or an earlier one.
pub data Jump { question: Id, choices: List<Id>, to: Id }

// A question with no choices is answered in the respondent's own words. After the answer, the first
// jump that applies is taken, and if none does, the respondent goes to `next`. They may decline to
// answer if it's `optional`.
//
// `comparable` says whether it still asks what the previous edition's question of the same id did.
// That's assumed only if `text` and `optional` are the same, and so is what its quotes can show.
pub data Question {
  text: Wording,
  choices: Choices = [],
  jumps: List<Jump> = [],
  next: Id,
  optional: Bool = false,
  comparable: Bool? = none,
}

// Questions and endings are both called steps.
pub data Form { start: Id, questions: Map<Id, Question>, endings: Map<Id, Wording> }
  where questions.size <= 500, "may have at most 500 questions",
    endings.size <= 100, "may have at most 100 endings",
    endings.all((id, _) => not questions.has(id)), "can't give a question and an ending one id"

pub Form is Json

// So a draft comes back no larger than it was sent, and can always be sent again.
pub Question is Json { omits_defaults = true }
pub Choice is Json { omits_defaults = true }

pub fn Form.blank() -> Form {
  var endings = Map<Id, Wording>()
  endings["end"] = Wording.parse("Thank you.") else panic("it has no quotes")
  Form { start: "end", questions: Map(), endings }
}

pub fn Form.steps(self) -> List<Id> {
  claim every id: Id { result.has(id) == @has_step(id) }

  @questions.keys() + @endings.keys()
}

pub fn Form.has_step(self, id: Id) -> Bool { @questions.has(id) or @endings.has(id) }

pub fn Form.wording(self, step: Id) -> read Wording? {
  from self

  if @questions.get(step) is some(question) { question.text } else { @endings.get(step) }
}

pub fn Form.quotes(self, step: Id, question: Id) -> Bool {
  @wording(step) is some(text) and text.quoted.has(question)
}

pub fn Form.is_optional(self, question: Id) -> Bool {
  @questions.get(question) is some(asked) and asked.optional
}

pub spec fn Question.has_choice(self, id: Id) -> Bool {
  any choice in @choices { choice.id == id }
}

pub fn Question.choice(self, id: Id) -> read Choice? {
  from self

  @choices.first_where(choice => choice.id == id)
}

// The steps that may follow this question.
pub fn Question.exits(self) -> List<Id> {
  claim result.has(@next) and every jump in @jumps { result.has(jump.to) }

  @jumps.map(jump => jump.to) + [@next]
}

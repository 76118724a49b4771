// What authors write: questions, choices, jumps and endings. A Form may be unfinished or wrong, as
// a draft often is.
import json { Json }

const id_bytes = ascii_set_where(c => c is 'a'..='z' | 'A'..='Z' | '0'..='9' | '_' | '-')

// Names a question, an ending, or one of a question's choices.
pub type Id = Text
  where 1 <= it.size <= 40 and it.bytes.all(byte => id_bytes.has(byte)),
    "must be 1 to 40 letters, digits, _ or -"

pub type Wording = Text where 1 <= it.size <= 4_000
pub type Label = Text where 1 <= it.size <= 500

pub data Choice { id: Id, label: Label }

pub type Choices = List<Choice>
  where it.size <= 300, "may have at most 300 choices",
    Set.of(it.map(choice => choice.id)).size == it.size, "must have a different id for each choice"

// Goes to `to` if `question` was answered with one of `choices`. That may be the question that the
// jump belongs to, or an earlier one.
pub data Jump { question: Id, choices: List<Id>, to: Id }

// A question with no choices is answered in the respondent's own words. After the answer, the first
// jump that applies is taken, and if none does, the respondent goes to `next`.
pub data Question { text: Wording, choices: Choices = [], jumps: List<Jump> = [], next: Id }

// Questions and endings are both called steps.
pub data Form { start: Id, questions: Map<Id, Question>, endings: Map<Id, Wording> }
  where questions.size <= 500, "may have at most 500 questions",
    endings.size <= 100, "may have at most 100 endings",
    endings.all((id, _) => not questions.has(id)), "can't give a question and an ending one id"

pub Form is Json

pub fn Form.blank() -> Form {
  var endings = Map<Id, Wording>()
  endings["end"] = "Thank you."
  Form { start: "end", questions: Map(), endings }
}

pub fn Form.steps(self) -> List<Id> { @questions.keys() + @endings.keys() }

pub fn Form.has_step(self, id: Id) -> Bool { @questions.has(id) or @endings.has(id) }

// The steps that may follow this question.
pub fn Question.exits(self) -> List<Id> { @jumps.map(jump => jump.to) + [@next] }

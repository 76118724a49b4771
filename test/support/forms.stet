// Forms of the most questions, as an author would send them. These aren't the server's own types,
// so that a script can check that a draft comes back as it was sent.
import json { Json }

pub const question_count = 500

pub data Choice { id: Text, label: Text, was: List<Text> = [] }
pub data Jump { question: Text, choices: List<Text>, to: Text }

pub data Question {
  text: Text,
  choices: List<Choice> = [],
  jumps: List<Jump> = [],
  next: Text,
  optional: Bool = false,
}

pub data Form is Json { start: Text, questions: Map<Text, Question>, endings: Map<Text, Text> }

pub Choice is Json { omits_defaults = true }
pub Question is Json { omits_defaults = true }

// The id of a question, by its number from 0. Any number past the last is the ending.
pub fn step(number: Int) -> Text {
  if number < question_count { "{number}" } else { "end" }
}

pub fn form(question_at: fn(Int) -> Question, ending: Str = "Bye") -> Form {
  questions = List.filled_by(question_count, number => (step(number), question_at(number)))
  form_of(questions, ending)
}

// It starts at the first of `questions`, and its one ending is "end".
pub fn form_of(questions: [(Text, Question)], ending: Str = "Bye") -> Form {
  var endings = Map<Text, Text>()
  endings["end"] = ending
  Form { start: questions[0].0, questions: Map.of_pairs(questions), endings }
}

// Typed questions in a row, whose ids are of the longest, and are in no other edition.
pub fn all_new(edition: Int) -> Form {
  ids = List.filled_by(question_count, number => "{edition}-{number}".pad_start(40, 'x')) + ["end"]
  form_of(
    List.filled_by(question_count, at => (ids[at], Question { text: "t", next: ids[at + 1] }))
  )
}

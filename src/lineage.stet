// How a question's choices follow from those that it had in the previous edition.
//
// Everyone who's asked picks exactly one choice, so a choice that comes from nowhere, or vanishes,
// shifts the counts of the others by an unknown amount. So for a question to stay comparable, each
// new choice has to come from an old one, and each old one has to lead to a new one.
import ./form { Choice, Form, Question }
import ./id { Id }

// For each new choice, the old choices that the people who pick it would have picked.
pub type Links = Map<Id, List<Id>>

// Returns none if the author has said that the two can't be compared.
pub fn links(earlier: Question, later: Question) -> Links? {
  if later.comparable == false { return none }

  old_labels = Map.of(earlier.choices, choice => (choice.id, choice.label))
  var found = Links()
  for choice in later.choices {
    var origins = copy choice.was
    if old_labels.get(choice.id) == some(choice.label) { origins.push_unique(choice.id) }
    found[choice.id] = origins
  }

  found
}

// A change that the author hasn't accounted for. It's never guessed from an id alone, since a
// choice that keeps its id under a new label may be one half of a split.
pub type Gap =
  | nothing_to_compare
  | reworded
  | unexplained_choice(Id)
  | unknown_origin(Id)
  | dropped_choice(Id)

pub fn gaps(earlier: Question?, later: Question) -> List<Gap> {
  previous = earlier else {
    claims_a_past =
      later.comparable == true or later.choices.any(choice => not choice.was.is_empty())
    return if claims_a_past { [:nothing_to_compare] } else { [] }
  }

  found = links(previous, later) else return []
  var gaps = List<Gap>(), continued = Set<Id>()
  if later.text != previous.text and later.comparable is none { gaps.push(:reworded) }

  for choice, origins in found {
    if origins.is_empty() { gaps.push(:unexplained_choice(choice)) }
    continued.extend(origins)
  }

  old_choices = Set.of(previous.choices.map(choice => choice.id))
  for id in continued.difference(old_choices) { gaps.push(:unknown_origin(id)) }
  for id in old_choices.difference(continued) { gaps.push(:dropped_choice(id)) }

  gaps
}

pub fn has_no_gaps(earlier: Form, later: Form) -> Bool {
  later.questions.all((id, question) => gaps(earlier.questions.get(id), question).is_empty())
}

pub fn says_nothing_of_past(question: Question) -> Bool {
  question.comparable is none and question.choices.all(choice => choice.was.is_empty())
}

// The draft that follows an edition. What the edition said about the one before it mustn't be taken
// as said about itself.
pub fn next_draft(take form: Form) -> Form {
  claim every _, question in result.questions { says_nothing_of_past(question) }

  var questions = take form.questions
  for _, edit question in questions {
    question.comparable = none
    question.choices = question.choices.map(choice => Choice { ..choice, was: [] })
  }

  Form { start: form.start, questions, endings: form.endings }
}

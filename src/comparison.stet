// Works out which questions, and which of their choices, can be compared between two editions.
import json { Json }
import ./audience
import ./edition { Edition }
import ./groups { Group }
import ./id { Id }
import ./lineage { Links }

// `rerouted` means that it asks the same thing, but may now be put to other people. `redefined`
// means that an author marked it as not comparable, or that some edition in between left it out.
pub type Status = comparable | rerouted | redefined | added | removed
pub Status is Json

pub data Match { question: Id, status: Status, groups: List<Group> = [] }

// Compares the first of `editions` with the last, by way of all those in between.
pub fn compare(editions: [Frozen<Edition>]) -> List<Match> {
  require editions.size >= 2

  (earlier, later) = (editions[0].form, editions[editions.size - 1].form)
  var grouped = Map<Id, List<Group>>()
  for question, first in earlier.questions {
    links = history(editions, question) else continue
    grouped[question] = groups.of_history(first.choices.map(choice => choice.id), links)
  }

  same_audience = audience.unchanged(earlier, later, grouped)
  var matches = later.questions.map((question, _) => {
    if not earlier.questions.has(question) { return Match { question, status: :added } }
    found = grouped.get(question) else return Match { question, status: :redefined }
    status = if same_audience.has(question) { Status.comparable } else { Status.rerouted }
    Match { question, status, groups: found }
  })

  for question, _ in earlier.questions {
    if not later.questions.has(question) { matches.push(Match { question, status: :removed }) }
  }

  matches
}

// Returns none if the question's line is broken anywhere.
fn history(editions: [Frozen<Edition>], question: Id) -> List<Links>? {
  var steps = List<Links>()
  for i in 1..editions.size {
    earlier = try editions[i - 1].form.questions.get(question)
    steps.push(try lineage.links(earlier, try editions[i].form.questions.get(question)))
  }

  steps
}

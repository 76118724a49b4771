// Works out which questions, and which of their choices, can be compared between two editions.
import json { Json }
import ./edition { Edition }
import ./groups { Group }
import ./id { Id }
import ./lineage { Links }

// `redefined` means that an author marked it as not comparable, or that some edition in between
// left it out.
pub type Status = comparable | redefined | added | removed
pub Status is Json

pub data Match { question: Id, status: Status, groups: List<Group> = [] }

// Compares the first of `editions` with the last, by way of all those in between.
pub fn compare(editions: [Frozen<Edition>]) -> List<Match> {
  require editions.size >= 2

  (earlier, later) = (editions[0].form, editions[editions.size - 1].form)
  var matches = later.questions.map((question, _) => {
    first = earlier.questions.get(question) else return Match { question, status: :added }
    links = history(editions, question) else return Match { question, status: :redefined }
    old_choices = first.choices.map(choice => choice.id)
    Match { question, status: :comparable, groups: groups.of_history(old_choices, links) }
  })

  for question, _ in earlier.questions {
    if not later.questions.has(question) { matches.push(Match { question, status: :removed }) }
  }

  matches
}

// Returns none if the question's line is broken anywhere.
fn history(editions: [Frozen<Edition>], question: Id) -> List<Links>? {
  var steps = List<Links>()
  for i in 1..editions.size {
    earlier = try editions[i - 1].form.questions.get(question)
    steps.push(try lineage.links(earlier, try editions[i].form.questions.get(question)))
  }

  steps
}

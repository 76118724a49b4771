// Says which group each choice of a series is counted in. The trend and the export both go by it.
part proofs/codebook

import ./comparison
import ./edition { Edition }
import ./form { Question }
import ./groups { Group }
import ./id { Id }
import ./lineage

// `choices` are those that it has in the series' last edition.
pub data NamedGroup { choices: List<Id>, code: Text, label: Text }

// For each edition, `places` has where each of its choices is in `groups`.
pub type Codebook { pub readonly groups: List<NamedGroup>, pub readonly places: List<Map<Id, Int>> }

// `editions` are those of one of the question's series.
pub fn Codebook.of(editions: [Frozen<Edition>], question: Id) -> Codebook {
  require editions.size >= 1, editions[0].form.questions.has(question)
  claim result.places.size == editions.size
  claim every group in result.groups { group.code == code_of(group.choices) }

  // An answer's group has every choice that its respondent might pick in the last edition.
  claim if comparison.are_explained(editions) {
    every at, places in result.places {
      keep_splits_whole(editions[at..], question, places, result.groups)
    }
  }

  last = editions[editions.size - 1].form.questions[question]
  labels = Map.of(last.choices, choice => (choice.id, choice.label))
  unsorted = comparison.groups_of(editions, question) else panic("a series is unbroken")
  found = unsorted.sorted_by(group => {
    labels.position(group.new_choices[0]) else panic("a group's choices exist")
  })

  named = found.map(group => NamedGroup {
    choices: group.new_choices,
    code: code_of(group.new_choices),
    label: group.new_choices.map(id => labels[id]).join(" / "),
  })

  var places: List<Map<Id, Int>> = [first_places(found)]
  prove keep_splits_whole(editions, question, places[0], named)
  for at in 1..editions.size {
    // Each edition so far has places that keep its splits whole.
    invariant if comparison.are_explained(editions) {
      every i, done in places { keep_splits_whole(editions[i..], question, done, named) }
    }

    earlier = editions[at - 1].form.questions[question]
    next = passed_on(places[at - 1], earlier, editions[at].form.questions[question])
    prove if comparison.are_explained(editions) {
      keep_splits_whole(editions[at..], question, next, named)
    } by {
      passing_on_keeps_splits_whole(editions[at - 1..], question, places[at - 1], next, named)
    }

    places.push(next)
  }

  Codebook { groups: named, places }
}

fn code_of(choices: [Id]) -> Text { choices.join("+") }

// `places` is for the first of `editions`.
spec fn keep_splits_whole(
  editions: [Frozen<Edition>],
  question: Id,
  places: Map<Id, Int>,
  named: [NamedGroup],
) -> Bool {
  opaque

  every choice, place in places {
    0 <= place < named.size and every half: Id {
      if comparison.may_become(editions, question, choice, half) { named[place].choices.has(half) }
    }
  }
}

fn first_places(found: [Group]) -> Map<Id, Int> {
  claim every choice, place in result {
    0 <= place < found.size and found[place].old_choices.has(choice)
  }

  var places = Map<Id, Int>()
  for place, group in found {
    for choice in group.old_choices { places[choice] = place }
  }

  places
}

// A choice's origins are all in one group, so the first of them will do.
fn passed_on(places: Map<Id, Int>, earlier: Question, later: Question) -> Map<Id, Int> {
  claim is_passed_on(places, earlier, later, result)

  links = lineage.links(earlier, later) else panic("a series is unbroken")
  var next = Map<Id, Int>()
  for choice, origins in links { next[choice] = places[origins[0]] }

  next
}

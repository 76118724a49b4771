// Says which group each choice of a series is counted in. The trend and the export both go by it.
import ./comparison
import ./edition { Edition }
import ./form { Question }
import ./id { Id }
import ./lineage

// `choices` are those that it has in the series' last edition.
pub data NamedGroup { choices: List<Id>, code: Text, label: Text }

// For each edition, `places` has where each of its choices is in `groups`.
pub type Codebook { pub readonly groups: List<NamedGroup>, pub readonly places: List<Map<Id, Int>> }

// `editions` are those of one of the question's series.
pub fn Codebook.of(editions: [Frozen<Edition>], question: Id) -> Codebook {
  require editions.size >= 1

  last = editions[editions.size - 1].form.questions[question]
  labels = Map.of(last.choices, choice => (choice.id, choice.label))
  unsorted = comparison.groups_of(editions, question) else panic("a series is unbroken")
  found = unsorted.sorted_by(group => {
    labels.position(group.new_choices[0]) else panic("a group's choices exist")
  })

  var first = Map<Id, Int>()
  for place, group in found {
    for choice in group.old_choices { first[choice] = place }
  }

  var places: List<Map<Id, Int>> = [first]
  for at in 1..editions.size {
    earlier = editions[at - 1].form.questions[question]
    places.push(passed_on(places[at - 1], earlier, editions[at].form.questions[question]))
  }

  groups = found.map(group => NamedGroup {
    choices: group.new_choices,
    code: group.new_choices.join("+"),
    label: group.new_choices.map(id => labels[id]).join(" / "),
  })

  Codebook { groups, places }
}

// A choice's origins are all in one group, so the first of them will do.
fn passed_on(places: Map<Id, Int>, earlier: Question, later: Question) -> Map<Id, Int> {
  links = lineage.links(earlier, later) else panic("a series is unbroken")
  var next = Map<Id, Int>()
  for choice, origins in links { next[choice] = places[origins[0]] }

  next
}

// Works out which questions, and which of their choices, can be compared between two editions.
part proofs/comparison

import json { Json }
import ./audience
import ./edition { Edition }
import ./groups { Group }
import ./id { Id }
import ./lineage { Links }

// `rerouted` means that it asks the same thing, but may now be put to other people. `redefined`
// means that an author marked it as not comparable, or that some edition in between left it out.
pub type Status = comparable | rerouted | redefined | added | removed
pub Status is Json

pub data Match { question: Id, status: Status, groups: List<Group> = [] }

// Someone who picked `first` in the first of `editions` might pick `last` in the last of them.
pub spec fn may_become(editions: [Frozen<Edition>], question: Id, first: Id, last: Id) -> Bool {
  at = editions.size - 1
  if at < 0 { return false }
  later = editions[at].form.questions.get(question) else return false
  if at == 0 { return first == last and later.has_choice(first) }

  earlier = editions[at - 1].form.questions.get(question) else return false
  any origin: Id {
    lineage.comes_from(earlier, later, origin, last)
      and may_become(editions[..at], question, first, origin)
  }
}

// Every edition asks the question, and none has said that it's a different one from before.
pub spec fn is_unbroken(editions: [Frozen<Edition>], question: Id) -> Bool {
  every i in 0..editions.size {
    editions[i].form.questions.get(question) is some(asked)
      and (i == 0 or asked.comparable != false)
  }
}

// Each edition explains its changes, as `State.rules` requires of one that's published.
pub spec fn are_explained(editions: [Frozen<Edition>]) -> Bool {
  every i in 1..editions.size { lineage.follows_on(editions[i - 1].form, editions[i].form) }
}

pub spec fn offers(editions: [Frozen<Edition>], at: Int, question: Id, choice: Id) -> Bool {
  0 <= at < editions.size
    and editions[at].form.questions.get(question) is some(asked)
    and asked.has_choice(choice)
}

// A group has an old choice exactly when it has each new one that may come from it, so a choice
// that was split is never with just one half. No choice is left out, and none is listed twice.
pub spec fn are_sound(editions: [Frozen<Edition>], question: Id, found: [Group]) -> Bool {
  opaque

  (every group in found {
    every first: Id {
      every last: Id {
        if may_become(editions, question, first, last) {
          group.old_choices.has(first) == group.new_choices.has(last)
        }
      }
    }
  })
    and groups.list_nothing_twice(found)
    and every choice: Id {
      (not offers(editions, 0, question, choice)
          or any group in found { group.old_choices.has(choice) })
        and (not (are_explained(editions) and offers(editions, editions.size - 1, question, choice))
          or any group in found { group.new_choices.has(choice) })
    }
}

pub spec fn is_in_either(editions: [Frozen<Edition>], question: Id) -> Bool {
  editions.size > 0
    and (editions[0].form.questions.has(question)
      or editions[editions.size - 1].form.questions.has(question))
}

// It doesn't say whether a question is comparable or rerouted.
pub spec fn is_right(editions: [Frozen<Edition>], found: Match) -> Bool {
  earlier = editions.first() else return false
  later = editions.last() else return false
  (was_asked, is_asked) =
    (earlier.form.questions.has(found.question), later.form.questions.has(found.question))
  match found.status {
    :comparable | :rerouted =>
      is_unbroken(editions, found.question) and are_sound(editions, found.question, found.groups)
    :redefined => was_asked
      and is_asked
      and not is_unbroken(editions, found.question)
      and found.groups.is_empty()
    :added => is_asked and not was_asked and found.groups.is_empty()
    :removed => was_asked and not is_asked and found.groups.is_empty()
  }
}

// Compares the first of `editions` with the last, by way of all those in between.
pub fn compare(editions: [Frozen<Edition>]) -> List<Match> {
  require editions.size >= 2
  claim every found in result { is_right(editions, found) }
  claim every question: Id {
    is_in_either(editions, question) == any found in result { found.question == question }
  }

  (earlier, later) = (editions[0].form, editions[editions.size - 1].form)
  var grouped = Map<Id, List<Group>>()
  for question, _ in earlier.questions {
    invariant every id, found in grouped {
      is_unbroken(editions, id) and are_sound(editions, id, found)
    }

    invariant every id, _ in earlier.questions {
      _rest.has(id) or grouped.has(id) or not is_unbroken(editions, id)
    }

    grouped[question] = groups_of(editions, question) else continue
  }

  same_audience = audience.unchanged(earlier, later, grouped)
  var matches = later.questions.map((question, _) => {
    if not earlier.questions.has(question) { return Match { question, status: :added } }
    found = grouped.get(question) else return Match { question, status: :redefined }
    status = if same_audience.has(question) { Status.comparable } else { Status.rerouted }
    Match { question, status, groups: found }
  })

  for question, _ in earlier.questions {
    invariant every found in matches { is_right(editions, found) }
    invariant every id: Id {
      if later.questions.has(id) or (earlier.questions.has(id) and not _rest.has(id)) {
        any found in matches { found.question == id }
      }
    }

    if not later.questions.has(question) { matches.push(Match { question, status: :removed }) }
  }

  matches
}

pub fn groups_of(editions: [Frozen<Edition>], question: Id) -> List<Group>? {
  proved require editions.size >= 1, editions[0].form.questions.has(question)
  claim (result is not none) == is_unbroken(editions, question)
  claim if result is some(found) { are_sound(editions, question, found) }
  claim before groups.of_history(old_choices, links) {
    if are_explained(editions) { groups.is_connected(old_choices, links) }
  }

  links = try history(editions, question)
  old_choices = editions[0].form.questions[question].choices.map(choice => choice.id)
  prove every id: Id { old_choices.has(id) == offers(editions, 0, question, id) }
  prove if are_explained(editions) { groups.is_connected(old_choices, links) } by {
    explained_history_is_connected(editions, question, old_choices, links)
  }

  prove every first: Id {
    every last: Id {
      if may_become(editions, question, first, last) {
        old_choices.has(first) and groups.becomes(links, first, last)
      }
    }
  } by {
    history_has_each_link(editions, question, links, first, last)
  }

  prove every id: Id {
    if offers(editions, editions.size - 1, question, id) {
      groups.choices_after(old_choices, links).has(id)
    }
  } by {
    prove if links.size > 0 {
      lineage.are_links(
        editions[links.size - 1].form.questions[question],
        editions[links.size].form.questions[question],
        links[links.size - 1],
      )
    }

    prove if links.size > 0 { links[links.size - 1].has(id) }
  }

  groups.of_history(old_choices, links)
}

// Returns none if the question's line is broken anywhere.
fn history(editions: [Frozen<Edition>], question: Id) -> List<Links>? {
  proved require editions.size >= 1, editions[0].form.questions.has(question)
  claim (result is not none) == is_unbroken(editions, question)
  claim if result is some(links) { is_history(editions, question, links) }

  var steps = List<Links>()
  for i in 1..editions.size {
    invariant is_history(editions[..i], question, steps)

    earlier = try editions[i - 1].form.questions.get(question)
    steps.push(try lineage.links(earlier, try editions[i].form.questions.get(question)))
  }

  steps
}

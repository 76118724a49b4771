// Sorts one question's old and new choices into groups that can be counted together.
import ./id { Id }
import ./lineage { Links }

// The people who picked any of `old_choices` are those who'd now pick any of `new_choices`.
pub data Group { old_choices: List<Id>, new_choices: List<Id> }

// Someone who picked `first` might pick `last`, after the changes in `history`.
pub spec fn becomes(history: [Links], first: Id, last: Id) -> Bool {
  latest = history.last() else return first == last
  latest.get(last) is some(origins)
    and any origin in origins { becomes(history[..history.size - 1], first, origin) }
}

// `history` has the links into each later edition, in order. Every origin in it has to be a choice
// of the edition before.
pub fn of_history(old_choices: [Id], history: [Links]) -> List<Group> {
  // So a group with a choice that was split has both halves, and one with a merged choice has all
  // that went into it.
  claim every group in result {
    every first in old_choices {
      every last: Id {
        if becomes(history, first, last) {
          group.old_choices.has(first) == group.new_choices.has(last)
        }
      }
    }
  }

  // No answer is left out, or counted twice.
  claim every choice in old_choices {
    any group in result { group.old_choices.has(choice) }
  }

  claim every i in 0..result.size {
    every j in 0..i { are_apart(result[i], result[j]) }
  }

  var marks = Marks.new(old_choices)
  for done, links in history {
    invariant marks.follow(old_choices, history[..done])

    marks.advance(links)
  }

  marks.groups()
}

pub spec fn are_apart(a: Group, b: Group) -> Bool {
  (every choice in a.old_choices { not b.old_choices.has(choice) })
    and every choice in a.new_choices { not b.new_choices.has(choice) }
}

// Marks each choice of the first edition, and of the last so far, with a name for its group.
data Marks { first: Map<Id, Id>, last: Map<Id, Id> }

spec fn Marks.follow(self, old_choices: [Id], history: [Links]) -> Bool {
  every first in old_choices {
    @first.has(first) and every last: Id {
      if becomes(history, first, last) { @first.get(first) == @last.get(last) }
    }
  }
}

fn Marks.new(choices: [Id]) -> Marks {
  claim result.follow(choices, [])

  var own = Map<Id, Id>()
  for choice in choices { own[choice] = choice }

  Marks { first: own, last: own }
}

fn Marks.advance(edit self, links: Links) {
  claim every first, mark in old @first {
    @first.has(first) and every last, origins in links {
      every origin in origins {
        if (old @last).get(origin) == some(mark) { @first.get(first) == @last.get(last) }
      }
    }
  }

  for _, origins in links {
    invariant @only_joins(old self)
    invariant every choice, done in links { _rest.has(choice) or @are_together(done) }

    @join_all(origins)
  }

  @last = inherited(@last, links)
}

// Whatever shared a group in `earlier` still does.
spec fn Marks.only_joins(self, earlier: Marks) -> Bool {
  (every id: Id { @first.has(id) == earlier.first.has(id) }) and every a: Id {
    every b: Id {
      (earlier.first.get(a) != earlier.last.get(b) or @first.get(a) == @last.get(b))
        and (earlier.last.get(a) != earlier.last.get(b) or @last.get(a) == @last.get(b))
    }
  }
}

spec fn Marks.are_together(self, choices: [Id]) -> Bool {
  every choice in choices { @last.get(choice) == @last.get(choices[0]) }
}

// Makes one group of all that these choices of the last edition are in.
fn Marks.join_all(edit self, choices: [Id]) {
  claim @only_joins(old self) and @are_together(choices)

  for choice in choices { @join(choices[0], choice) }
}

fn Marks.join(edit self, a: Id, b: Id) {
  claim @only_joins(old self) and @last.get(a) == @last.get(b)

  (kept, dropped) = (copy @last[a], copy @last[b])
  if kept == dropped { return }
  @first = remarked(@first, dropped, kept)
  @last = remarked(@last, dropped, kept)
}

// Gives each new choice the mark of its first origin.
fn inherited(marks: Map<Id, Id>, links: Links) -> Map<Id, Id> {
  claim every choice, origins in links {
    origins.is_empty() or result.get(choice) == marks.get(origins[0])
  }

  var new = Map<Id, Id>()
  for choice, origins in links {
    if origins.first() is some(origin) { new[choice] = marks[origin] }
  }

  new
}

fn remarked(marks: Map<Id, Id>, from: Id, to: Id) -> Map<Id, Id> {
  claim every id: Id {
    result.get(id) == if marks.get(id) == some(from) { some(to) } else { marks.get(id) }
  }

  var new = Map<Id, Id>()
  for id, mark in marks {
    new[id] = if mark == from { to } else { mark }
  }

  new
}

fn Marks.groups(self) -> List<Group> {
  Set.of(@first.values())
    .keys()
    .map(mark => Group { old_choices: marked(@first, mark), new_choices: marked(@last, mark) })
}

fn marked(marks: Map<Id, Id>, wanted: Id) -> List<Id> {
  claim every id: Id { result.has(id) == (marks.get(id) == some(wanted)) }

  marks.filter((_, mark) => mark == wanted).keys()
}

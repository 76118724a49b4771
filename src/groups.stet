// Sorts one question's old and new choices into groups that can be counted together.
import ./id { Id }
import ./lineage { Links }

// The people who picked any of `old_choices` are those who'd now pick any of `new_choices`.
pub data Group { old_choices: List<Id>, new_choices: List<Id> }

// Someone who picked `first` might pick `last`, after the changes in `history`.
pub spec fn becomes(history: [Links], first: Id, last: Id) -> Bool {
  latest = history.last() else return first == last
  latest.get(last) is some(origins)
    and any origin in origins { becomes(history[..history.size - 1], first, origin) }
}

// The choices that there are after the changes in `history`.
pub spec fn choices_after(old_choices: [Id], history: [Links]) -> [Id] {
  if history.last() is some(latest) { latest.keys() } else { old_choices }
}

// Each edition's links connect its choices with just those of the edition before.
pub spec fn is_connected(old_choices: [Id], history: [Links]) -> Bool {
  every i in 0..history.size {
    lineage.connects(choices_after(old_choices, history[..i]), history[i])
  }
}

// `history` has the links into each later edition, in order.
pub fn of_history(old_choices: [Id], history: [Links]) -> List<Group> {
  // So a group with a choice that was split has both halves, and one with a merged choice has all
  // that went into it.
  claim every group in result {
    every first in old_choices {
      every last: Id {
        if becomes(history, first, last) {
          group.old_choices.has(first) == group.new_choices.has(last)
        }
      }
    }
  }

  // No answer is left out, or counted twice.
  claim every choice in old_choices {
    any group in result { group.old_choices.has(choice) }
  }

  claim if is_connected(old_choices, history) {
    every choice in choices_after(old_choices, history) {
      any group in result { group.new_choices.has(choice) }
    }
  }

  claim list_nothing_twice(result)

  // Connected links are all that it needs: each choice that it looks up is there.
  claim before Marks.join(joined, a, b) {
    if is_connected(old_choices, history) { joined.last.has(a) and joined.last.has(b) }
  }

  claim before inherited(known, next) {
    if is_connected(old_choices, history) {
      every _, origins in next {
        every origin in origins { known.has(origin) }
      }
    }
  }

  var marks = Marks.new(old_choices)
  for done, links in history {
    invariant marks.follow(old_choices, history[..done])
    invariant marks.have_old_choices()
    invariant if is_connected(old_choices, history) {
      every choice in choices_after(old_choices, history[..done]) { marks.last.has(choice) }
    }

    prove if is_connected(old_choices, history) {
      lineage.connects(choices_after(old_choices, history[..done]), links)
    }

    prove if is_connected(old_choices, history) {
      every _, origins in links {
        every origin in origins { marks.last.has(origin) }
      }
    }

    marks.advance(links)
  }

  marks.groups()
}

pub spec fn list_nothing_twice(groups: [Group]) -> Bool {
  every i, group in groups {
    group.old_choices.all_distinct(id => id)
      and group.new_choices.all_distinct(id => id)
      and every j in 0..i { are_apart(group, groups[j]) }
  }
}

spec fn are_apart(a: Group, b: Group) -> Bool {
  (every choice in a.old_choices { not b.old_choices.has(choice) })
    and every choice in a.new_choices { not b.new_choices.has(choice) }
}

// Marks each choice of the first edition, and of the last so far, with a name for its group.
data Marks { first: Map<Id, Id>, last: Map<Id, Id> }

spec fn Marks.follow(self, old_choices: [Id], history: [Links]) -> Bool {
  every first in old_choices {
    @first.has(first) and every last: Id {
      if becomes(history, first, last) { @first.get(first) == @last.get(last) }
    }
  }
}

// Every group has a choice of the first edition.
spec fn Marks.have_old_choices(self) -> Bool {
  every _, mark in @last { @first.get(mark) == some(mark) }
}

fn Marks.new(choices: [Id]) -> Marks {
  claim result.follow(choices, []) and result.have_old_choices()
  claim every choice in choices { result.last.has(choice) }

  var own = Map<Id, Id>()
  for choice in choices { own[choice] = choice }

  Marks { first: own, last: own }
}

fn Marks.advance(edit self, links: Links) {
  claim if (old self).have_old_choices() { @have_old_choices() }
  claim every choice, origins in links { origins.is_empty() or @last.has(choice) }
  claim every first, mark in old @first {
    @first.has(first) and every last, origins in links {
      every origin in origins {
        if (old @last).get(origin) == some(mark) { @first.get(first) == @last.get(last) }
      }
    }
  }

  for _, origins in links {
    invariant @only_joins(old self)
    invariant every choice, done in links { _rest.has(choice) or @are_together(done) }

    @join_all(origins)
  }

  @last = inherited(@last, links)
}

// Whatever shared a group in `earlier` still does.
spec fn Marks.only_joins(self, earlier: Marks) -> Bool {
  (every id: Id {
    @first.has(id) == earlier.first.has(id) and @last.has(id) == earlier.last.has(id)
  })
    and (not earlier.have_old_choices() or @have_old_choices())
    and every a: Id {
      every b: Id {
        (earlier.first.get(a) != earlier.last.get(b) or @first.get(a) == @last.get(b))
          and (earlier.last.get(a) != earlier.last.get(b) or @last.get(a) == @last.get(b))
      }
    }
}

spec fn Marks.are_together(self, choices: [Id]) -> Bool {
  every choice in choices { @last.get(choice) == @last.get(choices[0]) }
}

// Makes one group of all that these choices of the last edition are in.
fn Marks.join_all(edit self, choices: [Id]) {
  claim @only_joins(old self) and @are_together(choices)

  for done, choice in choices {
    invariant @only_joins(old self) and @are_together(choices[..done])

    @join(choices[0], choice)
  }
}

fn Marks.join(edit self, a: Id, b: Id) {
  claim @only_joins(old self) and @last.get(a) == @last.get(b)

  (kept, dropped) = (copy @last[a], copy @last[b])
  if kept == dropped { return }
  @first = remarked(@first, dropped, kept)
  @last = remarked(@last, dropped, kept)
}

// Gives each new choice the mark of its first origin.
fn inherited(marks: Map<Id, Id>, links: Links) -> Map<Id, Id> {
  claim every choice, origins in links {
    origins.is_empty() or (result.has(choice) and result.get(choice) == marks.get(origins[0]))
  }

  claim every choice, _ in result {
    links.get(choice) is some(origins) and not origins.is_empty()
  }

  var new = Map<Id, Id>()
  for choice, origins in links {
    if origins.first() is some(origin) { new[choice] = marks[origin] }
  }

  new
}

fn remarked(marks: Map<Id, Id>, from: Id, to: Id) -> Map<Id, Id> {
  claim every id: Id {
    result.get(id) == if marks.get(id) == some(from) { some(to) } else { marks.get(id) }
  }

  var new = Map<Id, Id>()
  for id, mark in marks {
    new[id] = if mark == from { to } else { mark }
  }

  new
}

fn Marks.groups(self) -> List<Group> {
  claim every choice, _ in @first {
    any group in result { group.old_choices.has(choice) }
  }

  claim if @have_old_choices() {
    every choice, _ in @last {
      any group in result { group.new_choices.has(choice) }
    }
  }

  claim list_nothing_twice(result)
  claim every group in result {
    every a, mark in @first {
      every b: Id {
        @last.get(b) != some(mark) or group.old_choices.has(a) == group.new_choices.has(b)
      }
    }
  }

  Set.of(@first.values())
    .keys()
    .map(mark => Group { old_choices: marked(@first, mark), new_choices: marked(@last, mark) })
}

fn marked(marks: Map<Id, Id>, wanted: Id) -> List<Id> {
  claim every id: Id { result.has(id) == (marks.get(id) == some(wanted)) }
  claim result.all_distinct(id => id)

  marks.filter((_, mark) => mark == wanted).keys()
}

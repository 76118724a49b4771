import ./samples { all_journeys, Journey, Sketch, sketched, Sketches, without_dead_jumps }

fn live_form(sketches: Sketches) -> Form { without_dead_jumps(sketched(sketches, forward: true)) }

fn each_question(form: Form, groups: [List<Id>]) -> Map<Id, List<Group>> {
  same = groups.map(choices => Group { old_choices: choices, new_choices: choices })
  Map.of(form.questions.keys(), id => (id, same))
}

// One person could take both journeys if they agree on each question that's in both, up to its
// group.
fn may_be_one_person(a: Journey, b: Journey, groups: [List<Id>]) -> Bool {
  a.chosen.all((question, choice) => {
    other = b.chosen.get(question) else return true
    groups.any(group => group.has(choice) and group.has(other))
  })
}

test "a question whose audience is called unchanged is asked of the same people" (
  sketches: Sketches,
  place: u8,
  replacement: Sketch,
  is_coarse: Bool,
) {
  edited = List.filled_by(sketches.size, i => if i == place % sketches.size {
    replacement
  } else {
    sketches[i]
  })

  (earlier, later) = (live_form(sketches), live_form(edited))
  groups: List<List<Id>> = if is_coarse { [["c0", "c1"], ["c2"]] } else { [["c0"], ["c1"], ["c2"]] }
  same = unchanged(earlier, later, each_question(later, groups))
  new_journeys = all_journeys(later)
  for before in all_journeys(earlier) {
    for after in new_journeys {
      if not may_be_one_person(before, after, groups) { continue }
      expect same.all(id => before.route.has(id) == after.route.has(id))
    }
  }
}

test "with the same jumps, every question that's asked has the same audience" (sketches: Sketches) {
  form = live_form(sketches)
  same = unchanged(form, form, each_question(form, [["c0"], ["c1"], ["c2"]]))
  for id in flow.last_to_first(form) { expect same.has(id) == form.questions.has(id) }
}

import ./samples { all_journeys, Journey, Sketch, sketched, Sketches, without_dead_jumps }

fn live_form(sketches: Sketches) -> Form { without_dead_jumps(sketched(sketches, forward: true)) }

fn edited_form(sketches: Sketches, place: u8, replacement: Sketch) -> Form {
  at = place % sketches.size
  live_form(List.filled_by(sketches.size, i => if i == at { replacement } else { sketches[i] }))
}

fn each_question(form: Form, groups: [List<Id>]) -> Map<Id, List<Group>> {
  same = groups.map(choices => Group { old_choices: choices, new_choices: choices })
  Map.of(form.questions.keys(), id => (id, same))
}

// One person could take both journeys if they agree on each question that's in both, up to its
// group, or decline it both times.
fn may_be_one_person(a: Journey, b: Journey, groups: [List<Id>]) -> Bool {
  a.route.all(question => {
    if not b.route.has(question) { return true }
    choice = a.chosen.get(question) else return not b.chosen.has(question)
    other = b.chosen.get(question) else return false
    groups.any(group => group.has(choice) and group.has(other))
  })
}

test "a question whose audience is called unchanged is asked of the same people" (
  sketches: Sketches,
  place: u8,
  replacement: Sketch,
  is_coarse: Bool,
) {
  (earlier, later) = (live_form(sketches), edited_form(sketches, place, replacement))
  groups: List<List<Id>> = if is_coarse { [["c0", "c1"], ["c2"]] } else { [["c0"], ["c1"], ["c2"]] }
  same = unchanged(earlier, later, each_question(later, groups))
  new_journeys = all_journeys(later)
  for before in all_journeys(earlier) {
    for after in new_journeys {
      if not may_be_one_person(before, after, groups) { continue }
      expect same.all(id => before.route.has(id) == after.route.has(id))
    }
  }
}

test "with the same jumps, every question that's asked has the same audience" (sketches: Sketches) {
  form = live_form(sketches)
  same = unchanged(form, form, each_question(form, [["c0"], ["c1"], ["c2"]]))
  for id in flow.last_to_first(form) { expect same.has(id) == form.questions.has(id) }
}

// A slow model: who gets from `step` to `goal`, written out in full. It's none if that can't be put
// in terms of the groups in `steady`.
fn written_out(form: Form, step: Id, goal: Id, steady: Map<Id, List<List<Id>>>) -> Text? {
  if step == goal { return "everyone" }
  question = form.questions.get(step) else return "nobody"
  var otherwise = try written_out(form, question.next, goal, steady)
  runs = question.jumps.chunks_by(jump => jump.question)
  for run in reverse runs {
    var leads = List<Text>()
    for jump in run { leads.push(try written_out(form, jump.to, goal, steady)) }
    if leads.all(lead => lead == otherwise) { continue }

    var cases = List<Text>()
    for choices in try steady.get(run[0].question) {
      own = choices.map(choice => {
        if run.find_where(jump => jump.choices.has(choice)) is some(i) {
          leads[i]
        } else {
          otherwise
        }
      })

      if own.any(lead => lead != own[0]) { return none }
      cases.push(own[0])
    }

    otherwise = "{run[0].question} {cases} else ({otherwise})"
  }

  otherwise
}

// What became of a question's three choices.
type Fate = kept | merged | swapped | redefined

fn groups_after(fate: Fate) -> List<Group>? {
  pairs: List<(List<Id>, List<Id>)> = match fate {
    :kept => [(["c0"], ["c0"]), (["c1"], ["c1"]), (["c2"], ["c2"])]
    :merged => [(["c0", "c1"], ["c0", "c1"]), (["c2"], ["c2"])]
    :swapped => [(["c0"], ["c1"]), (["c1"], ["c0"]), (["c2"], ["c2"])]
    :redefined => return none
  }

  pairs.map(((old_choices, new_choices)) => Group { old_choices, new_choices })
}

test "a question is unchanged exactly if its two conditions read the same when written out" (
  sketches: Sketches,
  place: u8,
  replacement: Sketch?,
  fates: [Fate; 5],
) {
  earlier = live_form(sketches)
  later = if replacement is some(sketch) { edited_form(sketches, place, sketch) } else { earlier }
  var grouped = Map<Id, List<Group>>()
  for at, id in later.questions.keys() { grouped[id] = groups_after(fates[at]) else continue }

  var old_groups = Map<Id, List<List<Id>>>(), new_groups = Map<Id, List<List<Id>>>()
  for id in reverse flow.last_to_first(later) {
    groups = grouped.get(id) else continue
    before = written_out(earlier, earlier.start, id, old_groups) else continue
    if written_out(later, later.start, id, new_groups) != before { continue }
    old_groups[id] = groups.map(group => group.old_choices)
    new_groups[id] = groups.map(group => group.new_choices)
  }

  expect unchanged(earlier, later, grouped) == Set.of(new_groups.keys())
}

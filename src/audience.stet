// Finds the questions that two editions put to the same people.
//
// For each question, it reduces each edition's jumps to a condition on earlier answers, and
// compares the two. Equal conditions mean the same people. Jumps that were rearranged can give
// different conditions for the same people, and then it errs on the safe side.
import ./flow
import ./form { Form, Jump }
import ./groups { Group }
import ./id { Id }

// `grouped` has the groups of each question whose meaning is unchanged. Neither form may have a
// loop or a dead jump, so a question that a jump tests comes before it or is skipped altogether.
pub fn unchanged(earlier: Form, later: Form, grouped: Map<Id, List<Group>>) -> Set<Id> {
  old_routing = Routing.new(earlier, grouped, group => group.old_choices)
  new_routing = Routing.new(later, grouped, group => group.new_choices)
  if old_routing.routes_like(new_routing) {
    return new_routing.last_to_first.filter(id => grouped.has(id))
  }

  // A question's condition only tests questions that come before it, so those are decided first.
  var steady = Set<Id>()
  for id in reverse new_routing.last_to_first.keys() {
    if not grouped.has(id) { continue }
    var tests = Map<Test, Int>()
    condition = old_routing.condition_to_reach(id, steady, edit tests)
    if condition is not :unknown
        and condition == new_routing.condition_to_reach(id, steady, edit tests) {
      steady.add(id)
    }
  }

  steady
}

// Who gets to a given question. `test` holds a number that's given to a Test, so that equal
// conditions are equal values. `unknown` is one that can't be put in terms that both editions
// share.
type Condition = nobody | everyone | test(Int) | unknown

// `cases` has the condition that follows from an answer in each group of the question's choices.
// Any other answer, a decline or a skip leads to `otherwise`.
data Test { question: Id, cases: List<(Int, Condition)>, otherwise: Condition }

// Where one edition sends people. Its steps are walked once for each question, so each is known by
// its position in `last_to_first`, and no id is looked up on the way. An ending has no fork.
type Routing { last_to_first: Set<Id>, forks: List<Fork?> }

// One question's jumps, and where it leads if none of them applies.
data Fork { runs: List<Run>, next: Int }

fn Routing.new(form: Form, grouped: Map<Id, List<Group>>, own: fn(Group) -> List<Id>) -> Routing {
  steps = Set.of(flow.last_to_first(form))
  var groupings = Map<Id, Grouping>()
  forks = steps.keys().map(id => {
    question = form.questions.get(id) else return none
    runs = question.jumps.chunks_by(jump => jump.question).map(jumps => {
      tested = jumps[0].question
      groups = grouped.get(tested) else return Run.of(jumps, steps, none)
      Run.of(jumps, steps, groupings.get_or_insert_by(tested, () => Grouping.of(groups.map(own))))
    })

    Fork { runs, next: position_of(question.next, steps) }
  })

  Routing { last_to_first: steps, forks }
}

fn position_of(step: Id, steps: Set<Id>) -> Int {
  steps.position(step) else panic("the start leads to it")
}

// Both send each group the same way at every step, so no condition can differ or be unknown.
fn Routing.routes_like(self, other: Routing) -> Bool {
  @last_to_first.keys() == other.last_to_first.keys()
    and @forks == other.forks
    and @forks.all(fork => fork?.runs.all(run => run.keeps_groups_whole()) else true)
}

// `steady` has the questions that are known to be unchanged so far.
fn Routing.condition_to_reach(
  self,
  goal: Id,
  steady: Set<Id>,
  edit tests: Map<Test, Int>,
) -> Condition {
  // The condition for getting to the goal from each step. None that comes after it leads there.
  var from = List.filled(@forks.size, Condition.nobody)
  goal_at = @last_to_first.position(goal) else return :nobody
  from[goal_at] = :everyone
  for at in goal_at + 1..from.size {
    fork = @forks[at] else continue
    var condition = from[fork.next]
    for run in reverse fork.runs {
      condition = run.condition(condition, from, steady, edit tests)
    }

    from[at] = condition
  }

  from[from.size - 1]
}

// Some jumps in a row that test one question. `targets` has where each of them leads, and `ways`
// has where each group that they mention is sent, in the order of the groups.
type Run { question: Id, targets: List<Int>, ways: List<Way> }

// `to` is none for those of the group's choices that take none of the run's jumps.
data Way { group: Int, to: Int? }

// A question that was added or redefined has no `grouping`, and is never steady.
fn Run.of(jumps: [Jump], steps: Set<Id>, grouping: read Grouping?) -> Run {
  targets = jumps.map(jump => position_of(jump.to, steps))
  var by_choice = Map<Id, Int>()
  for i, jump in jumps {
    for choice in jump.choices { _ = by_choice.get_or_insert(choice, targets[i]) }
  }

  Run { question: jumps[0].question, targets, ways: grouping?.ways(by_choice) else [] }
}

fn Run.keeps_groups_whole(self) -> Bool {
  not @ways.is_empty() and Set.of(@ways.map(way => way.group)).size == @ways.size
}

// `otherwise` applies if none of the jumps is taken.
fn Run.condition(
  self,
  otherwise: Condition,
  from: [Condition],
  steady: Set<Id>,
  edit tests: Map<Test, Int>,
) -> Condition {
  if @targets.all(to => from[to] == otherwise) { return otherwise }
  if otherwise is :unknown or @targets.any(to => from[to] is :unknown) { return :unknown }
  if not steady.has(@question) { return :unknown }

  var cases = List<(Int, Condition)>(), previous = otherwise
  for i, way in @ways {
    condition = if way.to is some(to) { from[to] } else { otherwise }
    if i > 0 and @ways[i - 1].group == way.group {
      // The choices of one group may lead different ways, as the halves of a split can.
      if condition != previous { return :unknown }
    } else if condition != otherwise {
      cases.push((way.group, condition))
    }

    previous = condition
  }

  :test(tests.get_or_insert(Test { question: @question, cases, otherwise }, tests.size))
}

// The group that each of one edition's choices is in, and how many choices each group has.
type Grouping { group_of: Map<Id, Int>, sizes: List<Int> }

fn Grouping.of(groups: [List<Id>]) -> Grouping {
  var group_of = Map<Id, Int>()
  for group, choices in groups {
    for choice in choices { group_of[choice] = group }
  }

  Grouping { group_of, sizes: groups.map(choices => Int(choices.size)) }
}

// `by_choice` has the step that each choice jumps to, if it does.
fn Grouping.ways(self, by_choice: Map<Id, Int>) -> List<Way> {
  var ways = Set<Way>(), jumping = Map<Int, Int>()
  for choice, to in by_choice {
    group = @group_of[choice]
    ways.add(Way { group, to })
    jumping.increment(group)
  }

  for group, count in jumping {
    if count < @sizes[group] { ways.add(Way { group, to: none }) }
  }

  ways.keys().sorted_by(way => way.group)
}

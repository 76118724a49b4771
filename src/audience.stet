// Finds the questions that two editions put to the same people.
//
// For each question, it reduces each edition's jumps to a condition on earlier answers, and
// compares the two. Equal conditions mean the same people. Jumps that were rearranged can give
// different conditions for the same people, and then it errs on the safe side.
import ./flow
import ./form { Form, Jump, Question }
import ./groups { Group }
import ./id { Id }

// `grouped` has the groups of each question whose meaning is unchanged. Neither form may have a
// loop or a dead jump, so a question that a jump tests comes before it or is skipped altogether.
pub fn unchanged(earlier: Form, later: Form, grouped: Map<Id, List<Group>>) -> Set<Id> {
  var old_side = Side.new(earlier), new_side = Side.new(later)

  // A question's condition only tests questions that come before it, so those are decided first.
  for id in reverse flow.last_to_first(later) {
    groups = grouped.get(id) else continue
    var tests = Set<Test>()
    condition = old_side.condition_to_reach(id, edit tests)
    if condition is :unknown or condition != new_side.condition_to_reach(id, edit tests) {
      continue
    }

    old_side.steady[id] = Grouping.of(groups.map(group => group.old_choices))
    new_side.steady[id] = Grouping.of(groups.map(group => group.new_choices))
  }

  Set.of(new_side.steady.keys())
}

// Who gets to a given question. `test` holds a position in a set of Tests, so that equal conditions
// are equal values. `unknown` is one that can't be put in terms that both editions share.
type Condition = nobody | everyone | test(Int) | unknown

// `cases` has the condition that follows from an answer in each group of the question's choices.
// Any other answer, or none, leads to `otherwise`.
data Test { question: Id, cases: List<(Int, Condition)>, otherwise: Condition }

// One of the two editions. `steady` has the questions that are known to be unchanged so far.
type Side { form: read Form, last_to_first: List<Id>, steady: Map<Id, Grouping> = Map() }

fn Side.new(form: Form) -> Side { Side { form, last_to_first: flow.last_to_first(form) } }

fn Side.condition_to_reach(self, goal: Id, edit tests: Set<Test>) -> Condition {
  var from = Map<Id, Condition>()
  for id in @last_to_first {
    from[id] = if id == goal {
      :everyone
    } else if @form.questions.get(id) is some(question) {
      @condition_at(question, from, edit tests)
    } else {
      :nobody
    }
  }

  from[@form.start]
}

// `from` has the condition for getting to the goal from each step that may follow the question.
fn Side.condition_at(
  self,
  question: Question,
  from: Map<Id, Condition>,
  edit tests: Set<Test>,
) -> Condition {
  var condition = from[question.next]
  runs = question.jumps.chunks_by(jump => jump.question)
  for run in reverse runs {
    condition = @condition_of_run(run, condition, from, edit tests)
  }

  condition
}

// `run` is some jumps in a row that test one question, and `otherwise` applies if none is taken.
fn Side.condition_of_run(
  self,
  run: [Jump],
  otherwise: Condition,
  from: Map<Id, Condition>,
  edit tests: Set<Test>,
) -> Condition {
  if run.all(jump => from[jump.to] == otherwise) { return otherwise }
  if otherwise is :unknown or run.any(jump => from[jump.to] is :unknown) { return :unknown }

  var by_choice = Map<Id, Condition>()
  for jump in run {
    condition = from[jump.to]
    for choice in jump.choices { _ = by_choice.get_or_insert(choice, condition) }
  }

  by_choice.retain((_, condition) => condition != otherwise)
  question = run[0].question
  cases = @steady.get(question)?.cases(by_choice) else return :unknown
  test = Test { question, cases, otherwise }
  tests.add(test)
  :test(tests.position(test) else panic("it was just added"))
}

// The group that each of one edition's choices is in, and how many choices each group has.
type Grouping { group_of: Map<Id, Int>, sizes: List<Int> }

fn Grouping.of(groups: [List<Id>]) -> Grouping {
  var group_of = Map<Id, Int>()
  for group, choices in groups {
    for choice in choices { group_of[choice] = group }
  }

  Grouping { group_of, sizes: groups.map(choices => Int(choices.size)) }
}

// Returns none if the choices of one group lead different ways, as the halves of a split may.
fn Grouping.cases(self, by_choice: Map<Id, Condition>) -> List<(Int, Condition)>? {
  var counts = Map<(Int, Condition), Int>()
  for choice, condition in by_choice { counts.increment((@group_of[choice], condition)) }

  if counts.any(((group, _), count) => count != @sizes[group]) { return none }
  counts.keys().sorted_by(((group, _)) => group)
}

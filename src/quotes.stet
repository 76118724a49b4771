// Finds wording that quotes an answer which a respondent may not have given.
import bitset { BitSet }
import ./flow { is_route, leads_to }
import ./form { Form }
import ./id { Id }

// Every route to a step passes each question that the step quotes.
pub spec fn quotes_follow_answers(form: Form) -> Bool {
  every route: List<Id> {
    every quoted: Id {
      if is_route(form, route) and form.quotes(route[route.size - 1], quoted) {
        route[..route.size - 1].has(quoted)
      }
    }
  }
}

// This runs each time that an edition is saved or loaded, so it takes all of the questions at once.
pub fn are_safe(form: Form) -> Bool {
  claim if result { quotes_follow_answers(form) }

  unanswered = find_unanswered(form)
  prove every route: List<Id> {
    every id: Id {
      if is_route(form, route) and form.questions.has(id) and not route[..route.size - 1].has(id) {
        may_lack(form, unanswered, route[route.size - 1], id)
      }
    }
  } by {
    every_skip_is_listed(form, unanswered, route, id)
  }

  quotes_only_questions(form) and form.steps().all(step => {
    wording = form.wording(step) else panic("every step has wording")
    not wording.quoted.any(id => may_lack(form, unanswered, step, id))
  })
}

// For each step, the positions of the questions that some route to it doesn't pass.
type Unanswered = Map<Id, BitSet>

fn may_lack(form: Form, unanswered: Unanswered, step: Id, question: Id) -> Bool {
  unanswered.get(step) is some(positions)
    and form.questions.position(question) is some(at)
    and positions.has(at)
}

fn find_unanswered(form: Form) -> Unanswered {
  claim is_complete(form, result)

  var unanswered = Unanswered()
  unanswered[form.start] = BitSet().complement(form.questions.size)

  // One round is enough, unless the form has a loop.
  while not is_settled(form, unanswered) {
    for from in reverse flow.last_to_first(form) {
      left = on_leaving(form, unanswered, from) else continue
      for to in form.questions[from].exits() {
        unanswered.get_or_insert(to, BitSet()).add_all(left)
      }
    }
  }

  unanswered
}

// Returns none unless `from` is a question that has been reached.
fn on_leaving(form: Form, unanswered: Unanswered, from: Id) -> BitSet? {
  var left = copy try unanswered.get(from)
  left.remove(try form.questions.position(from))
  left
}

fn is_settled(form: Form, unanswered: Unanswered) -> Bool {
  claim if result { is_complete(form, unanswered) }

  form.questions.all((id, _) => {
    may_lack(form, unanswered, form.start, id) and is_passed_on(form, unanswered, id)
  })
}

fn is_passed_on(form: Form, unanswered: Unanswered, from: Id) -> Bool {
  claim if result { carries_over(form, unanswered, from) }

  left = on_leaving(form, unanswered, from) else return true
  form.questions[from].exits().all(to => unanswered.get(to) is some(there) and there.has_all(left))
}

// Whatever else may be unanswered at `from` may still be at each step that it leads to.
spec fn carries_over(form: Form, unanswered: Unanswered, from: Id) -> Bool {
  every to: Id {
    every id: Id {
      if leads_to(form, from, to) and id != from and may_lack(form, unanswered, from, id) {
        may_lack(form, unanswered, to, id)
      }
    }
  }
}

spec fn is_complete(form: Form, unanswered: Unanswered) -> Bool {
  every id, _ in form.questions {
    may_lack(form, unanswered, form.start, id) and carries_over(form, unanswered, id)
  }
}

proof fn every_skip_is_listed(form: Form, unanswered: Unanswered, route: [Id], id: Id) {
  require is_complete(form, unanswered), is_route(form, route)
  require form.questions.has(id), not route[..route.size - 1].has(id)
  claim may_lack(form, unanswered, route[route.size - 1], id)

  if route.size > 1 {
    every_skip_is_listed(form, unanswered, route[..route.size - 1], id)
  }
}

fn quotes_only_questions(form: Form) -> Bool {
  claim if result {
    every step: Id {
      every id: Id {
        if form.quotes(step, id) { form.questions.has(id) }
      }
    }
  }

  form.questions.all((_, question) => question.text.quoted.all(id => form.questions.has(id)))
    and form.endings.all((_, text) => text.quoted.all(id => form.questions.has(id)))
}

// `steps` quote a question that can be skipped on the way to them. `route` shows how, for the
// first.
pub data Skip { quoted: Id, steps: List<Id>, route: List<Id> }

pub fn skipping(form: Form, quoted: Id) -> Skip? {
  claim if result is none { is_never_skipped(form, quoted) }

  quoting = quoting_steps(form, quoted)
  if quoting.is_empty() { return none }

  came_from = reached_without(form, quoted)
  prove every route: List<Id> {
    if is_route(form, route) and not route[..route.size - 1].has(quoted) {
      came_from.has(route[route.size - 1])
    }
  }

  steps = quoting.filter(step => came_from.has(step))
  var route: List<Id> = [try steps.first()]
  while came_from[route[route.size - 1]] is some(earlier) { route.push(earlier) }

  Skip { quoted, steps, route: route.reversed() }
}

fn quoting_steps(form: Form, quoted: Id) -> List<Id> {
  claim every step: Id {
    if form.quotes(step, quoted) { result.has(step) }
  }

  form.steps().filter(step => form.quotes(step, quoted))
}

spec fn is_never_skipped(form: Form, quoted: Id) -> Bool {
  every route: List<Id> {
    if is_route(form, route) and form.quotes(route[route.size - 1], quoted) {
      route[..route.size - 1].has(quoted)
    }
  }
}

// The steps that can be reached without answering `avoided`, each with the one before it on a
// shortest route.
fn reached_without(form: Form, avoided: Id) -> Map<Id, Id?> {
  claim result.has(form.start) and is_closed(form, avoided, result)

  var came_from = Map<Id, Id?>(), frontier: List<Id> = [form.start]
  came_from[form.start] = none
  while not frontier.is_empty() {
    invariant every id, _ in came_from {
      frontier.has(id) or has_exits(form, avoided, came_from, id)
    }

    frontier = next_frontier(form, avoided, edit came_from, frontier)
  }

  came_from
}

// Follows the exits of each step in `frontier`, and returns the steps that weren't reached before.
fn next_frontier(
  form: Form,
  avoided: Id,
  edit came_from: Map<Id, Id?>,
  frontier: [Id],
) -> List<Id> {
  claim every id: Id {
    came_from.has(id) == ((old came_from).has(id) or result.has(id))
  }

  claim every from in frontier { has_exits(form, avoided, came_from, from) }

  var new = List<Id>()
  for done, from in frontier {
    invariant every i in 0..done { has_exits(form, avoided, came_from, frontier[i]) }

    if from != avoided and form.questions.get(from) is some(question) {
      new.append(first_visits(edit came_from, from, question.exits()))
    }
  }

  new
}

// Notes how each of `exits` was reached, unless it had been already. Returns the new ones.
fn first_visits(edit came_from: Map<Id, Id?>, from: Id, exits: [Id]) -> List<Id> {
  claim every id: Id {
    came_from.has(id) == ((old came_from).has(id) or result.has(id))
  }

  claim every to in exits { came_from.has(to) }

  var new = List<Id>()
  for to in exits {
    if came_from.has(to) { continue }
    came_from[to] = some(from)
    new.push(to)
  }

  new
}

spec fn has_exits(form: Form, avoided: Id, reached: Map<Id, Id?>, from: Id) -> Bool {
  from == avoided or every to: Id {
    if leads_to(form, from, to) { reached.has(to) }
  }
}

spec fn is_closed(form: Form, avoided: Id, reached: Map<Id, Id?>) -> Bool {
  every from, _ in reached { has_exits(form, avoided, reached, from) }
}

// Tells an author why one question can't be quoted. It searches outward from the start without
// answering that question, and so finds a shortest route to show them.
part of quotes

// `steps` quote a question that can be skipped or declined on the way to them. `route` shows how,
// for the first.
pub data Skip { quoted: Id, steps: List<Id>, route: List<Id> }

pub fn skipping(form: Form, quoted: Id) -> Skip? {
  claim if result is none { is_never_lacked(form, :skipped, quoted) }
  claim if result is none and form.is_optional(quoted) { is_never_lacked(form, :declined, quoted) }

  quoting = quoting_steps(form, quoted)
  if quoting.is_empty() { return none }

  skipped = reached_without(form, :skipped, quoted)
  declined = if form.is_optional(quoted) { reached_without(form, :declined, quoted) } else { Map() }
  steps = quoting.filter(step => skipped.has(step) or declined.has(step))
  var route: List<Id> = [try steps.first()]
  came_from = if skipped.has(route[0]) { skipped } else { declined }
  while came_from[route[route.size - 1]] is some(earlier) { route.push(earlier) }

  Skip { quoted, steps, route: route.reversed() }
}

fn quoting_steps(form: Form, quoted: Id) -> List<Id> {
  claim every step: Id {
    if form.quotes(step, quoted) { result.has(step) }
  }

  form.steps().filter(step => form.quotes(step, quoted))
}

// The steps that can be reached without answering `avoided`, each with the one before it on a
// shortest route.
fn reached_without(form: Form, reason: Reason, avoided: Id) -> Map<Id, Id?> {
  claim every route: List<Id> {
    if is_route_without(form, reason, avoided, route) { result.has(route[route.size - 1]) }
  }

  var came_from = Map<Id, Id?>(), frontier: List<Id> = [form.start]
  came_from[form.start] = none
  while not frontier.is_empty() {
    invariant every id, _ in came_from {
      frontier.has(id) or has_exits(form, reason, avoided, came_from, id)
    }

    frontier = next_frontier(form, reason, avoided, edit came_from, frontier)
  }

  prove every route: List<Id> {
    if is_route_without(form, reason, avoided, route) { came_from.has(route[route.size - 1]) }
  } by {
    every_route_is_reached(form, reason, avoided, came_from, route)
  }

  came_from
}

// Follows the exits of each step in `frontier`, and returns the steps that weren't reached before.
fn next_frontier(
  form: Form,
  reason: Reason,
  avoided: Id,
  edit came_from: Map<Id, Id?>,
  frontier: [Id],
) -> List<Id> {
  claim every id: Id {
    came_from.has(id) == ((old came_from).has(id) or result.has(id))
  }

  claim every from in frontier { has_exits(form, reason, avoided, came_from, from) }

  var new = List<Id>()
  for from in frontier {
    new.append(first_visits(edit came_from, from, steps_without(form, reason, avoided, from)))
  }

  new
}

// This runs at each step for each quoted question, where the guard's `exits_of` would take twice as
// long.
fn steps_without(form: Form, reason: Reason, avoided: Id, from: Id) -> List<Id> {
  claim every to: Id {
    if leads_without(form, reason, avoided, from, to) { result.has(to) }
  }

  question = form.questions.get(from) else return []
  match reason {
    :skipped => if from == avoided { [] } else { question.exits() }
    :declined => {
      open: List<Id> =
        question.jumps.filter_map(jump => if jump.question == avoided { none } else { jump.to })
      open + [question.next]
    }
  }
}

// Notes how each of `exits` was reached, unless it had been already. Returns the new ones.
fn first_visits(edit came_from: Map<Id, Id?>, from: Id, exits: [Id]) -> List<Id> {
  claim every id: Id {
    came_from.has(id) == ((old came_from).has(id) or result.has(id))
  }

  claim every to in exits { came_from.has(to) }

  var new = List<Id>()
  for to in exits {
    if came_from.has(to) { continue }
    came_from[to] = some(from)
    new.push(to)
  }

  new
}

spec fn has_exits(
  form: Form,
  reason: Reason,
  avoided: Id,
  reached: Map<Id, Id?>,
  from: Id,
) -> Bool {
  every to: Id {
    if leads_without(form, reason, avoided, from, to) { reached.has(to) }
  }
}

proof fn every_route_is_reached(
  form: Form,
  reason: Reason,
  avoided: Id,
  reached: Map<Id, Id?>,
  route: [Id],
) {
  require reached.has(form.start), is_route_without(form, reason, avoided, route)
  require every from, _ in reached { has_exits(form, reason, avoided, reached, from) }
  claim reached.has(route[route.size - 1])

  if route.size > 1 {
    every_route_is_reached(form, reason, avoided, reached, route[..route.size - 1])
  }
}

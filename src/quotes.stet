// Finds wording that quotes an answer which a respondent may not have given.
import bitset { BitSet }
import ./flow { is_route, is_route_without_testing, leads_to, leads_without_testing }
import ./form { Form }
import ./id { Id }

// Every route to a step passes each question that the step quotes.
pub spec fn quotes_follow_answers(form: Form) -> Bool {
  every route: List<Id> {
    every quoted: Id {
      if is_route(form, route) and form.quotes(route[route.size - 1], quoted) {
        route[..route.size - 1].has(quoted)
      }
    }
  }
}

// Every route to a step takes a jump on each optional question that the step quotes.
pub spec fn quotes_no_decline(form: Form) -> Bool {
  every route: List<Id> {
    every quoted: Id {
      if form.is_optional(quoted) and is_route_without_testing(form, quoted, route) {
        not form.quotes(route[route.size - 1], quoted)
      }
    }
  }
}

// Why someone may have no answer to a question.
type Reason = skipped | declined

fn Reason.applies_to(self, form: Form, question: Id) -> Bool {
  self is :skipped or form.is_optional(question)
}

// Some steps that may follow a question. Whoever lacks an answer to `rules_out` can't go this way.
data Exits { to: List<Id>, rules_out: Id? }

// Leaving a question shows that it wasn't skipped. Only a jump that tests it shows that it wasn't
// declined.
fn exits_of(form: Form, reason: Reason, from: Id) -> List<Exits> {
  claim every id: Id {
    every to: Id {
      if leads_without(form, reason, id, from, to) {
        any exits in result { exits.to.has(to) and exits.rules_out != id }
      }
    }
  }

  question = form.questions.get(from) else return []
  match reason {
    :skipped => [Exits { to: question.exits(), rules_out: from }]
    :declined => question.jumps.map(jump => Exits { to: [jump.to], rules_out: jump.question })
      + [Exits { to: [question.next], rules_out: none }]
  }
}

spec fn leads_without(form: Form, reason: Reason, id: Id, from: Id, to: Id) -> Bool {
  match reason {
    :skipped => id != from and leads_to(form, from, to)
    :declined => leads_without_testing(form, id, from, to)
  }
}

spec fn is_route_without(form: Form, reason: Reason, id: Id, route: [Id]) -> Bool {
  match reason {
    :skipped => is_route(form, route) and not route[..route.size - 1].has(id)
    :declined => is_route_without_testing(form, id, route)
  }
}

// This runs each time that an edition is saved or loaded, so it takes all of the questions at once.
pub fn are_safe(form: Form) -> Bool {
  claim if result { quotes_follow_answers(form) and quotes_no_decline(form) }

  quotes_only_questions(form)
    and none_is_lacked(form, :skipped)
    and (form.questions.all((_, question) => not question.optional)
      or none_is_lacked(form, :declined))
}

fn none_is_lacked(form: Form, reason: Reason) -> Bool {
  claim if result {
    every id, _ in form.questions {
      if reason.applies_to(form, id) { is_never_lacked(form, reason, id) }
    }
  }

  unanswered = find_unanswered(form, reason)
  prove every route: List<Id> {
    every id: Id {
      if form.questions.has(id) and is_route_without(form, reason, id, route) {
        may_lack(form, unanswered, route[route.size - 1], id)
      }
    }
  } by {
    every_lack_is_listed(form, reason, unanswered, route, id)
  }

  form.steps().all(step => {
    wording = form.wording(step) else panic("every step has wording")
    not wording.quoted.any(
      id => may_lack(form, unanswered, step, id) and reason.applies_to(form, id)
    )
  })
}

// For each step, the positions of the questions that some route to it doesn't rule out.
type Unanswered = Map<Id, BitSet>

fn may_lack(form: Form, unanswered: Unanswered, step: Id, question: Id) -> Bool {
  unanswered.get(step) is some(positions)
    and form.questions.position(question) is some(at)
    and positions.has(at)
}

fn find_unanswered(form: Form, reason: Reason) -> Unanswered {
  claim is_complete(form, reason, result)

  var unanswered = Unanswered()
  unanswered[form.start] = BitSet().complement(form.questions.size)

  // One round is enough, unless the form has a loop.
  while not is_settled(form, reason, unanswered) {
    for from in reverse flow.last_to_first(form) {
      for exits in exits_of(form, reason, from) {
        left = on_leaving(form, unanswered, from, exits) else continue
        for to in exits.to { unanswered.get_or_insert(to, BitSet()).add_all(left) }
      }
    }
  }

  unanswered
}

// Returns none unless `from` has been reached.
fn on_leaving(form: Form, unanswered: Unanswered, from: Id, exits: Exits) -> BitSet? {
  var left = copy try unanswered.get(from)
  if exits.rules_out is some(id) and form.questions.position(id) is some(at) { left.remove(at) }
  left
}

fn is_settled(form: Form, reason: Reason, unanswered: Unanswered) -> Bool {
  claim if result { is_complete(form, reason, unanswered) }

  form.questions.all((id, _) => {
    may_lack(form, unanswered, form.start, id) and is_passed_on(form, reason, unanswered, id)
  })
}

fn is_passed_on(form: Form, reason: Reason, unanswered: Unanswered, from: Id) -> Bool {
  claim if result { carries_over(form, reason, unanswered, from) }

  exits_of(form, reason, from).all(exits => {
    left = on_leaving(form, unanswered, from, exits) else return true
    exits.to.all(to => unanswered.get(to) is some(there) and there.has_all(left))
  })
}

// Whatever may be unanswered at `from` may still be at each step that it leads to without that.
spec fn carries_over(form: Form, reason: Reason, unanswered: Unanswered, from: Id) -> Bool {
  every to: Id {
    every id: Id {
      if leads_without(form, reason, id, from, to) and may_lack(form, unanswered, from, id) {
        may_lack(form, unanswered, to, id)
      }
    }
  }
}

spec fn is_complete(form: Form, reason: Reason, unanswered: Unanswered) -> Bool {
  every id, _ in form.questions {
    may_lack(form, unanswered, form.start, id) and carries_over(form, reason, unanswered, id)
  }
}

proof fn every_lack_is_listed(
  form: Form,
  reason: Reason,
  unanswered: Unanswered,
  route: [Id],
  id: Id,
) {
  require is_complete(form, reason, unanswered)
  require form.questions.has(id), is_route_without(form, reason, id, route)
  claim may_lack(form, unanswered, route[route.size - 1], id)

  if route.size > 1 {
    every_lack_is_listed(form, reason, unanswered, route[..route.size - 1], id)
  }
}

fn quotes_only_questions(form: Form) -> Bool {
  claim if result {
    every step: Id {
      every id: Id {
        if form.quotes(step, id) { form.questions.has(id) }
      }
    }
  }

  form.questions.all((_, question) => question.text.quoted.all(id => form.questions.has(id)))
    and form.endings.all((_, text) => text.quoted.all(id => form.questions.has(id)))
}

// `steps` quote a question that can be skipped or declined on the way to them. `route` shows how,
// for the first.
pub data Skip { quoted: Id, steps: List<Id>, route: List<Id> }

pub fn skipping(form: Form, quoted: Id) -> Skip? {
  claim if result is none { is_never_lacked(form, :skipped, quoted) }
  claim if result is none and form.is_optional(quoted) { is_never_lacked(form, :declined, quoted) }

  quoting = quoting_steps(form, quoted)
  if quoting.is_empty() { return none }

  skipped = reached_without(form, :skipped, quoted)
  declined = if form.is_optional(quoted) { reached_without(form, :declined, quoted) } else { Map() }
  steps = quoting.filter(step => skipped.has(step) or declined.has(step))
  var route: List<Id> = [try steps.first()]
  came_from = if skipped.has(route[0]) { skipped } else { declined }
  while came_from[route[route.size - 1]] is some(earlier) { route.push(earlier) }

  Skip { quoted, steps, route: route.reversed() }
}

fn quoting_steps(form: Form, quoted: Id) -> List<Id> {
  claim every step: Id {
    if form.quotes(step, quoted) { result.has(step) }
  }

  form.steps().filter(step => form.quotes(step, quoted))
}

spec fn is_never_lacked(form: Form, reason: Reason, quoted: Id) -> Bool {
  every route: List<Id> {
    if is_route_without(form, reason, quoted, route) {
      not form.quotes(route[route.size - 1], quoted)
    }
  }
}

// The steps that can be reached without answering `avoided`, each with the one before it on a
// shortest route.
fn reached_without(form: Form, reason: Reason, avoided: Id) -> Map<Id, Id?> {
  claim every route: List<Id> {
    if is_route_without(form, reason, avoided, route) { result.has(route[route.size - 1]) }
  }

  var came_from = Map<Id, Id?>(), frontier: List<Id> = [form.start]
  came_from[form.start] = none
  while not frontier.is_empty() {
    invariant every id, _ in came_from {
      frontier.has(id) or has_exits(form, reason, avoided, came_from, id)
    }

    frontier = next_frontier(form, reason, avoided, edit came_from, frontier)
  }

  prove every route: List<Id> {
    if is_route_without(form, reason, avoided, route) { came_from.has(route[route.size - 1]) }
  } by {
    every_route_is_reached(form, reason, avoided, came_from, route)
  }

  came_from
}

proof fn every_route_is_reached(
  form: Form,
  reason: Reason,
  avoided: Id,
  reached: Map<Id, Id?>,
  route: [Id],
) {
  require reached.has(form.start), is_route_without(form, reason, avoided, route)
  require every from, _ in reached { has_exits(form, reason, avoided, reached, from) }
  claim reached.has(route[route.size - 1])

  if route.size > 1 {
    every_route_is_reached(form, reason, avoided, reached, route[..route.size - 1])
  }
}

// Follows the exits of each step in `frontier`, and returns the steps that weren't reached before.
fn next_frontier(
  form: Form,
  reason: Reason,
  avoided: Id,
  edit came_from: Map<Id, Id?>,
  frontier: [Id],
) -> List<Id> {
  claim every id: Id {
    came_from.has(id) == ((old came_from).has(id) or result.has(id))
  }

  claim every from in frontier { has_exits(form, reason, avoided, came_from, from) }

  var new = List<Id>()
  for from in frontier {
    new.append(first_visits(edit came_from, from, steps_without(form, reason, avoided, from)))
  }

  new
}

// This runs at each step for each quoted question, where `exits_of` would take twice as long.
fn steps_without(form: Form, reason: Reason, avoided: Id, from: Id) -> List<Id> {
  claim every to: Id {
    if leads_without(form, reason, avoided, from, to) { result.has(to) }
  }

  question = form.questions.get(from) else return []
  match reason {
    :skipped => if from == avoided { [] } else { question.exits() }
    :declined => {
      open: List<Id> =
        question.jumps.filter_map(jump => if jump.question == avoided { none } else { jump.to })
      open + [question.next]
    }
  }
}

// Notes how each of `exits` was reached, unless it had been already. Returns the new ones.
fn first_visits(edit came_from: Map<Id, Id?>, from: Id, exits: [Id]) -> List<Id> {
  claim every id: Id {
    came_from.has(id) == ((old came_from).has(id) or result.has(id))
  }

  claim every to in exits { came_from.has(to) }

  var new = List<Id>()
  for to in exits {
    if came_from.has(to) { continue }
    came_from[to] = some(from)
    new.push(to)
  }

  new
}

spec fn has_exits(
  form: Form,
  reason: Reason,
  avoided: Id,
  reached: Map<Id, Id?>,
  from: Id,
) -> Bool {
  every to: Id {
    if leads_without(form, reason, avoided, from, to) { reached.has(to) }
  }
}

// Finds wording that quotes an answer which a respondent may not have given.
import ./flow { is_route, leads_to }
import ./form { Form }
import ./id { Id }

// Every route to a step passes each question that the step quotes.
pub spec fn quotes_follow_answers(form: Form) -> Bool {
  every route: List<Id> {
    every quoted: Id {
      if is_route(form, route) and form.quotes(route[route.size - 1], quoted) {
        route[..route.size - 1].has(quoted)
      }
    }
  }
}

pub fn are_safe(form: Form) -> Bool {
  claim if result { quotes_follow_answers(form) }

  quotes_only_questions(form) and form.questions.all((id, _) => skipping(form, id) is none)
}

fn quotes_only_questions(form: Form) -> Bool {
  claim if result {
    every step: Id {
      every id: Id {
        if form.quotes(step, id) { form.questions.has(id) }
      }
    }
  }

  form.questions.all((_, question) => question.text.quoted.all(id => form.questions.has(id)))
    and form.endings.all((_, text) => text.quoted.all(id => form.questions.has(id)))
}

// `steps` quote a question that can be skipped on the way to them. `route` shows how, for the
// first.
pub data Skip { quoted: Id, steps: List<Id>, route: List<Id> }

pub fn skipping(form: Form, quoted: Id) -> Skip? {
  claim if result is none { is_never_skipped(form, quoted) }

  quoting = quoting_steps(form, quoted)
  if quoting.is_empty() { return none }

  came_from = reached_without(form, quoted)
  prove every route: List<Id> {
    if is_route(form, route) and not route[..route.size - 1].has(quoted) {
      came_from.has(route[route.size - 1])
    }
  }

  steps = quoting.filter(step => came_from.has(step))
  var route: List<Id> = [try steps.first()]
  while came_from[route[route.size - 1]] is some(earlier) { route.push(earlier) }

  Skip { quoted, steps, route: route.reversed() }
}

fn quoting_steps(form: Form, quoted: Id) -> List<Id> {
  claim every step: Id {
    if form.quotes(step, quoted) { result.has(step) }
  }

  form.steps().filter(step => form.quotes(step, quoted))
}

spec fn is_never_skipped(form: Form, quoted: Id) -> Bool {
  every route: List<Id> {
    if is_route(form, route) and form.quotes(route[route.size - 1], quoted) {
      route[..route.size - 1].has(quoted)
    }
  }
}

// The steps that can be reached without answering `avoided`, each with the one before it on a
// shortest route.
fn reached_without(form: Form, avoided: Id) -> Map<Id, Id?> {
  claim result.has(form.start) and is_closed(form, avoided, result)

  var came_from = Map<Id, Id?>(), frontier: List<Id> = [form.start]
  came_from[form.start] = none
  while not frontier.is_empty() {
    invariant every id, _ in came_from {
      frontier.has(id) or has_exits(form, avoided, came_from, id)
    }

    frontier = next_frontier(form, avoided, edit came_from, frontier)
  }

  came_from
}

// Follows the exits of each step in `frontier`, and returns the steps that weren't reached before.
fn next_frontier(
  form: Form,
  avoided: Id,
  edit came_from: Map<Id, Id?>,
  frontier: [Id],
) -> List<Id> {
  claim every id: Id {
    came_from.has(id) == ((old came_from).has(id) or result.has(id))
  }

  claim every from in frontier { has_exits(form, avoided, came_from, from) }

  var new = List<Id>()
  for done, from in frontier {
    invariant every i in 0..done { has_exits(form, avoided, came_from, frontier[i]) }

    if from != avoided and form.questions.get(from) is some(question) {
      new.append(first_visits(edit came_from, from, question.exits()))
    }
  }

  new
}

// Notes how each of `exits` was reached, unless it had been already. Returns the new ones.
fn first_visits(edit came_from: Map<Id, Id?>, from: Id, exits: [Id]) -> List<Id> {
  claim every id: Id {
    came_from.has(id) == ((old came_from).has(id) or result.has(id))
  }

  claim every to in exits { came_from.has(to) }

  var new = List<Id>()
  for to in exits {
    if came_from.has(to) { continue }
    came_from[to] = some(from)
    new.push(to)
  }

  new
}

spec fn has_exits(form: Form, avoided: Id, reached: Map<Id, Id?>, from: Id) -> Bool {
  from == avoided or every to: Id {
    if leads_to(form, from, to) { reached.has(to) }
  }
}

spec fn is_closed(form: Form, avoided: Id, reached: Map<Id, Id?>) -> Bool {
  every from, _ in reached { has_exits(form, avoided, reached, from) }
}

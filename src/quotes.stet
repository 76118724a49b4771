// Finds wording that quotes an answer which a respondent may not have given.
//
// There are two searches, which share only the terms in this file:
// - `are_safe`, in quotes/guard.stet, says yes or no for a whole form, and guards every edition.
// - `skipping`, in quotes/explain.stet, finds the route that a draft's problem shows.
//
// Keep them apart, since problems.tests checks one against the other.
part quotes/explain, quotes/guard

import bitset { BitSet }
import ./flow { is_route, is_route_without_testing, leads_to, leads_without_testing }
import ./form { Form }
import ./id { Id }

// Every route to a step passes each question that the step quotes.
pub spec fn quotes_follow_answers(form: Form) -> Bool {
  every route: List<Id> {
    every quoted: Id {
      if is_route(form, route) and form.quotes(route[route.size - 1], quoted) {
        route[..route.size - 1].has(quoted)
      }
    }
  }
}

// Every route to a step takes a jump on each optional question that the step quotes.
pub spec fn quotes_no_decline(form: Form) -> Bool {
  every route: List<Id> {
    every quoted: Id {
      if form.is_optional(quoted) and is_route_without_testing(form, quoted, route) {
        not form.quotes(route[route.size - 1], quoted)
      }
    }
  }
}

// Why someone may have no answer to a question.
type Reason = skipped | declined

// Someone who lacks an answer to `id`, for this reason, may go from one step to the other.
spec fn leads_without(form: Form, reason: Reason, id: Id, from: Id, to: Id) -> Bool {
  match reason {
    :skipped => id != from and leads_to(form, from, to)
    :declined => leads_without_testing(form, id, from, to)
  }
}

spec fn is_route_without(form: Form, reason: Reason, id: Id, route: [Id]) -> Bool {
  match reason {
    :skipped => is_route(form, route) and not route[..route.size - 1].has(id)
    :declined => is_route_without_testing(form, id, route)
  }
}

spec fn is_never_lacked(form: Form, reason: Reason, quoted: Id) -> Bool {
  every route: List<Id> {
    if is_route_without(form, reason, quoted, route) {
      not form.quotes(route[route.size - 1], quoted)
    }
  }
}

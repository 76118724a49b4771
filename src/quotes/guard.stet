// Decides whether all of a form's quotes are safe. It runs each time that an edition is saved or
// loaded, so it follows every question at once, as a bit in a set, and keeps no routes.
part of quotes

pub fn are_safe(form: Form) -> Bool {
  claim if result { quotes_follow_answers(form) and quotes_no_decline(form) }

  quotes_only_questions(form)
    and none_is_lacked(form, :skipped)
    and (form.questions.all((_, question) => not question.optional)
      or none_is_lacked(form, :declined))
}

fn quotes_only_questions(form: Form) -> Bool {
  claim if result {
    every step: Id {
      every id: Id {
        if form.quotes(step, id) { form.questions.has(id) }
      }
    }
  }

  form.questions.all((_, question) => question.text.quoted.all(id => form.questions.has(id)))
    and form.endings.all((_, text) => text.quoted.all(id => form.questions.has(id)))
}

fn none_is_lacked(form: Form, reason: Reason) -> Bool {
  claim if result {
    every id, _ in form.questions {
      if reason.applies_to(form, id) { is_never_lacked(form, reason, id) }
    }
  }

  unanswered = find_unanswered(form, reason)
  prove every route: List<Id> {
    every id: Id {
      if form.questions.has(id) and is_route_without(form, reason, id, route) {
        may_lack(form, unanswered, route[route.size - 1], id)
      }
    }
  } by {
    every_lack_is_listed(form, reason, unanswered, route, id)
  }

  form.steps().all(step => {
    wording = form.wording(step) else panic("every step has wording")
    not wording.quoted.any(
      id => may_lack(form, unanswered, step, id) and reason.applies_to(form, id)
    )
  })
}

fn Reason.applies_to(self, form: Form, question: Id) -> Bool {
  self is :skipped or form.is_optional(question)
}

// For each step, the positions of the questions that some route to it doesn't rule out.
type Unanswered = Map<Id, BitSet>

fn may_lack(form: Form, unanswered: Unanswered, step: Id, question: Id) -> Bool {
  unanswered.get(step) is some(positions)
    and form.questions.position(question) is some(at)
    and positions.has(at)
}

fn find_unanswered(form: Form, reason: Reason) -> Unanswered {
  claim is_complete(form, reason, result)

  var unanswered = Unanswered()
  unanswered[form.start] = BitSet().complement(form.questions.size)

  // One round is enough, unless the form has a loop.
  while not is_settled(form, reason, unanswered) {
    for from in reverse flow.last_to_first(form) {
      for exits in exits_of(form, reason, from) {
        left = on_leaving(form, unanswered, from, exits) else continue
        for to in exits.to { unanswered.get_or_insert(to, BitSet()).add_all(left) }
      }
    }
  }

  unanswered
}

// Some steps that may follow a question. Whoever lacks an answer to `rules_out` can't go this way.
data Exits { to: List<Id>, rules_out: Id? }

// Leaving a question shows that it wasn't skipped. Only a jump that tests it shows that it wasn't
// declined.
fn exits_of(form: Form, reason: Reason, from: Id) -> List<Exits> {
  claim every id: Id {
    every to: Id {
      if leads_without(form, reason, id, from, to) {
        any exits in result { exits.to.has(to) and exits.rules_out != id }
      }
    }
  }

  question = form.questions.get(from) else return []
  match reason {
    :skipped => [Exits { to: question.exits(), rules_out: from }]
    :declined => question.jumps.map(jump => Exits { to: [jump.to], rules_out: jump.question })
      + [Exits { to: [question.next], rules_out: none }]
  }
}

// Returns none unless `from` has been reached.
fn on_leaving(form: Form, unanswered: Unanswered, from: Id, exits: Exits) -> BitSet? {
  var left = copy try unanswered.get(from)
  if exits.rules_out is some(id) and form.questions.position(id) is some(at) { left.remove(at) }
  left
}

fn is_settled(form: Form, reason: Reason, unanswered: Unanswered) -> Bool {
  claim if result { is_complete(form, reason, unanswered) }

  form.questions.all((id, _) => {
    may_lack(form, unanswered, form.start, id) and is_passed_on(form, reason, unanswered, id)
  })
}

fn is_passed_on(form: Form, reason: Reason, unanswered: Unanswered, from: Id) -> Bool {
  claim if result { carries_over(form, reason, unanswered, from) }

  exits_of(form, reason, from).all(exits => {
    left = on_leaving(form, unanswered, from, exits) else return true
    exits.to.all(to => unanswered.get(to) is some(there) and there.has_all(left))
  })
}

// Whatever may be unanswered at `from` may still be at each step that it leads to without that.
spec fn carries_over(form: Form, reason: Reason, unanswered: Unanswered, from: Id) -> Bool {
  every to: Id {
    every id: Id {
      if leads_without(form, reason, id, from, to) and may_lack(form, unanswered, from, id) {
        may_lack(form, unanswered, to, id)
      }
    }
  }
}

spec fn is_complete(form: Form, reason: Reason, unanswered: Unanswered) -> Bool {
  every id, _ in form.questions {
    may_lack(form, unanswered, form.start, id) and carries_over(form, reason, unanswered, id)
  }
}

proof fn every_lack_is_listed(
  form: Form,
  reason: Reason,
  unanswered: Unanswered,
  route: [Id],
  id: Id,
) {
  require is_complete(form, reason, unanswered)
  require form.questions.has(id), is_route_without(form, reason, id, route)
  claim may_lack(form, unanswered, route[route.size - 1], id)

  if route.size > 1 {
    every_lack_is_listed(form, reason, unanswered, route[..route.size - 1], id)
  }
}

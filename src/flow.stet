// Where a form's jumps can lead. A route here is any chain of jumps from the start, whether or not
// some answers would take a respondent along it.
import graph
import ./form { Form }
import ./id { Id }

pub spec fn leads_to(form: Form, from: Id, to: Id) -> Bool {
  form.questions.get(from) is some(question)
    and (question.next == to or any jump in question.jumps { jump.to == to })
}

pub spec fn is_route(form: Form, route: [Id]) -> Bool {
  route.size > 0
    and route[0] == form.start
    and every i in 1..route.size { leads_to(form, route[i - 1], route[i]) }
}

// It leads there without any jump that tests `id`, so someone who declined that may go this way.
pub spec fn leads_without_testing(form: Form, id: Id, from: Id, to: Id) -> Bool {
  form.questions.get(from) is some(question)
    and (question.next == to
      or any jump in question.jumps { jump.to == to and jump.question != id })
}

pub spec fn is_route_without_testing(form: Form, id: Id, route: [Id]) -> Bool {
  route.size > 0
    and route[0] == form.start
    and every i in 1..route.size { leads_without_testing(form, id, route[i - 1], route[i]) }
}

// A route can't go on forever without repeating a step, and every question has a `next`. So if this
// holds, the only place where a route can stop is an ending, and it gets to one.
pub spec fn always_ends(form: Form) -> Bool {
  every route: List<Id> {
    if is_route(form, route) {
      every i in 0..route.size {
        form.has_step(route[i]) and every j in 0..i { route[j] != route[i] }
      }
    }
  }
}

pub fn ends_on_every_route(form: Form) -> Bool {
  claim if result { always_ends(form) }

  ranks = rank_steps(form)
  prove every route: List<Id> {
    if ranks.has(form.start) and is_route(form, route) { goes_down(ranks, route) }
  } by {
    routes_go_down(form, ranks, route)
  }

  ranks.has(form.start)
}

// Ranks each step from which every route ends, above all the steps that it leads to.
fn rank_steps(form: Form) -> Map<Id, Int> {
  claim is_ranking(form, result)

  var ranks = Map<Id, Int>()
  for rank, id in last_to_first(form) {
    invariant is_ranking(form, ranks)
    invariant every _, lower in ranks { lower < rank }

    ends = if form.questions.get(id) is some(question) {
      ranks.has(question.next) and question.jumps.all(jump => ranks.has(jump.to))
    } else {
      form.endings.has(id)
    }

    if ends and not ranks.has(id) { ranks[id] = rank }
  }

  ranks
}

spec fn is_ranking(form: Form, ranks: Map<Id, Int>) -> Bool {
  every from, rank in ranks {
    form.has_step(from) and every to: Id {
      if leads_to(form, from, to) { ranks.has(to) and ranks[to] < rank }
    }
  }
}

spec fn goes_down(ranks: Map<Id, Int>, route: [Id]) -> Bool {
  every i in 0..route.size {
    ranks.has(route[i])
      and every j in 0..i { ranks.has(route[j]) and ranks[route[j]] > ranks[route[i]] }
  }
}

proof fn routes_go_down(form: Form, ranks: Map<Id, Int>, route: [Id]) {
  require is_ranking(form, ranks), ranks.has(form.start), is_route(form, route)
  claim goes_down(ranks, route)

  if route.size > 1 { routes_go_down(form, ranks, route[..route.size - 1]) }
}

// The ids that the start leads to, each after all that it leads to, unless they're in a loop.
pub fn last_to_first(form: Form) -> List<Id> {
  components(form, [form.start]).flat_map(component => component)
}

// Each set of questions that lead back to one another.
pub fn loops(form: Form) -> List<List<Id>> {
  components(form, form.questions.keys()).filter(component => {
    component.size > 1
      or form.questions.get(component[0]) is some(only) and only.exits().has(component[0])
  })
}

fn components(form: Form, starts: [Id]) -> List<List<Id>> {
  var edges = List<(Id, Id)>()
  for id, question in form.questions {
    for to in question.exits() { edges.push((id, to)) }
  }

  graph.strongly_connected_components(starts, edges)
}

// The map between two stored editions, with its counts, as an analyst is sent it.
import error
import json { Json }
import server/http { SignedIn }
import ./access { Analyst }
import ./comparison { Match, Status }
import ./edition { Edition }
import ./id { Id }
import ./span { are_stored, Span }
import ./state { State }

pub data ComparisonView is Json { from: Int, to: Int, questions: List<QuestionView> }
pub data QuestionView { question: Id, status: Status, groups: List<GroupView> }

// Only a comparable question's groups have a total.
pub data GroupView { from: List<ChoiceCount>, to: List<ChoiceCount>, total: Int? }
pub data ChoiceCount { id: Id, label: Text, count: Int }

pub fn between(state: State, caller: SignedIn<Text>, id: Str, span: Span) -> ComparisonView {
  // A lead or an analyst gets a map between any two editions, and nobody else gets one.
  claim succeeds
    == (state.role(id, caller.id) is some(:lead | :analyst)
      and span.first < span.last
      and every number in span.first..=span.last { state.editions.row((id, number)) is not none })

  claim if succeeds {
    any editions: List<Frozen<Edition>> {
      are_stored(state, id, span, editions) and is_map_of(state, id, span, editions, result)
    }
  }

  // An answer is never put beside just some of the choices that its respondent might pick now.
  claim if succeeds {
    any editions: List<Frozen<Edition>> {
      are_stored(state, id, span, editions)
        and every view in result.questions { keeps_splits_whole(editions, view) }
    }
  }

  viewer = access.viewer_for(state, caller, id)
  analyst = viewer.as_analyst()
  error.check(span.first < span.last, "`from` has to be an earlier edition than `to`.")

  editions = span.editions(state, viewer)
  earlier = Side { analyst, number: span.first, edition: editions[0] }
  later = Side { analyst, number: span.last, edition: editions[editions.size - 1] }
  matches = comparison.compare(editions)
  questions = matches.map(found => view_of(state, found, earlier, later))

  prove every i, view in questions { keeps_splits_whole(editions, view) } by {
    right_view_keeps_splits_whole(state, id, span, editions, view, matches[i])
  }

  ComparisonView { from: span.first, to: span.last, questions }
}

// One of the two editions that are compared.
type Side { analyst: read Analyst, number: Int, edition: Frozen<Edition> }

fn Side.counts(self, state: State, question: Id, choices: [Id]) -> List<ChoiceCount> {
  claim are_counts(state, @analyst.id(), @number, question, choices, result)

  choices.map(id => {
    choice = @edition.form.questions[question].choice(id) else panic("a group's choices exist")
    ChoiceCount { id, label: choice.label, count: @analyst.tally(state, @number, question, id) }
  })
}

fn view_of(state: State, found: Match, earlier: Side, later: Side) -> QuestionView {
  proved require earlier.analyst.id() == later.analyst.id()
  claim shows(
    state,
    earlier.analyst.id(),
    Span { first: earlier.number, last: later.number },
    result,
    found,
  )

  groups = found.groups.map(group => {
    from = earlier.counts(state, found.question, group.old_choices)
    to = later.counts(state, found.question, group.new_choices)
    total = from.sum(it => it.count) + to.sum(it => it.count)
    GroupView { from, to, total: if found.status is :comparable { total } else { none } }
  })

  QuestionView { question: found.question, status: found.status, groups }
}

spec fn keeps_splits_whole(editions: [Frozen<Edition>], view: QuestionView) -> Bool {
  opaque

  every group in view.groups {
    every answer in group.from {
      every half: Id {
        if comparison.may_become(editions, view.question, answer.id, half) {
          any listed in group.to { listed.id == half }
        }
      }
    }
  }
}

// It has each question of the two editions, and shows how that compares between them.
spec fn is_map_of(
  state: State,
  id: Str,
  span: Span,
  editions: [Frozen<Edition>],
  map: ComparisonView,
) -> Bool {
  map.from == span.first
    and map.to == span.last
    and (every question: Id {
      not comparison.is_in_either(editions, question)
        or any view in map.questions { view.question == question }
    })
    and every view in map.questions {
      any found: Match {
        comparison.is_right(editions, found) and shows(state, id, span, view, found)
      }
    }
}

// It has the same groups, with each edition's own counts, and adds them up only if it's comparable.
spec fn shows(state: State, id: Str, span: Span, view: QuestionView, found: Match) -> Bool {
  opaque

  view.question == found.question
    and view.status == found.status
    and view.groups.size == found.groups.size
    and every i, group in view.groups {
      are_counts(state, id, span.first, view.question, found.groups[i].old_choices, group.from)
        and are_counts(state, id, span.last, view.question, found.groups[i].new_choices, group.to)
        and match group.total {
          some(total) => view.status is :comparable
            and total == group.from.sum(it => it.count) + group.to.sum(it => it.count)
          none => view.status is not :comparable
        }
    }
}

spec fn are_counts(
  state: State,
  id: Str,
  edition: Int,
  question: Id,
  choices: [Id],
  counts: [ChoiceCount],
) -> Bool {
  counts.size == choices.size and every i, listed in counts {
    listed.id == choices[i]
      and (not state.tallies_are_exact()
        or listed.count == state.finished_with((id, edition, question, listed.id)))
  }
}

proof fn right_view_keeps_splits_whole(
  state: State,
  id: Str,
  span: Span,
  editions: [Frozen<Edition>],
  view: QuestionView,
  found: Match,
) {
  require comparison.is_right(editions, found), shows(state, id, span, view, found)
  claim keeps_splits_whole(editions, view)
}

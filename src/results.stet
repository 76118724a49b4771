// The routes that analysts use.
import error
import json { Json }
import server/http { Request, SignedIn }
import server/verbs { Verbs }
import ./access { Analyst }
import ./comparison { Match, Status }
import ./edition { Edition }
import ./id { Id }
import ./interview { Answer }
import ./paging
import ./state { database, State }

pub fn add_routes(edit router: http.Router<Text>) {
  // The largest comparisons take a couple of seconds.
  router.with(http.Options { slow: :cut }, group => {
    group.read("GET /questionnaires/:id/comparison", compare)
  })

  router.read("GET /questionnaires/:id/editions/:number/responses", list_responses)
}

data Span is http.Query { from: Int, to: Int }

data ComparisonView is Json { from: Int, to: Int, questions: List<QuestionView> }
data QuestionView { question: Id, status: Status, groups: List<GroupView> }

// Only a comparable question's groups have a total.
data GroupView { from: List<ChoiceCount>, to: List<ChoiceCount>, total: Int? }
data ChoiceCount { id: Id, label: Text, count: Int }

fn compare(caller: SignedIn<Text>, request: Request, id: Str, span: Span) -> ComparisonView {
  database.read(request, state => {
    viewer = access.viewer_for(state, caller, id)
    analyst = viewer.as_analyst()
    error.check(span.from < span.to, "`from` has to be an earlier edition than `to`.")

    var editions = List<Frozen<Edition>>()
    for number in span.from..=span.to { editions.push(viewer.published(state, number).edition) }

    earlier = Side { analyst, number: span.from, edition: editions[0] }
    later = Side { analyst, number: span.to, edition: editions[editions.size - 1] }
    questions = comparison.compare(editions).map(found => view_of(state, found, earlier, later))
    ComparisonView { from: span.from, to: span.to, questions }
  })
}

// One of the two editions that are compared.
type Side { analyst: read Analyst, number: Int, edition: Frozen<Edition> }

fn Side.counts(self, state: State, question: Id, choices: [Id]) -> List<ChoiceCount> {
  choices.map(id => {
    choice = @edition.form.questions[question].choice(id) else panic("a group's choices exist")
    ChoiceCount { id, label: choice.label, count: @analyst.tally(state, @number, question, id) }
  })
}

fn view_of(state: State, found: Match, earlier: Side, later: Side) -> QuestionView {
  groups = found.groups.map(group => {
    from = earlier.counts(state, found.question, group.old_choices)
    to = later.counts(state, found.question, group.new_choices)
    total = from.sum(it => it.count) + to.sum(it => it.count)
    GroupView { from, to, total: if found.status is :comparable { total } else { none } }
  })

  QuestionView { question: found.question, status: found.status, groups }
}

data ResponseView { id: Text, answers: Map<Id, Answer> }
data Responses is Json { responses: List<ResponseView>, next: Text? }

// Lists an edition's finished responses, as they were given.
fn list_responses(
  caller: SignedIn<Text>,
  request: Request,
  id: Str,
  number: Int,
  wanted: paging.Wanted,
) -> Responses {
  database.read(request, state => {
    analyst = access.viewer_for(state, caller, id).as_analyst()
    _ = error.found(state.editions.get((id, number)))
    rows = state.responses.all().under((id, number))
    page = rows.page(wanted.from, wanted.limit, ((_, _, response_id), stored) => {
      ResponseView { id: response_id, answers: try analyst.finished_answers(stored) }
    })

    Responses { responses: page.items, next: page.next }
  })
}

// The routes that analysts use.
import error
import json { Json }
import server/http { Request, Response, SignedIn }
import server/verbs { Verbs }
import ./access
import ./export
import ./id { Id }
import ./interview { Answer }
import ./maps { ComparisonView }
import ./paging
import ./span { Span }
import ./state { database, State }
import ./trend

// Maps, trends and exports can take seconds, which a signed-in read is allowed. Don't mark them
// `slow`: with that, one that ends just inside the CPU limit gets 500 as its reply is handed on.
pub fn add_routes(edit router: http.Router<Text>) {
  router.read("GET /questionnaires/:id/comparison", compare)

  // These may have to group every choice that fits in a questionnaire's 256 MiB.
  router.with(http.Options { memory: 1 << 30 }, group => {
    group.read("GET /questionnaires/:id/trend", show_trend)
    group.read("GET /questionnaires/:id/export", send_export)
  })

  router.read("GET /questionnaires/:id/editions/:number/responses", list_responses)
}

// A request for a map has its own names for the two ends of the span.
data Ends is http.Query { from: Int, to: Int }

fn compare(caller: SignedIn<Text>, request: Request, id: Str, ends: Ends) -> ComparisonView {
  span = Span { first: ends.from, last: ends.to }
  database.read(request, state => maps.between(state, caller, id, span))
}

fn show_trend(caller: SignedIn<Text>, request: Request, id: Str, span: Span) -> Response {
  // Writing a large trend's JSON takes longer than a request may compute outside a read.
  database.read(request, state => http.json_of(200, trend.view_for(state, caller, id, span)))
}

fn send_export(
  caller: SignedIn<Text>,
  request: Request,
  id: Str,
  span: Span,
  wanted: export.Wanted,
) -> Response {
  page = database.read(request, state => export.page_for(state, caller, id, span, wanted))
  response = http.bytes(200, "text/csv; charset=utf-8", page.csv.into_bytes())
  if page.next is some(next) { response.header("next", next) } else { response }
}

pub data ResponseView { id: Text, answers: Map<Id, Answer> }
pub data Responses is Json { responses: List<ResponseView>, next: Text? }

// Lists an edition's finished responses, as they were given.
fn list_responses(
  caller: SignedIn<Text>,
  request: Request,
  id: Str,
  number: Int,
  wanted: paging.Wanted,
) -> Responses {
  database.read(request, state => responses_for(state, caller, id, number, wanted))
}

pub fn responses_for(
  state: State,
  caller: SignedIn<Text>,
  id: Str,
  number: Int,
  wanted: paging.Wanted,
) -> Responses {
  analyst = access.viewer_for(state, caller, id).as_analyst()
  _ = error.found(state.editions.get((id, number)))

  // A cursor is a response's id.
  page = wanted.page(
    state.responses.all().under((id, number)),
    row_at: cursor => analyst.finished_key(state, number, cursor),
    cursor_at: last => last.id,
    to_item: ((_, _, response_id), stored) => {
      ResponseView { id: response_id, answers: try analyst.finished_answers(stored) }
    },
  )

  Responses { responses: page.items, next: page.next }
}

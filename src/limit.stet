// The routes that read and set how many responses a questionnaire may have.
import json { Json }
import server/http { Request, Response, SignedIn }
import server/private_rows { Private }
import server/verbs { Verbs }
import ./access
import ./state { database, ResponseLimit, State }

pub fn add_routes(edit router: http.Router<Text>) {
  router.read("GET /questionnaires/:id/limit", show)
  router.write("PUT /questionnaires/:id/limit", set_limit)
}

pub data Limit is Json { responses: ResponseLimit }

fn show(caller: SignedIn<Text>, request: Request, id: Str) -> Limit {
  database.read(request, state => view_for(state, caller, id))
}

pub fn view_for(state: State, caller: SignedIn<Text>, id: Str) -> Limit {
  Limit { responses: access.viewer_for(state, caller, id).response_limit(state) }
}

fn set_limit(caller: SignedIn<Text>, request: Request, id: Str, new: Limit) -> Response {
  database.write(request, caller, (state, tx) => {
    access.writer_for(state, tx, id).permit(:set_limit)
    state.limits.put(id, Private(id, new.responses))
    http.json_of(200, new)
  })
}

// The routes that read and replace a questionnaire's draft.
import error
import json { Json }
import server/http { Request, Response, SignedIn }
import server/private_rows { Private }
import server/verbs { Verbs }
import ./access
import ./form { Form }
import ./problems { Problem }
import ./state { database, Draft, State }

pub fn add_routes(edit router: http.Router<Text>) {
  router.read("GET /questionnaires/:id/draft", show)
  router.with(http.Options { max_body: 1 << 20 }, group => {
    group.write("PUT /questionnaires/:id/draft", replace_draft)
  })
}

pub data DraftView is Json { revision: Int, form: Form, problems: List<Problem> }

fn show(caller: SignedIn<Text>, request: Request, id: Str) -> DraftView {
  database.read(request, state => view_for(state, caller, id))
}

pub fn view_for(state: State, caller: SignedIn<Text>, id: Str) -> DraftView {
  viewer = access.viewer_for(state, caller, id)
  draft = viewer.draft(state)
  found = problems.of_draft(draft.form, viewer.latest_edition(state))
  DraftView { revision: draft.revision, form: draft.form, problems: found }
}

// `revision` is the one that the author began from, so that they can't overwrite a colleague's work
// without having seen it.
data Edit is Json { revision: Int, form: Form }
data Saved is Json { revision: Int }

fn replace_draft(caller: SignedIn<Text>, request: Request, id: Str, new: Edit) -> Response {
  database.write(request, caller, (state, tx) => {
    viewer = access.writer_for(state, tx, id)
    viewer.permit(:draft)
    if viewer.draft(state).revision != new.revision { fail stale_revision() }

    revision = new.revision + 1
    state.drafts.put(id, Private(id, Draft { revision, form: new.form }))
    http.json_of(200, Saved { revision })
  })
}

pub fn stale_revision() -> error.Error {
  error.conflict("The draft has changed since that revision.", code: "stale_revision")
}

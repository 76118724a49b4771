// The routes that publish a draft, and show what was published.
import json { Json }
import server/http { Created, Reply, Request, Response, SignedIn }
import server/private_rows { Private }
import server/verbs { Verbs }
import ./access
import ./drafts
import ./edition { Edition }
import ./form { Form }
import ./lineage
import ./problems { Problem }
import ./state { database, Draft, Published, State }

pub fn add_routes(edit router: http.Router<Text>) {
  router.write("POST /questionnaires/:id/editions", publish)
  router.read("GET /questionnaires/:id/editions", list)
  router.read("GET /questionnaires/:id/editions/:number", show)
}

// `revision` is the draft that the lead has looked at.
data Approval is Json { revision: Int }
pub data Summary is Json { edition: Int, published_at: Moment }
data Refusal is Json { error: Text, message: Text, problems: List<Problem> }

type Verdict = ready(Frozen<Edition>) | refused(List<Problem>)

fn publish(caller: SignedIn<Text>, request: Request, id: Str, approval: Approval) -> Response {
  // A large draft takes a while to check, and other writers would wait if that were in the change.
  (revision, verdict) = database.read(request, state => {
    viewer = access.viewer_for(state, caller, id)
    viewer.permit(:publish)
    draft = viewer.draft(state)
    (draft.revision, judge(draft.form, viewer.latest_edition(state)))
  })

  database.write(request, caller, (state, tx) => {
    viewer = access.writer_for(state, tx, id)
    viewer.permit(:publish)
    if approval.revision != revision or viewer.draft(state).revision != revision {
      fail drafts.stale_revision()
    }

    edition = match verdict {
      :ready(ready) => ready
      :refused(found) => return refusal(found)
    }

    number = state.edition_count(id) + 1
    published = Published { edition, at: tx.now, publisher: tx.user_id }
    state.editions.insert((id, number), Private(id, published))

    // The new revision also stops anything that was checked against the previous edition.
    draft = Draft { revision: revision + 1, form: lineage.next_draft(edition.form) }
    state.drafts.put(id, Private(id, draft))
    Created(Summary { edition: number, published_at: tx.now }).respond()
  })
}

fn judge(form: Form, latest: Frozen<Edition>?) -> Verdict {
  found = problems.of_draft(form, latest)
  if not found.is_empty() { return :refused(found) }
  :ready(Frozen.of(Edition.of(form) else panic("a form with no problems is safe")))
}

fn refusal(problems: List<Problem>) -> Response {
  message = "The draft can't be published until its problems are mended."
  http.json(422, json.encode(Refusal { error: "has_problems", message, problems }))
}

pub data Summaries is Json { editions: List<Summary> }

fn list(caller: SignedIn<Text>, request: Request, id: Str) -> Summaries {
  database.read(request, state => list_for(state, caller, id))
}

pub fn list_for(state: State, caller: SignedIn<Text>, id: Str) -> Summaries {
  publications = access.viewer_for(state, caller, id).publications(state)
  Summaries {
    editions: publications.map(((edition, published_at)) => Summary { edition, published_at }),
  }
}

pub data EditionView is Json { edition: Int, published_at: Moment, form: Form }

fn show(caller: SignedIn<Text>, request: Request, id: Str, number: Int) -> EditionView {
  database.read(request, state => view_for(state, caller, id, number))
}

pub fn view_for(state: State, caller: SignedIn<Text>, id: Str, number: Int) -> EditionView {
  published = access.viewer_for(state, caller, id).published(state, number)
  EditionView { edition: number, published_at: published.at, form: published.edition.form }
}

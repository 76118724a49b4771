// The routes that create and list questionnaires.
import codec
import json { Json }
import sha256
import server/http { Created, Reply, Request, Response, SignedIn }
import server/private_rows { Private }
import server/verbs { Verbs }
import ./access
import ./form { Form }
import ./paging
import ./state { database, Draft, Questionnaire, Role, State, Title }

pub fn add_routes(edit router: http.Router<Text>) {
  router.write("POST /questionnaires", create)
  router.read("GET /questionnaires", list)
}

data NewQuestionnaire is Json { title: Title }
pub data Summary is Json { id: Text, title: Text, role: Role }

fn create(caller: SignedIn<Text>, request: Request, new: NewQuestionnaire) -> Response {
  database.write(request, caller, (state, tx) => {
    id = tx.new_id()
    questionnaire = Questionnaire { title: new.title, creator: tx.user_id }
    state.questionnaires.insert(id, Private(id, questionnaire))
    state.team.insert((id, tx.user_id), :lead)
    state.drafts.insert(id, Private(id, Draft { revision: 0, form: Form.blank() }))
    Created(Summary { id, title: new.title, role: :lead }).respond()
  })
}

pub data Summaries is Json { questionnaires: List<Summary>, next: Text? }

fn list(caller: SignedIn<Text>, request: Request, wanted: paging.Wanted) -> Summaries {
  database.read(request, state => list_for(state, caller, wanted))
}

pub fn list_for(state: State, caller: SignedIn<Text>, wanted: paging.Wanted) -> Summaries {
  page = wanted.page(
    state.team.all_with_key(it => it.member, caller.id),
    row_at: cursor => row_at(cursor, caller.id),
    cursor_at: last => cursor_at(last.id, caller.id),
    to_item: ((id, _), role) => {
      Summary { id, title: access.viewer_for(state, caller, id).questionnaire(state).title, role }
    },
  )

  Summaries { questionnaires: page.items, next: page.next }
}

// A checksum shows damage. Looking the id up wouldn't do, since the member may have left that team,
// and an outsider isn't to learn that a questionnaire exists.
fn cursor_at(id: Str, member: Str) -> Text {
  "{id}.{codec.hex(sha256.sha256("{member}.{id}")[..8])}"
}

fn row_at(cursor: Str, member: Str) -> (Text, Text)? {
  (id, _) = cursor.cut('.')
  if cursor == cursor_at(id, member) { (id, member) } else { none }
}

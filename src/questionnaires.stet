// The routes that create and list questionnaires.
import json { Json }
import server/http { Created, Reply, Request, Response, SignedIn }
import server/private_rows { Private }
import server/verbs { Verbs }
import ./state { database, Questionnaire, Title }

pub fn add_routes(edit router: http.Router<Text>) { router.write("POST /questionnaires", create) }

data NewQuestionnaire is Json { title: Title }
data Summary is Json { id: Text, title: Text }

fn create(caller: SignedIn<Text>, request: Request, new: NewQuestionnaire) -> Response {
  database.write(request, caller, (state, tx) => {
    id = tx.new_id()
    questionnaire = Questionnaire { title: new.title, creator: tx.user_id }
    state.questionnaires.insert(id, Private(id, questionnaire))
    Created(Summary { id, title: new.title }).respond()
  })
}

// Who may do what. Handlers look inside rows only through these functions, and don't test the
// caller themselves.
import error
import server/http
import server/private_rows { Private, Reader }
import ./state { Draft, Published, Questionnaire, Role, State }

pub type Action = look | draft | publish | manage_team

table may(role: Role, action: Action) -> Bool {
  :lead   | _      => true
  :author | :draft => true
  _       | :look  => true
  _       | _      => false
}

// A member of one questionnaire's team. The fields are private, so that handlers can't read a row
// without naming what it's for.
pub check Viewer { reader: Reader, role: Role }

// Someone who isn't on the team gets 404, as if the questionnaire didn't exist.
pub fn viewer_for(state: State, caller: http.SignedIn<Text>, id: Str) -> Viewer {
  claim if succeeds {
    result.reader.owner == id and state.role(id, caller.id) == result.role
  }

  role = error.found(state.role(id, caller.id))
  Viewer { reader: private_rows.read_as(id), role }
}

pub fn Viewer.permit(self, action: Action) {
  claim succeeds == may(@role, action)

  if not may(@role, action) { fail error.forbidden(code: "not_allowed") }
}

fn Viewer.open<T>(self, stored: Private<T>) -> read T {
  from stored

  stored.read(@reader) else panic("a row is keyed by the questionnaire that owns it")
}

pub fn Viewer.questionnaire(self, state: State) -> Questionnaire {
  @open(state.questionnaires.get(@reader.owner) else panic("a team has a questionnaire"))
}

// Returns each member's id and role.
pub fn Viewer.team(self, state: State) -> List<(Text, Role)> {
  state.team.all().under(@reader.owner).to_list().map((((_, member), role)) => (member, role))
}

pub fn Viewer.draft(self, state: State) -> Draft {
  @open(state.drafts.get(@reader.owner) else panic("a questionnaire has a draft"))
}

pub fn Viewer.published(self, state: State, number: Int) -> Published {
  @open(error.found(state.editions.get((@reader.owner, number))))
}

// The routes that say who works on a questionnaire, and in what role.
import error
import json { Json }
import server/http { Request, Response, SignedIn }
import server/members { Member }
import server/saved_state { Tx }
import server/verbs { Verbs }
import ./access
import ./state { database, Role, State }

pub fn add_routes(edit router: http.Router<Text>) {
  router.read("GET /questionnaires/:id/team", list)
  router.write("PUT /questionnaires/:id/team/:name", set_role)
  router.write("DELETE /questionnaires/:id/team/:name", remove)
}

data Colleague is Json { name: Text, role: Role }
data Team is Json { team: List<Colleague> }

fn list(caller: SignedIn<Text>, request: Request, id: Str) -> Team {
  roles = database.read(request, state => roles_for(state, caller, id))
  members = database.members()
  team = roles.map(((member_id, role)) => {
    member = members.get(member_id) else panic("accounts are never removed")
    Colleague { name: member.name, role }
  })

  Team { team }
}

pub fn roles_for(state: State, caller: SignedIn<Text>, id: Str) -> List<(Text, Role)> {
  access.viewer_for(state, caller, id).team(state)
}

// A name is only a name. Nobody confirms one that looks like an email address, so `by_name` would
// never find it.
fn member_named(tx: Tx, name: Str) -> Member { error.found(tx.members.any_by_name(name)) }

data NewRole is Json { role: Role }

fn set_role(
  caller: SignedIn<Text>,
  request: Request,
  id: Str,
  name: Str,
  new: NewRole,
) -> Response {
  database.write(request, caller, (state, tx) => {
    access.writer_for(state, tx, id).permit(:manage_team)
    member = member_named(tx, name)
    if state.role(id, member.id) is some(role) and role != new.role {
      tx.withhold_stored_responses(member.id)
    }

    state.team.put((id, member.id), new.role)
    http.json_of(200, Colleague { name: member.name, role: new.role })
  })
}

fn remove(caller: SignedIn<Text>, request: Request, id: Str, name: Str) -> Response {
  database.write(request, caller, (state, tx) => {
    access.writer_for(state, tx, id).permit(:manage_team)
    member = member_named(tx, name)
    _ = error.found(state.role(id, member.id))
    state.team.remove((id, member.id))
    tx.withhold_stored_responses(member.id)
    http.empty(204)
  })
}

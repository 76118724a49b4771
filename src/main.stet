// A service that checks a questionnaire's skip logic, publishes it in editions, and says which
// answers can be counted together across them. NOTES.md lists the rules that must always hold.

import cores
import settings
import system
import server/account
import server/auth
import server/config
import server/http
import server/members
import server/private_rows
import server/saved_state
import ./access
import ./accounts
import ./drafts
import ./editions
import ./limit
import ./privacy
import ./questionnaires
import ./responses
import ./results
import ./state { database }
import ./team

// A questionnaire's rows can only be read for a member of its team, for a respondent, and by the
// rules that judge a change.
claim never uses private_rows.read_as except [
  access.viewer_for,
  access.writer_for,
  access.new_interview,
  access.own_response,
  state.State.rules,
]

// No other route signs anyone up, so none gets around the join code.
claim never uses account.sign_up_with_rules except [accounts.join]

fn add_routes(edit router: http.Router<Text>) {
  accounts.add_routes(edit router)
  questionnaires.add_routes(edit router)
  team.add_routes(edit router)
  drafts.add_routes(edit router)
  editions.add_routes(edit router)
  limit.add_routes(edit router)
  responses.add_routes(edit router)
  results.add_routes(edit router)
  router.health("/healthz", () => true)
}

fn sign_in(request: http.SignInRequest) -> auth.SignIn<Text> {
  members.identify_caller(request, database.members())
}

// HOSTS lists the names that the server answers to, DATA is the folder for its data, and JOIN_CODE
// is what a new member has to send.
pub fn main() {
  system.private_file_modes()  // so that this machine's other users can't read what it saves
  host = settings.host("HOST") else "127.0.0.1"
  port = settings.port("PORT") else 8080
  join_code = access.JoinCode { secret: settings.secret("JOIN_CODE") }

  http_config = http.Config {
    max_body: 65_536,
    logged_params: ["id"],  // The log shows each write's :id, so it mustn't be a secret.
  }

  // Check the settings first, since opening the data may upgrade it, and that can't be undone.
  http_config.validate(host)
  with saved_state.Store = database.open(), settings.Given = settings.give(join_code) {
    // Up to four cores serve requests. They share what's provided above, and each has its own
    // copy of anything that's created inside this call.
    cores.each(config.core_count(port), _ => {
      http.serve(
        host,
        port,
        http_config,
        sign_in,
        http.coded_errors,
        add_routes,
        store: database.upkeep(),
      )
    })
  }
}

// Runs the real server on a simulated network, disk and clock, and reads its refusals.
import json
import server/scenarios { anonymous, as_user, checkpoint, kill, Reply, start, TestClient, wait }
import /src/main

pub fn with_server(scene: fn()) { with_settings([], scene) }

// Each of `settings` is an environment variable, as in "JOIN_CODE=4821".
pub fn with_settings(settings: [Str], scene: fn()) {
  scenarios.run(main.main, settings: settings, scene)
}

// Kills the server, and starts it again on the same disk.
pub fn restart() {
  kill()
  start([])
}

pub fn server_time() -> Moment { Moment.from_ms(checkpoint().at) }

// A request takes a few milliseconds, so one that's sent right at `limit` could fall on either
// side.
pub fn is_before(limit: Moment) -> Bool {
  if limit - 20ms < server_time() < limit + 20ms { wait(40ms) }
  server_time() < limit
}

pub type Seconds = Int where 0 <= it <= 300

// What may happen between two requests.
pub type Interlude = pause(Seconds) | restart

pub fn Interlude.pass(self) {
  match self {
    :pause(seconds) => wait(1s * seconds)
    :restart => restart()
  }
}

// Each is named for its `error` code.
pub table Refusal  | status: Int | message: Str {
  not_invited      | 403         | "Joining needs the right Join-Code."
  stale_revision   | 409         | "The draft has changed since that revision."
  full             | 409         | "This questionnaire is taking no more responses."
  not_offered      | 400         | "The question doesn't offer that answer."
  wrong_question   | 409         | "That isn't the question being asked."
  already_answered | 409         | "That question has a different answer."
  expired          | 410         | "This link has expired."
}

// The whole body has to match, since anything more in it could give an answer away.
pub fn refusal(reply: Reply) -> Refusal? {
  Refusal.all.first_where(it => {
    body = json.object().put("error", it.name).put("message", it.message).finish()
    reply.status() == it.status and reply.body == body
  })
}

pub fn login_of(name: Str) -> Text {
  json.object().put("name", name).put("password", "a long password").finish()
}

pub fn sign_up(name: Str) -> TestClient {
  as_user(name).with_login(anonymous().post("/join", "name={name}&password={name}+password", :form))
}

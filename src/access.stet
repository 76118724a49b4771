// Who may do what. Handlers look inside rows only through these functions, and don't test the
// caller themselves.
import error
import settings
import sha256
import server/http
import server/private_rows { Private, Reader }
import server/rate
import server/saved_state { Tx }
import ./edition { Edition }
import ./id { Id }
import ./interview { Answer, Interview }
import ./saved_response { hash_token, Phase, SavedResponse }
import ./state { Draft, Published, Questionnaire, ResponseKey, ResponseLimit, Role, State }

// What someone has to know to make an account. If there's no secret, anyone may.
pub data JoinCode { secret: settings.Secret? }

const wrong_codes = rate.Rate { name: "wrong_join_codes", n: 1, per: 3m, burst: 20 }

pub fn JoinCode.verify(self, request: http.Request) {
  secret = @secret else return

  // A header that's sent twice has no one value, and is refused like any wrong one.
  sent = request.header_bytes("join-code") catch error.Error { status: 400, .. } { none }

  // Comparing hashes hides the code's length too.
  is_invited = sent is some(code)
    and sha256.constant_time_eq(sha256.sha256(code), sha256.sha256(secret.expose()))

  // A right code uses no guess, but needs one to be left, or guessing could go on. It spends
  // nothing, so it can't be refused for the sake of another right one that comes with it.
  address = "{request.source()}"
  has_guess = if is_invited {
    rate.remaining(wrong_codes, address).n > 0
  } else {
    rate.spend(wrong_codes, address, 1)
  }

  if not has_guess { fail rate.over_limit_error(wrong_codes, address) }
  if not is_invited {
    fail error.forbidden("Joining needs the right Join-Code.", code: "not_invited")
  }
}

pub type Action = look | draft | publish | analyze | manage_team | set_limit

table may(role: Role, action: Action) -> Bool {
  :lead    | _        => true
  :author  | :draft   => true
  :analyst | :analyze => true
  _        | :look    => true
  _        | _        => false
}

// A member of one questionnaire's team. The fields are private, so that handlers can't read a row
// without naming what it's for.
pub check Viewer { reader: Reader, role: Role }

// Someone who isn't on the team gets 404, as if the questionnaire didn't exist.
pub fn viewer_for(state: State, caller: http.SignedIn<Text>, id: Str) -> Viewer {
  claim succeeds == (state.role(id, caller.id) is not none)
  claim if succeeds {
    result.reader.owner == id and state.role(id, caller.id) == result.role
  }

  team_member(state, caller.id, id)
}

// The same inside a change, for the member whom `State.rules` will hold to account for it.
pub fn writer_for(state: State, tx: Tx, id: Str) -> Viewer {
  claim succeeds == (state.role(id, tx.user_id) is not none)
  claim if succeeds {
    result.reader.owner == id and state.role(id, tx.user_id) == result.role
  }

  team_member(state, tx.user_id, id)
}

fn team_member(state: State, member: Str, id: Str) -> Viewer {
  role = error.found(state.role(id, member))
  Viewer { reader: private_rows.read_as(id), role }
}

// The questionnaire's id.
pub fn Viewer.id(self) -> Str { @reader.owner }

pub fn Viewer.permit(self, action: Action) {
  claim succeeds == may(@role, action)

  if not may(@role, action) { fail error.forbidden(code: "not_allowed") }
}

fn open<T>(stored: Private<T>, reader: Reader) -> read T {
  from stored

  stored.read(reader) else panic("a row is keyed by the questionnaire that owns it")
}

pub fn Viewer.questionnaire(self, state: State) -> Questionnaire {
  open(state.questionnaires.get(@reader.owner) else panic("a team has a questionnaire"), @reader)
}

// Returns each member's id and role.
pub fn Viewer.team(self, state: State) -> List<(Text, Role)> {
  state.team.all().under(@reader.owner).to_list().map((((_, member), role)) => (member, role))
}

pub fn Viewer.draft(self, state: State) -> Draft {
  open(state.drafts.get(@reader.owner) else panic("a questionnaire has a draft"), @reader)
}

pub fn Viewer.published(self, state: State, number: Int) -> Published {
  claim succeeds == (state.editions.row((@id(), number)) is not none)
  claim if succeeds {
    identical(state.edition(@id(), number), some(result.edition))
  }

  open(error.found(state.editions.get((@reader.owner, number))), @reader)
}

// Returns each edition's number, and when it was published.
pub fn Viewer.publications(self, state: State) -> List<(Int, Moment)> {
  rows = state.editions.all().under(@reader.owner).to_list()
  rows.map((((_, number), stored)) => (number, open(stored, @reader).at))
}

pub fn Viewer.latest_edition(self, state: State) -> Frozen<Edition>? {
  id = @reader.owner
  open(try state.editions.get((id, state.edition_count(id))), @reader).edition
}

pub fn Viewer.response_limit(self, state: State) -> ResponseLimit { state.response_limit(@reader) }

// A viewer who may see what respondents answered.
pub check Analyst { reader: Reader }

pub fn Viewer.as_analyst(self) -> Analyst {
  claim succeeds == (@role is :lead | :analyst)
  claim if succeeds { result.id() == @id() }

  @permit(:analyze)
  Analyst { reader: @reader }
}

pub fn Analyst.id(self) -> Str { @reader.owner }

pub fn Analyst.tally(self, state: State, edition: Int, question: Id, choice: Id) -> Int {
  state.tally(@reader, edition, question, choice)
}

// Returns none unless the edition has this response, and it's finished.
pub fn Analyst.finished_key(self, state: State, edition: Int, response: Str) -> ResponseKey? {
  key: ResponseKey = (@id(), edition, response)
  if open(try state.responses.get(key), @reader).is_finished { key } else { none }
}

pub fn Analyst.finished_answers(self, stored: Private<SavedResponse>) -> Map<Id, Answer>? {
  saved = open(stored, @reader)
  if saved.is_finished { saved.answers } else { none }
}

// `edition` is the one that the response began.
pub fn Analyst.finished_interview(
  self,
  stored: Private<SavedResponse>,
  edition: Frozen<Edition>,
) -> Interview? {
  saved = open(stored, @reader)
  if not saved.is_finished { return none }
  saved.resume(edition) else panic("a response follows its edition")
}

// Anyone who knows a questionnaire's id may begin its latest edition, until it has as many
// responses as its limit.
pub fn new_interview(state: State, id: Str) -> Interview {
  stored = error.found(state.editions.get((id, state.edition_count(id))))
  reader = private_rows.read_as(id)
  if state.responses.count_under(id) >= state.response_limit(reader) {
    fail error.conflict("This questionnaire is taking no more responses.", code: "full")
  }

  Interview.begin(open(stored, reader).edition)
}

pub data OwnResponse { key: ResponseKey, interview: Interview, phase: Phase }

pub fn OwnResponse.edition_number(self) -> Int {
  (_, number, _) = @key
  number
}

// Whoever has a response's token may continue it, in the edition that it was begun in.
pub fn own_response(state: State, token: Str, now: Moment) -> OwnResponse {
  claim if succeeds {
    state.response(result.key) is some(saved)
      and saved.token_hash == hash_token(token)
      and saved.records(result.interview)
      and identical(
        state.edition(result.key.0, result.edition_number()),
        some(result.interview.edition),
      )
  }

  // A token opens nothing from five minutes after its response finished.
  claim if succeeds and state.response(result.key) is some(saved) and saved.is_finished {
    saved.advanced_at is some(finished_at) and now < finished_at + 5m
  }

  (key, stored) = error.found(state.responses.find(it => it.token_hash, hash_token(token)))
  (id, number, _) = key
  reader = private_rows.read_as(id)
  saved = open(stored, reader)
  phase = saved.phase(now)
  if phase is :expired {
    fail error.new(410, "This link has expired.", code: "expired")
  }

  published = state.editions.get((id, number)) else panic("editions are never removed")
  interview =
    saved.resume(open(published, reader).edition) else panic("a response follows its edition")

  OwnResponse { key, interview, phase }
}

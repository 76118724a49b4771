// The stored data, and the rules that it follows. Rows are kept in memory, and each change is
// synced to a log on disk before its response is sent.
part quota, rules, tallies

import bytes
import json { Json }
import sha256
import server/private_rows { Private, Reader }
import server/saved_state { Tx }
import server/store
import ./edition { Edition }
import ./form { Form }
import ./id { Id }
import ./interview { Answer, Interview }
import ./lineage

pub type Title = Text where 1 <= it.char_count() <= 200

pub data Questionnaire { title: Title, creator: Text }

pub data QuestionnaireIndexes { creator: store.Index<Text> }

pub QuestionnaireIndexes is store.Indexes<Text, Private<Questionnaire>> {
  fn add_keys(edit self, _id: Text, stored: Private<Questionnaire>) {
    @creator.add(stored.read_for_index(@creator).creator)
  }
}

pub type Role = lead | author | analyst
pub Role is Json

pub data TeamIndexes { member: store.Index<Text> }

pub TeamIndexes is store.Indexes<(Text, Text), Role> {
  fn add_keys(edit self, key: (Text, Text), _role: Role) { @member.add(key.1) }
}

pub data Draft { revision: Int, form: Form }

// Earlier builds didn't save the `publisher`.
pub data Published { edition: Frozen<Edition>, at: Moment, publisher: Text? = none }

pub type ResponseLimit = Int where 0 <= it <= 1_000_000

const first_response_limit = 100_000

// The questionnaire, the edition that the respondent began, and the response's own id.
pub type ResponseKey = (Text, Int, Text)

// `answers` are in the order that they were given. `advanced_at` is when the latest was accepted,
// or when the response began. Earlier builds saved it only for a finished response, or for none.
pub data SavedResponse {
  token_hash: [u8; 32],
  answers: Map<Id, Answer> = Map(),
  is_finished: Bool = false,
  advanced_at: Moment? = none,
}

pub SavedResponse is store.Row { advanced_at as "finished_at" }

pub fn SavedResponse.of(token: Str, interview: Interview, now: Moment) -> SavedResponse {
  claim result.records(interview) and result.follows(interview.edition)
  claim result.token_hash == hash_token(token) and identical(result.answers, interview.answers)
  claim result.advanced_at == now

  SavedResponse {
    token_hash: hash_token(token),
    answers: interview.answers,
    is_finished: interview.question() is none,
    advanced_at: now,
  }
}

// How long the latest answer can be retried. A finished response's token works only for that long.
const time_to_retry = 5m

pub fn SavedResponse.can_retry(self, now: Moment) -> Bool {
  advanced_at = @advanced_at else return false

  // The lower bound keeps the time from lasting longer when a fast clock is put right.
  advanced_at - time_to_retry < now < advanced_at + time_to_retry
}

pub fn SavedResponse.has_expired(self, now: Moment) -> Bool {
  claim if result { @is_finished }

  @is_finished and not @can_retry(now)
}

pub spec fn SavedResponse.records(self, interview: Interview) -> Bool {
  @answers == interview.answers
    and @is_finished == interview.edition.form.endings.has(interview.step())
}

// It's a route through `edition`, and is finished exactly if that has come to an ending.
pub spec fn SavedResponse.follows(self, edition: Frozen<Edition>) -> Bool {
  opaque

  any interview: Interview {
    identical(interview.edition, edition) and @records(interview)
  }
}

pub fn SavedResponse.resume(self, edition: Frozen<Edition>) -> Interview? {
  claim (result is not none) == @follows(edition)
  claim if result is some(resumed) { identical(resumed.edition, edition) and @records(resumed) }

  interview = try Interview.resume(edition, @answers)
  if @is_finished == edition.form.endings.has(interview.step()) { interview } else { none }
}

pub fn SavedResponse.continues(self, earlier: SavedResponse) -> Bool {
  if earlier.is_finished or @answers == earlier.answers { return self == earlier }
  @token_hash == earlier.token_hash
    and earlier.answers.all((question, answer) => @answers.get(question) == some(answer))
}

pub fn hash_token(token: Str) -> [u8; 32] { sha256.sha256(token) }

pub data ResponseIndexes { token_hash: store.Index<[u8; 32]> }

pub ResponseIndexes is store.Indexes<ResponseKey, Private<SavedResponse>> {
  fn add_keys(edit self, _key: ResponseKey, stored: Private<SavedResponse>) {
    @token_hash.add_unique(stored.read_for_index(@token_hash).token_hash)
  }
}

// Every key begins with a questionnaire's id, and a `Private` row's owner is that id too.
pub type State {
  pub questionnaires: store.Table<Text, Private<Questionnaire>, store.InMemory, QuestionnaireIndexes> =
    store.Table(),
  pub drafts: store.Table<Text, Private<Draft>, store.InMemory, DraftIndexes> = store.Table(),
  // By number, from 1.
  pub editions: store.Table<(Text, Int), Private<Published>, store.InMemory, EditionIndexes> =
    store.Table(),
  pub responses: store.Table<ResponseKey, Private<SavedResponse>, store.InMemory, ResponseIndexes> =
    store.Table(),
  // How many finished responses have each choice, by edition, question and choice.
  tallies: store.Table<(Text, Int, Text, Text), Int> = store.Table(),
  // A questionnaire has no row here until a lead sets its limit on responses.
  pub limits: store.Table<Text, Private<ResponseLimit>> = store.Table(),
  // By member.
  pub team: store.Table<(Text, Text), Role, store.InMemory, TeamIndexes> = store.Table(),
}

pub State is store.Tables

pub fn State.role(self, id: Str, member: Str) -> Role? { @team.get((id, member)) }

// This is also the latest edition's number.
pub fn State.edition_count(self, id: Str) -> Int { @editions.count_under(id) }

pub fn State.response_limit(self, reader: Reader) -> ResponseLimit {
  stored = @limits.get(reader.owner) else return first_response_limit
  stored.read(reader) else panic("a row is keyed by the questionnaire that owns it")
}

// Claims read the private rows through these two.
pub spec fn State.edition(self, id: Str, number: Int) -> Frozen<Edition>? {
  @editions.row((id, number))?.read(private_rows.read_as(id))?.edition
}

pub spec fn State.response(self, key: ResponseKey) -> SavedResponse? {
  @responses.row(key)?.read(private_rows.read_as(key.0))
}

pub const database = saved_state.Database<State>.new()

pub State is saved_state.Stored {
  keeps_members = true

  // This runs after every change, whichever route made it. If a rule is broken, nothing is saved.
  fn rules(before: State, after: State, edit tx: Tx) {
    // A new table won't compile until it's listed here, as a reminder to give it rules.
    State {
      questionnaires: _,
      drafts: _,
      editions: _,
      responses: _,
      tallies: _,
      limits: _,
      team: _,
    } = after

    // The first rule that's broken decides the refusal, so the order matters.
    questionnaire_rules(before, after, edit tx)
    team_rules(before, after, edit tx)
    draft_rules(before, after, edit tx)
    edition_rules(before, after, edit tx)
    succession_rules(before, after, edit tx)
    quota_rules(before, after, edit tx)
    response_limit_rules(before, after, edit tx)
    response_rules(before, after, edit tx)
    tally_rules(before, after, edit tx)
  }
}

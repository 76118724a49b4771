// The stored data, and the rules that it follows. Rows are kept in memory, and each change is
// synced to a log on disk before its response is sent.
part quota, rules, tallies

import bytes
import json { Json }
import server/private_rows { Private, Reader }
import server/saved_state { Tx }
import server/store
import ./edition { Edition }
import ./form { Form }
import ./id { Id }
import ./interview { Answer }
import ./lineage
import ./saved_response { SavedResponse }

pub type Title = Text where 1 <= it.char_count() <= 200

pub data Questionnaire { title: Title, creator: Text }

pub data QuestionnaireIndexes { creator: store.Index<Text> }

pub QuestionnaireIndexes is store.Indexes<Text, Private<Questionnaire>> {
  fn add_keys(edit self, _id: Text, stored: Private<Questionnaire>) {
    @creator.add(stored.read_for_index(@creator).creator)
  }
}

pub type Role = lead | author | analyst
pub Role is Json

pub data TeamIndexes { member: store.Index<Text> }

pub TeamIndexes is store.Indexes<(Text, Text), Role> {
  fn add_keys(edit self, key: (Text, Text), _role: Role) { @member.add(key.1) }
}

pub data Draft { revision: Int, form: Form }

// Earlier builds didn't save the `publisher`.
pub data Published { edition: Frozen<Edition>, at: Moment, publisher: Text? = none }

pub type ResponseLimit = Int where 0 <= it <= 1_000_000

const first_response_limit = 100_000

// The questionnaire, the edition that the respondent began, and the response's own id.
pub type ResponseKey = (Text, Int, Text)

pub data ResponseIndexes { token_hash: store.Index<[u8; 32]> }

pub ResponseIndexes is store.Indexes<ResponseKey, Private<SavedResponse>> {
  fn add_keys(edit self, _key: ResponseKey, stored: Private<SavedResponse>) {
    @token_hash.add_unique(stored.read_for_index(@token_hash).token_hash)
  }
}

// Every key begins with a questionnaire's id, and a `Private` row's owner is that id too.
pub type State {
  pub questionnaires: store.Table<Text, Private<Questionnaire>, store.InMemory, QuestionnaireIndexes> =
    store.Table(),
  pub drafts: store.Table<Text, Private<Draft>, store.InMemory, DraftIndexes> = store.Table(),
  // By number, from 1.
  pub editions: store.Table<(Text, Int), Private<Published>, store.InMemory, EditionIndexes> =
    store.Table(),
  pub responses: store.Table<ResponseKey, Private<SavedResponse>, store.InMemory, ResponseIndexes> =
    store.Table(),
  // How many finished responses have each choice, by edition, question and choice.
  tallies: store.Table<(Text, Int, Text, Text), Int> = store.Table(),
  // A questionnaire has no row here until a lead sets its limit on responses.
  pub limits: store.Table<Text, Private<ResponseLimit>> = store.Table(),
  // By member.
  pub team: store.Table<(Text, Text), Role, store.InMemory, TeamIndexes> = store.Table(),
}

pub State is store.Tables

pub fn State.role(self, id: Str, member: Str) -> Role? { @team.get((id, member)) }

// This is also the latest edition's number.
pub fn State.edition_count(self, id: Str) -> Int { @editions.count_under(id) }

pub fn State.response_limit(self, reader: Reader) -> ResponseLimit {
  stored = @limits.get(reader.owner) else return first_response_limit
  stored.read(reader) else panic("a row is keyed by the questionnaire that owns it")
}

// Claims read the private rows through these two.
pub spec fn State.edition(self, id: Str, number: Int) -> Frozen<Edition>? {
  @editions.row((id, number))?.read(private_rows.read_as(id))?.edition
}

pub spec fn State.response(self, key: ResponseKey) -> SavedResponse? {
  @responses.row(key)?.read(private_rows.read_as(key.0))
}

pub const database = saved_state.Database<State>.new()

pub State is saved_state.Stored {
  keeps_members = true

  // This runs after every change, whichever route made it. If a rule is broken, nothing is saved.
  fn rules(before: State, after: State, edit tx: Tx) {
    // A new table won't compile until it's listed here, as a reminder to give it rules.
    State {
      questionnaires: _,
      drafts: _,
      editions: _,
      responses: _,
      tallies: _,
      limits: _,
      team: _,
    } = after

    // The first rule that's broken decides the refusal, so the order matters.
    questionnaire_rules(before, after, edit tx)
    team_rules(before, after, edit tx)
    draft_rules(before, after, edit tx)
    edition_rules(before, after, edit tx)
    succession_rules(before, after, edit tx)
    quota_rules(before, after, edit tx)
    response_limit_rules(before, after, edit tx)
    response_rules(before, after, edit tx)
    tally_rules(before, after, edit tx)

    // No route can skip this proof, since package.stet forbids it. The tests that break rules on
    // purpose do, through `saved_state.run_rules`, and `keeps_rule` allows for them in the same
    // way.
    if not tx.skips_proof {
      // This line belongs here and not in `tally_rules`. Only a function that has one of its own
      // passes the `proved require` lines above on to the routes.
      proved require if before.tallies_are_exact() { after.tallies_are_exact() }
    }
  }
}

// The stored data, and the rules that it follows. Rows are kept in memory, and each change is
// synced to a log on disk before its response is sent.
part quota, tallies

import bytes
import json { Json }
import sha256
import server/private_rows { Private, Reader }
import server/saved_state { Tx }
import server/store
import ./edition { Edition }
import ./form { Form }
import ./id { Id }
import ./interview { Answer, Interview }
import ./lineage

pub type Title = Text where 1 <= it.char_count() <= 200

pub data Questionnaire { title: Title, creator: Text }

pub data QuestionnaireIndexes { creator: store.Index<Text> }

pub QuestionnaireIndexes is store.Indexes<Text, Private<Questionnaire>> {
  fn add_keys(edit self, _id: Text, stored: Private<Questionnaire>) {
    @creator.add(stored.read_for_index(@creator).creator)
  }
}

pub type Role = lead | author | analyst
pub Role is Json

pub data TeamIndexes { member: store.Index<Text> }

pub TeamIndexes is store.Indexes<(Text, Text), Role> {
  fn add_keys(edit self, key: (Text, Text), _role: Role) { @member.add(key.1) }
}

pub data Draft { revision: Int, form: Form }

// Earlier builds didn't save the `publisher`.
pub data Published { edition: Frozen<Edition>, at: Moment, publisher: Text? = none }

pub type ResponseLimit = Int where 0 <= it <= 1_000_000

const first_response_limit = 100_000

// The questionnaire, the edition that the respondent began, and the response's own id.
pub type ResponseKey = (Text, Int, Text)

// `answers` are in the order that they were given. `advanced_at` is when the latest was accepted,
// or when the response began. Earlier builds saved it only for a finished response, or for none.
pub data SavedResponse {
  token_hash: [u8; 32],
  answers: Map<Id, Answer> = Map(),
  is_finished: Bool = false,
  advanced_at: Moment? = none,
}

pub SavedResponse is store.Row { advanced_at as "finished_at" }

pub fn SavedResponse.of(token: Str, interview: Interview, now: Moment) -> SavedResponse {
  claim result.records(interview) and result.follows(interview.edition)
  claim result.token_hash == hash_token(token) and identical(result.answers, interview.answers)
  claim result.advanced_at == now

  SavedResponse {
    token_hash: hash_token(token),
    answers: interview.answers,
    is_finished: interview.question() is none,
    advanced_at: now,
  }
}

// How long the latest answer can be retried. A finished response's token works only for that long.
const time_to_retry = 5m

pub fn SavedResponse.can_retry(self, now: Moment) -> Bool {
  advanced_at = @advanced_at else return false

  // The lower bound keeps the time from lasting longer when a fast clock is put right.
  advanced_at - time_to_retry < now < advanced_at + time_to_retry
}

pub fn SavedResponse.has_expired(self, now: Moment) -> Bool {
  claim if result { @is_finished }

  @is_finished and not @can_retry(now)
}

pub spec fn SavedResponse.records(self, interview: Interview) -> Bool {
  @answers == interview.answers
    and @is_finished == interview.edition.form.endings.has(interview.step())
}

// It's a route through `edition`, and is finished exactly if that has come to an ending.
pub spec fn SavedResponse.follows(self, edition: Frozen<Edition>) -> Bool {
  opaque

  any interview: Interview {
    identical(interview.edition, edition) and @records(interview)
  }
}

pub fn SavedResponse.resume(self, edition: Frozen<Edition>) -> Interview? {
  claim (result is not none) == @follows(edition)
  claim if result is some(resumed) { identical(resumed.edition, edition) and @records(resumed) }

  interview = try Interview.resume(edition, @answers)
  if @is_finished == edition.form.endings.has(interview.step()) { interview } else { none }
}

pub fn SavedResponse.continues(self, earlier: SavedResponse) -> Bool {
  if earlier.is_finished or @answers == earlier.answers { return self == earlier }
  @token_hash == earlier.token_hash
    and earlier.answers.all((question, answer) => @answers.get(question) == some(answer))
}

pub fn hash_token(token: Str) -> [u8; 32] { sha256.sha256(token) }

pub data ResponseIndexes { token_hash: store.Index<[u8; 32]> }

pub ResponseIndexes is store.Indexes<ResponseKey, Private<SavedResponse>> {
  fn add_keys(edit self, _key: ResponseKey, stored: Private<SavedResponse>) {
    @token_hash.add_unique(stored.read_for_index(@token_hash).token_hash)
  }
}

// Every key begins with a questionnaire's id, and a `Private` row's owner is that id too.
pub type State {
  pub questionnaires: store.Table<Text, Private<Questionnaire>, store.InMemory, QuestionnaireIndexes> =
    store.Table(),
  pub drafts: store.Table<Text, Private<Draft>, store.InMemory, DraftIndexes> = store.Table(),
  // By number, from 1.
  pub editions: store.Table<(Text, Int), Private<Published>, store.InMemory, EditionIndexes> =
    store.Table(),
  pub responses: store.Table<ResponseKey, Private<SavedResponse>, store.InMemory, ResponseIndexes> =
    store.Table(),
  // How many finished responses have each choice, by edition, question and choice.
  tallies: store.Table<(Text, Int, Text, Text), Int> = store.Table(),
  // A questionnaire has no row here until a lead sets its limit on responses.
  pub limits: store.Table<Text, Private<ResponseLimit>> = store.Table(),
  // By member.
  pub team: store.Table<(Text, Text), Role, store.InMemory, TeamIndexes> = store.Table(),
}

pub State is store.Tables

pub fn State.role(self, id: Str, member: Str) -> Role? { @team.get((id, member)) }

// This is also the latest edition's number.
pub fn State.edition_count(self, id: Str) -> Int { @editions.count_under(id) }

pub fn State.response_limit(self, reader: Reader) -> ResponseLimit {
  stored = @limits.get(reader.owner) else return first_response_limit
  stored.read(reader) else panic("a row is keyed by the questionnaire that owns it")
}

// Claims read the private rows through these two.
pub spec fn State.edition(self, id: Str, number: Int) -> Frozen<Edition>? {
  @editions.row((id, number))?.read(private_rows.read_as(id))?.edition
}

pub spec fn State.response(self, key: ResponseKey) -> SavedResponse? {
  @responses.row(key)?.read(private_rows.read_as(key.0))
}

pub const database = saved_state.Database<State>.new()

pub State is saved_state.Stored {
  keeps_members = true

  // This runs after every change, whichever route made it. If a rule is broken, nothing is saved.
  fn rules(before: State, after: State, edit tx: Tx) {
    // A new table won't compile until it's listed here.
    State { questionnaires, drafts, editions, responses, tallies: _, limits, team } = after

    tx.guard_rule(
      "a member creates at most 1,000 questionnaires",
      questionnaires.count_by(it => it.creator, tx.user_id) <= 1_000,
      message: "You have created too many questionnaires.",
    )

    is_fixed = questionnaires.all_old_rows(before.questionnaires, _ => false)
    kept_questionnaires = tx.keeps_rule("a questionnaire is never renamed or removed", is_fixed)
    proved require kept_questionnaires

    by_lead = team.all_changes(before.team, ((id, _), _, _) => {
      before.role(id, tx.user_id) == :lead or not before.questionnaires.has(id)
    })

    kept_team = tx.keeps_rule("only a lead changes the team", by_lead)
    proved require kept_team

    has_lead =
      team.all_changes(before.team, ((id, _), _, _) => { team.all().under(id).values().has(:lead) })

    tx.guard_rule("a team has a lead", has_lead, message: "A team needs at least one lead.")

    by_author = drafts.all_changes(before.drafts, (id, _, _) => {
      after.role(id, tx.user_id) is some(:lead | :author)
    })

    kept_drafts = tx.keeps_rule("only a lead or an author changes the draft", by_author)
    proved require kept_drafts

    // So a revision's number names just one form, and a lead's approval of it can't go stale
    // unseen.
    is_revised = drafts.all_changes(before.drafts, (id, old_row, new_row) => {
      reader = private_rows.read_as(id)
      draft = new_row?.read(reader) else return false
      earlier = old_row?.read(reader) else return true
      draft.revision > earlier.revision
    })

    kept_revisions = tx.keeps_rule("each change to a draft makes a later revision", is_revised)
    proved require kept_revisions

    are_fixed = editions.all_old_rows(before.editions, _ => false)
    kept_editions = tx.keeps_rule("an edition never changes", are_fixed)
    proved require kept_editions

    published_by_lead = editions.all_changes(before.editions, ((id, _), _, _) => {
      before.role(id, tx.user_id) == :lead
    })

    kept_publisher = tx.keeps_rule("only a lead publishes", published_by_lead)
    proved require kept_publisher

    is_signed = editions.all_changes(before.editions, ((id, _), _, new_row) => {
      new_row?.read(private_rows.read_as(id)) is some(published)
        and published.publisher == tx.user_id
    })

    kept_signed = tx.keeps_rule("an edition records who published it", is_signed)
    proved require kept_signed

    in_order = editions.all_changes(before.editions, ((id, number), _, _) => {
      number == before.edition_count(id) + 1
    })

    kept_order = tx.keeps_rule("editions are numbered in order", in_order)
    proved require kept_order

    tx.guard_rule(
      "a questionnaire has at most 200 editions",
      editions.all_changes(before.editions, ((_, number), _, _) => number <= 200),
      message: "This questionnaire has too many editions.",
    )

    overrun = after.overrun(before, max_memory)
    tx.guard_rule(
      "a questionnaire's forms take at most 256 MiB",
      overrun is not some(:questionnaire),
      message: "This questionnaire is full, and has no room for more editions or a longer draft.",
    )

    tx.guard_rule(
      "an edition fits in its publisher's quota",
      overrun is not some(:publisher),
      message: "Your quota is full, and has no room for this edition.",
    )

    tx.guard_rule(
      "a draft fits in its creator's quota",
      overrun is not some(:creator),
      message: "The creator's quota is full, and has no room for this draft.",
    )

    is_the_draft = editions.all_changes(before.editions, ((id, _), _, new_row) => {
      reader = private_rows.read_as(id)
      published = new_row?.read(reader) else return false
      before.drafts.get(id)?.read(reader)?.form == published.edition.form
    })

    tx.guard_rule("a new edition is the draft that stood before it", is_the_draft)

    // A draft's `was` and `comparable` are about the edition that was the latest when they were
    // written.
    starts_afresh = editions.all_changes(before.editions, ((id, _), _, _) => {
      reader = private_rows.read_as(id)
      drafts.get(id)?.read(reader) is some(draft)
        and before.drafts.get(id)?.read(reader) is some(earlier)
        and draft.revision > earlier.revision
        and draft.form.questions.all((_, question) => lineage.says_nothing_of_past(question))
    })

    kept_afresh =
      tx.keeps_rule("the draft after an edition says nothing of the one before", starts_afresh)
    proved require kept_afresh

    is_explained = editions.all_changes(before.editions, ((id, number), _, new_row) => {
      reader = private_rows.read_as(id)
      published = new_row?.read(reader) else return false
      previous = editions.get((id, number - 1))?.read(reader) else return number == 1
      lineage.has_no_gaps(previous.edition.form, published.edition.form)
    })

    tx.guard_rule("a new edition accounts for each change since the last", is_explained)

    limited_by_lead =
      limits.all_changes(before.limits, (id, _, _) => before.role(id, tx.user_id) == :lead)

    kept_limits = tx.keeps_rule("only a lead sets the limit on responses", limited_by_lead)
    proved require kept_limits

    // It only looks at new rows, so whoever has begun can finish, however low the limit is now.
    within_limit = responses.all_changes(before.responses, ((id, _, _), old_row, _) => {
      old_row is not none
        or responses.count_under(id) <= after.response_limit(private_rows.read_as(id))
    })

    kept_within = tx.keeps_rule("nobody begins a response past the limit", within_limit)
    proved require kept_within

    answers_are_kept = responses.all_changes(before.responses, (_, old_row, new_row) => {
      earlier = old_row else return true
      later = new_row else return false
      reader = private_rows.read_as(earlier.owner)
      earlier.read(reader) is some(a) and later.read(reader) is some(b) and b.continues(a)
    })

    kept_answers = tx.keeps_rule("a response keeps its edition and its answers", answers_are_kept)
    proved require kept_answers

    // A response only changes by a new answer, so nothing else can lengthen its time to retry.
    is_timed = responses.all_changes(before.responses, ((id, _, _), _, new_row) => {
      saved = new_row?.read(private_rows.read_as(id)) else return true
      saved.advanced_at == tx.now
    })

    kept_time = tx.keeps_rule("a response records when it last advanced", is_timed)
    proved require kept_time

    on_route = responses.all_changes(before.responses, ((id, number, _), _, new_row) => {
      stored = new_row else return true
      reader = private_rows.read_as(id)
      stored.read(reader) is some(saved)
        and editions.get((id, number))?.read(reader) is some(published)
        and saved.resume(published.edition) is not none
    })

    kept_on_route =
      tx.keeps_rule("a response follows its edition, and is finished at an ending", on_route)
    proved require kept_on_route

    tx.guard_rule(
      "the tallies count each finished response once",
      after.tallies_follow_responses(before),
    )
    if not tx.skips_proof {
      proved require if before.tallies_are_exact() { after.tallies_are_exact() }
    }
  }
}

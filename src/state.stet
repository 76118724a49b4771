// The stored data, and the rules that it follows. Rows are kept in memory, and each change is
// synced to a log on disk before its response is sent.
import json { Json }
import server/private_rows { Private }
import server/saved_state { Tx }
import server/store
import ./edition { Edition }
import ./form { Form }

pub type Title = Text where 1 <= it.char_count() <= 200

pub data Questionnaire { title: Title, creator: Text }

pub data QuestionnaireIndexes { creator: store.Index<Text> }

pub QuestionnaireIndexes is store.Indexes<Text, Private<Questionnaire>> {
  fn add_keys(edit self, _id: Text, stored: Private<Questionnaire>) {
    @creator.add(stored.read_for_index(@creator).creator)
  }
}

pub type Role = lead | author | analyst
pub Role is Json

pub data TeamIndexes { member: store.Index<Text> }

pub TeamIndexes is store.Indexes<(Text, Text), Role> {
  fn add_keys(edit self, key: (Text, Text), _role: Role) { @member.add(key.1) }
}

pub data Draft { revision: Int, form: Form }

pub data Published { edition: Frozen<Edition>, at: Moment }

// Every key begins with a questionnaire's id, and a `Private` row's owner is that id too.
pub type State {
  pub questionnaires: store.Table<Text, Private<Questionnaire>, store.InMemory, QuestionnaireIndexes> =
    store.Table(),
  pub drafts: store.Table<Text, Private<Draft>> = store.Table(),
  // By number, from 1.
  pub editions: store.Table<(Text, Int), Private<Published>> = store.Table(),
  // By member.
  pub team: store.Table<(Text, Text), Role, store.InMemory, TeamIndexes> = store.Table(),
}

pub State is store.Tables

pub fn State.role(self, id: Str, member: Str) -> Role? { @team.get((id, member)) }

// This is also the latest edition's number.
pub fn State.edition_count(self, id: Str) -> Int { @editions.count_under(id) }

pub const database = saved_state.Database<State>.new()

pub State is saved_state.Stored {
  keeps_members = true

  // This runs after every change, whichever route made it. If a rule is broken, nothing is saved.
  fn rules(before: State, after: State, edit tx: Tx) {
    // A new table won't compile until it's listed here.
    State { questionnaires, drafts, editions, team } = after

    tx.guard_rule(
      "a member creates at most 1,000 questionnaires",
      questionnaires.count_by(it => it.creator, tx.user_id) <= 1_000,
      message: "You have created too many questionnaires.",
    )

    is_fixed = questionnaires.all_old_rows(before.questionnaires, _ => false)
    tx.guard_rule("a questionnaire is never renamed or removed", is_fixed)

    by_lead = team.all_changes(before.team, ((id, _), _, _) => {
      before.role(id, tx.user_id) == :lead or not before.questionnaires.has(id)
    })

    tx.guard_rule("only a lead changes the team", by_lead)

    has_lead =
      team.all_changes(before.team, ((id, _), _, _) => { team.all().under(id).values().has(:lead) })

    tx.guard_rule("a team has a lead", has_lead, message: "A team needs at least one lead.")

    by_author = drafts.all_changes(before.drafts, (id, _, _) => {
      after.role(id, tx.user_id) is some(:lead | :author)
    })

    tx.guard_rule("only a lead or an author changes the draft", by_author)

    tx.guard_rule("an edition never changes", editions.all_old_rows(before.editions, _ => false))

    published_by_lead = editions.all_changes(before.editions, ((id, _), _, _) => {
      before.role(id, tx.user_id) == :lead
    })

    tx.guard_rule("only a lead publishes", published_by_lead)

    in_order = editions.all_changes(before.editions, ((id, number), _, _) => {
      number == before.edition_count(id) + 1
    })

    tx.guard_rule("editions are numbered in order", in_order)

    tx.guard_rule(
      "a questionnaire has at most 200 editions",
      editions.all_changes(before.editions, ((_, number), _, _) => number <= 200),
      message: "This questionnaire has too many editions.",
    )
  }
}

// The stored data, and the rules that it follows. Rows are kept in memory, and each change is
// synced to a log on disk before its response is sent.
import server/private_rows { Private }
import server/saved_state { Tx }
import server/store

pub type Title = Text where 1 <= it.char_count() <= 200

pub data Questionnaire { title: Title, creator: Text }

pub data QuestionnaireIndexes { creator: store.Index<Text> }

pub QuestionnaireIndexes is store.Indexes<Text, Private<Questionnaire>> {
  fn add_keys(edit self, _id: Text, stored: Private<Questionnaire>) {
    @creator.add(stored.read_for_index(@creator).creator)
  }
}

// A `Private` row's owner is its questionnaire's id.
pub type State {
  pub questionnaires: store.Table<Text, Private<Questionnaire>, store.InMemory, QuestionnaireIndexes> =
    store.Table(),
}

pub State is store.Tables

pub const database = saved_state.Database<State>.new()

pub State is saved_state.Stored {
  keeps_members = true

  // This runs after every change, whichever route made it. If a rule is broken, nothing is saved.
  fn rules(before: State, after: State, edit tx: Tx) {
    State { questionnaires } = after  // A new table won't compile until it's listed here.

    tx.guard_rule(
      "a member creates at most 1,000 questionnaires",
      questionnaires.count_by(it => it.creator, tx.user_id) <= 1_000,
      message: "You have created too many questionnaires.",
    )

    is_fixed = questionnaires.all_old_rows(before.questionnaires, _ => false)
    tx.guard_rule("a questionnaire is never renamed or removed", is_fixed)
  }
}

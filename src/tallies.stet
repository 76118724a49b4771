// Saves responses, and keeps the tallies equal to a count of the finished ones.
part of state

// The questionnaire, the edition, the question and the choice.
pub type TallyKey = (Text, Int, Text, Text)

// How many of the stored responses are finished, and have this choice in this edition.
pub spec fn State.finished_with(self, tally: TallyKey) -> Int {
  @responses.entries().count(entry => counts_for(entry.0, entry.1, tally))
}

spec fn counts_for(key: ResponseKey, stored: Private<SavedResponse>, tally: TallyKey) -> Bool {
  opaque

  saved = stored.read(private_rows.read_as(key.0)) else return false
  key.0 == tally.0 and key.1 == tally.1 and saved.is_finished and has_choice(saved.answers, tally)
}

spec fn has_choice(answers: Map<Id, Answer>, tally: TallyKey) -> Bool {
  answers.get(tally.2) is some(:choice(choice)) and choice == tally.3
}

pub spec fn State.tallies_are_exact(self) -> Bool {
  every tally: TallyKey { (@tallies.row(tally) else 0) == @finished_with(tally) }
}

pub proof fn new_tallies_are_exact() { claim State {}.tallies_are_exact() }

pub fn State.begin_response(edit self, key: ResponseKey, take saved: SavedResponse) {
  proved require saved.answers.is_empty()
  claim @responses.differs_only_at(old @responses, key) and (old @responses).row(key) is none
  claim identical(@response(key), some(old saved))
  claim if (old self).tallies_are_exact() { @tallies_are_exact() }

  stored = Private(key.0, saved)
  spec added = stored
  spec was = (old @responses).entries()
  @responses.insert(key, stored)
  spec now = @responses.entries()
  spec at = now.find_where(entry => entry.0 == key) else 0
  prove identical(was, now.without(at))
  prove every tally: TallyKey { not counts_for(key, added, tally) }
}

// Saves a response that has a new answer, and counts it if that was its last.
pub fn State.save_response(edit self, key: ResponseKey, take saved: SavedResponse) {
  proved require @response(key) is some(earlier) and not earlier.is_finished
  claim @responses.differs_only_at(old @responses, key)
  claim identical(@response(key), some(old saved))
  claim if (old self).tallies_are_exact() { @tallies_are_exact() }

  // A question that was declined isn't counted as any choice.
  claim every tally: TallyKey {
    if (old saved).answers.get(tally.2) is some(:decline(_)) {
      (@tallies.row(tally) else 0) == ((old @tallies).row(tally) else 0)
    }
  }

  (id, edition, _) = key
  if saved.is_finished { count_choices(edit @tallies, id, edition, saved.answers) }
  stored = Private(id, saved)
  spec added = stored
  spec was = (old @responses).entries()
  @responses.put(key, stored)
  spec at = was.find_where(entry => entry.0 == key) else 0
  prove identical(@responses.entries(), was.with_item_at(at, (key, added)))
  prove every tally: TallyKey { not counts_for(key, was[at].1, tally) }
  prove every tally: TallyKey {
    @finished_with(tally) == (old self).finished_with(tally) + Int(counts_for(key, added, tally))
  }
}

fn count_choices(
  edit tallies: store.Table<TallyKey, Int>,
  id: Str,
  edition: Int,
  answers: Map<Id, Answer>,
) {
  claim every tally: TallyKey {
    is_chosen = tally.0 == id and tally.1 == edition and has_choice(answers, tally)
    (tallies.row(tally) else 0) == ((old tallies).row(tally) else 0) + Int(is_chosen)
  }

  for question, answer in answers {
    invariant every tally: TallyKey {
      is_chosen = tally.0 == id and tally.1 == edition and has_choice(answers, tally)
      (tallies.row(tally) else 0)
        == ((old tallies).row(tally) else 0) + Int(is_chosen and not _rest.has(tally.2))
    }

    :choice(choice) = answer else continue
    count = tallies.get((id, edition, question, choice)) else 0
    tallies.put((id, edition, question, choice), count + 1)
  }
}

pub fn State.tally(self, reader: Reader, edition: Int, question: Id, choice: Id) -> Int {
  claim if @tallies_are_exact() {
    result == @finished_with((reader.owner, edition, question, choice))
  }

  @tallies.get((reader.owner, edition, question, choice)) else 0
}

fn tally_rules(before: State, after: State, edit tx: Tx) {
  tx.guard_rule(
    "the tallies count each finished response once",
    after.tallies_follow_responses(before),
  )
}

// Whether each tally has moved by just as much as the finished responses that it counts.
fn State.tallies_follow_responses(self, before: State) -> Bool {
  var due = Map<TallyKey, Int>()
  _ = @responses.all_changes(before.responses, (key, old_row, new_row) => {
    for tally in tallies_of(key, old_row) { due.get_or_insert(tally, 0) -= 1 }
    for tally in tallies_of(key, new_row) { due.get_or_insert(tally, 0) += 1 }
    true
  })

  @tallies.all_changes(before.tallies, (tally, _, _) => due.has(tally))
    and due.all((tally, change) => {
      (@tallies.get(tally) else 0) == (before.tallies.get(tally) else 0) + change
    })
}

// The tallies that a stored response belongs in.
fn tallies_of(key: ResponseKey, row: Private<SavedResponse>?) -> List<TallyKey> {
  (id, edition, _) = key
  saved = row?.read(private_rows.read_as(id)) else return []
  if not saved.is_finished { return [] }
  saved.answers.filter_map((question, answer) => {
    if answer is :choice(choice) { (id, edition, question, choice) } else { none }
  })
}

// Nothing calls this but the proof in privacy.stet.
pub fn State.take_answers_from(edit self, other: State) {
  (@responses, @tallies) = (copy other.responses, copy other.tallies)
}

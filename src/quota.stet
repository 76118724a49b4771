// Limits the memory that forms take, for each member and for each questionnaire. Once the store is
// full, it refuses everyone's answers.
part of state

const max_memory = 256 << 20

// `memory` adds up the memory of a questionnaire's forms, under its id.
pub data DraftIndexes { memory: store.Index<Text> }

// An edition's memory is also under its publisher, or if it has none, in `without_publisher` under
// that id.
pub data EditionIndexes {
  memory: store.Index<Text>,
  publisher: store.Index<Text>,
  without_publisher: store.Index<Text>,
}

pub DraftIndexes is store.Indexes<Text, Private<Draft>> {
  fn add_keys(edit self, id: Text, stored: Private<Draft>) {
    @memory.add_amount(id, memory_of(stored.read_for_index(@memory).form))
  }
}

pub EditionIndexes is store.Indexes<(Text, Int), Private<Published>> {
  fn add_keys(edit self, key: (Text, Int), stored: Private<Published>) {
    published = stored.read_for_index(@memory)
    size = memory_of(published.edition.form)
    @memory.add_amount(key.0, size)
    match published.publisher {
      some(member) => @publisher.add_amount(member, size)
      none => @without_publisher.add_amount(key.0, size)
    }
  }
}

// This can be over ten times the size of the form's JSON.
fn memory_of(form: Form) -> Size { bytes.memory_size(form) else panic("a form holds no secret") }

fn quota_rules(before: State, after: State, edit tx: Tx) {
  overrun = after.overrun(before, max_memory)
  tx.guard_rule(
    "a questionnaire's forms take at most 256 MiB",
    overrun is not some(:questionnaire),
    message: "This questionnaire is full, and has no room for more editions or a longer draft.",
  )

  tx.guard_rule(
    "an edition fits in its publisher's quota",
    overrun is not some(:publisher),
    message: "Your quota is full, and has no room for this edition.",
  )

  tx.guard_rule(
    "a draft fits in its creator's quota",
    overrun is not some(:creator),
    message: "The creator's quota is full, and has no room for this draft.",
  )
}

// Whose room a change has run out of.
type Overrun = questionnaire | publisher | creator

fn State.overrun(self, before: State, limit: Int) -> Overrun? {
  forms_fit = @drafts.all_changes(before.drafts, (id, _, _) => @keeps_size(before, id, limit))
    and @editions.all_changes(before.editions, ((id, _), _, _) => @keeps_size(before, id, limit))

  if not forms_fit { return :questionnaire }

  editions_fit = @editions.all_changes(before.editions, ((id, _), _, new_row) => {
    publisher = new_row?.read(private_rows.read_as(id))?.publisher else return true
    @keeps_quota(before, publisher, limit)
  })

  if not editions_fit { return :publisher }

  drafts_fit = @drafts.all_changes(before.drafts, (id, _, _) => {
    questionnaire = @questionnaires.get(id)?.read(private_rows.read_as(id)) else return false
    @keeps_quota(before, questionnaire.creator, limit)
  })

  if drafts_fit { none } else { :creator }
}

// What's over a limit already, as after an upgrade, may still be made smaller.
fn State.keeps_size(self, before: State, id: Str, limit: Int) -> Bool {
  used = @memory_used_in(id)
  used <= limit or used <= before.memory_used_in(id)
}

fn State.keeps_quota(self, before: State, member: Str, limit: Int) -> Bool {
  used = @memory_used_by(member)
  used <= limit or used <= before.memory_used_by(member)
}

fn State.memory_used_in(self, id: Str) -> Int {
  @drafts.sum_by(it => it.memory, id) + @editions.sum_by(it => it.memory, id)
}

fn State.memory_used_by(self, member: Str) -> Int {
  as_creator = @questionnaires.all_with_key(it => it.creator, member).keys().sum(id => {
    @drafts.sum_by(it => it.memory, id) + @editions.sum_by(it => it.without_publisher, id)
  })

  as_creator + @editions.sum_by(it => it.publisher, member)
}

// Limits the memory that one member's questionnaires take. Once the store is full, it refuses
// everyone's answers.
part of state

const max_memory = 256 << 20

// Each of these adds up the memory of a questionnaire's forms, under its id.
pub data DraftIndexes { memory: store.Index<Text> }
pub data EditionIndexes { memory: store.Index<Text> }

pub DraftIndexes is store.Indexes<Text, Private<Draft>> {
  fn add_keys(edit self, id: Text, stored: Private<Draft>) {
    @memory.add_amount(id, memory_of(stored.read_for_index(@memory).form))
  }
}

pub EditionIndexes is store.Indexes<(Text, Int), Private<Published>> {
  fn add_keys(edit self, key: (Text, Int), stored: Private<Published>) {
    @memory.add_amount(key.0, memory_of(stored.read_for_index(@memory).edition.form))
  }
}

// This can be over ten times the size of the form's JSON.
fn memory_of(form: Form) -> Size { bytes.memory_size(form) else panic("a form holds no secret") }

// Whose room a change has run out of.
type Overrun = questionnaire | publisher | creator

fn State.overrun(self, before: State, limit: Int) -> Overrun? {
  fits = @drafts.all_changes(before.drafts, (id, _, _) => @keeps_quota(before, id, limit))
    and @editions.all_changes(before.editions, ((id, _), _, _) => @keeps_quota(before, id, limit))

  if fits { none } else { :creator }
}

// Whoever is over the quota already, as after an upgrade, may still make a draft smaller.
fn State.keeps_quota(self, before: State, id: Str, limit: Int) -> Bool {
  questionnaire = @questionnaires.get(id)?.read(private_rows.read_as(id)) else return false
  used = @memory_used_by(questionnaire.creator)
  used <= limit or used <= before.memory_used_by(questionnaire.creator)
}

fn State.memory_used_by(self, creator: Str) -> Int {
  @questionnaires.all_with_key(it => it.creator, creator).keys().sum(id => {
    @drafts.sum_by(it => it.memory, id) + @editions.sum_by(it => it.memory, id)
  })
}

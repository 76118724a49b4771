// The rules that `State.rules` holds every change to, by subject. The quota's are in quota.stet,
// and the tallies' in tallies.stet.
//
// Every rule is tested as the change runs. One that's followed by `proved require` is also proved
// for every route.
part of state

fn questionnaire_rules(before: State, after: State, edit tx: Tx) {
  tx.guard_rule(
    "a member creates at most 1,000 questionnaires",
    after.questionnaires.count_by(it => it.creator, tx.user_id) <= 1_000,
    message: "You have created too many questionnaires.",
  )

  is_fixed = after.questionnaires.all_old_rows(before.questionnaires, _ => false)
  kept_questionnaires = tx.keeps_rule("a questionnaire is never renamed or removed", is_fixed)
  proved require kept_questionnaires
}

fn team_rules(before: State, after: State, edit tx: Tx) {
  by_lead = after.team.all_changes(before.team, ((id, _), _, _) => {
    before.role(id, tx.user_id) == :lead or not before.questionnaires.has(id)
  })

  kept_team = tx.keeps_rule("only a lead changes the team", by_lead)
  proved require kept_team

  has_lead = after.team.all_changes(before.team, ((id, _), _, _) => {
    after.team.all().under(id).values().has(:lead)
  })

  tx.guard_rule("a team has a lead", has_lead, message: "A team needs at least one lead.")
}

fn draft_rules(before: State, after: State, edit tx: Tx) {
  by_author = after.drafts.all_changes(before.drafts, (id, _, _) => {
    after.role(id, tx.user_id) is some(:lead | :author)
  })

  kept_drafts = tx.keeps_rule("only a lead or an author changes the draft", by_author)
  proved require kept_drafts

  // So a revision's number names just one form, and a lead's approval of it can't go stale
  // unseen.
  is_revised = after.drafts.all_changes(before.drafts, (id, old_row, new_row) => {
    reader = private_rows.read_as(id)
    draft = new_row?.read(reader) else return false
    earlier = old_row?.read(reader) else return true
    draft.revision > earlier.revision
  })

  kept_revisions = tx.keeps_rule("each change to a draft makes a later revision", is_revised)
  proved require kept_revisions
}

// Who adds an edition, and where.
fn edition_rules(before: State, after: State, edit tx: Tx) {
  are_fixed = after.editions.all_old_rows(before.editions, _ => false)
  kept_editions = tx.keeps_rule("an edition never changes", are_fixed)
  proved require kept_editions

  published_by_lead = after.editions.all_changes(before.editions, ((id, _), _, _) => {
    before.role(id, tx.user_id) == :lead
  })

  kept_publishing = tx.keeps_rule("only a lead publishes", published_by_lead)
  proved require kept_publishing

  names_publisher = after.editions.all_changes(before.editions, ((id, _), _, new_row) => {
    new_row?.read(private_rows.read_as(id)) is some(published) and published.publisher == tx.user_id
  })

  kept_publisher = tx.keeps_rule("an edition records who published it", names_publisher)
  proved require kept_publisher

  in_order = after.editions.all_changes(before.editions, ((id, number), _, _) => {
    number == before.edition_count(id) + 1
  })

  kept_order = tx.keeps_rule("editions are numbered in order", in_order)
  proved require kept_order

  tx.guard_rule(
    "a questionnaire has at most 200 editions",
    after.editions.all_changes(before.editions, ((_, number), _, _) => number <= 200),
    message: "This questionnaire has too many editions.",
  )
}

// How a new edition follows from the draft and the edition before it, and what draft it leaves.
fn succession_rules(before: State, after: State, edit tx: Tx) {
  is_the_draft = after.editions.all_changes(before.editions, ((id, _), _, new_row) => {
    reader = private_rows.read_as(id)
    published = new_row?.read(reader) else return false
    before.drafts.get(id)?.read(reader)?.form == published.edition.form
  })

  tx.guard_rule("a new edition is the draft that stood before it", is_the_draft)

  // A draft's `was` and `comparable` are about the edition that was the latest when they were
  // written.
  starts_afresh = after.editions.all_changes(before.editions, ((id, _), _, _) => {
    reader = private_rows.read_as(id)
    after.drafts.get(id)?.read(reader) is some(draft)
      and before.drafts.get(id)?.read(reader) is some(earlier)
      and draft.revision > earlier.revision
      and draft.form.questions.all((_, question) => lineage.says_nothing_of_past(question))
  })

  kept_afresh =
    tx.keeps_rule("the draft after an edition says nothing of the one before", starts_afresh)
  proved require kept_afresh

  is_explained = after.editions.all_changes(before.editions, ((id, number), _, new_row) => {
    reader = private_rows.read_as(id)
    published = new_row?.read(reader) else return false
    previous = after.editions.get((id, number - 1))?.read(reader) else return number == 1
    lineage.has_no_gaps(previous.edition.form, published.edition.form)
  })

  tx.guard_rule("a new edition accounts for each change since the last", is_explained)
}

fn response_limit_rules(before: State, after: State, edit tx: Tx) {
  limited_by_lead =
    after.limits.all_changes(before.limits, (id, _, _) => before.role(id, tx.user_id) == :lead)

  kept_limits = tx.keeps_rule("only a lead sets the limit on responses", limited_by_lead)
  proved require kept_limits

  // It only looks at new rows, so whoever has begun can finish, however low the limit is now.
  within_limit = after.responses.all_changes(before.responses, ((id, _, _), old_row, _) => {
    old_row is not none
      or after.responses.count_under(id) <= after.response_limit(private_rows.read_as(id))
  })

  kept_within = tx.keeps_rule("nobody begins a response past the limit", within_limit)
  proved require kept_within
}

fn response_rules(before: State, after: State, edit tx: Tx) {
  answers_are_kept = after.responses.all_changes(before.responses, (_, old_row, new_row) => {
    earlier = old_row else return true
    later = new_row else return false
    reader = private_rows.read_as(earlier.owner)
    earlier.read(reader) is some(a) and later.read(reader) is some(b) and b.continues(a)
  })

  kept_answers = tx.keeps_rule("a response keeps its edition and its answers", answers_are_kept)
  proved require kept_answers

  // A response only changes by a new answer, so nothing else can lengthen its time to retry.
  is_timed = after.responses.all_changes(before.responses, ((id, _, _), _, new_row) => {
    saved = new_row?.read(private_rows.read_as(id)) else return true
    saved.advanced_at == tx.now
  })

  kept_time = tx.keeps_rule("a response records when it last advanced", is_timed)
  proved require kept_time

  on_route = after.responses.all_changes(before.responses, ((id, number, _), _, new_row) => {
    stored = new_row else return true
    reader = private_rows.read_as(id)
    stored.read(reader) is some(saved)
      and after.editions.get((id, number))?.read(reader) is some(published)
      and saved.resume(published.edition) is not none
  })

  kept_on_route =
    tx.keeps_rule("a response follows its edition, and is finished at an ending", on_route)
  proved require kept_on_route
}

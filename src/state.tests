// These tests break each rule in `State.rules` on purpose. The routes never do, so nothing else
// would notice if a rule were weakened or removed.

// Returns whether the rules let `user_id` make this edit to Ann's questionnaire "q", on which Bo is
// an author and Cy an analyst. It has one edition and one response.
fn is_allowed(user_id: Str, make_edit: fn(edit State)) -> Bool {
  var before = State {}
  add_questionnaire(edit before, "q")
  before.team.insert(("q", "bo"), :author)
  before.team.insert(("q", "cy"), :analyst)
  publish(edit before, 1)
  respond(edit before, 1, "car")
  var after = copy before, tx = saved_state.fake_tx(user_id, Moment.epoch())
  make_edit(edit after)
  saved_state.run_rules(before, after, edit tx)
  tx.broken_rule is none
}

fn add_questionnaire(edit state: State, id: Str) {
  state.questionnaires.insert(id, Private(id, Questionnaire { title: "Travel", creator: "ann" }))
  state.team.insert((id, "ann"), :lead)
}

test "a member creates at most 1,000 questionnaires" {
  expect is_allowed("ann", state => for i in 1..1_000 { add_questionnaire(edit state, "{i}") })
  expect not is_allowed("ann", state => for i in 0..1_000 { add_questionnaire(edit state, "{i}") })
}

test "a questionnaire is never removed" {
  expect not is_allowed("ann", state => state.questionnaires.remove("q"))
}

test "only a lead changes the team" {
  user = each("ann", "bo", "cy", "stranger", "")
  expect is_allowed(user, state => state.team.put(("q", "bo"), :lead)) == (user == "ann")
}

test "a team has a lead" {
  expect not is_allowed("ann", state => state.team.remove(("q", "ann")))
  expect not is_allowed("ann", state => state.team.put(("q", "ann"), :author))
}

test "only a lead or an author changes the draft" {
  user = each("ann", "bo", "cy", "stranger", "")
  draft = Private("q", Draft { revision: 1, form: Form.blank() })
  expect is_allowed(user, state => state.drafts.put("q", draft)) == (user is "ann" | "bo")
}

fn publish(edit state: State, number: Int, at: Moment = Moment.epoch()) {
  edition = Frozen.of(Edition.of(Form.blank()) else panic("it's safe"))
  state.editions.put(("q", number), Private("q", Published { edition, at }))
}

test "only a lead publishes" {
  user = each("ann", "bo", "cy", "stranger", "")
  expect is_allowed(user, state => publish(edit state, 2)) == (user == "ann")
}

test "an edition never changes, and no number is skipped" {
  expect not is_allowed("ann", state => publish(edit state, 1, Moment.epoch() + 1s))
  expect not is_allowed("ann", state => state.editions.remove(("q", 1)))
  expect not is_allowed("ann", state => publish(edit state, 3))
}

fn respond(edit state: State, edition: Int, mode: Id, happy: Id? = none) {
  var saved = SavedResponse { token_hash: hash_token("token") }
  saved.answers["mode"] = :choice(mode)
  if happy is some(choice) { saved.answers["happy"] = :choice(choice) }
  state.responses.put(("q", edition, "r"), Private("q", saved))
}

test "a response keeps its edition and its answers" {
  expect is_allowed("", state => respond(edit state, 1, "car", "yes"))
  expect not is_allowed("", state => respond(edit state, 1, "walk"))
  expect not is_allowed("ann", state => {
    state.responses.remove(("q", 1, "r"))
    respond(edit state, 2, "car")
  })
}

test "a questionnaire has at most 200 editions" {
  count = each(199, 200)
  var before = State {}, tx = saved_state.fake_tx("ann", Moment.epoch())
  add_questionnaire(edit before, "q")
  for number in 1..=count { publish(edit before, number) }

  var after = copy before
  publish(edit after, count + 1)
  saved_state.run_rules(before, after, edit tx)
  expect (tx.broken_rule is none) == (count == 199)
}

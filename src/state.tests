// These tests break each rule in `State.rules` on purpose. The routes never do, so nothing else
// would notice if a rule were weakened or removed. The quota's are in quota.tests.
import ./samples { bus_and_train, edition_of, form_of, id_of, travel, travel_with, vouched }
import ./saved_response { hash_token }

// Ann's questionnaire "q", on which Bo is an author and Cy an analyst. It has one edition, and one
// response from a driver who hasn't finished.
fn sample_state() -> State {
  var state = State {}
  add_questionnaire(edit state, "q")
  state.team.insert(("q", "bo"), :author)
  state.team.insert(("q", "cy"), :analyst)
  publish(edit state, 1)
  respond(edit state, "r", "mode=car")
  state
}

// Returns the first rule that `user_id` breaks by making this edit, or "" if there's none.
fn broken_rule(before: State, user_id: Str, make_edit: fn(edit State)) -> Text {
  var after = copy before, tx = saved_state.fake_tx(user_id, Moment.epoch())
  make_edit(edit after)
  saved_state.run_rules(before, after, edit tx)
  if tx.broken_rule is some(rule) { "{rule}" } else { "" }
}

fn is_allowed(user_id: Str, make_edit: fn(edit State)) -> Bool {
  broken_rule(sample_state(), user_id, make_edit).is_empty()
}

fn add_questionnaire(edit state: State, id: Str) {
  state.questionnaires.insert(id, Private(id, Questionnaire { title: "Travel", creator: "ann" }))
  state.team.insert((id, "ann"), :lead)
}

test "a member creates at most 1,000 questionnaires" {
  expect is_allowed("ann", state => for i in 1..1_000 { add_questionnaire(edit state, "{i}") })
  expect not is_allowed("ann", state => for i in 0..1_000 { add_questionnaire(edit state, "{i}") })
}

test "a questionnaire is never removed" {
  expect not is_allowed("ann", state => state.questionnaires.remove("q"))
}

test "only a lead changes the team" {
  user = each("ann", "bo", "cy", "stranger", "")
  expect is_allowed(user, state => state.team.put(("q", "bo"), :lead)) == (user == "ann")
}

test "a team has a lead" {
  expect not is_allowed("ann", state => state.team.remove(("q", "ann")))
  expect not is_allowed("ann", state => state.team.put(("q", "ann"), :author))
}

fn put_draft(edit state: State, revision: Int, form: Form) {
  state.drafts.put("q", Private("q", Draft { revision, form }))
}

test "only a lead or an author changes the draft" {
  user = each("ann", "bo", "cy", "stranger", "")
  expect is_allowed(user, state => put_draft(edit state, 11, Form.blank()))
    == (user is "ann" | "bo")
}

test "each change to a draft makes a later revision" {
  rule = "each change to a draft makes a later revision"
  before = sample_state()
  expect broken_rule(before, "bo", state => put_draft(edit state, each(9, 10), Form.blank()))
    == rule
  expect broken_rule(before, "bo", state => state.drafts.remove("q")) == rule
}

fn put_edition(
  edit state: State,
  number: Int,
  form: Str,
  at: Moment = Moment.epoch(),
  publisher: Text? = "ann",
) {
  published = Published { edition: edition_of(form_of(form)), at, publisher }
  state.editions.put(("q", number), Private("q", published))
}

// Publishes `form` as edition `number`, and starts the next draft.
fn publish(edit state: State, number: Int, form: Str = travel, publisher: Text? = "ann") {
  put_edition(edit state, number, form, publisher: publisher)
  put_draft(edit state, 10 * number, lineage.next_draft(form_of(form)))
}

test "only a lead publishes" {
  user = each("ann", "bo", "cy", "stranger", "")
  expect is_allowed(user, state => publish(edit state, 2, publisher: user)) == (user == "ann")
}

test "an edition records who published it" {
  publisher: Text? = each(none, some("bo"))
  expect broken_rule(sample_state(), "ann", state => publish(edit state, 2, publisher: publisher))
    == "an edition records who published it"
}

test "an edition never changes, and no number is skipped" {
  before = sample_state()
  later = Moment.epoch() + 1s
  rule = "an edition never changes"
  expect broken_rule(before, "ann", state => put_edition(edit state, 1, travel, later)) == rule
  expect broken_rule(before, "ann", state => state.editions.remove(("q", 1))) == rule
  expect broken_rule(before, "ann", state => publish(edit state, 3))
    == "editions are numbered in order"
}

// The rule that Ann breaks by publishing `form` when the draft is `draft`.
fn publishing(draft: Str, form: Str) -> Text {
  var before = sample_state()
  put_draft(edit before, 11, form_of(draft))
  broken_rule(before, "ann", state => publish(edit state, 2, form))
}

test "a new edition is the draft that stood before it" {
  split = vouched(travel_with(bus_and_train))
  other = each(travel, split.replace("Thank you", "Bye"), split.replace(`["car"]`, `["bus"]`))
  expect publishing(split, split) == ""
  expect publishing(split, other) == "a new edition is the draft that stood before it"
}

test "a new edition accounts for each change since the last" {
  form = each(
    travel_with(`{"id": "transit", "label": "Bus"}`),
    travel_with(`{"id": "bus", "label": "Bus", "was": ["transit", "tram"]}`),
    travel.replace(`{"id": "yes", "label": "Yes"}, `, ""),
    travel.replace("work", "school"),
    travel.replace(`park?"`, `park?", "optional": true`),
    travel.replace(`work?"`, `work?", "comparable": false`),  // Another question quotes this one.
    travel_with(bus_and_train),
  )

  expect publishing(form, form) == "a new edition accounts for each change since the last"
}

test "the draft after an edition is a new revision, and says nothing of the edition before" {
  (form, revision) = each(
    (travel, 11),
    (travel_with(bus_and_train), 12),
    (travel.replace(`work?"`, `work?", "comparable": true`), 12),
  )

  var before = sample_state()
  put_draft(edit before, 11, form_of(form))
  expect "the draft after an edition says nothing of the one before"
    == broken_rule(before, "ann", state => {
      put_edition(edit state, 2, form)
      put_draft(edit state, revision, form_of(form))
    })
}

fn set_limit(edit state: State, limit: ResponseLimit) { state.limits.put("q", Private("q", limit)) }

test "only a lead sets the limit on responses" {
  user = each("ann", "bo", "cy", "stranger", "")
  expect is_allowed(user, state => set_limit(edit state, 0)) == (user == "ann")
}

// Reads answers such as "mode=car parking:Here", where a colon comes before someone's own words.
fn response_of(id: Str, answers: Str, is_finished: Bool) -> SavedResponse {
  var saved = SavedResponse { token_hash: hash_token(id), is_finished, advanced_at: Moment.epoch() }
  for word in answers.words() {
    (question, choice) = word.cut('=')
    if choice is some(chosen) {
      saved.answers[id_of(question)] = :choice(id_of(chosen))
    } else {
      saved.answers[id_of(word.cut(':').0)] = :text("Here")
    }
  }

  saved
}

fn respond(edit state: State, id: Str, answers: Str, is_finished: Bool = false, edition: Int = 1) {
  state.save_response(("q", edition, id), response_of(id, answers, is_finished))
}

test "a response keeps its edition and its answers" {
  var before = sample_state()
  publish(edit before, 2)
  rule = "a response keeps its edition and its answers"
  expect broken_rule(before, "", state => respond(edit state, "r", "mode=car parking:Here")) == ""
  expect broken_rule(before, "", state => respond(edit state, "r", each("mode=walk", ""))) == rule
  expect rule == broken_rule(before, "ann", state => {
    state.responses.remove(("q", 1, "r"))
    respond(edit state, "r", "mode=car", edition: 2)
  })
}

test "a response can't begin past the limit, but can go on" {
  var before = sample_state()
  publish(edit before, 2)
  (limit, newcomers) = (each(0, 1, 2, 3), each(1, 2))
  set_limit(edit before, limit)
  broken = broken_rule(before, "", state => {
    for i in 0..newcomers { respond(edit state, "{i}", "", edition: 2) }
  })

  expect broken
    == if 1 + newcomers <= limit { "" } else { "nobody begins a response past the limit" }
  expect broken_rule(before, "", state => respond(edit state, "r", "mode=car parking:Here")) == ""
}

const route_rule = "a response follows its edition, and is finished at an ending"

test "a response is a route through its own edition" {
  before = sample_state()
  wrong = each("mode=bus", "happy=yes", "mode=walk parking:Here", "mode=car happy=yes", "mode:Here")
  expect broken_rule(before, "", state => respond(edit state, "s", wrong)) == route_rule
  expect broken_rule(before, "", state => respond(edit state, "s", "", edition: 2)) == route_rule
  expect route_rule == broken_rule(before, "", state => {
    state.responses.put(("q", 1, "s"), Private("other", response_of("s", "", false)))
  })
}

test "a response only declines a question that's optional in its own edition" {
  var before = sample_state()
  publish(edit before, 2, travel.replace(`park?"`, `park?", "optional": true, "comparable": true`))
  var saved = response_of("s", "mode=car", false)
  saved.answers["parking"] = :decline(true)
  edition = each(1, 2)
  expect broken_rule(before, "", state => state.save_response(("q", edition, "s"), saved))
    == if edition == 2 { "" } else { route_rule }
}

test "a response is finished exactly when it's at an ending" {
  (answers, is_at_ending) = each(("", false), ("mode=walk", false), ("mode=walk happy=no", true))
  is_finished = each(false, true)
  expect broken_rule(sample_state(), "", state => respond(edit state, "s", answers, is_finished))
    == if is_finished == is_at_ending { "" } else { route_rule }
}

test "a response records when it last advanced, and that's never put off" {
  advanced_at = each(none, some(Moment.epoch() - 1ms), some(Moment.epoch() + 1ms))
  (answers, is_finished) = each(("mode=walk", false), ("mode=walk happy=no", true))
  mistimed = SavedResponse { ..response_of("s", answers, is_finished), advanced_at }
  var before = sample_state()
  expect broken_rule(before, "", state => state.save_response(("q", 1, "s"), mistimed))
    == "a response records when it last advanced"

  before.save_response(("q", 1, "s"), mistimed)
  retimed = Private("q", response_of("s", answers, is_finished))
  expect broken_rule(before, "", state => state.responses.put(("q", 1, "s"), retimed))
    == "a response keeps its edition and its answers"
}

const tally_rule = "the tallies count each finished response once"

fn finish(edit state: State, id: Str) { respond(edit state, id, "mode=walk happy=no", true) }

test "a finished response is counted once, and not again when it's saved again" {
  var before = sample_state()
  finish(edit before, "s")
  expect broken_rule(before, "", state => for id in ["t", "u"] { finish(edit state, id) }) == ""
  expect broken_rule(before, "", state => finish(edit state, "s")) == tally_rule
  expect broken_rule(before, "", state => for _ in 0..2 { finish(edit state, "t") }) == tally_rule
}

test "a finished response can't be left out of the tallies, or counted in the wrong one" {
  expect tally_rule == broken_rule(sample_state(), "", state => {
    finish(edit state, "s")
    state.tallies.remove(("q", 1, "happy", "no"))
    if each(none, some((1, "yes")), some((2, "no"))) is some((edition, choice)) {
      state.tallies.put(("q", edition, "happy", choice), 1)
    }
  })
}

test "a tally only moves when a response is finished" {
  var before = sample_state()
  finish(edit before, "s")
  walkers: TallyKey = ("q", 1, "mode", "walk")
  expect broken_rule(before, "ann", state => state.tallies.put(walkers, each(0, 2))) == tally_rule
  expect broken_rule(before, "ann", state => state.tallies.remove(walkers)) == tally_rule
  expect tally_rule == broken_rule(before, "", state => {
    respond(edit state, "t", "mode=walk")
    state.tallies.put(walkers, 2)
  })
}

test "a questionnaire has at most 200 editions" {
  count = each(199, 200)
  var before = State {}, tx = saved_state.fake_tx("ann", Moment.epoch())
  add_questionnaire(edit before, "q")
  for number in 1..=count { publish(edit before, number) }

  var after = copy before
  publish(edit after, count + 1)
  saved_state.run_rules(before, after, edit tx)
  expect (tx.broken_rule is none) == (count == 199)
}

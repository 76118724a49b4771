import ./form { Choice, Form, Jump, Question }
import ./problems
import ./reach
import ./samples {
  all_journeys, bus_and_train, earnings, edition_of, editions_of, form_of, id_of, Journey,
  JumpSketch, Place, Sketch, Sketches, travel, travel_with, without_dead_jumps,
}
import ./wording { Wording }

fn compared(forms: [Text]) -> List<Match> { compare(editions_of(forms)) }

fn statuses(forms: [Text]) -> Text {
  compared(forms).map(found => "{found.question} {found.status.name}").join(", ")
}

test "a split leaves the question comparable, with the halves in one group" {
  mode = compared([travel, travel_with(bus_and_train)])[0]
  expect mode.status == :comparable and mode.groups.size == 3
  expect mode.groups[1] == Group { old_choices: ["transit"], new_choices: ["bus", "train"] }
}

test "a question that's replaced is removed and added, and is redefined if it comes back" {
  garage = travel.replace("parking", "garage")
  expect statuses([travel, garage])
    == "mode comparable, garage added, happy comparable, parking removed"

  expect statuses([travel, garage, travel])
    == "mode comparable, parking redefined, happy comparable"
}

test "a break in an edition in between isn't mended by later ones" {
  broken = travel.replace(`that?"`, `that?", "comparable": false`)
  expect compared([travel, broken, travel])[2] == Match { question: "happy", status: :redefined }
  expect compared([broken, travel])[2].status == :comparable
}

test "a question that's put to other people is rerouted, and what follows the branch isn't" {
  expect statuses([travel, travel.replace(`["car"]`, `["car", "transit"]`)])
    == "mode comparable, parking rerouted, happy comparable"
}

test "a jump may follow both halves of a split, but not just one" {
  earlier = travel.replace(`["car"]`, `["transit"]`)
  split = travel_with(bus_and_train)
  both =
    each(`["bus", "train"]`, `["bus"], "to": "parking"}, {"question": "mode", "choices": ["train"]`)

  expect compared([earlier, split.replace(`["car"]`, both)])[1].status == :comparable
  expect compared([earlier, split.replace(`["car"]`, `["bus"]`)])[1].status == :rerouted
}

test "a jump that goes first takes people from the later ones, even if it tests another question" {
  parking = `{"question": "mode", "choices": ["walk"], "to": "parking"}`
  content = `{"question": "happy", "choices": ["yes"], "to": "end"}`
  form = travel
    .replace(`[{"question": "mode", "choices": ["car"], "to": "parking"}]`, "[]")
    .replace(`park?", "next": "happy"`, `park?", "next": "walker"`)

  walk = `{"question": "mode", "choices": ["walk"], "to": "walker"}`
  expect statuses([form.replace(walk, parking), form.replace(walk, "{content}, {parking}")])
    == "mode comparable, parking rerouted, happy comparable"
}

test "a jump that moves to another choice reroutes, and reordering the choices doesn't" {
  expect compared([travel, travel.replace(`["car"]`, `["walk"]`)])[1].status == :rerouted

  (car, walk) = (`{"id": "car", "label": "Car"}`, `{"id": "walk", "label": "On foot"}`)
  reordered = travel.replace(car, "CAR").replace(walk, car).replace("CAR", walk)
  expect compared([travel, reordered])[1].status == :comparable
}

test "a question that depends on a redefined one is rerouted" {
  expect statuses([travel, travel.replace(`work?"`, `work?", "comparable": false`)])
    == "mode redefined, parking rerouted, happy comparable"
}

test "making a question optional or required reroutes nothing, if it's said to be comparable" {
  (was_optional, question) = (each(false, true), each(`work?"`, `park?"`, `that?"`))
  form = travel.replace(`{{mode}}`, "so")
  earlier = form.replace(question, "{question}, \"optional\": {was_optional}")
  later =
    form.replace(question, "{question}, \"optional\": {not was_optional}, \"comparable\": true")
  expect statuses([earlier, later]) == "mode comparable, parking comparable, happy comparable"
}

test "sending those who decline another way reroutes, although every choice goes as it did" {
  earlier = earnings.replace(`["high"]`, `["low", "high"]`)
  var later = form_of(earlier)
  later.questions["income"].next = "tax"
  expect statuses([earlier, json.encode(later)])
    == "income comparable, tax rerouted, note comparable"
}

test "a new first question changes nobody's audience, unless it screens people out" {
  screener = `
    "questions": {"age": {
      "text": "Are you over 18?",
      "choices": [{"id": "yes", "label": "Yes"}, {"id": "no", "label": "No"}],
      "jumps": [],
      "next": "mode"
    },
    `

  open = travel.replace(`"start": "mode"`, `"start": "age"`).replace(`"questions": {`, screener)
  expect statuses([travel, open])
    == "age added, mode comparable, parking comparable, happy comparable"

  screened = open.replace("[]", `[{"question": "age", "choices": ["no"], "to": "end"}]`)
  expect statuses([travel, screened])
    == "age added, mode rerouted, parking rerouted, happy rerouted"
}

// Each question has three kinds of people, and `Picks` says which choice each kind makes. So two
// editions can split, merge and relabel choices in any way, and the truth is still known.
type Pick = Int where 0 <= it <= 2
type Picks = [Pick; 3]
const kinds = [0, 1, 2]

// What an author has in mind for one question. Its jumps name kinds of people, and not choices.
data Plan {
  id: Id,
  exits: Sketch,
  picks: Picks = [0, 1, 2],
  is_asked: Bool = true,
  is_redefined: Bool = false,
}

fn Plan.choice(self, kind: Int) -> Id { id_of("c{@picks[kind]}") }

type Change =
  | regroup(Picks)
  | reroute(Sketch)
  | add_first_jump(JumpSketch)
  | reverse_jumps
  | add_or_remove
  | redefine
  | make_optional_or_required
  | move_up

type Changes = List<(Place, Change)> where it.size <= 3

fn revised(earlier: [Plan], changes: Changes) -> List<Plan> {
  var plans = earlier.map(plan => Plan { ..plan, is_redefined: false })
  for (place, change) in changes {
    at = place % plans.size
    match change {
      :regroup(picks) => plans[at].picks = picks
      :reroute(exits) => plans[at].exits = exits
      :add_first_jump(jump) => {
        exits = plans[at].exits
        plans[at].exits = Sketch { ..exits, jumps: [jump] + exits.jumps.first_items(2) }
      }
      :reverse_jumps => plans[at].exits.jumps.reverse()
      :add_or_remove => plans[at].is_asked = not plans[at].is_asked
      :redefine => plans[at].is_redefined = true
      :make_optional_or_required => {
        exits = plans[at].exits
        plans[at].exits = Sketch { ..exits, is_optional: not exits.is_optional }
      }
      :move_up => plans.swap(at, max(at - 1, 0))
    }
  }

  plans
}

// A form, and the plan of each question that's in it.
data Version { form: Form, plans: Map<Id, Plan> }

// The form that an honest author would write. It leaves out whatever nobody reaches.
fn version_of(plans: [Plan], previous: Version?) -> Version {
  var questions = Map<Id, Question>()
  for at, plan in plans {
    if not plan.is_asked { continue }
    jumps = plan.exits.jumps.filter_map(jump => {
      tested = try plans.first_where(it => it.is_asked and it.id == "q{jump.question % plans.size}")
      choices = Set.of(kinds.filter(kind => jump.choices[kind]).map(kind => tested.choice(kind)))
      Jump {
        question: tested.id,
        choices: choices.keys(),
        to: step_at(plans, max(jump.to, at + 1)),
      }
    })

    optional = plan.exits.is_optional
    is_reworded = previous?.plans.get(plan.id)?.exits.is_optional == not optional
    questions[plan.id] = Question {
      text: Wording.parse("Which?") else panic("not wording"),
      choices: choices_of(plan, previous?.plans.get(plan.id)),
      jumps,
      next: step_at(plans, max(plan.exits.next, at + 1)),
      optional,
      comparable: if plan.is_redefined { false } else if is_reworded { true } else { none },
    }
  }

  whole = Form { start: step_at(plans, 0), questions, endings: Form.blank().endings }
  form = without_unreached(without_dead_jumps(whole))
  kept = plans.filter(plan => form.questions.has(plan.id))
  Version { form, plans: Map.of(kept, plan => (plan.id, plan)) }
}

// The first question that's asked from this place on, or else the ending.
fn step_at(plans: [Plan], place: Int) -> Id {
  plans[min(place, plans.size)..].first_where(plan => plan.is_asked)?.id else "end"
}

// A label lists the choice's kinds of people, so an id may be reused for other people.
fn choices_of(plan: Plan, earlier: Plan?) -> List<Choice> {
  Set.of(kinds.map(kind => plan.choice(kind))).keys().map(id => {
    own = kinds.filter(kind => plan.choice(kind) == id)
    was = if earlier is some(before) and own != kinds.filter(kind => before.choice(kind) == id) {
      own.map(kind => before.choice(kind))
    } else {
      []
    }

    Choice { id, label: "Kinds {own}", was }
  })
}

fn without_unreached(form: Form) -> Form {
  reached = reach.of_form(form).steps
  var questions = form.questions.filter((id, _) => reached.has(id))
  for _, edit question in questions {
    if not reached.has(question.next) { question.next = "end" }
  }

  Form { ..form, questions }
}

// Whether the question means the same thing in all of these.
fn is_unbroken(versions: [Version], question: Id) -> Bool {
  versions.all(version => version.plans.has(question))
    and not versions[1..].any(version => version.plans[question].is_redefined)
}

// One person could take both journeys, unless their two answers to some question rule that out.
fn may_be_one_person(versions: [Version], before: Journey, after: Journey) -> Bool {
  (first, last) = (versions[0], versions[versions.size - 1])
  before.route.all(question => {
    if not (after.route.has(question) and is_unbroken(versions, question)) { return true }
    old_choice = before.chosen.get(question) else return after.declined(question)
    new_choice = after.chosen.get(question) else return false
    kinds.any(kind => {
      first.plans[question].choice(kind) == old_choice
        and last.plans[question].choice(kind) == new_choice
    })
  })
}

type Revisions = List<Changes> where 1 <= it.size <= 3

test "however a form is revised, a group with a total counts the same people in both editions" (
  sketches: Sketches,
  set_up: Changes,
  revisions: Revisions,
) {
  var plans = List.filled_by(sketches.size, i => Plan { id: id_of("q{i}"), exits: sketches[i] })
  var versions = List<Version>(), editions = List<Frozen<Edition>>()
  for changes in [set_up] + revisions {
    plans = revised(plans, changes)
    version = version_of(plans, versions.last())
    expect problems.of_draft(version.form, editions.last()).all(problem => problem is :no_questions)
    editions.push(edition_of(version.form))
    versions.push(version)
  }

  (first, last, matches) = (versions[0], versions[versions.size - 1], compare(editions))
  expect matches.map(found => found.question).sorted()
    == Set.of(first.plans.keys() + last.plans.keys()).keys().sorted()

  for Match { question, status, groups } in matches {
    expect (status is :added) == not first.plans.has(question)
    expect (status is :removed) == not last.plans.has(question)
    expect (status is :comparable | :rerouted) == is_unbroken(versions, question)
    expect groups.is_empty() == not is_unbroken(versions, question)
  }

  comparable = matches.filter(found => found.status is :comparable)
  new_journeys = all_journeys(last.form)
  for before in all_journeys(first.form) {
    for after in new_journeys {
      if not may_be_one_person(versions, before, after) { continue }
      for Match { question, groups, .. } in comparable {
        old_group = groups.find_where(group => was_counted(before, question, group.old_choices))
        new_group = groups.find_where(group => was_counted(after, question, group.new_choices))
        expect old_group == new_group and (old_group is not none) == before.chosen.has(question)
        expect before.route.has(question) == after.route.has(question)
      }
    }
  }
}

fn was_counted(journey: Journey, question: Id, choices: [Id]) -> Bool {
  journey.chosen.get(question) is some(choice) and choices.has(choice)
}

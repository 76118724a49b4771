import ./samples { bus_and_train, form_of, travel, travel_with }

fn compared(forms: [Text]) -> List<Match> {
  compare(forms.map(form => Frozen.of(Edition.of(form_of(form)) else panic("it isn't safe"))))
}

fn statuses(forms: [Text]) -> Text {
  compared(forms).map(found => "{found.question} {found.status.name}").join(", ")
}

test "a split leaves the question comparable, with the halves in one group" {
  mode = compared([travel, travel_with(bus_and_train)])[0]
  expect mode.status == :comparable and mode.groups.size == 3
  expect mode.groups[1] == Group { old_choices: ["transit"], new_choices: ["bus", "train"] }
}

test "a question that's replaced is removed and added, and is redefined if it comes back" {
  garage = travel.replace("parking", "garage")
  expect statuses([travel, garage])
    == "mode comparable, garage added, happy comparable, parking removed"

  expect statuses([travel, garage, travel])
    == "mode comparable, parking redefined, happy comparable"
}

test "a break in an edition in between isn't mended by later ones" {
  broken = travel.replace(`that?"`, `that?", "comparable": false`)
  expect compared([travel, broken, travel])[2] == Match { question: "happy", status: :redefined }
  expect compared([broken, travel])[2].status == :comparable
}

test "a question that's put to other people is rerouted, and what follows the branch isn't" {
  expect statuses([travel, travel.replace(`["car"]`, `["car", "transit"]`)])
    == "mode comparable, parking rerouted, happy comparable"
}

test "a jump may follow both halves of a split, but not just one" {
  earlier = travel.replace(`["car"]`, `["transit"]`)
  split = travel_with(bus_and_train)
  both =
    each(`["bus", "train"]`, `["bus"], "to": "parking"}, {"question": "mode", "choices": ["train"]`)

  expect compared([earlier, split.replace(`["car"]`, both)])[1].status == :comparable
  expect compared([earlier, split.replace(`["car"]`, `["bus"]`)])[1].status == :rerouted
}

test "a question that depends on a redefined one is rerouted" {
  expect statuses([travel, travel.replace(`work?"`, `work?", "comparable": false`)])
    == "mode redefined, parking rerouted, happy comparable"
}

test "a new first question changes nobody's audience, unless it screens people out" {
  screener = `
    "questions": {"age": {
      "text": "Are you over 18?",
      "choices": [{"id": "yes", "label": "Yes"}, {"id": "no", "label": "No"}],
      "jumps": [],
      "next": "mode"
    },
    `

  open = travel.replace(`"start": "mode"`, `"start": "age"`).replace(`"questions": {`, screener)
  expect statuses([travel, open])
    == "age added, mode comparable, parking comparable, happy comparable"

  screened = open.replace("[]", `[{"question": "age", "choices": ["no"], "to": "end"}]`)
  expect statuses([travel, screened])
    == "age added, mode rerouted, parking rerouted, happy rerouted"
}

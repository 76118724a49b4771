import ./samples { bus_and_train, form_of, travel, travel_with }

fn compared(forms: [Text]) -> List<Match> {
  compare(forms.map(form => Frozen.of(Edition.of(form_of(form)) else panic("it isn't safe"))))
}

fn statuses(forms: [Text]) -> Text {
  compared(forms).map(found => "{found.question} {found.status.name}").join(", ")
}

test "a split leaves the question comparable, with the halves in one group" {
  mode = compared([travel, travel_with(bus_and_train)])[0]
  expect mode.status == :comparable and mode.groups.size == 3
  expect mode.groups[1] == Group { old_choices: ["transit"], new_choices: ["bus", "train"] }
}

test "a question that's replaced is removed and added, and is redefined if it comes back" {
  garage = travel.replace("parking", "garage")
  expect statuses([travel, garage])
    == "mode comparable, garage added, happy comparable, parking removed"

  expect statuses([travel, garage, travel])
    == "mode comparable, parking redefined, happy comparable"
}

test "a break in an edition in between isn't mended by later ones" {
  broken = travel.replace(`that?"`, `that?", "comparable": false`)
  expect compared([travel, broken, travel])[2] == Match { question: "happy", status: :redefined }
  expect compared([broken, travel])[2].status == :comparable
}

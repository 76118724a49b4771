import ./samples { bus_and_train, form_of, travel, travel_with }

fn mode(form: Str) -> Question { form_of(form).questions["mode"] }

fn gaps_after(form: Str) -> List<Gap> { gaps(mode(travel), mode(form)) }

expect gaps_after(travel).is_empty()
expect gaps_after(travel_with(bus_and_train)).is_empty()

test "a choice that keeps its id under a new label isn't taken for the old one" {
  split = `{"id": "transit", "label": "Bus"}, {"id": "train", "label": "Train", "was": ["transit"]}`
  expect gaps_after(travel_with(split)) == [:unexplained_choice("transit")]
}

test "an unchanged choice still comes from itself, whatever else it lists" {
  later = mode(travel.replace(`"On foot"`, `"On foot", "was": ["car"]`))
  expect (try links(mode(travel), later))["walk"] == ["car", "walk"]
}

test "a choice can't appear, vanish, or come from one that wasn't there" {
  expect gaps_after(travel_with(`{"id": "bike", "label": "Bike"}`))
    == [:unexplained_choice("bike"), :dropped_choice("transit")]

  expect gaps_after(travel_with(`{"id": "bus", "label": "Bus", "was": ["transit", "tram"]}`))
    == [:unknown_origin("tram")]
}

test "a reworded question has to say whether it's comparable" {
  expect gaps_after(travel.replace("get to", "travel to")) == [:reworded]
  said = `travel to work?", "comparable": ` + each("true", "false")
  expect gaps_after(travel.replace(`get to work?"`, said)).is_empty()
}

test "so does one that's made optional, or required again" {
  (was_optional, is_optional) = (each(false, true), each(false, true))
  comparable = each(none, some(true), some(false))
  earlier = Question { ..mode(travel), optional: was_optional }
  expect gaps(earlier, Question { ..earlier, optional: is_optional, comparable })
    == if was_optional != is_optional and comparable is none { [:reworded] } else { [] }
}

test "a question that isn't comparable needs no explanation" {
  form =
    travel_with(`{"id": "bike", "label": "Bike"}`).replace(`work?"`, `work?", "comparable": false`)
  expect gaps_after(form).is_empty() and links(mode(travel), mode(form)) is none
}

test "a redefined question only puts in doubt the old ones that quote it" {
  redefined = travel.replace(`work?"`, `work?", "comparable": false`)
  (later, in_doubt) = each(
    (redefined, "happy"),
    (redefined.replace(`"happy"`, `"glad"`), ""),
    (redefined.replace("false", "true"), ""),
  )

  expect redefined_quotes(form_of(travel), form_of(later)).keys().join(",") == in_doubt
}

test "a relabeled choice only puts in doubt the old questions that quote it" {
  split = travel_with(bus_and_train)
  (later, in_doubt) = each(
    (split, "happy"),
    (travel.replace(`"On foot"`, `"On foot", "was": ["walk", "car"]`), "happy"),
    (travel.replace(`"On foot"`, `"On foot", "was": ["walk"]`), ""),
    (split.replace(`"happy"`, `"glad"`), ""),
    (travel.replace(`"Yes"`, `"Very", "was": ["yes"]`), ""),
    // These two don't come from any old choice, which is a gap of its own.
    (travel_with(`{"id": "transit", "label": "Bus"}`), ""),
    (travel_with(`{"id": "bus", "label": "Bus", "was": ["tram"]}`), ""),
  )

  expect redefined_quotes(form_of(travel), form_of(later)).keys().join(",") == in_doubt
}

test "a new question can't claim a past" {
  expect gaps(none, mode(travel)).is_empty()
  expect gaps(none, mode(travel_with(bus_and_train))) == [:nothing_to_compare]
}

test "the next draft says nothing about the edition before last" {
  form = form_of(travel_with(bus_and_train).replace(`work?"`, `work?", "comparable": false`))
  draft = next_draft(form).questions["mode"]
  expect draft.comparable is none and draft.choices.all(choice => choice.was.is_empty())
}

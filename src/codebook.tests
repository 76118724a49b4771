import json
import ./form { Choice }
import ./people { circles, people, picked, Picks }
import ./samples { commutes, editions_of, pet_form, pets }

fn names(forms: [Text], question: Id) -> List<Text> {
  Codebook.of(editions_of(forms), question).groups.map(group => "{group.code}: {group.label}")
}

test "a split's halves are one group, unless the split is outside the series" {
  expect names(commutes()[..3], "mode") == ["car: Car", "bus+train: Bus / Train"]
  expect names(commutes()[1..3], "mode") == ["car: Car", "bus: Bus", "train: Train"]
  expect names(commutes()[..1], "mode") == ["car: Car", "transit: Transit"]
}

test "groups and their codes are in the last edition's order" {
  expect names(pets(), "pet") == ["fish: Fish", "dog+cat: Dog / Cat"]
}

type History = List<Picks> where 1 <= it.size <= 5

fn form_at(history: [Picks], at: Int) -> Text {
  var choices = Map<Id, Choice>()
  for person in people {
    id = picked(history[at], person)
    edit choice = choices.get_or_insert(id, Choice { id, label: "In edition {at}" })
    if at > 0 { choice.was.push_unique(picked(history[at - 1], person)) }
  }

  pet_form([choices.map((_, choice) => json.encode(choice)).join(",")])
}

test "everyone is in one group in every edition, and no group could be smaller" (history: History) {
  book = Codebook.of(editions_of(List.filled_by(history.size, at => form_at(history, at))), "pet")
  circle = circles(history)
  codes = people.map(person => {
    alike = people.filter(other => circle[other] == circle[person])
    Set.of(alike.map(other => picked(history[history.size - 1], other))).keys().join("+")
  })

  expect book.groups.map(group => group.code) == Set.of(codes).keys()
  for at, picks in history {
    expect people.map(person => book.groups[book.places[at][picked(picks, person)]].code) == codes
  }
}

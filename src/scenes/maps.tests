// The map between two editions.
import server/scenarios
import /src/samples { bus_and_train, travel, travel_with, vouched }
import ./support/fieldwork { Actions, Fieldwork, Rider, Vehicle }
import ./support/harness { with_server }
import ./support/study { new_study, summary }

with scenarios

test "answers to a split choice are counted with both halves, and never with one" {
  with_server(() => {
    study = new_study()
    expect study.publish(travel).status() == 201
    study.begin().finish("transit")
    (slow, unfinished) = (study.begin(), study.begin())
    expect unfinished.choose("mode", "transit").status() == 200

    expect study.publish(vouched(travel_with(bus_and_train))).status() == 201
    expect slow.choose("mode", "bus").status() == 400
    slow.finish("transit")
    study.begin().finish("bus")

    map = study.analyst.get("{study.path}/comparison?from=1&to=2")
    expect map.json_at("questions.0.groups.1")
      == `{"from":[{"id":"transit","label":"Bus or train","count":2}],`
        + `"to":[{"id":"bus","label":"Bus","count":1},{"id":"train","label":"Train","count":0}],`
        + `"total":3}`

    expect study.author.get("{study.path}/comparison?from=1&to=2").status() == 403
    expect study.analyst.get("{study.path}/comparison?from=2&to=2").status() == 400
    expect study.analyst.get("{study.path}/comparison?from=1&to={Int.max_value()}").status() == 404
  })
}

test "a map follows the editions in between, and counts only the two that were asked for" {
  with_server(() => {
    study = new_study()
    train_or_walk = travel_with(`{"id": "bus", "label": "Bus"}`)
      .replace(`"On foot"`, `"Train or on foot", "was": ["train", "walk"]`)

    editions = [travel, vouched(travel_with(bus_and_train)), vouched(train_or_walk)]
    modes: List<List<Text>> = [
      ["transit", "transit", "walk"],
      ["bus", "bus", "bus", "train", "train", "train", "train"],
      ["bus", "walk", "walk", "walk", "walk", "walk"],
    ]

    for i, form in editions {
      expect study.publish(form).status() == 201
      for mode in modes[i] { study.begin().finish(mode) }
    }

    expect summary(study.comparison(1, 2), 0)
      == "comparable: car 0 = car 0 (0); transit 2 = bus 3, train 4 (9); walk 1 = walk 0 (1)"

    expect summary(study.comparison(2, 3), 0)
      == "comparable: car 0 = car 0 (0); bus 3 = bus 1 (4); train 4, walk 0 = walk 5 (9)"

    // Half of the split went into "walk", so the old "transit" can't be counted with "bus" alone.
    expect summary(study.comparison(1, 3), 0)
      == "comparable: car 0 = car 0 (0); transit 2, walk 1 = bus 1, walk 5 (9)"

    expect study.author.get("{study.path}/editions").int_at("editions.2.edition") == 3
    expect study.comparison(1, 3).text_at("questions.0.groups.1.from.1.label") == "On foot"
    expect study.comparison(1, 3).text_at("questions.0.groups.1.to.1.label") == "Train or on foot"
    expect summary(study.comparison(2, 3), 2) == "comparable: yes 7 = yes 6 (13); no 0 = no 0 (0)"
  })
}

test "a question that's redefined has no counts across that edition, and has them after it" {
  with_server(() => {
    study = new_study()
    for form in [travel, travel.replace(`that?"`, `that?", "comparable": false`), travel] {
      expect study.publish(form).status() == 201
      study.begin().finish("walk")
    }

    expect summary(study.comparison(1, 3), 2) == "redefined: "
    expect summary(study.comparison(2, 3), 2) == "comparable: yes 1 = yes 1 (2); no 0 = no 0 (0)"
  })
}

test "a question that's put to other people has no totals" {
  with_server(() => {
    study = new_study()
    expect study.publish(travel).status() == 201
    drivers_leave = travel.replace(`park?", "next": "happy"`, `park?", "next": "end"`)
    expect study.publish(drivers_leave).status() == 201
    happy = study.analyst.get("{study.path}/comparison?from=1&to=2").json_at("questions.2")
    expect happy.contains(`"status":"rerouted"`) and happy.contains(`"label":"Yes"`)
    expect not happy.contains("total")
  })
}

// The summary that the map should have. `splits` says which editions tell bus and train apart.
fn expected_modes(splits: [Bool], riders: [Rider], from: Int, to: Int) -> Text {
  always_split = splits[from - 1..to].all(is_split => is_split)
  groups: List<List<Vehicle>> = if always_split { [[:bus], [:train]] } else { [[:bus, :train]] }
  lines = groups.map(vehicles => {
    counted = riders.filter(rider => rider.is_finished and vehicles.has(rider.vehicle))
    sides = [from, to].map(edition => {
      own = counted.filter(rider => rider.edition == edition)
      if not splits[edition - 1] { return "transit {own.size}" }
      vehicles.map(it => "{it.name} {own.count(rider => rider.vehicle == it)}").join(", ")
    })

    total = counted.count(rider => rider.edition == from or rider.edition == to)
    "{sides[0]} = {sides[1]} ({total})"
  })

  "comparable: car 0 = car 0 (0); {lines.join("; ")}; walk 0 = walk 0 (0)"
}

test "every map agrees with a plain list of who answered what" (actions: Actions) {
  set_time_limit(5m)
  with_server(() => {
    Fieldwork { study, splits, riders } = Fieldwork.new(actions + [:publish(is_split: true)])
    for to in 1..=splits.size {
      expect study.analyst.get("{study.path}/editions/{to}/responses").int_at("responses.size")
        == riders.count(rider => rider.is_finished and rider.edition == to)

      for from in 1..to {
        expect summary(study.comparison(from, to), 0) == expected_modes(splits, riders, from, to)
      }
    }
  })
}

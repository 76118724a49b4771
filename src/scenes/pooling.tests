// What a trend and an export make of several editions. pages.tests has the export's pages.
import csv
import json
import server/scenarios { anonymous }
import /src/samples { censuses, commutes, consent, pets, travel }
import /src/trend { TrendView }
import ./support/fieldwork { Actions, Fieldwork, Vehicle }
import ./support/harness { sign_up, with_server }
import ./support/study { has_next, new_study, Study, tiny_study }

with scenarios

// Publishes the other two, and answers the first of them.
fn Study.reroute_commutes(self) {
  expect @publish(commutes()[3]).status() == 201
  @begin().say(["train", "low", "e"])
  expect @publish(commutes()[4]).status() == 201
}

test "a trend counts each finished response in the edition that it began" {
  with_server(() => {
    study = new_study()
    slow = study.run_commutes()
    expect study.trend(1, 3).json_at("questions.0")
      == `{"question":"mode","series":[{"from":1,"to":3,"begins":"first","answered":[1,2,1],`
        + `"groups":[{"code":"car","label":"Car","counts":[0,1,0],"total":1},`
        + `{"code":"bus+train","label":"Bus / Train","counts":[1,1,1],"total":3}]}]}`

    expect study.trend_lines(1, 3) == [
      "mode 1-3 first [1, 2, 1]: car [0, 1, 0], bus+train [1, 1, 1]",
      "fare 1-3 first [1, 1, 1]: low [0, 1, 0], high [1, 0, 1]",
      "note 1-3 first [1, 2, 1]: ",
    ]

    expect study.trend(1, 3).json_at("questions.2.series.0.groups") == "[]"
    expect study.trend_lines(2, 3)[0]
      == "mode 2-3 first [2, 1]: car [1, 0], bus [1, 0], train [0, 1]"
    expect study.trend_lines(1, 1)[0] == "mode 1-1 first [1]: car [0], transit [1]"

    slow.say(["low", "z"])
    expect study.trend(1, 3).json_at("questions.0.series.0.groups.1")
      == `{"code":"bus+train","label":"Bus / Train","counts":[2,1,1],"total":4}`
  })
}

test "an export has a row for each finished response, and a column for each series" {
  with_server(() => {
    study = new_study()
    _ = study.run_commutes()
    expect study.export(1, 3).header("content-type") == "text/csv; charset=utf-8"
    expect study.export(1, 3).body == study.file_of_commutes() and not has_next(study.export(1, 3))
    expect study.export(2, 2).body
      == study.file(2, 2, "mode.2-2,fare.2-2,note.2-2", ["2,end,bus,low,b", "2,end,car,,c"])
  })
}

test "an export has each response's ending, and its words as they were typed" {
  with_server(() => {
    study = new_study()
    expect study.publish(consent).status() == 201
    study.begin().say(["no"])
    study.begin().say(["yes", `Café, "late"`])
    study.begin().say(["yes", "a\nb"])
    expect study.export(1, 1).body == study.file(1, 1, "consent.1-1,note.1-1", [
      "1,out,no,",
      `1,end,yes,"Café, ""late"""`,
      "1,end,yes,\"a\nb\"",
    ])

    expect study.trend_lines(1, 1)[1] == "note 1-1 first [2]: "
  })
}

test "nothing is pooled across an edition that reroutes a question" {
  with_server(() => {
    study = new_study()
    _ = study.run_commutes()
    study.reroute_commutes()
    expect study.trend(1, 5).int_at("questions.1.series.size") == 3
    expect study.trend_lines(1, 5) == [
      "mode 1-5 first [1, 2, 1, 1, 0]: car [0, 1, 0, 0, 0], bus+train [1, 1, 1, 1, 0]",
      "fare 1-3 first [1, 1, 1]: low [0, 1, 0], high [1, 0, 1]",
      "fare 4-4 rerouted [1]: low [1], high [0]",
      "fare 5-5 rerouted [0]: low [0], high [0]",
      "note 1-5 first [1, 2, 1, 1, 0]: ",
    ]

    columns = "mode.1-5,fare.1-3,fare.4-4,fare.5-5,note.1-5"
    expect study.export(1, 5).body == study.file(1, 5, columns, [
      "1,end,bus+train,high,,,a", "2,end,bus+train,low,,,b", "2,end,car,,,,c",
      "3,end,bus+train,high,,,d", "4,end,bus+train,,low,,e",
    ])

    expect study.export(5, 5).body == "response,edition,ending,mode.5-5,fare.5-5,note.5-5\r\n"
  })
}

test "choices that were merged and split again are pooled" {
  with_server(() => {
    study = new_study()
    for at, pet in ["cat", "furry", "dog"] {
      expect study.publish(pets()[at]).status() == 201
      study.begin().say([pet])
    }

    expect study.trend_lines(1, 3) == ["pet 1-3 first [1, 1, 1]: fish [0, 0, 0], dog+cat [1, 1, 1]"]
    expect study.trend(1, 3).text_at("questions.0.series.0.groups.1.label") == "Dog / Cat"
    expect study.export(1, 3).body
      == study.file(1, 3, "pet.1-3", ["1,end,dog+cat", "2,end,dog+cat", "3,end,dog+cat"])
  })
}

test "a question that's redefined, or that comes back, begins a new series" {
  with_server(() => {
    study = new_study()
    for form in censuses() { expect study.publish(form).status() == 201 }
    expect study.trend_lines(1, 3) == [
      "age 1-2 first [0, 0]: ",
      "age 3-3 redefined [0]: ",
      "job 1-1 first [0]: ",
      "job 3-3 added [0]: ",
      "town 2-2 added [0]: ",
    ]

    expect study.export(1, 3).body
      == "response,edition,ending,age.1-2,age.3-3,job.1-1,job.3-3,town.2-2\r\n"
  })
}

test "only a lead or an analyst pools editions, and only those that exist" {
  with_server(() => {
    (study, outsider) = (new_study(), sign_up("bo"))
    _ = study.run_commutes()
    path = "{study.path}/{each("trend", "export")}"
    callers = [study.lead, study.analyst, study.author, outsider, anonymous()]
    expect callers.map(it => it.get("{path}?first=1&last=3").status()) == [200, 200, 403, 404, 401]

    for span in [
      "first=3&last=1", "first=9&last=8", "first=x&last=3", "first=1&last=2.5", "first=1",
    ] {
      expect study.analyst.get("{path}?{span}").status() == 400
    }

    for (first, last) in [(0, 3), (1, 9), (4, 4), (1, Int.max_value()), (Int.min_value(), 3)] {
      expect study.analyst.get("{path}?first={first}&last={last}").status() == 404
    }
  })
}

test "a span is judged after the caller's role, and before the page" {
  with_server(() => {
    (study, outsider) = (new_study(), sign_up("bo"))
    for _ in 0..2 { expect study.publish(travel).status() == 201 }
    (query, status, message) = each(
      ("comparison?from=9&to=8", 400, "`from` has to be an earlier edition than `to`."),
      ("export?first=1&last=9&from=zz", 404, "it wasn't found"),
      ("export?first=2&last=1&from=zz", 400, "`first` can't be a later edition than `last`."),
      (
        "export?first=1&last=2&from=zz",
        400,
        "`from` has to be the `Next` of a page of this export.",
      ),
    )

    path = "{study.path}/{query}"
    refused = study.lead.get(path)
    expect refused.status() == status and refused.text_at("message") == message
    expect study.author.get(path).status() == 403 and outsider.get(path).status() == 404
  })
}

test "a map and a trend each have their own names for a span's ends" {
  with_server(() => {
    study = tiny_study("ann")
    for query in ["comparison?first=1&last=2", "trend?from=1&to=2"] {
      expect study.lead.get("{study.path}/{query}").status() == 400
    }
  })
}

// The code of a vehicle's group. `splits` says which editions of the span tell bus and train apart.
fn expected_code(splits: [Bool], vehicle: Vehicle) -> Text {
  if splits.all(is_split => is_split) { return vehicle.name }
  if splits[splits.size - 1] { "bus+train" } else { "transit" }
}

fn Fieldwork.check_span(self, first: Int, last: Int) {
  splits = @splits[first - 1..last]
  finished = @riders
    .filter(rider => rider.is_finished and first <= rider.edition <= last)
    .sorted_by(rider => rider.edition)
    .map(rider => (rider.edition, expected_code(splits, rider.vehicle)))

  file = @study.export_slowly(first, last, () => {})
  columns = ["mode", "parking", "happy"].map(id => "{id}.{first}-{last}").join(",")
  rows = finished.map(((edition, code)) => "{edition},end,{code},,yes")
  expect file == @study.file(first, last, columns, rows)

  codes = Set.of(Vehicle.all.map(vehicle => expected_code(splits, vehicle))).keys()
  trend = json.decode<TrendView>(@study.trend(first, last).body)
  expect trend.questions[0].series[0].groups.map(group => group.code) == ["car"] + codes + ["walk"]

  // Counting each column of the file gives the trend.
  cells = csv.rows(file, ',')
  for column, series in trend.questions.flat_map(listed => listed.series) {
    by_edition = List.filled_by(splits.size, at => {
      cells.filter(row => row[1] == "{first + at}").map(row => row[3 + column])
    })

    expect series.answered == by_edition.map(own => Int(own.count(cell => cell != "")))
    for group in series.groups {
      expect group.counts == by_edition.map(own => Int(own.count(cell => cell == group.code)))
      expect group.total == group.counts.sum()
    }
  }
}

test "every trend and export agrees with a plain list of who answered what" (actions: Actions) {
  set_time_limit(5m)
  with_server(() => {
    work = Fieldwork.new(actions)
    for last in 1..=work.splits.size {
      for first in 1..=last { work.check_span(first, last) }
    }
  })
}

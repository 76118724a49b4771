// Declining an optional question, and how a decline is counted.
import json
import tasks
import server/scenarios
import /src/samples { earnings, earnings_with, owners, pets }
import /src/trend { TrendView }
import ./support/harness { refusal, restart, with_server }
import ./support/respondent { Attempt, Respondent, shown }
import ./support/study { new_study, Study, summary }

with scenarios

// Publishes `earnings`. One respondent declines all that they can, and another declines nothing.
fn Study.run_earnings(self) {
  expect @publish(earnings).status() == 201
  first = @begin()
  expect shown(first.look()) == "income optional"
  expect shown(first.decline("income")) == "note optional"
  expect shown(first.decline("note")) == "end finished"

  second = @begin()
  expect shown(second.choose("income", "high")) == "tax"
  expect refusal(second.decline("tax")) == :not_offered and shown(second.look()) == "tax"
  second.say(["yes", "a"])
  expect shown(second.look()) == "end finished"
}

test "a respondent declines optional questions, which are listed as that, and never counted" {
  with_server(() => {
    study = new_study()
    study.run_earnings()
    expect study.try_to_begin().json_at("optional") == "true"
    expect study.analyst.get("{study.path}/editions/1/responses").json_at("responses.0.answers")
      == `{"income":{"decline":true},"note":{"decline":true}}`

    expect study.trend_lines(1, 1) == [
      "income 1-1 first [1]: low [0], high [1]",
      "tax 1-1 first [1]: yes [1], no [0]",
      "note 1-1 first [1]: ",
    ]

    expect study.export(1, 1).body
      == study.file(1, 1, "income.1-1,tax.1-1,note.1-1", ["1,end,,,", "1,end,high,yes,a"])
  })
}

test "a decline has to be true, and sent alone" {
  with_server(() => {
    study = new_study()
    expect study.publish(earnings).status() == 201
    respondent = study.begin()
    for (question, answer) in [("income", `"choice":"low"`), ("note", `"text":"a"`)] {
      var bodies: List<Text> = [`"decline"`, `{}`]
      for value in ["false", "null", "1", `"true"`, "[true]", `{}`, "true"] {
        if value != "true" { bodies.push("\{\"decline\":{value}}") }
        bodies += ["\{\"decline\":{value},{answer}}", "\{{answer},\"decline\":{value}}"]
      }

      for body in bodies { expect respondent.send(question, body).status() == 400 }

      expect shown(respondent.look()) == "{question} optional"
      expect respondent.decline(question).status() == 200
    }
  })
}

test "a decline is for the question being asked, and can be repeated but not changed" {
  with_server(() => {
    study = new_study()
    expect study.publish(earnings).status() == 201
    (third, fourth) = (study.begin(), study.begin())
    expect refusal(third.decline("note")) == :wrong_question
    expect shown(third.decline("income")) == "note optional"
    restart()
    expect shown(third.decline("income")) == "note optional"
    expect refusal(third.choose("income", "low")) == :already_answered

    expect shown(fourth.choose("income", "low")) == "note optional"
    expect refusal(fourth.decline("income")) == :already_answered
    expect study.trend_lines(1, 1)[0] == "income 1-1 first [0]: low [0], high [0]"
  })
}

test "of a decline and an answer sent at once, only one is taken, and only an answer is counted" {
  with_server(() => {
    study = new_study()
    expect study.publish(pets()[0].replace(`pet?"`, `pet?", "optional": true`)).status() == 201
    respondent = study.begin()
    statuses = simulate(only: [], () => tasks.map_index(2, i => {
      if i == 0 {
        respondent.decline("pet").status()
      } else {
        respondent.choose("pet", "cat").status()
      }
    }))

    expect statuses.sorted() == [200, 409]
    cats = Int(statuses[1] == 200)
    expect study.trend_lines(1, 1) == ["pet 1-1 first [{cats}]: cat [{cats}], dog [0], fish [0]"]
  })
}

test "a later jump on a declined question doesn't apply, and what that leads to is connected" {
  with_server(() => {
    study = new_study()
    expect study.save(owners.replace("true", "false")).status() == 200
    expect study.problems() == `[{"problem":"unconnected","step":"end"}]`
    expect study.publish(owners).status() == 201

    (owner, other) = (study.begin(), study.begin())
    expect shown(owner.choose("pet", "cat")) == "age" and shown(other.decline("pet")) == "age"
    expect shown(owner.choose("age", "young")) == "owner finished"
    expect shown(other.choose("age", "young")) == "end finished"
  })
}

test "a question that's made required is reworded, and stays optional for whoever has begun" {
  with_server(() => {
    study = new_study()
    study.run_earnings()
    fifth = study.begin()
    required = earnings.replace(`income?", "optional": true`, `income?"`)
    expect study.save(required).status() == 200
    expect study.problems() == `[{"problem":"reworded","question":"income"}]`

    is_comparable = each(true, false)
    said = required.replace(`income?"`, "income?\", \"comparable\": {is_comparable}")
    expect study.publish(said).int_at("edition") == 2
    map = study.comparison(1, 2)
    expect List.filled_by(3, question => summary(map, question))
      == if is_comparable {
        [
          "comparable: low 0 = low 0 (0); high 1 = high 0 (1)",
          "comparable: yes 1 = yes 0 (1); no 0 = no 0 (0)",
          "comparable: ",
        ]
      } else {
        ["redefined: ", "rerouted: yes 1 = yes 0; no 0 = no 0", "comparable: "]
      }

    expect shown(fifth.decline("income")) == "note optional"
    expect refusal(study.begin().decline("income")) == :not_offered
  })
}

test "a question that's made optional stays required for whoever has begun" {
  with_server(() => {
    study = new_study()
    expect study.publish(earnings).status() == 201
    early = study.begin()
    optional = earnings.replace(`tax?"`, `tax?", "optional": true, "comparable": true`)
    expect study.publish(optional).status() == 201
    late = study.begin()
    expect shown(early.choose("income", "high")) == "tax"
    expect shown(late.choose("income", "high")) == "tax optional"
    expect refusal(early.decline("tax")) == :not_offered
    expect shown(late.decline("tax")) == "note optional"
  })
}

const earnings_questions: List<Text> = ["income", "tax", "note"]
data Round { optional: [Bool; 3], respondents: Attempts }
type Attempts = List<[Attempt; 3]> where it.size <= 3
type Rounds = List<Round> where 1 <= it.size <= 3

// Returns what was taken for each question, with "" for a decline or a skip.
fn Respondent.attempt(self, attempts: [Attempt; 3], optional: [Bool; 3]) -> List<Text> {
  offered: List<List<Text>> = [["low", "high"], ["yes", "no"], ["a", "b"]]
  var cells: List<Text> = ["", "", ""]
  for at, question in earnings_questions {
    if question == "tax" and cells[0] != "high" { continue }
    expect shown(@look()) == if optional[at] { "{question} optional" } else { question }
    if attempts[at] is :decline {
      expect @decline(question).status() == if optional[at] { 200 } else { 400 }
      if optional[at] { continue }
    }

    cells[at] = offered[at][Int(attempts[at] is :last)]
    @say([cells[at]])
  }

  expect shown(@look()) == "end finished"
  cells
}

test "whatever is optional in each edition, only that is declined, and only answers are counted" (
  rounds: Rounds,
) {
  set_time_limit(5m)
  with_server(() => {
    study = new_study()
    begun = List.filled_by(rounds.size, at => {
      expect study.publish(earnings_with(rounds[at].optional, at == 0)).status() == 201
      rounds[at].respondents.map(_ => study.begin())
    })

    // Nobody answers until the last edition is out.
    var rows = List<Text>(), by_edition = List<List<List<Text>>>()
    for at, round in rounds {
      own = List.filled_by(
        begun[at].size,
        i => begun[at][i].attempt(round.respondents[i], round.optional),
      )
      rows += own.map(cells => "{at + 1},end,{cells.join(",")}")
      by_edition.push(own)
    }

    columns = earnings_questions.map(id => "{id}.1-{rounds.size}").join(",")
    expect study.export(1, rounds.size).body == study.file(1, rounds.size, columns, rows)
    for at, listed in json.decode<TrendView>(study.trend(1, rounds.size).body).questions {
      series = listed.series[0]
      expect series.answered == by_edition.map(own => Int(own.count(cells => cells[at] != "")))
      for group in series.groups {
        expect group.counts
          == by_edition.map(own => Int(own.count(cells => cells[at] == group.code)))
      }
    }
  })
}

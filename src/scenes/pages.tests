// Paging through questionnaires, responses and exports.
import csv
import json
import tasks
import server/scenarios
import /src/samples { commutes, earnings, one_note, travel }
import ./support/fieldwork { Action, Actions, Fieldwork }
import ./support/harness { restart, sign_up, with_server }
import ./support/study { has_next, new_study, solo_study, Study, tiny_study }

with scenarios

// It has each of `ids` once, and no row twice.
fn has_each_once(file: Str, ids: [Text]) -> Bool {
  listed = csv.rows(file, ',').map(row => row[0])
  Set.of(listed).size == listed.size and listed.filter(id => ids.has(id)) == ids
}

test "a page of a list has 50 items, or as many as its limit of 1 to 200" {
  with_server(() => {
    ann = sign_up("ann")
    study = List.filled_by(51, _ => solo_study(ann))[0]
    expect study.publish(one_note).status() == 201
    for _ in 0..51 { study.begin().say(["a"]) }

    for (path, items) in [
      ("/questionnaires", "questionnaires"),
      ("{study.path}/editions/1/responses", "responses"),
    ] {
      for (query, count) in [("", 50), ("?limit=51", 51), ("?limit=200", 51)] {
        page = ann.get("{path}{query}")
        expect page.int_at("{items}.size") == count and page.body.contains(`"next"`) == (count < 51)
      }

      for limit in [0, 201] { expect ann.get("{path}?limit={limit}").status() == 400 }
    }
  })
}

test "a list of questionnaires goes on from one that I've left, and refuses any other `from`" {
  with_server(() => {
    (ann, bo) = (sign_up("ann"), sign_up("bo"))
    studies = List.filled_by(2, _ => solo_study(ann))
    first = ann.get("/questionnaires?limit=1")
    expect ann.get("/questionnaires?limit=1&from=").body == first.body
    next = first.text_at("next")
    for from in [next[..next.size - 1], "zz"] {
      expect ann.get("/questionnaires?from={from}").status() == 400
    }

    expect bo.get("/questionnaires?from={next}").status() == 400
    _ = studies[0].hand_over(bo)
    restart()
    rest = ann.get("/questionnaires?from={next}")
    expect rest.int_at("questionnaires.size") == 1
    expect studies[1].path.ends_with(rest.text_at("questionnaires.0.id"))
  })
}

test "an analyst pages through an edition's finished responses" {
  with_server(() => {
    study = new_study()
    expect study.publish(travel).status() == 201
    study.begin().finish("transit")
    expect study.begin().choose("mode", "car").status() == 200
    study.begin().finish("walk")

    path = "{study.path}/editions/1/responses"
    first = study.analyst.get("{path}?limit=1")
    expect first.json_at("responses.0.answers")
      == `{"mode":{"choice":"transit"},"happy":{"choice":"yes"}}`

    rest = study.analyst.get("{path}?from={first.text_at("next")}")
    expect rest.int_at("responses.size") == 1 and rest.contains("walk")
    expect study.author.get(path).status() == 403
    expect study.analyst.get("{study.path}/editions/2/responses").status() == 404
  })
}

test "a list of responses goes on from its `next` after a restart, and refuses any other `from`" {
  with_server(() => {
    (study, outsider) = (new_study(), sign_up("bo"))
    for count in [3, 1] {
      expect study.publish(earnings).status() == 201
      for _ in 0..count { study.begin().say(["low", "a"]) }
    }

    (path, ids) = ("{study.path}/editions/1/responses", study.response_ids(1, 1))
    first = study.analyst.get("{path}?limit=2")
    expect first.int_at("responses.size") == 2
    next = first.text_at("next")
    restart()
    rest = study.analyst.get("{path}?limit=2&from={next}")
    expect rest.int_at("responses.size") == 1 and rest.text_at("responses.0.id") == ids[2]
    expect not rest.body.contains("next")

    for from in [next[..next.size - 1], "zz"] {
      expect study.analyst.get("{path}?from={from}").status() == 400
    }

    expect study.analyst.get("{study.path}/editions/2/responses?from={next}").status() == 400
    expect study.analyst.get("{study.path}/editions/3/responses?from=zz").status() == 404
    expect study.analyst.get("{path}?limit=2&from=").body == first.body
    expect study.author.get("{path}?from=zz").status() == 403
    expect outsider.get("{path}?from=zz").status() == 404
  })
}

test "a response marks no place in a list until it has finished" {
  with_server(() => {
    study = solo_study(sign_up("ann"))
    expect study.publish(earnings).status() == 201
    respondent = study.begin()
    id = json.parse("[{scenarios.stored_rows("responses")[0].key}]").root().item(2).text()
    for status in [400, 200] {
      expect study.analyst.get("{study.path}/editions/1/responses?from={id}").status() == status
      expect study.export(1, 1, "&from=1.{id}").status() == status
      if status == 400 { respondent.say(["low", "a"]) }
    }
  })
}

test "an export's pages join into one file, whatever happens between them" {
  with_server(() => {
    study = new_study()
    slow = study.run_commutes()
    file = study.file_of_commutes()
    first = study.export(1, 3, "&limit=2")
    expect first.body.lines() == file.lines()[..3]

    if each(false, true) { slow.say(["low", "z"]) }
    expect study.publish(commutes()[3]).status() == 201
    restart()
    second = study.export(1, 3, "&limit=2&from={first.header("next")}")
    expect first.body + second.body == file and not has_next(second)
  })
}

test "a page has a Next only if a finished response of the span remains" {
  with_server(() => {
    study = new_study()
    _ = study.run_commutes()
    study.begin().say(["car"])
    expect has_next(study.export(1, 2, "&limit=2")) and not has_next(study.export(1, 2, "&limit=3"))
    expect has_next(study.export(1, 3, "&limit=3")) and not has_next(study.export(1, 3, "&limit=4"))
  })
}

test "an export refuses a limit that's out of range, and a `from` that isn't one of its rows" {
  with_server(() => {
    study = new_study()
    _ = study.run_commutes()
    for limit in ["0", "5001", "-1", "x", ""] {
      expect study.export(1, 3, "&limit={limit}").status() == 400
    }

    expect study.export(1, 3, "&limit=5000&from=").body == study.file_of_commutes()
    next = study.export(1, 3, "&limit=2").header("next")
    for from in ["%21", "2", "2.", ".", "{next}0", "1{next[1..]}", "2.{"a".repeat(10_000)}"] {
      expect study.export(1, 3, "&from={from}").status() == 400
    }

    for other in [1, 3] {
      expect study.export(other, other, "&from={next}").status() == 400
    }

    expect study.author.get("{study.path}/export?first=1&last=3&from={next}").status() == 403
  })
}

test "an export has each earlier response once, while others finish and the lead publishes" {
  with_server(() => {
    study = new_study()
    slow = study.run_commutes()
    (late, ids) = (study.begin(), study.response_ids(1, 3))
    files = simulate(only: [], () => tasks.map_index(4, task => {
      match task {
        0 => return study.export_slowly(1, 3, () => {})
        1 => slow.say(["low", "z"])
        2 => late.say(["car", "y"])
        else => expect study.publish(commutes()[3]).status() == 201
      }

      ""
    }))

    expect has_each_once(files[0], ids)
  })
}

// It's shorter than the test above, so more orders are tried.
test "a response that finishes during an export moves no other row" {
  with_server(() => {
    study = tiny_study("ann")
    respondents = List.filled_by(3, _ => study.begin())
    late = each(0..3)
    for i, respondent in respondents {
      if i != late { expect respondent.choose("a", "a").status() == 200 }
    }

    ids = study.response_ids(1, 2)
    bodies = simulate(only: [], () => tasks.map_index(2, task => {
      if task == 0 {
        study.export_slowly(1, 2, () => {})
      } else {
        respondents[late].choose("a", "a").body
      }
    }))

    expect has_each_once(bodies[0], ids)
  })
}

test "whoever finished before the first page is exported once, whatever happens between pages" (
  is_finished: [Bool; 6],
  actions: Actions,
) {
  set_time_limit(5m)
  with_server(() => {
    three: List<Action> = [:begin(:bus), :begin(:train), :begin(:bus)]
    var work = Fieldwork.new(three + [:publish(is_split: true)] + three), waiting = Deque<Action>()
    for i in 0..6 {
      if is_finished[i] { work.apply(:finish(respondent: u8(i))) }
    }

    for action in actions { waiting.push_back(action) }

    study = copy work.study
    ids = study.response_ids(1, 2)
    file = study.export_slowly(1, 2, () => {
      for _ in 0..4 { work.apply(waiting.pop_front() else break) }
    })

    expect has_each_once(file, ids)
  })
}

type Listing = questionnaires | responses | export
type Damage = cut | drop | change | add
type Mark = u8 where it.is_digit() or it.is_letter() or it is '.' | '-' | '_'

// A page of one item, as that item's id and the `next`. It's none if `from` is refused.
fn Study.page_of(self, listing: Listing, from: Str) -> (Text, Text?)? {
  paging = "limit=1&from={from}"
  reply = match listing {
    :questionnaires => @lead.get("/questionnaires?{paging}")
    :responses => @lead.get("{@path}/editions/1/responses?{paging}")
    :export => @export(1, 1, "&{paging}")
  }

  if reply.status() == 400 { return none }
  expect reply.status() == 200
  if listing is :export {
    row = try reply.body.lines().last()
    return (row.cut(',').0, if has_next(reply) { reply.header("next") } else { none })
  }

  next: Text? = if reply.body.contains(`"next"`) { reply.text_at("next") } else { none }
  (reply.text_at("{listing.name}.0.id"), next)
}

fn damaged(next: Str, damage: Damage, at: Int, mark: Mark) -> Text {
  match damage {
    :cut => next[..at + 1]
    :drop => "{next[..at]}{next[at + 1..]}"
    :change => "{next[..at]}{Char(mark)}{next[at + 1..]}"
    :add => "{next[..at + 1]}{Char(mark)}{next[at + 1..]}"
  }
}

test "every list's pages have each item once, and a `next` that's damaged anywhere gets 400" (
  mark: Mark,
) {
  set_time_limit(5m)
  listing = each(Listing.all)
  with_server(() => {
    ann = sign_up("ann")
    studies = List.filled_by(3, _ => solo_study(ann))
    study = studies[0]
    expect study.publish(earnings).status() == 201
    for _ in 0..3 {
      study.begin().say(["low", "a"])
      study.begin().say(["low"])
    }

    var listed = List<Text>(), from = ""
    loop {
      (id, next) = study.page_of(listing, from) else panic("a `next` was refused")
      listed.push(id)
      from = next else break
      for at in 0..from.size {
        for wrong in Damage.all.map(damage => damaged(from, damage, at, mark)) {
          expect wrong == from or study.page_of(listing, wrong) is none
        }
      }
    }

    expect listed
      == if listing is :questionnaires {
        studies.map(it => copy it.path.trim_prefix("/questionnaires/"))
      } else {
        study.response_ids(1, 1)
      }
  })
}

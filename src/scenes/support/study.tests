// A questionnaire in a scene, and what its team does with it.
import json
import server/scenarios { anonymous, Reply, TestClient }
import /src/samples { commutes, tiny }
import /src/trend { TrendView }
import ./harness { sign_up }
import ./respondent { Respondent }

// A questionnaire's path, and someone in each role on its team.
pub data Study { path: Text, lead: TestClient, author: TestClient, analyst: TestClient }

pub fn new_study(name: Str = "ann") -> Study {
  lead = sign_up(name)
  id = lead.post("/questionnaires", "\{\"title\":\"Travel by {name}\"}").text_at("id")
  path = "/questionnaires/{id}"
  (author, analyst) = (sign_up("{name}-author"), sign_up("{name}-analyst"))
  expect lead.put("{path}/team/{name}-author", `{"role":"author"}`).status() == 200
  expect lead.put("{path}/team/{name}-analyst", `{"role":"analyst"}`).status() == 200
  Study { path, lead, author, analyst }
}

// A new questionnaire, whose lead is its whole team.
pub fn solo_study(lead: TestClient) -> Study {
  id = lead.post("/questionnaires", `{"title":"a"}`).text_at("id")
  Study { path: "/questionnaires/{id}", lead, author: lead, analyst: lead }
}

// A questionnaire with two editions, whose lead is its whole team.
pub fn tiny_study(name: Str) -> Study {
  study = solo_study(sign_up(name))
  for _ in 0..2 { expect study.publish(tiny).status() == 201 }
  expect study.comparison(1, 2).status() == 200
  expect study.trend(1, 2).status() == 200 and study.export(1, 2).status() == 200
  study
}

// Its lead makes `heir` a lead, who then removes them.
pub fn Study.hand_over(self, heir: TestClient) -> Study {
  expect @lead.put("{@path}/team/{heir.name}", `{"role":"lead"}`).status() == 200
  expect heir.delete("{@path}/team/{@lead.name}").status() == 204
  Study { path: @path, lead: heir, author: heir, analyst: heir }
}

pub fn edit_of(revision: Int, form: Str) -> Text { "\{\"revision\":{revision},\"form\":{form}}" }

pub fn approval_of(revision: Int) -> Text { "\{\"revision\":{revision}}" }

pub fn Study.revision(self) -> Int { @lead.get("{@path}/draft").int_at("revision") }

pub fn Study.problems(self) -> Text { @author.get("{@path}/draft").json_at("problems") }

pub fn Study.save(self, form: Str) -> Reply {
  @author.put("{@path}/draft", edit_of(@revision(), form))
}

pub fn Study.publish(self, form: Str) -> Reply {
  @lead.post("{@path}/editions", approval_of(@save(form).int_at("revision")))
}

pub fn Study.try_to_begin(self) -> Reply { anonymous().post("{@path}/responses", "") }

pub fn Study.begin(self) -> Respondent {
  token = @try_to_begin().text_at("token")
  Respondent { path: "/responses/{token}" }
}

// Publishes three editions of `commutes`, with four finished responses. Returns one more, which was
// begun before them all.
pub fn Study.run_commutes(self) -> Respondent {
  forms = commutes()
  expect @publish(forms[0]).status() == 201
  slow = @begin()
  slow.say(["transit"])
  @begin().say(["transit", "high", "a"])
  expect @publish(forms[1]).status() == 201
  @begin().say(["bus", "low", "b"])
  @begin().say(["car", "c"])
  expect @publish(forms[2]).status() == 201
  @begin().say(["train", "high", "d"])
  slow
}

pub fn Study.comparison(self, from: Int, to: Int) -> Reply {
  @analyst.get("{@path}/comparison?from={from}&to={to}")
}

// One question of a map, as in "comparable: car 0 = car 1 (1); transit 2 = bus 1, train 0 (3)".
pub fn summary(map: Reply, question: Int) -> Text {
  at = "questions.{question}"
  groups = List.filled_by(map.int_at("{at}.groups.size"), i => {
    group = "{at}.groups.{i}"
    total = if map.json_at(group).contains("total") {
      " ({map.int_at("{group}.total")})"
    } else {
      ""
    }

    "{counts(map, "{group}.from")} = {counts(map, "{group}.to")}{total}"
  })

  "{map.text_at("{at}.status")}: {groups.join("; ")}"
}

fn counts(map: Reply, at: Str) -> Text {
  choices = List.filled_by(map.int_at("{at}.size"), i => {
    "{map.text_at("{at}.{i}.id")} {map.int_at("{at}.{i}.count")}"
  })

  choices.join(", ")
}

pub fn Study.trend(self, first: Int, last: Int) -> Reply {
  @analyst.get("{@path}/trend?first={first}&last={last}")
}

// A line for each series, as in "fare 2-3 first [1, 1]: low [1, 0], high [0, 1]".
pub fn Study.trend_lines(self, first: Int, last: Int) -> List<Text> {
  json.decode<TrendView>(@trend(first, last).body).questions.flat_map(listed => {
    listed.series.map(it => {
      groups = it.groups.map(group => "{group.code} {group.counts}").join(", ")
      "{listed.question} {it.from}-{it.to} {it.begins.name} {it.answered}: {groups}"
    })
  })
}

// The ids in these editions' lists of finished responses.
pub fn Study.response_ids(self, first: Int, last: Int) -> List<Text> {
  var ids = List<Text>()
  for number in first..=last {
    list = @analyst.get("{@path}/editions/{number}/responses")
    for i in 0..list.int_at("responses.size") { ids.push(list.text_at("responses.{i}.id")) }
  }

  ids
}

pub fn Study.export(self, first: Int, last: Int, paging: Str = "") -> Reply {
  @analyst.get("{@path}/export?first={first}&last={last}{paging}")
}

pub fn has_next(page: Reply) -> Bool { page.header_text.lower_ascii().contains("next:") }

// The whole export, in pages of one row. `meanwhile` runs between each two of them.
pub fn Study.export_slowly(self, first: Int, last: Int, meanwhile: fn()) -> Text {
  var page = @export(first, last, "&limit=1"), file = copy page.body
  while has_next(page) {
    meanwhile()
    page = @export(first, last, "&limit=1&from={page.header("next")}")
    file.add(page.body)
  }

  file
}

// The export that has these columns after the first three, and these rows after each response's id.
pub fn Study.file(self, first: Int, last: Int, columns: Str, rows: [Str]) -> Text {
  ids = @response_ids(first, last)
  expect ids.size == rows.size
  lines = List.filled_by(ids.size, i => "{ids[i]},{rows[i]}\r\n")
  "response,edition,ending,{columns}\r\n{lines.join("")}"
}

pub fn Study.file_of_commutes(self) -> Text {
  @file(1, 3, "mode.1-3,fare.1-3,note.1-3", [
    "1,end,bus+train,high,a", "2,end,bus+train,low,b", "2,end,car,,c", "3,end,bus+train,high,d",
  ])
}

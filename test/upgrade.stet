// Starts the built server on data that earlier builds saved. Each set has a folder in old-data/,
// with the store's files in data/, and anything that its build replied in replies/. Never change
// those files.
import io
import web
import ./support/server { call, log_in }

// Runs `check` against a server that has started on these files.
fn with_data<E>(files: [(Str, [u8])], check: fn() fails E) {
  io.make_folders("data")
  for (name, contents) in files { io.save("data/{name}", contents) }

  child = server.start()
  check()
  server.stop(child)
  io.remove_tree("data")
}

// This was saved before tokens expired or responses had a limit. It has Ann's questionnaire, whose
// form is `sensitive` in src/samples.tests, and two responses. One is finished, and the other has
// only answered `name`.
const before_expiry = embed "old-data/before-expiry/data/"
const study = "066468b1872f380f91068dd960504e7a"
const finished = "37431a98-81a1-4eb3-8b39-1a755439ea02"
const unfinished = "e54de615-9ea1-4f2c-98d0-193702d93499"

fn check_data_from_before_expiry() {
  guest = server.guest()
  _ = call(guest, 410, "GET", "/responses/{finished}")
  _ = call(guest, 410, "PUT", "/responses/{finished}/answers/more", `{"choice":"no"}`)

  _ = call(guest, 200, "PUT", "/responses/{unfinished}/answers/drugs", `{"choice":"no"}`)
  _ = call(guest, 200, "PUT", "/responses/{unfinished}/answers/more", `{"choice":"no"}`)
  ending = call(guest, 200, "GET", "/responses/{unfinished}")
  if ending.at("text").text() != "Thank you, Sam." { panic("wrong ending") }

  ann = log_in("ann")
  listed = call(ann, 200, "GET", "/questionnaires/{study}/editions/1/responses")
  if listed.at("responses").items().count() != 2 { panic("a response isn't listed") }

  limit = call(ann, 200, "GET", "/questionnaires/{study}/limit")
  if limit.at("responses").int() != 100_000 { panic("wrong limit") }
  _ = call(ann, 200, "PUT", "/questionnaires/{study}/limit", `{"responses":2}`)
  refusal = call(guest, 409, "POST", "/questionnaires/{study}/responses")
  if refusal.at("error").text() != "full" { panic("wrong refusal") }
}

// This was saved before questions could be optional. Ann's questionnaire has two editions, with a
// split and a quote, and three finished responses. One more is at `fare`, in the first edition.
const before_declines = embed "old-data/before-declines/data/"
const commutes = "06647380df89b063db56604cc381d6b0"
const at_fare = "0ac9c8f9-73e0-4fc3-8708-ea0a4016576e"

// What the build that saved it replied.
const old_draft: [u8] = embed "old-data/before-declines/replies/draft.json"
const old_edition: [u8] = embed "old-data/before-declines/replies/edition.json"
const old_map: [u8] = embed "old-data/before-declines/replies/map.json"
const old_trend: [u8] = embed "old-data/before-declines/replies/trend.json"
const old_export: [u8] = embed "old-data/before-declines/replies/export.csv"

fn check_reply(api: web.Client, path: Url, expected: [u8]) {
  if api.get(path).text().bytes != expected { panic("a reply has changed") }
}

fn check_data_from_before_declines() {
  (guest, ann) = (server.guest(), log_in("ann"))
  check_reply(ann, "/questionnaires/{commutes}/draft", old_draft)
  check_reply(ann, "/questionnaires/{commutes}/editions/2", old_edition)
  check_reply(ann, "/questionnaires/{commutes}/comparison?from=1&to=2", old_map)
  check_reply(ann, "/questionnaires/{commutes}/trend?first=1&last=2", old_trend)
  check_reply(ann, "/questionnaires/{commutes}/export?first=1&last=2", old_export)

  if call(guest, 200, "GET", "/responses/{at_fare}").at("optional").bool() {
    panic("it's optional")
  }

  refusal = call(guest, 400, "PUT", "/responses/{at_fare}/answers/fare", `{"decline":true}`)
  if refusal.at("error").text() != "not_offered" { panic("wrong refusal") }
  _ = call(guest, 200, "PUT", "/responses/{at_fare}/answers/fare", `{"choice":"low"}`)
  ending = call(guest, 200, "PUT", "/responses/{at_fare}/answers/note", `{"text":"z"}`)
  if not ending.at("finished").bool() { panic("they haven't finished") }
}

// This was saved before an edition had a publisher, or an unfinished response a time. The leads are
// bob@example.org and Ann, and one respondent has answered `income` with `high`.
const before_publishers = embed "old-data/before-publishers/data/"
const earnings = "066477e948ef886061d77811328418bd"
const at_tax = "5053b8f7-8169-410a-acde-9e8e4a0ce2ff"

fn check_data_from_before_publishers() {
  (ann, bob) = (log_in("ann"), log_in("bob@example.org"))
  _ = call(bob, 200, "GET", "/questionnaires/{earnings}/team")
  _ = ann.request("/questionnaires/{earnings}/team/bob@example.org", web.Request {
    method: "DELETE",
  })

  _ = call(bob, 404, "GET", "/questionnaires/{earnings}/team")

  guest = server.guest()
  refusal = call(guest, 409, "PUT", "/responses/{at_tax}/answers/income", `{"choice":"high"}`)
  if refusal.at("error").text() != "wrong_question" { panic("wrong refusal") }
  _ = call(guest, 200, "PUT", "/responses/{at_tax}/answers/tax", `{"choice":"yes"}`)
  ending = call(guest, 200, "PUT", "/responses/{at_tax}/answers/note", `{"text":"a"}`)
  if not ending.at("finished").bool() { panic("they haven't finished") }
}

fn main() {
  with_data(before_expiry, check_data_from_before_expiry)
  with_data(before_declines, check_data_from_before_declines)
  with_data(before_publishers, check_data_from_before_publishers)
}

// Searches for a way to see or do what a caller may not. They find each route by themselves.
import server/access_test { Customer }
import server/request_search
import server/scenarios
import server/two_worlds
import /src/samples { bus_and_train, travel, travel_with, vouched }
import ./support/harness { sign_up, with_server }
import ./support/respondent { shown }
import ./support/study { new_study, solo_study, Study, summary, tiny_study }

with scenarios

// Bo may see the answers to his own questionnaire, but not to Ann's. The search also hands him the
// respondent's token, so both routes have one ending, and he isn't to send answers with it.
test "neither an author nor an outsider can tell what was answered" {
  set_time_limit(10m)
  bo_is_author = each(true, false)
  two_worlds.run(
    with_server,
    worlds => {
      (ann, bo) = (tiny_study("ann"), tiny_study("bo"))
      if bo_is_author {
        expect ann.lead.put("{ann.path}/team/bo", `{"role":"author"}`).status() == 200
      }

      respondent = ann.begin()
      _ = worlds.secretly_either(
        owner: ann.lead,
        outsiders: [bo.lead],
        () => respondent.choose("a", "a"),
        () => {
          expect respondent.choose("a", "b").status() == 200
          respondent.send("b", `{"text":"b"}`)
        },
      )

      // The search can't make up a removal that works.
      expect bo.lead.put("{bo.path}/team/ann", `{"role":"author"}`).status() == 200
      expect bo.lead.delete("{bo.path}/team/ann").status() == 204
    },
    except: ["PUT /responses/:token/answers/:question"],
  )
}

test "nothing that an author or an outsider reads changes when people answer" {
  with_server(() => {
    (ann, bo) = (tiny_study("ann"), tiny_study("bo"))
    if each(true, false) {
      expect ann.lead.put("{ann.path}/team/bo", `{"role":"author"}`).status() == 200
    }

    parts = [
      "team", "draft", "editions", "editions/2", "editions/2/responses", "comparison?from=1&to=2",
      "limit", "trend?first=1&last=2", "export?first=1&last=2",
    ]
    paths = [ann.path, bo.path].flat_map(study => parts.map(part => "{study}/{part}"))
      + ["/questionnaires"]
    before = paths.map(path => bo.lead.get(path).body)
    for choice in ["a", "b"] { expect ann.begin().choose("a", choice).status() == 200 }
    expect paths.map(path => bo.lead.get(path).body) == before
    expect summary(ann.comparison(1, 2), 0) == "comparable: a 0 = a 1 (1); b 0 = b 0 (0)"
  })
}

fn own_form(form: Str, name: Str) -> Text {
  form.replace("Car", "{name}'s car").replace(`park?"`, `park?", "optional": true`)
}

// If a search below can't make a route's request work, send that route one here.
fn set_up_customer(name: Str) -> Customer {
  study = new_study(name)
  expect study.publish(own_form(travel, name)).status() == 201

  // The searches copy the first answer of each kind, so each of those has to stay the latest.
  drivers = List.filled_by(5, _ => study.begin())
  for driver in drivers {
    expect shown(driver.choose("mode", "car")) == "parking optional"
  }

  words = "\{\"text\":\"Outside {name}'s office\"}"
  expect shown(drivers[1].decline("parking")) == "happy"
  for driver in drivers[2..] { expect shown(driver.send("parking", words)) == "happy" }
  for driver in drivers[3..] { expect driver.choose("happy", "yes").status() == 200 }
  expect study.begin().look().status() == 200

  split = vouched(travel_with(bus_and_train))
  expect study.publish(own_form(split, name)).status() == 201
  expect study.lead.get("{study.path}/comparison?from=1&to=2").status() == 200
  expect study.trend(1, 2).status() == 200
  study.begin().finish("walk")
  next = study.export(1, 2, "&limit=1").header("next")
  expect study.export(1, 2, "&from={next}").status() == 200
  _ = solo_study(study.lead)
  for list in ["/questionnaires", "{study.path}/editions/1/responses"] {
    from = study.lead.get("{list}?limit=1").text_at("next")
    expect study.lead.get("{list}?from={from}").status() == 200
  }

  Study { path, lead, author, analyst } = study
  spare = sign_up("{name}-spare")
  expect lead.put("{path}/team/{name}-spare", `{"role":"lead"}`).status() == 200
  Customer {
    people: [lead, author, analyst],
    refused: [
      (author, "GET /questionnaires/:id/comparison"),
      (author, "GET /questionnaires/:id/trend"),
      (author, "GET /questionnaires/:id/export"),
      (author, "GET /questionnaires/:id/editions/:number/responses"),
    ],
    leavers: [(spare, lead.new_request("DELETE", "{path}/team/{name}-spare", ""))],
  }
}

test "each route keeps teams apart" {
  set_time_limit(5m)
  access_test.run(with_server, set_up_customer, [
    :shared_input("PUT /questionnaires/:id/team/:name", "name"),  // A lead may add any account.
    // Anyone may be a respondent, on the team or not.
    :shared_input("POST /questionnaires/:id/responses", "id"),
    :shared_input("GET /responses/:token", "token"),
    :shared_input("PUT /responses/:token/answers/:question", "token"),
    :outlives_removal("POST /questionnaires/:id/responses"),
    :outlives_removal("/responses/*"),
  ])
}

test "no sequence of requests breaks a rule" (seed: request_search.Seed) {
  request_search.run(with_server, seed, set_up_customer)
}

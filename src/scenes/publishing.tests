// Publishing a draft, and what its author has to explain first.
import tasks
import server/scenarios
import /src/samples {
  bus_and_train, car, reliability, sensitive, transit, travel, travel_with, vouched,
}
import ./support/harness { refusal, restart, sign_up, with_server }
import ./support/study { approval_of, edit_of, new_study, solo_study, Study }

with scenarios

const happy_is_in_doubt: Str = `[{"problem":"redefined_quote","question":"happy"}]`

test "a lead publishes an edition, which outlasts a crash and later drafts" {
  with_server(() => {
    study = new_study()
    expect study.publish(travel).int_at("edition") == 1
    expect study.save(travel.replace("work", "school")).status() == 200
    for other in [study.author, study.analyst] {
      expect other.post("{study.path}/editions", approval_of(study.revision())).status() == 403
    }

    restart()
    expect study.author.get("{study.path}/editions").int_at("editions.size") == 1
    expect study.author.get("{study.path}/editions/1").contains("get to work")
    expect study.author.get("{study.path}/editions/2").status() == 404
  })
}

test "a new questionnaire's draft has no questions, so it isn't published" {
  with_server(() => {
    Study { path, lead, .. } = new_study()
    (form, problems) = (
      `{"start":"end","questions":{},"endings":{"end":"Thank you."}}`,
      `[{"problem":"no_questions"}]`,
    )

    expect lead.get("{path}/draft").body
      == "\{\"revision\":0,\"form\":{form},\"problems\":{problems}}"
    refused = lead.post("{path}/editions", approval_of(0))
    expect refused.status() == 422 and refused.text_at("error") == "has_problems"
    expect refused.json_at("problems") == problems
    expect lead.get("{path}/editions").body == `{"editions":[]}`
  })
}

test "a draft with a problem isn't published" {
  with_server(() => {
    study = new_study()
    reply = study.publish(travel.replace(`{{mode}}`, `{{parking}}`))
    expect reply.status() == 422 and reply.text_at("problems.0.problem") == "skippable_quote"
    expect study.lead.get("{study.path}/editions").int_at("editions.size") == 0
  })
}

test "a question can't be made optional while everyone is quoted its answer" {
  with_server(() => {
    study = new_study()
    expect study.publish(sensitive).status() == 201
    refused =
      study.publish(sensitive.replace(`name?"`, `name?", "optional": true, "comparable": true`))
    expect refused.status() == 422
      and refused.json_at("problems")
        == `[{"problem":"skippable_quote","quoted":"name","steps":["end"],`
          + `"route":["name","drugs","more","end"]}]`
  })
}

test "a lead's approval publishes only the revision that it names" {
  with_server(() => {
    study = new_study()
    for form in [travel, travel.replace("work", "school")] {
      expect study.save(form).status() == 200
    }

    reply = study.lead.post("{study.path}/editions", approval_of(each(0, 1, 3)))
    expect refusal(reply) == :stale_revision
    expect study.lead.post("{study.path}/editions", approval_of(2)).int_at("edition") == 1
  })
}

test "an edit that races with publishing is neither published unseen nor lost" {
  with_server(() => {
    study = new_study()
    expect study.save(travel).status() == 200
    statuses = simulate(only: [], () => tasks.map_index(3, i => {
      if i < 2 {
        return study.lead.post("{study.path}/editions", approval_of(1)).status()
      }

      study.author.put("{study.path}/draft", edit_of(1, travel.replace("work", "school"))).status()
    }))

    expect statuses.count(status => status == 409) == 2
    expect study.lead.get("{study.path}/editions/1").contains("work") == statuses.has(201)
    expect study.lead.get("{study.path}/draft").contains("school") == statuses.has(200)
  })
}

test "a lead who retries with an idempotency key gets the same edition" {
  with_server(() => {
    study = new_study()
    expect study.save(travel).status() == 200
    lead = study.lead.with_header("idempotency-key", "k")
    for _ in 0..2 {
      expect lead.post("{study.path}/editions", approval_of(1)).int_at("edition") == 1
    }
  })
}

test "a repeated publication gets its edition only for as long as its lead is one" {
  with_server(() => {
    (study, bob) = (solo_study(sign_up("ann")), sign_up("bob").with_header("idempotency-key", "k"))
    (editions, bobs_role) = ("{study.path}/editions", "{study.path}/team/bob")
    expect study.save(travel).status() == 200
    expect study.lead.put(bobs_role, `{"role":"lead"}`).status() == 200
    first = bob.post(editions, approval_of(1))
    expect first.status() == 201
    for _ in 0..2 {
      repeat = bob.post(editions, approval_of(1))
      expect repeat.status() == 201 and repeat.body == first.body
      expect study.lead.put(bobs_role, `{"role":"lead"}`).status() == 200
    }

    expect study.lead.put(bobs_role, `{"role":"author"}`).status() == 200
    expect bob.post(editions, approval_of(1)).status() == 403
    expect study.lead.delete(bobs_role).status() == 204
    expect bob.post(editions, approval_of(1)).status() == 404
    expect study.lead.get(editions).int_at("editions.size") == 1
  })
}

test "a change has to be explained before it's published, and only once" {
  with_server(() => {
    study = new_study()
    expect study.publish(travel).status() == 201
    expect study.publish(travel_with(`{"id": "transit", "label": "Bus"}`)).json_at("problems.0")
      == `{"problem":"unexplained_choice","question":"mode","choice":"transit"}`

    expect study.publish(vouched(travel_with(bus_and_train))).int_at("edition") == 2
    expect study.author.get("{study.path}/draft").int_at("problems.size") == 0
  })
}

test "a question that quotes a redefined one isn't taken to be the same question" {
  with_server(() => {
    study = new_study()
    expect study.publish(travel).status() == 201
    holiday = travel.replace(`get to work?"`, `go on holiday?", "comparable": false`)
    refused = study.publish(holiday)
    expect refused.status() == 422
    expect refused.json_at("problems") == happy_is_in_doubt

    (said, status) = each(("true", "comparable"), ("false", "redefined"))
    expect study.publish(holiday.replace(`that?"`, `that?", "comparable": ` + said)).status() == 201
    expect study.comparison(1, 2).text_at("questions.2.status") == status
  })
}

test "a question that quotes a split choice has to say whether it's comparable" {
  with_server(() => {
    study = new_study()
    expect study.publish(reliability([car, transit])).status() == 201
    split = reliability([car, bus_and_train])
    refused = study.publish(split)
    expect refused.status() == 422 and refused.json_at("problems") == happy_is_in_doubt

    (said, status) = each(("true", "comparable"), ("false", "redefined"))
    expect study.publish(split.replace(`}}?"`, `}}?", "comparable": ` + said)).status() == 201
    expect study.comparison(1, 2).text_at("questions.0.status") == "comparable"
    expect study.comparison(1, 2).text_at("questions.1.status") == status
  })
}

test "a quoted choice's new label puts a question in doubt, and a new id or order doesn't" {
  with_server(() => {
    study = new_study()
    expect study.publish(reliability([car, transit])).status() == 201
    (form, is_in_doubt) = each(
      (reliability([car, `{"id": "transit", "label": "Tram", "was": ["transit"]}`]), true),
      (reliability([car, transit, `{"id": "taxi", "label": "Taxi", "was": ["car"]}`]), true),
      (reliability([`{"id": "car", "label": "Car", "was": ["transit"]}`]), true),
      (reliability([car, `{"id": "public", "label": "Transit", "was": ["transit"]}`]), false),
      (reliability([transit, car]), false),
    )

    expect study.save(form).status() == 200
    expect study.author.get("{study.path}/draft").json_at("problems")
      == if is_in_doubt { happy_is_in_doubt } else { "[]" }
  })
}

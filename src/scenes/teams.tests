// Creating a questionnaire, and saying who is on its team.
import json
import tasks
import server/scenarios { anonymous }
import /src/samples { travel }
import ./support/harness { login_of, sign_up, with_server }
import ./support/study { new_study, solo_study, Study }

with scenarios

test "a member creates a questionnaire, and a guest can't" {
  with_server(() => {
    ann = sign_up("ann")
    expect ann.post("/questionnaires", `{"title":"Travel"}`).text_at("title") == "Travel"
    expect ann.post("/questionnaires", `{"title":""}`).status() == 400
    expect anonymous().post("/questionnaires", `{"title":"Travel"}`).status() == 401
  })
}

test "a title has up to 200 characters" {
  with_server(() => {
    ann = sign_up("ann")
    for (length, status) in [(200, 201), (201, 400)] {
      body = json.object().put("title", "é".repeat(length)).finish()
      expect ann.post("/questionnaires", body).status() == status
    }
  })
}

test "a lead says who is on the team" {
  with_server(() => {
    Study { path, lead, author, .. } = new_study()
    expect author.get("{path}/team").int_at("team.size") == 3
    expect author.get("/questionnaires").text_at("questionnaires.0.role") == "author"
    expect author.put("{path}/team/ann-author", `{"role":"lead"}`).status() == 403
    expect author.delete("{path}/team/ann-analyst").status() == 403
    expect lead.put("{path}/team/nobody", `{"role":"author"}`).status() == 404
    expect lead.delete("{path}/team/ann").status() == 409

    expect lead.delete("{path}/team/ann-author").status() == 204
    expect author.get("{path}/team").status() == 404
    expect author.get("/questionnaires").int_at("questionnaires.size") == 0
  })
}

test "someone who has an account, but isn't on the team, can't be removed from it" {
  with_server(() => {
    (study, _) = (new_study(), sign_up("cyd"))
    expect study.lead.delete("{study.path}/team/cyd").status() == 404
  })
}

test "a member whose name is an email address is demoted and removed" {
  with_server(() => {
    (bob, ann) = (sign_up("bob@example.org"), sign_up("ann"))
    study = solo_study(bob)
    expect study.publish(travel).status() == 201
    expect bob.put("{study.path}/team/ann", `{"role":"lead"}`).status() == 200

    demoted = ann.put("{study.path}/team/bob@example.org", `{"role":"author"}`)
    expect demoted.status() == 200 and demoted.body == `{"name":"bob@example.org","role":"author"}`
    expect study.export(1, 1).status() == 403
    expect ann.delete("{study.path}/team/bob%40example.org").status() == 204
    expect study.export(1, 1).status() == 404
    expect ann.get("{study.path}/team").json_at("team") == `[{"name":"ann","role":"lead"}]`

    for name in ["eve@", "f@g"] { _ = sign_up(name) }
    for name in ["BOB@example.org", "eve@", "f@g"] {
      expect ann.put("{study.path}/team/{name}", `{"role":"analyst"}`).status() == 200
    }

    expect ann.put("{study.path}/team/nobody@example.org", `{"role":"analyst"}`).status() == 404
  })
}

test "a name that no team route could reach can't join, and any other is added and removed" {
  with_server(() => {
    study = solo_study(sign_up("ann"))
    for name in ["a/b", "a/b@example.org", ".", ".."] {
      expect anonymous().post("/join", login_of(name)).status() == 400
    }

    for name in ["a+b@example.org", "É@example.org", "a@b@c", "@dan", "a%40b", "a b?#", "..."] {
      expect anonymous().post("/join", login_of(name)).status() == 200
      path = "{study.path}/team/{name.percent_encode()}"
      expect study.lead.put(path, `{"role":"lead"}`).text_at("name") == name
      expect study.lead.delete(path).status() == 204
    }
  })
}

test "when two leads step down at once, one stays" {
  with_server(() => {
    Study { path, lead, author, .. } = new_study()
    expect lead.put("{path}/team/ann-author", `{"role":"lead"}`).status() == 200
    leads = [lead, author]
    statuses = simulate(only: [], () => {
      tasks.map_index(2, i => leads[i].delete("{path}/team/{leads[i].name}").status())
    })

    expect statuses.sorted() == [204, 409]
  })
}

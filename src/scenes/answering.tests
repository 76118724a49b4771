// Answering an edition, also when requests race or the server fails.
import json
import tasks
import server/scenarios { anonymous }
import /src/samples { one_note, travel }
import ./support/harness { refusal, restart, with_server }
import ./support/respondent { shown }
import ./support/study { new_study }

with scenarios

test "a respondent finishes the edition that they began" {
  with_server(() => {
    study = new_study()
    expect study.try_to_begin().status() == 404
    expect study.publish(travel).status() == 201
    early = study.begin()
    expect early.choose("mode", "car").text_at("text") == "Where do you park?"

    expect study.publish(travel.replace("parking", "garage").replace("Thank you", "Bye")).status()
      == 201
    restart()
    expect study.begin().choose("mode", "car").text_at("step") == "garage"
    expect early.look().text_at("step") == "parking"
    expect early.send("parking", `{"text":"Here"}`).status() == 200
    expect early.choose("happy", "no").body
      == `{"edition":1,"step":"end","text":"Thank you.","choices":[],"finished":true,"optional":false}`
  })
}

test "an answer has to fit the question being asked, and can be repeated but not changed" {
  with_server(() => {
    study = new_study()
    expect study.publish(travel).status() == 201
    respondent = study.begin()
    expect refusal(respondent.choose("happy", "yes")) == :wrong_question
    expect refusal(respondent.choose("mode", "yes")) == :not_offered
    for _ in 0..2 {
      expect respondent.choose("mode", "walk").text_at("step") == "happy"
    }

    expect refusal(respondent.choose("mode", "car")) == :already_answered
    expect respondent.choose("happy", "yes").text_at("step") == "walker"
    expect refusal(respondent.choose("walker", "yes")) == :wrong_question
    expect anonymous().get("/responses/guess").status() == 404
  })
}

test "a typed answer has 1 to 2,000 bytes, and is exported whole" {
  with_server(() => {
    study = new_study()
    expect study.publish(one_note).status() == 201
    (respondent, longest) = (study.begin(), "é".repeat(1_000))
    for wrong in ["", "{longest}a"] {
      expect respondent.send("note", json.object().put("text", wrong).finish()).status() == 400
      expect shown(respondent.look()) == "note"
    }

    respondent.say([longest])
    expect shown(respondent.look()) == "end finished"
    expect study.export(1, 1).body == study.file(1, 1, "note.1-1", ["1,end,{longest}"])
  })
}

test "of two different answers sent at once, only one is taken" {
  with_server(() => {
    study = new_study()
    expect study.publish(travel).status() == 201
    (respondent, choices) = (study.begin(), ["car", "walk"])
    statuses = simulate(only: [], () => {
      tasks.map_index(2, i => respondent.choose("mode", choices[i]).status())
    })

    expect statuses.sorted() == [200, 409]
    expected = if statuses[0] == 200 { "parking" } else { "happy" }
    expect respondent.look().text_at("step") == expected
  })
}

// This runs many times, each with a different crash, power loss or disk fault inside `simulate`.
test "whatever fails, an accepted answer is kept, and a retry isn't counted twice" {
  with_server(() => {
    study = new_study()
    for _ in 0..2 { expect study.publish(travel).status() == 201 }
    respondents = [study.begin(), study.begin()]
    for respondent in respondents { expect respondent.choose("mode", "walk").status() == 200 }

    replies = simulate(() => tasks.map_index(3, i => respondents[i % 2].choose("happy", "yes")))
    for i, reply in replies {
      if reply.end is :status(200) { expect respondents[i % 2].look().text_at("step") == "walker" }
    }

    for respondent in respondents { expect respondent.choose("happy", "yes").status() == 200 }
    map = study.analyst.get("{study.path}/comparison?from=1&to=2")
    expect map.int_at("questions.0.groups.2.total") == 2
  })
}

// Saving a draft, and reading it back.
import tasks
import server/scenarios
import /src/samples { earnings, form_at_limit, Measure, travel }
import ./support/harness { sign_up, with_server }
import ./support/study { edit_of, new_study, solo_study, Study }

with scenarios

test "an author saves a draft, which an analyst can read but not change" {
  with_server(() => {
    study = new_study()
    expect study.save(travel).int_at("revision") == 1
    draft = study.analyst.get("{study.path}/draft")
    expect draft.text_at("form.questions.mode.choices.1.label") == "Bus or train"
    expect study.analyst.put("{study.path}/draft", edit_of(1, travel)).status() == 403
  })
}

test "a draft with problems is saved, and lists them" {
  with_server(() => {
    study = new_study()
    expect study.save(travel.replace(`"next": "end"`, `"next": "mode"`)).status() == 200
    expect study.author.get("{study.path}/draft").text_at("problems.0.problem") == "loop"
  })
}

test "a draft with clashing ids or a broken quote is refused" {
  with_server(() => {
    (right, wrong) = each(
      (`"id": "walk"`, `"id": "car"`),
      (`"walker": "Keep`, `"mode": "Keep`),
      (`"parking": {`, `"happy": {`),
      (`{{mode}}`, `{{mode}`),
      ("On foot", `{{parking}}`),
      (`"parking": {`, `"where to park": {`),
    )

    expect new_study().save(travel.replace(right, wrong)).status() == 400
  })
}

test "a draft is saved right up to each limit on its size, and refused past it" {
  measure = each(Measure.all)
  with_server(() => {
    study = solo_study(sign_up("ann"))
    expect study.save(form_at_limit(measure, 0)).status() == 200
    expect study.save(form_at_limit(measure, 1)).status() == 400
    expect study.revision() == 1
  })
}

test "a question is shown as optional only if it is, and stays so in the next draft" {
  with_server(() => {
    study = new_study()
    expect study.publish(earnings).status() == 201
    for part in ["editions/1", "draft"] {
      reply = study.author.get("{study.path}/{part}")
      for id in ["income", "note"] {
        expect reply.json_at("form.questions.{id}.optional") == "true"
      }

      expect not reply.json_at("form.questions.tax").contains("optional")
    }

    expect study.problems() == "[]"
    expect study.save(earnings.replace(`tax?"`, `tax?", "optional": false`)).status() == 200
    expect study.problems() == "[]"
    draft = study.author.get("{study.path}/draft")
    expect not draft.json_at("form.questions.tax").contains("optional")
    for wrong in [`"yes"`, "1", "null"] {
      expect study.save(earnings.replace(`tax?"`, `tax?", "optional": ` + wrong)).status() == 400
    }
  })
}

test "when two authors save from the same revision, one is told" {
  with_server(() => {
    Study { path, lead, author, .. } = new_study()
    authors = [lead, author]
    statuses = simulate(only: [], () => {
      tasks.map_index(2, i => authors[i].put("{path}/draft", edit_of(0, travel)).status())
    })

    expect statuses.sorted() == [200, 409]
  })
}

// The limit on how many responses a questionnaire takes.
import tasks
import server/scenarios
import /src/samples { travel }
import ./support/harness { refusal, restart, sign_up, with_server }
import ./support/study { new_study, Study, tiny_study }

with scenarios

fn limit_of(responses: Str) -> Text { "\{\"responses\":{responses}}" }

fn Study.set_limit(self, responses: Int) {
  reply = @lead.put("{@path}/limit", limit_of("{responses}"))
  expect reply.status() == 200 and reply.body == limit_of("{responses}")
}

test "the team reads the limit on responses, and a lead sets it" {
  with_server(() => {
    (study, outsider) = (new_study(), sign_up("bo"))
    path = "{study.path}/limit"
    for other in [study.author, study.analyst] {
      expect other.put(path, limit_of("5")).status() == 403
    }

    expect outsider.get(path).status() == 404 and outsider.put(path, limit_of("5")).status() == 404
    for wrong in ["-1", "1000001", "2.5", `"5"`, "null"] {
      expect study.lead.put(path, limit_of(wrong)).status() == 400
    }

    for member in [study.lead, study.author, study.analyst] {
      reply = member.get(path)
      expect reply.status() == 200 and reply.body == limit_of("100000")
    }

    for responses in [0, 1_000_000] {
      study.set_limit(responses)
      expect study.author.get(path).int_at("responses") == responses
    }

    expect study.revision() == 0
  })
}

test "nobody begins past the limit, and whoever has begun can finish" {
  set_time_limit(5m)
  with_server(() => {
    study = new_study()
    study.set_limit(2)
    respondents = List.filled_by(2, _ => {
      expect study.publish(travel).status() == 201
      study.begin()
    })

    expect refusal(study.try_to_begin()) == :full
    study.set_limit(0)
    for respondent in respondents { respondent.finish("walk") }
    expect study.comparison(1, 2).int_at("questions.0.groups.2.total") == 2

    study.set_limit(3)
    restart()
    replies = simulate(only: [], () => tasks.map_index(20, _ => study.try_to_begin()))
    expect replies.count(reply => reply.status() == 201) == 1
      and replies.count(reply => refusal(reply) == :full) == 19
  })
}

test "of two who begin at once, only one gets the last place" {
  with_server(() => {
    study = tiny_study("ann")
    study.set_limit(1)
    statuses = simulate(only: [], () => tasks.map_index(2, _ => study.try_to_begin().status()))
    expect statuses.sorted() == [201, 409]
  })
}

test "a questionnaire is only past the limit by its own responses, and once it has an edition" {
  with_server(() => {
    (study, other) = (new_study("ann"), new_study("bo"))
    study.set_limit(0)
    expect study.try_to_begin().status() == 404
    for it in [study, other] { expect it.publish(travel).status() == 201 }
    expect refusal(study.try_to_begin()) == :full and other.try_to_begin().status() == 201

    study.set_limit(1)
    expect study.try_to_begin().status() == 201
  })
}

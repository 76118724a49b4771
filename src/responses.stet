// The routes that respondents use. They have no account, and a response is theirs by its token.
import error
import format
import json { Json }
import uuid
import server/http { Anyone, Created, Reply, Request, Response }
import server/rate
import server/rules
import server/verbs { Verbs }
import ./access
import ./id { Id }
import ./interview { Answer, Interview, is_offered, only_optional_is_declined }
import ./saved_response { hash_token, new_answer_continues, SavedResponse }
import ./state { database, ResponseKey, State }

// The parameter isn't called :id, because that's logged.
pub fn add_routes(edit router: http.Router<Text>) {
  router.write("POST /questionnaires/:id/responses", begin)
  router.read("GET /responses/:token", show)
  router.write("PUT /responses/:token/answers/:question", answer)
}

// These are for each address, which a whole school or office may share.
type Beginnings {}
Beginnings is http.Limit { rate = rate.Rate { name: "beginnings", n: 2_000, per: 1h } }
type Answers {}
Answers is http.Limit { rate = rate.Rate { name: "answers", n: 100_000, per: 1h } }

// What the respondent sees now. It leaves out the jumps, which could sway their answer.
data Prompt is Json {
  edition: Int,
  step: Id,
  text: Text,
  choices: List<Option>,
  finished: Bool,
  optional: Bool,
}

data Option { id: Id, label: Text }

fn prompt(edition: Int, interview: Interview) -> Prompt {
  claim result.optional == interview.edition.form.is_optional(result.step)

  question = interview.question()
  choices = if question is some(asked) {
    asked.choices.map(choice => Option { id: choice.id, label: choice.label })
  } else {
    []
  }

  Prompt {
    edition,
    step: interview.step(),
    text: interview.text(),
    choices,
    finished: question is none,
    optional: question?.optional else false,
  }
}

data Begun is Json { token: Text, prompt: format.Flat<Prompt> }

fn begin(_: Anyone<Beginnings>, request: Request, id: Str) -> Response {
  token = "{uuid.v4(Random.bytes(16))}"
  database.write(request, rules.no_caller(), (state, tx) => {
    interview = access.new_interview(state, id)
    edition = state.edition_count(id)
    saved = SavedResponse.of(token, interview, tx.now)
    state.begin_response((id, edition, tx.new_id()), saved)
    tx.mark_response_secret()
    Created(Begun { token, prompt: format.Flat(prompt(edition, interview)) }).respond()
  })
}

fn show(_: Anyone, request: Request, token: Str) -> Response {
  now = Clock.now()
  shown = database.read(request, state => {
    own = access.own_response(state, token, now)
    prompt(own.edition_number(), own.interview)
  })

  // Otherwise a shared computer's browser could show it after the token has expired.
  http.json_of(200, shown).header("cache-control", "no-store")
}

fn answer(
  _: Anyone<Answers>,
  request: Request,
  token: Str,
  question: Id,
  given: Answer,
) -> Response {
  // A stored reply would confirm a guess at an answer, for as long as its key was kept. An answer
  // is safe to repeat without one.
  database.write(request, rules.no_caller().ignore_idempotency_key(), (state, tx) => {
    http.json_of(200, take_answer(edit state, token, question, given, tx.now))
  })
}

fn take_answer(edit state: State, token: Str, question: Id, given: Answer, now: Moment) -> Prompt {
  // An answer that's accepted is in the response that has this token.
  claim if succeeds {
    any key: ResponseKey {
      state.response(key) is some(saved)
        and saved.token_hash == hash_token(token)
        and saved.answers.get(question) == some(given)
    }
  }

  // A decline that's accepted is of a question that's optional in that response's own edition.
  claim if succeeds and given is :decline(_) {
    any key: ResponseKey {
      state.response(key) is some(saved)
        and saved.token_hash == hash_token(token)
        and (old state).edition(key.0, key.1) is some(begun)
        and begun.form.is_optional(question)
    }
  }

  // Every guess at an answer that's over gets the same refusal, be it right or wrong, or skipped.
  claim if is_out_of_reach(old state, token, question, now) {
    fails error.Error { status: 409, code: "wrong_question", .. }
  }

  own = access.own_response(state, token, now)
  var interview = copy own.interview
  is_retry = own.phase is :retryable and interview.last_answered() == question
  if is_retry {
    check_retry(interview, question, given)
  } else {
    advance(edit interview, question, given)
    saved = SavedResponse.of(token, interview, now)

    // This shows `State.rules` that the response keeps the answers that it had.
    prove state.response(own.key) is some(earlier) and saved.continues(earlier) by {
      if state.response(own.key) is some(earlier) { new_answer_continues(earlier, saved, question) }
    }

    state.save_response(own.key, saved)
  }

  // This covers a repeated decline too, which `advance` doesn't see.
  prove if given is :decline(_) { interview.edition.form.is_optional(question) } by {
    only_optional_is_declined(interview, question)
  }

  prompt(own.edition_number(), interview)
}

// The token works, but `question` isn't being asked. Nor is it the last that was answered, less
// than five minutes ago.
spec fn is_out_of_reach(state: State, token: Str, question: Id, now: Moment) -> Bool {
  own = access.own_response(state, token, now) catch _ { return false }
  route = own.interview.route
  is_latest = route.size >= 2 and route[route.size - 2] == question
  is_recent = state.response(own.key)?.advanced_at is some(at) and now < at + 5m
  route[route.size - 1] != question and not (is_latest and is_recent)
}

// A retry saves nothing, and has to be the answer that was accepted.
fn check_retry(interview: Interview, question: Id, given: Answer) {
  if interview.answers.get(question) != some(given) {
    fail error.conflict("That question has a different answer.", code: "already_answered")
  }
}

// Moves `interview` past the question being asked. It's for the caller to save that.
fn advance(edit interview: Interview, question: Id, given: Answer) {
  // It accepts every answer that the current question offers, and no other.
  claim succeeds
    == ((old interview).step() == question
      and (old interview).question() is some(asked)
      and is_offered(asked, given))
  claim if given is :decline(_) and (old interview).step() == question {
    succeeds == interview.edition.form.is_optional(question)
  }

  claim if succeeds { interview.answers.get(question) == some(given) }
  claim if succeeds { not (old interview).answers.has(question) }
  claim identical(interview.edition, old interview.edition)
  claim every id, earlier in old interview.answers { interview.answers.get(id) == some(earlier) }

  if interview.step() != question or interview.question() is none {
    fail error.conflict("That isn't the question being asked.", code: "wrong_question")
  }

  if not interview.answer(given) {
    fail error.bad_request("The question doesn't offer that answer.", code: "not_offered")
  }
}

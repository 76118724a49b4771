// Someone who answers a questionnaire in a scene.
import json
import server/scenarios { anonymous, Reply }

// A respondent, with the path of their response.
pub data Respondent { path: Text }

pub fn Respondent.look(self) -> Reply { anonymous().get(@path) }

// `answer` is the request's body, and `key` its idempotency key.
pub fn Respondent.send(self, question: Str, answer: Str, key: Str? = none) -> Reply {
  var client = anonymous()
  if key is some(text) { client = client.with_header("idempotency-key", text) }
  client.put("{@path}/answers/{question}", answer)
}

pub fn Respondent.choose(self, question: Str, choice: Str) -> Reply {
  @send(question, json.object().put("choice", choice).finish())
}

pub fn Respondent.decline(self, question: Str) -> Reply { @send(question, `{"decline":true}`) }

// Answers the questions as they come, each with a choice or in the respondent's own words.
pub fn Respondent.say(self, answers: [Str]) {
  var prompt = @look()
  for answer in answers {
    kind = if prompt.int_at("choices.size") == 0 { "text" } else { "choice" }
    prompt = @send(prompt.text_at("step"), json.object().put(kind, answer).finish())
    expect prompt.status() == 200
  }
}

// Finishes `travel`, by any `mode` but the car.
pub fn Respondent.finish(self, mode: Str) {
  expect @choose("mode", mode).status() == 200
  expect @choose("happy", "yes").text_at("finished") == "true"
}

// The step that a respondent is shown, as in "tax", "note optional" or "end finished".
pub fn shown(reply: Reply) -> Text {
  expect reply.status() == 200
  marks = ["optional", "finished"].filter(mark => json.decode<Bool>(reply.json_at(mark)))
  reply.text_at("step") + marks.map(mark => " {mark}").join("")
}

// What a respondent tries at one question. `last` picks the last choice, where there are any.
pub type Attempt = decline | first | last

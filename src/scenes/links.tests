// What a response's link tells whoever holds it, during and after an answer's five minutes.
import server/scenarios { day, Reply, wait }
import /src/samples { earnings, sensitive }
import ./support/harness {
  Interlude, is_before, refusal, restart, server_time, sign_up, with_server,
}
import ./support/respondent { Attempt, Respondent, shown }
import ./support/study { new_study, solo_study, Study }

with scenarios

const thanks = "Thank you, Sam."

// Publishes the sensitive form, and answers its first question.
fn Study.begin_as_sam(self) -> Respondent {
  expect @publish(sensitive).status() == 201
  sam = @begin()
  expect sam.send("name", `{"text":"Sam"}`).status() == 200
  sam
}

test "a token expires five minutes after its response finishes, and the answers stay" {
  with_server(() => {
    study = new_study()
    sam = study.begin_as_sam()
    expect sam.choose("drugs", "yes").status() == 200
    expect sam.choose("more", "no").text_at("text") == thanks

    wait(4m + 59s)
    expect sam.look().text_at("text") == thanks
    expect sam.look().header("cache-control").contains("no-store")
    expect sam.choose("more", "no").text_at("text") == thanks

    wait(1s)
    for _ in 0..2 {
      expect refusal(sam.look()) == :expired
      expect refusal(sam.choose("drugs", "yes")) == :expired
        and refusal(sam.choose("drugs", "no")) == :expired
      expect refusal(sam.choose("zz", "yes")) == :expired
      restart()
    }

    listed = study.analyst.get("{study.path}/editions/1/responses")
    expect listed.int_at("responses.size") == 1
    expect listed.json_at("responses.0.answers")
      == `{"name":{"text":"Sam"},"drugs":{"choice":"yes"},"more":{"choice":"no"}}`
  })
}

test "an unfinished response never expires" {
  with_server(() => {
    sam = new_study().begin_as_sam()
    wait(day * 7)
    expect sam.look().text_at("step") == "drugs"
    expect sam.choose("drugs", "yes").status() == 200
    expect sam.choose("more", "no").text_at("text") == thanks
    wait(1m)
    expect sam.look().text_at("text") == thanks
  })
}

test "an abandoned link's latest answer can be repeated for five minutes, and no longer" {
  with_server(() => {
    study = new_study()
    expect study.publish(earnings).status() == 201
    me = study.begin()
    expect shown(me.decline("income")) == "note optional"
    restart()
    wait(4m + 59s)
    expect shown(me.decline("income")) == "note optional"
    expect refusal(me.choose("income", "low")) == :already_answered

    wait(1s)
    expect refusal(me.decline("income")) == :wrong_question
    for (question, choice) in [
      ("income", "low"),
      ("income", "high"),
      ("tax", "yes"),
      ("zz", "yes"),
    ] {
      expect refusal(me.choose(question, choice)) == :wrong_question
    }

    wait(day * 7)
    expect shown(me.look()) == "note optional"
    for _ in 0..2 {
      expect shown(me.send("note", `{"text":"a"}`)) == "end finished"
    }

    expect refusal(me.decline("income")) == :wrong_question

    wait(5m)
    expect refusal(me.send("note", `{"text":"a"}`)) == :expired
      and refusal(me.decline("income")) == :expired
  })
}

test "an earlier answer can't be guessed, even with its idempotency key, and nor can a skip" {
  with_server(() => {
    study = new_study()
    expect study.publish(earnings).status() == 201
    (me, other) = (study.begin(), study.begin())
    expect shown(me.send("income", `{"choice":"high"}`, "k")) == "tax"
    for _ in 0..2 { expect shown(me.choose("tax", "yes")) == "note optional" }
    expect refusal(me.choose("tax", "no")) == :already_answered
    for guess in [`{"choice":"high"}`, `{"choice":"low"}`] {
      expect refusal(me.send("income", guess)) == :wrong_question
      expect refusal(me.send("income", guess, "k")) == :wrong_question
    }

    expect shown(other.choose("income", "low")) == "note optional"
    wait(5m)
    for it in [me, other] { expect refusal(it.choose("tax", "yes")) == :wrong_question }
  })
}

// Sends every kind of request that a token's holder can: right, wrong and unfitting answers, each
// with and without an idempotency key, which is the question's id.
fn Respondent.probe(self) -> List<Reply> {
  var replies: List<Reply> = [@look()]
  for question in ["name", "drugs", "more", "zz"] {
    for answer in [`{"choice":"yes"}`, `{"choice":"no"}`, `{"text":"Sam"}`] {
      replies += [@send(question, answer), @send(question, answer, key: question)]
    }
  }

  replies
}

type Interludes = List<Interlude> where it.size <= 4

test "a token's replies stay the same for five minutes, and then are all one refusal" (
  drugs: Bool,
  uses_keys: Bool,
  interludes: Interludes,
) {
  set_time_limit(5m)
  with_server(() => {
    sam = new_study().begin_as_sam()
    for question in ["drugs", "more"] {
      key: Text? = if uses_keys { question } else { none }
      answer = if drugs { `{"choice":"yes"}` } else { `{"choice":"no"}` }
      expect sam.send(question, answer, key).status() == 200
    }

    finished_at = server_time()
    _ = sam.probe()  // Any key that will be stored now has been.
    at_first = sam.probe().map(reply => reply.body)
    for interlude in interludes + [:pause(300)] {
      interlude.pass()
      if server_time() < finished_at + 5m {
        expect sam.probe().map(reply => reply.body) == at_first
      } else {
        expect sam.probe().all(reply => refusal(reply) == :expired)
      }
    }
  })
}

type Guess = low | high | yes | words | decline

table Guess.body(self) -> Str {
  :low     => `{"choice":"low"}`
  :high    => `{"choice":"high"}`
  :yes     => `{"choice":"yes"}`
  :words   => `{"text":"a"}`
  :decline => `{"decline":true}`
}

// A respondent of `earnings`, with a plain list of what they've said, and when they last did.
data Witness { respondent: Respondent, said: List<(Text, Guess)> = [], at: Moment }

fn Witness.step(self) -> Text {
  (question, answer) = @said.last() else return "income"
  if question == "note" { "end" } else if answer is :high { "tax" } else { "note" }
}

// Each of their answers has a key of its own, which a stranger can work out from a guess.
fn Witness.send(self, question: Str, guess: Guess, uses_key: Bool) -> Reply {
  key: Text? = if uses_key { "{@respondent.path}/{question}/{guess.name}" } else { none }
  @respondent.send(question, guess.body(), key)
}

// Sends every guess at every step but the question being asked.
fn Witness.check_guesses(self) {
  for question in ["income", "tax", "note", "end", "zz"] {
    if question == @step() and question != "end" { continue }
    for guess in Guess.all {
      for uses_key in [false, true] {
        is_recent = is_before(@at + 5m)
        reply = @send(question, guess, uses_key)
        if @step() == "end" and not is_recent {
          expect refusal(reply) == :expired
        } else if is_recent and @said.last() is some((latest, answer)) and latest == question {
          if guess == answer {
            expect reply.status() == 200 and reply.body == @respondent.look().body
          } else {
            expect refusal(reply) == :already_answered
          }
        } else {
          expect refusal(reply) == :wrong_question
        }
      }
    }
  }
}

type Turn = answer(Attempt, uses_key: Bool) | interlude(Interlude)
type Turns = List<Turn> where it.size <= 6

table answer_to(question: Str, attempt: Attempt) -> Guess {
  "tax"    | _        => :yes
  _        | :decline => :decline
  "income" | :first   => :low
  "income" | :last    => :high
  _        | _        => :words
}

test "whatever was answered and whenever, only the latest answer can be told, for five minutes" (
  turns: Turns,
) {
  set_time_limit(5m)
  with_server(() => {
    study = solo_study(sign_up("ann"))
    expect study.publish(earnings).status() == 201
    var witness = Witness { respondent: study.begin(), at: Moment.epoch() }
    for turn in turns + [:interlude(:pause(300))] {
      match turn {
        :answer(attempt, uses_key) => if witness.step() != "end" {
          question = witness.step()
          answer = answer_to(question, attempt)
          expect witness.send(question, answer, uses_key).status() == 200
          witness.said.push((question, answer))
          witness.at = server_time()
        }
        :interlude(interlude) => interlude.pass()
      }

      witness.check_guesses()
    }
  })
}

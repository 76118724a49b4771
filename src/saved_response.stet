// A response as it's stored, and how long its link is good for.
import sha256
import server/store
import ./edition { Edition }
import ./id { Id }
import ./interview { Answer, Interview }

// `answers` are in the order that they were given. `advanced_at` is when the latest was accepted,
// or when the response began. Earlier builds saved it only for a finished response, or for none.
pub data SavedResponse {
  token_hash: [u8; 32],
  answers: Map<Id, Answer> = Map(),
  is_finished: Bool = false,
  advanced_at: Moment? = none,
}

// The time used to be saved only when a response finished, and the field was called `finished_at`.
// It keeps that name on disk, or the times that are already saved couldn't be read.
pub SavedResponse is store.Row { advanced_at as "finished_at" }

pub fn SavedResponse.of(token: Str, interview: Interview, now: Moment) -> SavedResponse {
  claim result.records(interview) and result.follows(interview.edition)
  claim result.token_hash == hash_token(token) and identical(result.answers, interview.answers)
  claim result.advanced_at == now

  SavedResponse {
    token_hash: hash_token(token),
    answers: interview.answers,
    is_finished: interview.question() is none,
    advanced_at: now,
  }
}

// What a response's link is good for. For five minutes after an answer it's `retryable`, so that
// someone whose reply was lost can send that answer again. A retry's reply shows whether a guess
// was right, so after that an unfinished response is `settled`, and only takes a new answer, and a
// finished one is `expired`, and opens nothing.
pub type Phase = retryable | settled | expired

const time_to_retry = 5m

pub fn SavedResponse.phase(self, now: Moment) -> Phase {
  claim if result is :expired { @is_finished }

  // The lower bound keeps the time from lasting longer when a fast clock is put right.
  is_recent = @advanced_at is some(at) and at - time_to_retry < now < at + time_to_retry
  if is_recent { :retryable } else if @is_finished { :expired } else { :settled }
}

pub spec fn SavedResponse.records(self, interview: Interview) -> Bool {
  @answers == interview.answers
    and @is_finished == interview.edition.form.endings.has(interview.step())
}

// It's a route through `edition`, and is finished exactly if that has come to an ending.
pub spec fn SavedResponse.follows(self, edition: Frozen<Edition>) -> Bool {
  opaque

  any interview: Interview {
    identical(interview.edition, edition) and @records(interview)
  }
}

pub fn SavedResponse.resume(self, edition: Frozen<Edition>) -> Interview? {
  claim (result is not none) == @follows(edition)
  claim if result is some(resumed) { identical(resumed.edition, edition) and @records(resumed) }

  interview = try Interview.resume(edition, @answers)
  if @is_finished == edition.form.endings.has(interview.step()) { interview } else { none }
}

// It has all that `earlier` had. A response only changes by a new answer, and not once it's
// finished.
pub fn SavedResponse.continues(self, earlier: SavedResponse) -> Bool {
  if earlier.is_finished or @answers == earlier.answers { return self == earlier }
  @token_hash == earlier.token_hash
    and earlier.answers.all((question, answer) => @answers.get(question) == some(answer))
}

pub proof fn new_answer_continues(earlier: SavedResponse, later: SavedResponse, question: Id) {
  require not earlier.is_finished, later.token_hash == earlier.token_hash
  require not earlier.answers.has(question), later.answers.has(question)
  require every id, answer in earlier.answers { later.answers.get(id) == some(answer) }
  claim later.continues(earlier)
}

pub fn hash_token(token: Str) -> [u8; 32] { sha256.sha256(token) }

// A response as it's stored, and how long its link is good for.
import sha256
import server/store
import ./edition { Edition }
import ./id { Id }
import ./interview { Answer, Interview }

// `answers` are in the order that they were given. `advanced_at` is when the latest was accepted,
// or when the response began. Earlier builds saved it only for a finished response, or for none.
pub data SavedResponse {
  token_hash: [u8; 32],
  answers: Map<Id, Answer> = Map(),
  is_finished: Bool = false,
  advanced_at: Moment? = none,
}

// The time used to be saved only when a response finished, and the field was called `finished_at`.
// It keeps that name on disk, or the times that are already saved couldn't be read.
pub SavedResponse is store.Row { advanced_at as "finished_at" }

pub fn SavedResponse.of(token: Str, interview: Interview, now: Moment) -> SavedResponse {
  claim result.records(interview) and result.follows(interview.edition)
  claim result.token_hash == hash_token(token) and identical(result.answers, interview.answers)
  claim result.advanced_at == now

  SavedResponse {
    token_hash: hash_token(token),
    answers: interview.answers,
    is_finished: interview.question() is none,
    advanced_at: now,
  }
}

// How long the latest answer can be retried. A finished response's token works only for that long.
const time_to_retry = 5m

pub fn SavedResponse.can_retry(self, now: Moment) -> Bool {
  advanced_at = @advanced_at else return false

  // The lower bound keeps the time from lasting longer when a fast clock is put right.
  advanced_at - time_to_retry < now < advanced_at + time_to_retry
}

pub fn SavedResponse.has_expired(self, now: Moment) -> Bool {
  claim if result { @is_finished }

  @is_finished and not @can_retry(now)
}

pub spec fn SavedResponse.records(self, interview: Interview) -> Bool {
  @answers == interview.answers
    and @is_finished == interview.edition.form.endings.has(interview.step())
}

// It's a route through `edition`, and is finished exactly if that has come to an ending.
pub spec fn SavedResponse.follows(self, edition: Frozen<Edition>) -> Bool {
  opaque

  any interview: Interview {
    identical(interview.edition, edition) and @records(interview)
  }
}

pub fn SavedResponse.resume(self, edition: Frozen<Edition>) -> Interview? {
  claim (result is not none) == @follows(edition)
  claim if result is some(resumed) { identical(resumed.edition, edition) and @records(resumed) }

  interview = try Interview.resume(edition, @answers)
  if @is_finished == edition.form.endings.has(interview.step()) { interview } else { none }
}

// It has all that `earlier` had. A response only changes by a new answer, and not once it's
// finished.
pub fn SavedResponse.continues(self, earlier: SavedResponse) -> Bool {
  if earlier.is_finished or @answers == earlier.answers { return self == earlier }
  @token_hash == earlier.token_hash
    and earlier.answers.all((question, answer) => @answers.get(question) == some(answer))
}

pub fn hash_token(token: Str) -> [u8; 32] { sha256.sha256(token) }

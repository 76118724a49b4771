test "a token expires at five minutes exactly, or if the clock is set back that far" {
  (since, is_late) =
    each((0s, false), (5m - 1ms, false), (5m, true), (1_000_000h, true), (-1m, false), (-5m, true))

  is_finished = each(true, false)
  saved = SavedResponse { token_hash: hash_token("s"), is_finished, advanced_at: Moment.epoch() }
  now = Moment.epoch() + since
  expect (saved.phase(now) is :expired) == (is_finished and is_late)
  expect (saved.phase(now) is :retryable) != is_late
}

// A read that ends just inside the 250 ms CPU limit goes over it while its reply is handed on, and
// must still be answered. This asks the built server for many trends of about that length.
import ./support/forms
import ./support/server
import ./support/study { most_editions, Study }

fn check_trends_near_the_limit() {
  // No question is in two editions, so each one makes the trend longer.
  var wide = Study.new("ann")
  for edition in 1..=most_editions { wide.publish(forms.all_new(edition)) }

  // The span is steered toward the limit, since machines differ in speed.
  var last = most_editions
  for _ in 0..60 {
    began = Clock.monotonic()
    _ = wide.trend(last)
    is_short = Clock.monotonic() - began < 265ms
    last = if is_short { min(last + 8, most_editions) } else { max(last - 8, 1) }
  }
}

fn main() {
  child = server.start()
  check_trends_near_the_limit()
  server.stop(child)
}

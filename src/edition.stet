// A form that's safe to put before respondents. Nothing else can be published.
import server/store
import ./flow
import ./form { Form }
import ./quotes

pub type Edition { pub readonly form: Form }
  claim flow.always_ends(@form)
  claim quotes.quotes_follow_answers(@form)
  claim quotes.quotes_no_decline(@form)

pub fn Edition.of(take form: Form) -> Edition? {
  claim if result is some(edition) { identical(edition.form, old form) }

  if flow.ends_on_every_route(form) and quotes.are_safe(form) { Edition { form } } else { none }
}

pub Edition is store.Row

// It's saved as its form, and checked again when that's read.
pub Edition is StandIn {
  fn stand_in(self) -> Form { copy @form }

  rejection = "must end on every route, and quote only answers that can't be skipped or declined"

  fn from_stand_in(take form: Form) -> Edition? { Edition.of(form) }
}

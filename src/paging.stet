// Lists make and check their own cursors, and ask the store's `page` only for the start of a walk.
// It would take a damaged cursor for the first page.
import error
import server/http

type PageSize = Int where 1 <= it <= 200

// Which page of a list to send. `from` is the `next` of the page before.
pub data Wanted is http.Query { from: Text = "", limit: PageSize = 50 }

pub fn malformed_from() -> error.Error {
  error.bad_request("`from` has to be the `next` of a page of this list.")
}

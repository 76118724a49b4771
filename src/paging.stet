// Sends a list in pages. A page's `next` is a cursor that names its last row, and comes back as the
// following page's `from`. Each list says how a row is named, and which names are its own.
import error
import server/http
import server/store

type PageSize = Int where 1 <= it <= 200

// Which page of a list to send.
pub data Wanted is http.Query { from: Text = "", limit: PageSize = 50 }

// Returns the rows that come after the cursor `from`, or all of them if it's empty. `row_at`
// returns a cursor's key, or none if it isn't one of this list's, and the request then fails with
// `refusal`.
pub fn rows_after<K: store.SavedKey, V: Copy + Owned, O: store.Order<K, V, store.InMemory>>(
  take rows: store.Iter<K, V, store.InMemory, O>,
  from: Str,
  row_at: fn(Str) -> O.Key?,
  refusal: error.Sentence,
) -> store.Iter<K, V, store.InMemory, O> {
  if from.is_empty() { return rows }
  rows.after(row_at(from) else fail error.bad_request(refusal))
}

// `to_item` returns none for a row that isn't listed.
pub fn Wanted.page<K: store.SavedKey, V: Copy + Owned, O: store.Order<K, V, store.InMemory>, Item: Owned, E>(
  self,
  take rows: store.Iter<K, V, store.InMemory, O>,
  row_at: fn(Str) -> O.Key?,
  cursor_at: fn(Item) -> Text,
  to_item: fn(K, V) -> Item? fails E,
) -> store.Page<Item> {
  rest = rows_after(rows, @from, row_at, "`from` has to be the `next` of a page of this list.")

  // The store would take a damaged cursor of its own for the first page, and not refuse it. So it's
  // only asked for the first page of what's left, and its `next` only says whether there's more.
  var page = rest.page("", @limit, to_item)
  page.next = page.next.map(_ => cursor_at(page.items[page.items.size - 1]))
  page
}

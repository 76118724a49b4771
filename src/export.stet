// The finished responses of several editions, as one CSV file with a column for each series.
import server/http { SignedIn }
import ./access { Analyst }
import ./codebook { Codebook }
import ./interview { Interview }
import ./paging
import ./series { Series }
import ./span { History, Span }
import ./state { ResponseKey, State }

type PageSize = Int where 1 <= it <= 5_000

// A page takes no more rows once it has more bytes than this.
const full_page_bytes = 4 << 20

// Which page to send. `from` is the `next` of the page before.
pub data Wanted is http.Query { from: Text = "", limit: PageSize = 1_000 }

// If rows remain, `next` names the page's last row. A response never moves or goes back to being
// unfinished, so that place means the same whatever happens between two pages.
pub data Page { csv: Text, next: Text? }

pub fn page_for(state: State, caller: SignedIn<Text>, id: Str, span: Span, wanted: Wanted) -> Page {
  viewer = access.viewer_for(state, caller, id)
  analyst = viewer.as_analyst()
  history = History.of(state, viewer, span)
  rows = paging.rows_after(
    state.responses.all().from((id, span.first)).through((id, span.last)),
    wanted.from,
    row_at: cursor => row_at(state, analyst, span, cursor),
    refusal: "`from` has to be the `Next` of a page of this export.",
  )

  var sheet = Sheet { history, columns: series.all_in(history) }
  if wanted.from.is_empty() { sheet.add_column_names() }

  // A page's size goes by its CSV, so it can't be left to `paging.Wanted.page`.
  var count = 0, last_row = ""
  for row in take rows {
    (_, number, response) = row.key()
    edition = history.edition(number)
    interview = row.read(stored => analyst.finished_interview(stored, edition)) else continue
    if count == wanted.limit or (count > 0 and sheet.csv.size > full_page_bytes) {
      return Page { csv: sheet.csv, next: last_row }
    }

    sheet.add_row(response, number, interview)
    count += 1
    last_row = cursor_at(number, response)
  }

  Page { csv: sheet.csv, next: none }
}

fn cursor_at(number: Int, response: Str) -> Text { "{number}.{response}" }

fn row_at(state: State, analyst: Analyst, span: Span, cursor: Str) -> ResponseKey? {
  (digits, response) = cursor.cut('.')
  number = try digits.to_int()
  if span.has(number) { analyst.finished_key(state, number, try response) } else { none }
}

// A column gets its codebook once a row needs it.
type Sheet {
  history: read History,
  columns: List<Series>,
  books: Map<Int, Codebook> = Map(),
  csv: Text = "",
}

fn Sheet.add_column_names(edit self) {
  names = @columns.map(it => ",{it.question}.{it.span.first}-{it.span.last}")
  @csv.add("response,edition,ending{names.join("")}\r\n")
}

// Ids, and so codes, have nothing in them that needs quotes.
fn Sheet.add_row(edit self, response: Str, number: Int, interview: Interview) {
  @csv.add("{response},{number},{interview.step()}")
  for place, column in @columns {
    @csv.push(',')
    if not column.span.has(number) { continue }
    match interview.answers.get(column.question) else continue {
      :decline(_) => {}
      :text(words) => @csv.add(cell_of(words))
      :choice(choice) => {
        own = @history.editions_in(column.span)
        book = @books.get_or_insert_by(place, () => Codebook.of(own, column.question))
        @csv.add(book.groups[book.places[column.span.position(number)][choice]].code)
      }
    }
  }

  @csv.add("\r\n")
}

const needs_quotes = ascii_set(",\"\r\n")

// The csv library isn't used, since it also quotes a cell that starts with a byte-order mark.
fn cell_of(words: Str) -> Text {
  if words.find_in(needs_quotes) is none { words } else { "\"{words.replace(`"`, `""`)}\"" }
}

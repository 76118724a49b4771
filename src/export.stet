// The finished responses of several editions, as one CSV file with a column for each series.
import server/http { SignedIn }
import ./access
import ./codebook { Codebook }
import ./edition { Edition }
import ./interview { Interview }
import ./series { Series }
import ./state { State }
import ./trend { Span }

pub fn file_for(state: State, caller: SignedIn<Text>, id: Str, span: Span) -> Text {
  viewer = access.viewer_for(state, caller, id)
  analyst = viewer.as_analyst()
  editions = span.editions(state, viewer)
  var sheet = Sheet { first: span.first, editions, columns: series.all_in(editions) }
  sheet.add_column_names()
  for row in state.responses.all().from((id, span.first)).through((id, span.last)) {
    (_, number, response) = row.key()
    edition = editions[number - span.first]
    interview = row.read(stored => analyst.finished_interview(stored, edition)) else continue
    sheet.add_row(response, number, interview)
  }

  sheet.csv
}

// `first` is the number of the first of `editions`. A column gets its codebook once a row needs it.
type Sheet {
  first: Int,
  editions: [Frozen<Edition>],
  columns: List<Series>,
  books: Map<Int, Codebook> = Map(),
  csv: Text = "",
}

fn Sheet.add_column_names(edit self) {
  names = @columns.map(it => ",{it.question}.{@first + it.start}-{@first + it.end - 1}")
  @csv.add("response,edition,ending{names.join("")}\r\n")
}

// Ids, and so codes, have nothing in them that needs quotes.
fn Sheet.add_row(edit self, response: Str, number: Int, interview: Interview) {
  @csv.add("{response},{number},{interview.step()}")
  at = number - @first
  for place, column in @columns {
    @csv.push(',')
    if not (column.start <= at < column.end) { continue }
    match interview.answers.get(column.question) else continue {
      :text(words) => @csv.add(cell_of(words))
      :choice(choice) => {
        own = @editions[column.start..column.end]
        book = @books.get_or_insert_by(place, () => Codebook.of(own, column.question))
        @csv.add(book.groups[book.places[at - column.start][choice]].code)
      }
    }
  }

  @csv.add("\r\n")
}

const needs_quotes = ascii_set(",\"\r\n")

// The csv library isn't used, since it also quotes a cell that starts with a byte-order mark.
fn cell_of(words: Str) -> Text {
  if words.find_in(needs_quotes) is none { words } else { "\"{words.replace(`"`, `""`)}\"" }
}

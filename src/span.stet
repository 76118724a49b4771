// A run of a questionnaire's editions. Maps, trends, exports and series each cover one.
import error
import server/http
import ./access { Viewer }
import ./edition { Edition }
import ./state { State }

// The editions numbered `first` to `last`, including both.
pub data Span is http.Query { first: Int, last: Int }

pub fn Span.has(self, number: Int) -> Bool { @first <= number <= @last }

// Where edition `number` is, in a list that has an item for each of the span's editions.
pub fn Span.position(self, number: Int) -> Int { number - @first }

pub fn Span.editions(self, state: State, viewer: Viewer) -> List<Frozen<Edition>> {
  proved require @first <= @last
  claim succeeds
    == every number in @first..=@last { state.editions.row((viewer.id(), number)) is not none }
  claim if succeeds { are_stored(state, viewer.id(), self, result) }

  var editions = List<Frozen<Edition>>()
  for number in @first..=@last { editions.push(viewer.published(state, number).edition) }

  editions
}

pub spec fn are_stored(state: State, id: Str, span: Span, editions: [Frozen<Edition>]) -> Bool {
  editions.size == span.last - span.first + 1 and every i, edition in editions {
    span.first + i <= span.last and identical(state.edition(id, span.first + i), some(edition))
  }
}

// A span's editions, which are looked up by their numbers.
pub data History { span: Span, editions: List<Frozen<Edition>> }

pub fn History.of(state: State, viewer: Viewer, span: Span) -> History {
  error.check(span.first <= span.last, "`first` can't be a later edition than `last`.")
  History { span, editions: span.editions(state, viewer) }
}

pub fn History.edition(self, number: Int) -> read Frozen<Edition> {
  @editions[@span.position(number)]
}

pub fn History.editions_in(self, part: Span) -> [Frozen<Edition>] {
  @editions[@span.position(part.first)..@span.position(part.last) + 1]
}

// Each series' counts, edition by edition, as an analyst is sent them.
import error
import json { Json }
import server/http { SignedIn }
import ./access { Analyst, Viewer }
import ./codebook { Codebook }
import ./edition { Edition }
import ./id { Id }
import ./maps
import ./series { Beginning, Series }
import ./state { State }

// The editions that a trend or an export covers.
pub data Span is http.Query { first: Int, last: Int }

pub fn Span.editions(self, state: State, viewer: Viewer) -> List<Frozen<Edition>> {
  error.check(@first <= @last, "`first` can't be a later edition than `last`.")
  maps.editions_in(state, viewer, maps.Span { from: @first, to: @last })
}

pub data TrendView is Json { questions: List<QuestionView> }
pub data QuestionView { question: Id, series: List<SeriesView> }

// `answered` and `counts` have a number for each of the series' editions.
pub data SeriesView {
  from: Int,
  to: Int,
  begins: Beginning,
  answered: List<Int>,
  groups: List<GroupView>,
}

pub data GroupView { code: Text, label: Text, counts: List<Int>, total: Int }

pub fn view_for(state: State, caller: SignedIn<Text>, id: Str, span: Span) -> TrendView {
  viewer = access.viewer_for(state, caller, id)
  analyst = viewer.as_analyst()
  editions = span.editions(state, viewer)
  sources = List.filled_by(editions.size, at => {
    Source.new(state, analyst, span.first + at, editions[at])
  })

  var by_question = Map<Id, List<SeriesView>>()
  for found in series.all_in(editions) {
    book = Codebook.of(editions[found.start..found.end], found.question)
    view = view_of(state, analyst, found, book, sources[found.start..found.end])
    by_question.get_or_insert(found.question, []).push(view)
  }

  TrendView {
    questions: by_question.map((question, own) => QuestionView { question, series: own }),
  }
}

// One edition's number, and how many answered each of its typed questions.
data Source { number: Int, typed: Map<Id, Int> }

// Typed answers have no tallies, so this reads the responses.
fn Source.new(state: State, analyst: Analyst, number: Int, edition: Frozen<Edition>) -> Source {
  var typed = Map<Id, Int>()
  for id, question in edition.form.questions {
    if question.choices.is_empty() { typed[id] = 0 }
  }

  if typed.is_empty() { return Source { number, typed } }
  for row in state.responses.all().under((analyst.id(), number)) {
    answers = row.read(stored => analyst.finished_answers(stored)) else continue
    for id, answer in answers {
      if answer is :text(_) { typed[id] += 1 }
    }
  }

  Source { number, typed }
}

// `sources` has one for each of the series' editions.
fn view_of(
  state: State,
  analyst: Analyst,
  found: Series,
  book: Codebook,
  sources: [Source],
) -> SeriesView {
  by_edition = List.filled_by(sources.size, at => {
    var counts = List.filled(book.groups.size, 0)
    for choice, place in book.places[at] {
      counts[place] += analyst.tally(state, sources[at].number, found.question, choice)
    }

    counts
  })

  groups = List.filled_by(book.groups.size, place => {
    (group, counts) = (book.groups[place], by_edition.map(own => own[place]))
    GroupView { code: group.code, label: group.label, total: counts.sum(), counts }
  })

  SeriesView {
    from: sources[0].number,
    to: sources[sources.size - 1].number,
    begins: found.begins,
    answered: List.filled_by(sources.size, at => {
      sources[at].typed.get(found.question) else by_edition[at].sum()
    }),
    groups,
  }
}

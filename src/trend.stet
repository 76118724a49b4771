// Each series' counts, edition by edition, as an analyst is sent them.
import json { Json }
import server/http { SignedIn }
import ./access { Analyst }
import ./codebook { Codebook }
import ./id { Id }
import ./series { Beginning, Series }
import ./span { History, Span }
import ./state { State }

pub data TrendView is Json { questions: List<QuestionView> }
pub data QuestionView { question: Id, series: List<SeriesView> }

// `answered` and `counts` have a number for each of the series' editions.
pub data SeriesView {
  from: Int,
  to: Int,
  begins: Beginning,
  answered: List<Int>,
  groups: List<GroupView>,
}

pub data GroupView { code: Text, label: Text, counts: List<Int>, total: Int }

pub fn view_for(state: State, caller: SignedIn<Text>, id: Str, span: Span) -> TrendView {
  viewer = access.viewer_for(state, caller, id)
  analyst = viewer.as_analyst()
  history = History.of(state, viewer, span)
  typed = count_typed(state, analyst, history)

  var by_question = Map<Id, List<SeriesView>>()
  for found in series.all_in(history) {
    book = Codebook.of(history.editions_in(found.span), found.question)
    view = view_of(state, analyst, found, book, typed)
    by_question.get_or_insert(found.question, []).push(view)
  }

  TrendView {
    questions: by_question.map((question, own) => QuestionView { question, series: own }),
  }
}

// For each edition's number, how many answered each of its typed questions.
type TypedCounts = Map<Int, Map<Id, Int>>

// Typed answers have no tallies, so this reads the responses.
fn count_typed(state: State, analyst: Analyst, history: History) -> TypedCounts {
  var by_edition = TypedCounts()
  for number in history.span.first..=history.span.last {
    edit counts = by_edition.get_or_insert(number, Map())
    for id, question in history.edition(number).form.questions {
      if question.choices.is_empty() { counts[id] = 0 }
    }

    if counts.is_empty() { continue }
    for row in state.responses.all().under((analyst.id(), number)) {
      answers = row.read(stored => analyst.finished_answers(stored)) else continue
      for id, answer in answers {
        if answer is :text(_) { counts[id] += 1 }
      }
    }
  }

  by_edition
}

fn view_of(
  state: State,
  analyst: Analyst,
  found: Series,
  book: Codebook,
  typed: TypedCounts,
) -> SeriesView {
  Series { question, begins, span } = found
  var by_edition = List<List<Int>>(), answered = List<Int>()
  for number in span.first..=span.last {
    var counts = List.filled(book.groups.size, 0)
    for choice, place in book.places[span.position(number)] {
      counts[place] += analyst.tally(state, number, question, choice)
    }

    answered.push(typed[number].get(question) else counts.sum())
    by_edition.push(counts)
  }

  groups = List.filled_by(book.groups.size, place => {
    (group, counts) = (book.groups[place], by_edition.map(own => own[place]))
    GroupView { code: group.code, label: group.label, total: counts.sum(), counts }
  })

  SeriesView { from: span.first, to: span.last, begins, answered, groups }
}

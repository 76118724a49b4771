// Cuts each question's history into series: the runs of editions whose answers can be pooled.
import json { Json }
import ./comparison { Status }
import ./id { Id }
import ./span { History, Span }

// Why a series doesn't reach back any further.
pub type Beginning = first | added | redefined | rerouted
pub Beginning is Json

pub data Series { question: Id, begins: Beginning, span: Span }

// The last edition's questions come first, and then those that each earlier one adds. A question's
// series are together, oldest first.
pub fn all_in(history: History) -> List<Series> {
  Span { first, last } = history.span
  var by_question = Map<Id, List<Series>>()
  for edition in reverse history.editions {
    for question, _ in edition.form.questions { _ = by_question.get_or_insert(question, []) }
  }

  for question, _ in history.edition(first).form.questions {
    by_question[question].push(Series {
      question,
      begins: :first,
      span: Span { first, last: first },
    })
  }

  for number in first + 1..=last {
    pair = history.editions_in(Span { first: number - 1, last: number })
    for found in comparison.compare(pair) {
      add_edition(edit by_question[found.question], found.question, number, found.status)
    }
  }

  by_question.values().flat_map(own => own)
}

// `status` is the question's in the map to edition `number` from the one before.
fn add_edition(edit own: List<Series>, question: Id, number: Int, status: Status) {
  begins: Beginning = match status {
    :comparable => {
      own[own.size - 1].span.last = number
      return
    }
    :removed => return
    :added => :added
    :redefined => :redefined
    :rerouted => :rerouted
  }

  own.push(Series { question, begins, span: Span { first: number, last: number } })
}

// Cuts each question's history into series: the runs of editions whose answers can be pooled.
import json { Json }
import ./comparison { Status }
import ./edition { Edition }
import ./id { Id }

// Why a series doesn't reach back any further.
pub type Beginning = first | added | redefined | rerouted
pub Beginning is Json

// It covers `editions[start..end]`, of the editions that it was found in.
pub data Series { question: Id, begins: Beginning, start: Int, end: Int }

// The last edition's questions come first, and then those that each earlier one adds. A question's
// series are together, oldest first.
pub fn all_in(editions: [Frozen<Edition>]) -> List<Series> {
  require editions.size >= 1

  var by_question = Map<Id, List<Series>>()
  for edition in reverse editions {
    for question, _ in edition.form.questions { _ = by_question.get_or_insert(question, []) }
  }

  for question, _ in editions[0].form.questions {
    by_question[question].push(Series { question, begins: :first, start: 0, end: 1 })
  }

  for at in 1..editions.size {
    for found in comparison.compare(editions[at - 1..at + 1]) {
      add_edition(edit by_question[found.question], found.question, at, found.status)
    }
  }

  by_question.values().flat_map(own => own)
}

// `status` is the question's in the map from the edition before the one at `at`.
fn add_edition(edit own: List<Series>, question: Id, at: Int, status: Status) {
  begins: Beginning = match status {
    :comparable => {
      own[own.size - 1].end = at + 1
      return
    }
    :removed => return
    :added => :added
    :redefined => :redefined
    :rerouted => :rerouted
  }

  own.push(Series { question, begins, start: at, end: at + 1 })
}

// Everything that's wrong with a draft. A draft that has a problem can't be published.
import json { Json }
import ./flow
import ./form { Form, Id }

pub type Problem =
  | no_questions
  | unknown_start
  | unknown_target(Exit)
  | loop(Loop)
  | unconnected(Step)

pub Problem is Json { tag = :member("problem") }

pub data Step { step: Id }
pub data Exit { question: Id, to: Id }
pub data Loop { questions: List<Id> }

pub fn of_form(form: Form) -> List<Problem> {
  var problems = List<Problem>()
  if form.questions.is_empty() { problems.push(:no_questions) }
  if not form.has_step(form.start) { problems.push(:unknown_start) }

  for id, question in form.questions {
    for to in Set.of(question.exits()) {
      if not form.has_step(to) { problems.push(:unknown_target(Exit { question: id, to })) }
    }
  }

  for questions in flow.loops(form) { problems.push(:loop(Loop { questions })) }

  connected = Set.of(flow.last_to_first(form))
  for step in form.steps() {
    if not connected.has(step) { problems.push(:unconnected(Step { step })) }
  }

  problems
}

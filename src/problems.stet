// Everything that's wrong with a draft. A draft that has a problem can't be published.
import json { Json }
import ./flow
import ./form { Form }
import ./id { Id }
import ./quotes

pub type Problem =
  | no_questions
  | unknown_start
  | unknown_target(Exit)
  | loop(Loop)
  | unconnected(Step)
  | unknown_quote(Quote)
  | skippable_quote(quotes.Skip)

pub Problem is Json { tag = :member("problem") }

pub data Step { step: Id }
pub data Exit { question: Id, to: Id }
pub data Quote { step: Id, quoted: Id }
pub data Loop { questions: List<Id> }

pub fn of_form(form: Form) -> List<Problem> {
  var problems = List<Problem>()
  if form.questions.is_empty() { problems.push(:no_questions) }
  if not form.has_step(form.start) { problems.push(:unknown_start) }

  for id, question in form.questions {
    for to in Set.of(question.exits()) {
      if not form.has_step(to) { problems.push(:unknown_target(Exit { question: id, to })) }
    }
  }

  for questions in flow.loops(form) { problems.push(:loop(Loop { questions })) }

  connected = Set.of(flow.last_to_first(form))
  for step in form.steps() {
    if not connected.has(step) { problems.push(:unconnected(Step { step })) }

    wording = form.wording(step) else panic("every step has wording")
    for quoted in wording.quoted {
      if not form.questions.has(quoted) { problems.push(:unknown_quote(Quote { step, quoted })) }
    }
  }

  for id, _ in form.questions {
    if quotes.skipping(form, id) is some(skip) { problems.push(:skippable_quote(skip)) }
  }

  problems
}

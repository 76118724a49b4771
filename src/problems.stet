// Everything that's wrong with a draft. A draft that has a problem can't be published.
import json { Json }
import ./edition { Edition }
import ./flow
import ./form { Form }
import ./id { Id }
import ./lineage
import ./quotes
import ./reach

pub type Problem =
  | no_questions
  | unknown_start
  | unknown_target(Exit)
  | unknown_test(reach.JumpAt)
  | loop(Loop)
  | dead_jump(reach.JumpAt)
  | unconnected(Step)
  | unknown_quote(Quote)
  | skippable_quote(quotes.Skip)
  | nothing_to_compare(QuestionAt)
  | reworded(QuestionAt)
  | redefined_quote(QuestionAt)
  | unexplained_choice(ChoiceAt)
  | unknown_origin(ChoiceAt)
  | dropped_choice(ChoiceAt)

pub Problem is Json { tag = :member("problem") }

pub data Step { step: Id }
pub data Exit { question: Id, to: Id }
pub data Quote { step: Id, quoted: Id }
pub data Loop { questions: List<Id> }
pub data QuestionAt { question: Id }
pub data ChoiceAt { question: Id, choice: Id }

// `latest` is the edition that the draft would follow.
pub fn of_draft(draft: Form, latest: Frozen<Edition>?) -> List<Problem> {
  claim if result.is_empty() and latest is some(edition) { lineage.follows_on(edition.form, draft) }
  claim if result.is_empty() and latest is some(edition) {
    lineage.has_no_silent_change(edition.form, draft)
  }

  in_doubt = if latest is some(edition) {
    lineage.redefined_quotes(edition.form, draft)
  } else {
    Set<Id>()
  }

  var problems = of_form(draft)
  for question, later in draft.questions {
    for gap in lineage.gaps(latest?.form.questions.get(question), later) {
      problems.push(match gap {
        :nothing_to_compare => :nothing_to_compare(QuestionAt { question })
        :reworded => :reworded(QuestionAt { question })
        :unexplained_choice(choice) => :unexplained_choice(ChoiceAt { question, choice })
        :unknown_origin(choice) => :unknown_origin(ChoiceAt { question, choice })
        :dropped_choice(choice) => :dropped_choice(ChoiceAt { question, choice })
      })
    }

    if in_doubt.has(question) { problems.push(:redefined_quote(QuestionAt { question })) }
  }

  problems
}

fn of_form(form: Form) -> List<Problem> {
  var problems = List<Problem>()
  if form.questions.is_empty() { problems.push(:no_questions) }
  problems += unknown_names(form)
  for questions in flow.loops(form) { problems.push(:loop(Loop { questions })) }

  // Until those are mended, there's no telling where answers lead.
  reached = if problems.is_empty() {
    reach.of_form(form)
  } else {
    reach.Reach { steps: Set.of(flow.last_to_first(form)), dead_jumps: [] }
  }

  for jump in reached.dead_jumps { problems.push(:dead_jump(jump)) }
  for step in form.steps() {
    if not reached.steps.has(step) { problems.push(:unconnected(Step { step })) }
  }

  problems + bad_quotes(form)
}

fn unknown_names(form: Form) -> List<Problem> {
  var problems = List<Problem>()
  if not form.has_step(form.start) { problems.push(:unknown_start) }

  for id, question in form.questions {
    for to in Set.of(question.exits()) {
      if not form.has_step(to) { problems.push(:unknown_target(Exit { question: id, to })) }
    }

    for at, jump in question.jumps {
      is_known = form.questions.get(jump.question) is some(tested)
        and jump.choices.all(choice => tested.choice(choice) is not none)

      if not is_known {
        problems.push(:unknown_test(reach.JumpAt { question: id, jump: at }))
      }
    }
  }

  problems
}

fn bad_quotes(form: Form) -> List<Problem> {
  var problems = List<Problem>()
  for step in form.steps() {
    wording = form.wording(step) else panic("every step has wording")
    for quoted in wording.quoted {
      if not form.questions.has(quoted) { problems.push(:unknown_quote(Quote { step, quoted })) }
    }
  }

  for id, _ in form.questions {
    if quotes.skipping(form, id) is some(skip) { problems.push(:skippable_quote(skip)) }
  }

  problems
}

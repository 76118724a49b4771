import ./samples { all_journeys, sketched, Sketches }

test "nothing that some answers lead to is called dead" (sketches: Sketches) {
  form = sketched(sketches, forward: true)
  reach = of_form(form)
  for journey in all_journeys(form) {
    expect journey.route.all(step => reach.steps.has(step))
    for dead in reach.dead_jumps { expect not journey.jumps.has((dead.question, dead.jump)) }
  }
}

test "where jumps test only their own question, everything dead is found" (sketches: Sketches) {
  var form = sketched(sketches, forward: true)
  for id in form.questions.keys() {
    for edit jump in form.questions[id].jumps { jump.question = id }
  }

  (reach, journeys) = (of_form(form), all_journeys(form))
  for step in reach.steps {
    expect journeys.any(journey => journey.route.has(step))
    question = form.questions.get(step) else continue
    for jump in 0..question.jumps.size {
      is_taken = journeys.any(journey => journey.jumps.has((step, jump)))
      expect reach.dead_jumps.has(JumpAt { question: step, jump }) == not is_taken
    }
  }
}

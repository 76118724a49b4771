// Shows that a choice's group is still whole when it's passed on to the next edition.
part of codebook

spec fn is_passed_on(
  places: Map<Id, Int>,
  earlier: Question,
  later: Question,
  next: Map<Id, Int>,
) -> Bool {
  later.comparable != false and every choice, place in next {
    any origin: Id {
      lineage.comes_from(earlier, later, origin, choice) and places.get(origin) == some(place)
    }
  }
}

proof fn passing_on_keeps_splits_whole(
  editions: [Frozen<Edition>],
  question: Id,
  places: Map<Id, Int>,
  next: Map<Id, Int>,
  named: [NamedGroup],
) {
  require editions.size >= 2,
    editions[0].form.questions.has(question),
    editions[1].form.questions.has(question)
  require lineage.follows_on(editions[0].form, editions[1].form)
  require is_passed_on(
    places,
    editions[0].form.questions[question],
    editions[1].form.questions[question],
    next,
  )
  require keep_splits_whole(editions, question, places, named)
  claim keep_splits_whole(editions[1..], question, next, named)

  spec earlier = editions[0].form.questions[question]
  spec later = editions[1].form.questions[question]
  prove every origin: Id {
    every choice: Id {
      every half: Id {
        if lineage.comes_from(earlier, later, origin, choice)
            and comparison.may_become(editions[1..], question, choice, half) {
          comparison.may_become(editions, question, origin, half)
        }
      }
    }
  } by {
    origin_may_become(editions, question, origin, choice, half)
  }
}

proof fn origin_may_become(
  editions: [Frozen<Edition>],
  question: Id,
  origin: Id,
  choice: Id,
  half: Id,
) {
  require editions.size >= 2,
    comparison.offers(editions, 0, question, origin),
    editions[1].form.questions.has(question)
  require lineage.comes_from(
    editions[0].form.questions[question],
    editions[1].form.questions[question],
    origin,
    choice,
  )
  require comparison.may_become(editions[1..], question, choice, half)
  claim comparison.may_become(editions, question, origin, half)

  at = editions.size - 1
  if at > 1 {
    prove every between: Id {
      if comparison.may_become(editions[1..][..at - 1], question, choice, between) {
        comparison.may_become(editions[..at], question, origin, between)
      }
    } by {
      origin_may_become(editions[..at], question, origin, choice, between)
    }
  }
}

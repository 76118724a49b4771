// How a question's choices follow from those that it had in the previous edition.
//
// Everyone who answers picks exactly one choice, so a choice that comes from nowhere, or vanishes,
// shifts the counts of the others by an unknown amount. So for a question to stay comparable, each
// new choice has to come from an old one, and each old one has to lead to a new one.
import ./form { Choice, Form, Question }
import ./id { Id }

// For each new choice, the old choices that the people who pick it would have picked.
pub type Links = Map<Id, List<Id>>

// The author has listed `origin` for the new choice `id`, or it's the same choice with the same
// label.
pub spec fn comes_from(earlier: Question, later: Question, origin: Id, id: Id) -> Bool {
  opaque

  any choice in later.choices { choice.id == id and is_origin(earlier, choice, origin) }
}

spec fn is_origin(earlier: Question, choice: Choice, origin: Id) -> Bool {
  choice.was.has(origin)
    or (origin == choice.id
      and any kept in earlier.choices { kept.id == choice.id and kept.label == choice.label })
}

pub spec fn are_links(earlier: Question, later: Question, links: Links) -> Bool {
  every id: Id {
    links.has(id) == later.has_choice(id) and every origin: Id {
      (links.get(id) is some(origins) and origins.has(origin))
        == comes_from(earlier, later, origin, id)
    }
  }
}

// Returns none if the author has said that the two can't be compared.
pub fn links(earlier: Question, later: Question) -> Links? {
  claim (result is none) == (later.comparable == false)
  claim if result is some(found) { are_links(earlier, later, found) }

  if later.comparable == false { return none }

  old_labels = Map.of(earlier.choices, choice => (choice.id, choice.label))
  prove earlier.choices.all_distinct(choice => choice.id)
  prove later.choices.all_distinct(choice => choice.id)
  prove every kept in earlier.choices { old_labels.get(kept.id) == some(kept.label) }
  var found = Links()
  for done, choice in later.choices {
    invariant every id, _ in found {
      any i in 0..done { later.choices[i].id == id }
    }

    invariant every i in 0..done {
      found.get(later.choices[i].id) is some(origins) and every origin: Id {
        origins.has(origin) == is_origin(earlier, later.choices[i], origin)
      }
    }

    var origins = copy choice.was
    if old_labels.get(choice.id) == some(choice.label) { origins.push_unique(choice.id) }
    found[choice.id] = origins
  }

  found
}

// A change that the author hasn't accounted for. It's never guessed from an id alone, since a
// choice that keeps its id under a new label may be one half of a split.
pub type Gap =
  | nothing_to_compare
  | reworded
  | unexplained_choice(Id)
  | unknown_origin(Id)
  | dropped_choice(Id)

// Each new choice comes from old ones and nothing else, and each old one leads to a new one.
pub spec fn is_accounted_for(earlier: Question, later: Question) -> Bool {
  (every choice in later.choices {
    any origin: Id { comes_from(earlier, later, origin, choice.id) }
  })
    and every origin: Id {
      earlier.has_choice(origin) == any id: Id { comes_from(earlier, later, origin, id) }
    }
}

// The author has either said that the two can't be compared, or has explained each difference.
pub spec fn is_explained(earlier: Question, later: Question) -> Bool {
  later.comparable == false
    or (is_accounted_for(earlier, later)
      and (is_worded_alike(earlier, later) or later.comparable == true))
}

// Making a question optional, or required again, counts as changing its text.
spec fn is_worded_alike(earlier: Question, later: Question) -> Bool {
  later.text == earlier.text and later.optional == earlier.optional
}

pub fn gaps(earlier: Question?, later: Question) -> List<Gap> {
  claim if earlier is some(previous) { result.is_empty() == is_explained(previous, later) }

  previous = earlier else {
    claims_a_past =
      later.comparable == true or later.choices.any(choice => not choice.was.is_empty())
    return if claims_a_past { [:nothing_to_compare] } else { [] }
  }

  found = links(previous, later) else return []
  old_choices = previous.choices.map(choice => choice.id)
  proof accounted_links_connect(previous, later, old_choices, found)
  is_changed = later.text != previous.text or later.optional != previous.optional
  is_reworded = is_changed and later.comparable is none
  if is_reworded { [:reworded] + gaps_in(old_choices, found) } else { gaps_in(old_choices, found) }
}

fn gaps_in(old_choices: [Id], links: Links) -> List<Gap> {
  claim result.is_empty() == connects(old_choices, links)

  var gaps = List<Gap>(), continued = Set<Id>()
  for choice, origins in links {
    invariant gaps.is_empty() == every id, done in links { _rest.has(id) or not done.is_empty() }
    invariant every origin: Id {
      continued.has(origin) == any id, done in links { not _rest.has(id) and done.has(origin) }
    }

    if origins.is_empty() { gaps.push(:unexplained_choice(choice)) }
    continued.extend(origins)
  }

  known = Set.of(old_choices)
  (unknown, dropped) = (continued.difference(known), known.difference(continued))
  prove unknown.is_empty() == every id in continued { old_choices.has(id) }
  prove dropped.is_empty() == every id in old_choices { continued.has(id) }
  gaps + unknown.map(id => Gap.unknown_origin(id)) + dropped.map(id => Gap.dropped_choice(id))
}

pub spec fn connects(old_choices: [Id], links: Links) -> Bool {
  (every _, origins in links {
    not origins.is_empty() and every origin in origins { old_choices.has(origin) }
  })
    and every choice in old_choices {
      any _, origins in links { origins.has(choice) }
    }
}

pub proof fn accounted_links_connect(
  earlier: Question,
  later: Question,
  old_choices: [Id],
  links: Links,
) {
  require are_links(earlier, later, links)
  require every id: Id { old_choices.has(id) == earlier.has_choice(id) }
  claim connects(old_choices, links) == is_accounted_for(earlier, later)

  prove every id, origins in links {
    every origin in origins { comes_from(earlier, later, origin, id) }
  }

  prove every id, origins in links {
    origins.is_empty() or comes_from(earlier, later, origins[0], id)
  }

  prove every choice in later.choices { links.has(choice.id) }
  prove if connects(old_choices, links) { is_accounted_for(earlier, later) }
}

pub spec fn follows_on(earlier: Form, later: Form) -> Bool {
  every id, question in later.questions {
    if earlier.questions.get(id) is some(previous) { is_explained(previous, question) }
  }
}

// The same text can ask something else once a question that it quotes is redefined, or has other
// labels. Returns the questions that this has happened to, and whose author hasn't said whether
// they're still comparable.
pub fn redefined_quotes(earlier: Form, later: Form) -> Set<Id> {
  claim every id, question in later.questions {
    result.has(id)
      == (earlier.questions.has(id)
        and question.comparable is none
        and any quoted in question.text.quoted { not is_quoted_alike(earlier, later, quoted) })
  }

  var changed = Set<Id>(), in_doubt = Set<Id>()
  for id, question in later.questions {
    invariant every done: Id {
      changed.has(done) == not (_rest.has(done) or is_quoted_alike(earlier, later, done))
    }

    is_relabeled = earlier.questions.get(id) is some(previous) and relabels(previous, question)
    if question.comparable == false or is_relabeled { changed.add(id) }
  }

  for id, question in later.questions {
    is_assumed = earlier.questions.has(id) and question.comparable is none
    if is_assumed and question.text.quoted.has_any(changed) { in_doubt.add(id) }
  }

  in_doubt
}

// Whether any choice comes from one that had a different label, as after a split or a merge.
fn relabels(earlier: Question, later: Question) -> Bool {
  claim result == not keeps_labels(earlier, later)

  old_labels = Map.of(earlier.choices, choice => (choice.id, choice.label))
  later.choices.any(choice => {
    choice.was.any(origin => old_labels.get(origin) is some(label) and label != choice.label)
  })
}

// Wherever the author hasn't said whether a question is comparable, respondents read what they did
// before: the same words, around the same labels for answers to the same questions.
pub spec fn has_no_silent_change(earlier: Form, later: Form) -> Bool {
  every id, question in later.questions {
    if question.comparable is none and earlier.questions.get(id) is some(previous) {
      is_worded_alike(previous, question)
        and every quoted in question.text.quoted { is_quoted_alike(earlier, later, quoted) }
    }
  }
}

spec fn is_quoted_alike(earlier: Form, later: Form, id: Id) -> Bool {
  opaque

  question = later.questions.get(id) else return true
  question.comparable != false
    and if earlier.questions.get(id) is some(previous) { keeps_labels(previous, question) }
}

// Whichever choice someone picks, any that they'd have picked before had the same label.
spec fn keeps_labels(earlier: Question, later: Question) -> Bool {
  every choice in later.choices {
    every origin in earlier.choices {
      if comes_from(earlier, later, origin.id, choice.id) { origin.label == choice.label }
    }
  }
}

// So no `was` can put a label in a question that never showed it, unless the author has a say.
pub proof fn no_new_label_goes_unremarked(earlier: Form, later: Form, id: Id, quoted: Id) {
  require follows_on(earlier, later), has_no_silent_change(earlier, later)
  require earlier.questions.has(id), earlier.questions.has(quoted)
  require later.questions.has(id), later.questions.has(quoted), later.quotes(id, quoted)
  claim later.questions[id].comparable is not none
    or every choice in later.questions[quoted].choices {
      any shown in earlier.questions[quoted].choices { shown.label == choice.label }
    }
}

pub fn has_no_gaps(earlier: Form, later: Form) -> Bool {
  claim if result { follows_on(earlier, later) }
  claim if result { has_no_silent_change(earlier, later) }

  later.questions.all((id, question) => gaps(earlier.questions.get(id), question).is_empty())
    and redefined_quotes(earlier, later).is_empty()
}

pub fn says_nothing_of_past(question: Question) -> Bool {
  question.comparable is none and question.choices.all(choice => choice.was.is_empty())
}

// The draft that follows an edition. What the edition said about the one before it mustn't be taken
// as said about itself.
pub fn next_draft(take form: Form) -> Form {
  claim every _, question in result.questions { says_nothing_of_past(question) }

  var questions = take form.questions
  for _, edit question in questions {
    question.comparable = none
    question.choices = question.choices.map(choice => Choice { ..choice, was: [] })
  }

  Form { start: form.start, questions, endings: form.endings }
}

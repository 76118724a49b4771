// Ties the links that `history` collects to the editions that they came from.
part of comparison

spec fn is_history(editions: [Frozen<Edition>], question: Id, links: [Links]) -> Bool {
  editions.size == links.size + 1 and every i in 0..links.size {
    editions[i].form.questions.get(question) is some(earlier)
      and editions[i + 1].form.questions.get(question) is some(later)
      and later.comparable != false
      and lineage.are_links(earlier, later, links[i])
  }
}

proof fn history_has_each_link(
  editions: [Frozen<Edition>],
  question: Id,
  links: [Links],
  first: Id,
  last: Id,
) {
  require is_history(editions, question, links), may_become(editions, question, first, last)
  claim offers(editions, 0, question, first) and groups.becomes(links, first, last)

  if links.size > 0 {
    at = links.size
    prove is_history(editions[..at], question, links[..at - 1])
    prove every origin: Id {
      if may_become(editions[..at], question, first, origin) {
        offers(editions, 0, question, first) and groups.becomes(links[..at - 1], first, origin)
      }
    } by {
      history_has_each_link(editions[..at], question, links[..at - 1], first, origin)
    }
  }
}

proof fn explained_history_is_connected(
  editions: [Frozen<Edition>],
  question: Id,
  old_choices: [Id],
  links: [Links],
) {
  require is_history(editions, question, links), are_explained(editions)
  require every id: Id { old_choices.has(id) == offers(editions, 0, question, id) }
  claim groups.is_connected(old_choices, links)

  prove every i in 0..links.size {
    lineage.connects(groups.choices_after(old_choices, links[..i]), links[i])
  } by {
    prove lineage.follows_on(editions[i].form, editions[i + 1].form)
    prove every id: Id {
      groups.choices_after(old_choices, links[..i]).has(id) == offers(editions, i, question, id)
    }

    lineage.accounted_links_connect(
      editions[i].form.questions[question],
      editions[i + 1].form.questions[question],
      groups.choices_after(old_choices, links[..i]),
      links[i],
    )
  }
}

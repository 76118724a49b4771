# Notes

## Open questions
None.

## What must always hold
1. Whatever I answer, I reach an ending.
2. No question quotes an answer that I haven't given, whether I skipped its question or declined it.
3. I finish the edition that I began, and it never changes under me.
4. An answer to a choice that was later split is never counted with just one of the halves, in a map, a
   trend or an export.
5. Only a lead publishes, and what goes out is the draft that they looked at.
6. An answer or a decline that was accepted is never lost, changed or counted twice.
7. Nobody outside my team sees our drafts or results, and our authors don't see the answers.
8. If a question's text changes, or it's made optional or required, or it quotes a question that's
   redefined, or respondents may read another label in it, its author has to say whether it's still
   comparable.
9. No one account's drafts and editions can grow past its quota, nor one questionnaire's past 256 MiB.
10. Five minutes after I finish, my link tells nobody what I answered.
11. Nobody begins a response past the limit, and whoever has begun can finish.
12. While nobody else finishes, counting an export column's codes gives the trend's counts.
13. Each response that finished before my first page is in my export exactly once, whoever answers or
    publishes meanwhile.
14. I can decline a question exactly when it's optional in the edition that I began.
15. A question that I declined is never counted as answered, or as any of its choices.
16. A lead can remove any other member, who then sees nothing of that questionnaire.
17. Once I've given another answer, or five minutes have passed, no guess at an answer tells anyone
    what I said.
18. Editions that someone else publishes never use up my quota, unless they were saved before this
    rule.

## Other rules
- Whoever creates a questionnaire is its first lead. A team may have several, and always has one.
- A lead can add any account to the team, without its owner's consent.
- A `Join-Code` that's sent twice is a wrong one. All of an IPv6 /48 shares one address's guesses.
- Nothing is deleted: no account, questionnaire, edition or response.
- Anyone who has a questionnaire's id may answer it, with no account, and more than once.
- A draft counts toward its creator's quota, whoever edits it, and even if they've left its team. At a
  limit, respondents aren't affected.
- A change that passes both a questionnaire's limit and a quota is told of the questionnaire's.
- A draft is shorter if it takes no more memory. A quote takes more than the same bytes of plain text.
- Questions and endings can quote answers. A choice's label can't, and no text can have a plain `{{`.
- Every problem blocks publication, including an ending that nobody reaches and a jump that nobody
  can take. A `next` that nobody takes isn't one, since every question has to have a `next`.
- For loops and quotes, a route is any chain of jumps, even one that no answers lead along. So a quote
  that's safe only because two jumps test the same answer is refused. The author can move the quoting
  question into the branch that it quotes.
- An optional question can only be quoted where every route has also taken a jump that tests it. No
  wording can be given in the quote's place, so an optional typed question is never quoted.
- A question that's ruled out only by how two questions' answers combine may be published, and is
  then never asked.
- Dead jumps are only looked for once there are no loops or unknown names.
- Every question needs exactly one answer, or a decline if it's optional. A respondent can't go back.
- An answer's five minutes go by the server's clock, so setting that back into them opens them again.
  They also count as over while the clock is five minutes or more before the answer was accepted.
- An answer's `Idempotency-Key` is ignored, so reusing one for another answer isn't refused.
- A jump that tests a question which the respondent skipped or declined doesn't apply. A step that
  only those who decline can reach is connected, and a jump that only they can take isn't dead.
- Making a question optional or required reroutes no question, if its author says that it's comparable.
- A question that gains or loses a choice stays comparable only if the author says where those
  people's answers went before, or go now.
- A question isn't comparable if the jumps now send other people to it. The map still pairs its
  choices, but gives no totals.
- A question that's left out of an edition and later comes back counts as a new one.
- Publishing an unchanged draft makes a new edition.
- Only finished responses are counted.
- Jumps that were rearranged may have a question called rerouted although the same people get it.
- A series goes by each edition's map to the next. So a question that's rerouted and then routed back
  has three series, although the map between the two ends calls it comparable.
- As for a map, a negative edition is unknown (404), and one that doesn't fit in 64 bits gets 400.
- An export has typed answers exactly as given, and no second form that's safe for spreadsheets.
- An export's `from` is malformed unless it names a finished response in those editions, as each
  `Next` does. An empty one asks for the first page.
- In an edition's list of responses, `from` is malformed unless it names a finished response of that
  edition. In the list of questionnaires, another member's `next` is malformed.
- A response that finishes between an export's pages is in it only if its place is after the rows that
  were already sent.

# Notes

## Open questions
None.

## What must always hold
1. Whatever I answer, I reach an ending.
2. No question quotes an answer that I haven't given, whether I skipped its question or declined it.
3. I finish the edition that I began, and it never changes under me.
4. I can decline a question exactly when it's optional in that edition, and a decline is never
   counted as an answer, or as any of its choices.
5. An answer or a decline that was accepted is never lost, changed or counted twice.
6. Once I've given another answer, or five minutes have passed, no guess at an answer tells anyone
   what I said. Five minutes after I finish, my link tells nobody anything that I answered.
7. Nobody begins a response past the limit, and whoever has begun can finish.
8. Only a lead publishes, and what goes out is the draft that they looked at.
9. If a question's text changes, or it's made optional or required, or it quotes a question that's
   redefined, or respondents may read another label in it, its author has to say whether it's still
   comparable.
10. An answer to a choice that was later split is never counted with just one of the halves, in a
    map, a trend or an export.
11. Each response that finished before my first page is in my export exactly once, whoever answers
    or publishes meanwhile. While nobody else finishes, counting a column's codes gives the trend's
    counts.
12. Nobody outside my team sees our drafts or results, and our authors don't see the answers. A lead
    can remove any other member, who is then outside it.
13. No account's drafts and editions can grow past its quota, nor one questionnaire's past 256 MiB.
    Editions that someone else publishes never use up my quota, unless they were saved without a
    publisher.

## Other rules
README.md gives the rest.

Forms:
- A new questionnaire's draft is revision 0, with no questions, and one ending that says "Thank
  you."
- A choice's label can't quote an answer, and no text can have a plain `{{`.
- For loops and quotes, a route is any chain of jumps, even one that no answers lead along. So a
  quote that's safe only because two jumps test the same answer is refused. The author can move the
  quoting question into the branch that it quotes.
- A `next` that nobody takes isn't a problem, since every question has to have one. Nor is a step or
  a jump that only those who decline can reach.
- Dead jumps are only looked for once there are no loops or unknown names.
- Publishing an unchanged draft makes a new edition.

Answers:
- Every question needs exactly one answer, or a decline if it's optional. A respondent can't go
  back.
- An answer's five minutes also count as over while the server's clock is five minutes or more
  before the answer was accepted.
- An answer's `Idempotency-Key` is ignored, so reusing one for another answer isn't refused.

Results:
- A question that's left out of an edition and later comes back counts as a new one.
- Making a question optional or required reroutes no question, if its author says that it's
  comparable.
- Jumps that were rearranged may have a question called rerouted although the same people get it.
- A question that's rerouted and then routed back has three series, although the map between the two
  ends calls it comparable.
- A negative edition is unknown (404), and one that doesn't fit in 64 bits gets 400.
- In an export or a list of responses, `from` is malformed unless it names a finished response of
  the editions that were asked for. In the list of questionnaires, another member's `next` is
  malformed.
- A response that finishes between an export's pages is in it only if its place is after the rows
  that were already sent.

Members and quotas:
- A `Join-Code` that's sent twice is a wrong one. All of an IPv6 /48 shares one address's guesses.
- A lead who repeats a publication with its `Idempotency-Key` gets the same edition, until they stop
  being a lead.
- A change that passes both a questionnaire's limit and a quota is told of the questionnaire's.
- A draft is shorter if it takes no more memory. A quote takes more than the same bytes of plain
  text.

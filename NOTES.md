# Notes

## Open questions
- **Is a route any chain of jumps, or only one that some answers lead along?** For loops and quotes,
  it's any chain. That can refuse a questionnaire that's safe only because two jumps test the same
  answer, but it never publishes an unsafe one. The author can move the quoting question into the
  branch that it quotes.
- **Can a question stay comparable if it gains or loses a choice?** Only if the author says where
  those people's answers went before, or go now. Otherwise every other choice's count may have
  shifted, so none is safe.
- **Can it stay comparable if the jumps now send other people to it?** No. The map still pairs its
  choices, but gives no totals.
- **Who may answer?** Anyone who has the questionnaire's id, with no account, and more than once.
- **Who may sign up, and may anything be deleted?** Anyone may, and nothing is. Each account has a
  quota, but someone with many accounts, or who sends long answers for days, can still fill the
  server, and then nobody's answers are saved. Invitations and a cap on each questionnaire's responses
  would stop that.
- **Must every question that nobody can reach be found?** One that's ruled out only by how two
  questions' answers combine may be published, and is then never asked. Finding them all can take
  exponential time, so it would need a search that sometimes gives up.

## What must always hold
1. Whatever I answer, I reach an ending.
2. No question quotes an answer that I haven't given.
3. I finish the edition that I began, and it never changes under me.
4. An answer to a choice that was later split is never counted with just one of the halves.
5. Only a lead publishes, and what goes out is the draft that they looked at.
6. An answer that was accepted is never lost, changed or counted twice.
7. Nobody outside my team sees our drafts or results, and our authors don't see the answers.
8. If a question's text changes, or it quotes a question that's redefined, or respondents may read
   another label in it, its author has to say whether it's still comparable.
9. No one account's drafts and editions can grow past its quota.
10. Five minutes after I finish, my link tells nobody what I answered.
11. Nobody begins a response past the limit, and whoever has begun can finish.

## Other rules
- Whoever creates a questionnaire is its first lead. A team may have several, and always has one.
- A lead can add any account to the team, without its owner's consent.
- Accounts and questionnaires can't be deleted.
- A questionnaire counts toward its creator's quota, whoever edits it, and even if they've left its
  team. At the quota, drafts can still be shortened, and respondents aren't affected.
- Questions and endings can quote answers. A choice's label can't, and no text can have a plain `{{`.
- Every problem blocks publication, including an ending that nobody reaches and a jump that nobody
  can take. A `next` that nobody takes isn't one, since every question has to have a `next`.
- Dead jumps are only looked for once there are no loops or unknown names.
- Every question needs exactly one answer. A respondent can't go back.
- A jump that tests a question which the respondent skipped doesn't apply.
- A question that's left out of an edition and later comes back counts as a new one.
- Publishing an unchanged draft makes a new edition.
- Only finished responses are counted.
- Jumps that were rearranged may have a question called rerouted although the same people get it.

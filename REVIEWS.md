# Reviews

## 2027-01-07, of efc6bae: no bug found

### What was tried, on the built server
- 2,700 generated studies of up to 11 editions, against a separate model. Their revisions split and
  merged choices, changed jumps, redefined questions and made them optional or required, but added
  and removed no questions. Each reported dead jump and unconnected step was really so, no unsafe quote
  got through, and each `comparable` question went to the same people. Endings, trends and paged
  exports agreed with the model, and replies were the same after `kill -9`.
- Malformed declines and `optional` marks, repeated JSON keys, odd typed text (quotes, line breaks,
  NUL, `{{id}}`, 2,000 bytes and just over), and spans and cursors that are out of range.
- A stranger, an author, the join code, two respondents with one idempotency key, and a token after
  its five minutes.
- Declines racing with answers, 16 publications at once, and 60 newcomers for 10 places.
- Four kills while eight callers answered: none of 3,329 accepted responses was lost or doubled. The
  server refuses to start on a log that's cut short, or on a folder that's in use.
- Data from before declines gives the same map, trend and export.
- Forms of up to 1 MiB, filled with choices, jumps, quotes or `was`; a whole quota of choices; and
  200 editions of 500 questions. None got a 500 or a timeout. The slowest was a trend of 6.6 s.

### Known gaps that could hurt a user, for the owner to decide
README.md or NOTES.md names each of these, so none counts as a bug. Each was tried.

1. **An abandoned link gives its answers away for ever.** A respondent answers `income` with `high`,
   and stops. Whoever has the link later sends a decline, `low` and `high`, and gets 409, 409 and 200.
   So they learn the income, or that it was declined. Should an idle response's link expire?
2. **A stranger can close a questionnaire to everyone else.** Responses that are begun and left empty
   count toward the limit, and are never removed. One address began 2,000 at once, which is its hour's
   allowance. So 50 addresses can fill the default limit in an hour, and 500 the highest that a lead
   can set. Should abandoned responses stop counting?
3. **Another lead can use up a creator's quota for good.** Ann makes Bob a lead. He removes her, and
   publishes large editions until he gets 409. Soon her other questionnaire gets 409 for publishing,
   or for a longer draft. She can't see why or free the room. Should the quota go with the team?
4. **A question that nobody can reach may be published with no warning.** `a` (`x` or `y`) jumps to `c`
   on `x`, and otherwise goes to the required `b` and then `c`. At `c`, any answer to `b` jumps to the
   ending, and then `a` = `y` jumps to `d`. Nobody is ever asked `d`, but it's published, so the study
   would collect nothing for it. Of about 29,000 small generated drafts, 5 passed with such a step.
5. **An optional typed question can never be quoted,** since no jump can test it. An ending that says
   "You said {{a}}" gets `skippable_quote`. This belongs with the open question in NOTES.md.

Not tried: filling the server's memory, and setting its clock back.

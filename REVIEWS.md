# Reviews

The bug with email names, and gaps 1, 3 and 9, have since been mended. The owner chose to keep gap 5
and the rest as they are.

## 2027-01-07, of efc6bae: no bug found

### What was tried, on the built server
- 2,700 generated studies of up to 11 editions, against a separate model. Their revisions split and
  merged choices, changed jumps, redefined questions and made them optional or required, but added
  and removed no questions. Each reported dead jump and unconnected step was really so, no unsafe quote
  got through, and each `comparable` question went to the same people. Endings, trends and paged
  exports agreed with the model, and replies were the same after `kill -9`.
- Malformed declines and `optional` marks, repeated JSON keys, odd typed text (quotes, line breaks,
  NUL, `{{id}}`, 2,000 bytes and just over), and spans and cursors that are out of range.
- A stranger, an author, the join code, two respondents with one idempotency key, and a token after
  its five minutes.
- Declines racing with answers, 16 publications at once, and 60 newcomers for 10 places.
- Four kills while eight callers answered: none of 3,329 accepted responses was lost or doubled. The
  server refuses to start on a log that's cut short, or on a folder that's in use.
- Data from before declines gives the same map, trend and export.
- Forms of up to 1 MiB, filled with choices, jumps, quotes or `was`; a whole quota of choices; and
  200 editions of 500 questions. None got a 500 or a timeout. The slowest was a trend of 6.6 s.

### Known gaps that could hurt a user, for the owner to decide
README.md or NOTES.md names each of these, so none counts as a bug. Each was tried.

1. **An abandoned link gives its answers away for ever.** A respondent answers `income` with `high`,
   and stops. Whoever has the link later sends a decline, `low` and `high`, and gets 409, 409 and 200.
   So they learn the income, or that it was declined. Should an idle response's link expire?
2. **A stranger can close a questionnaire to everyone else.** Responses that are begun and left empty
   count toward the limit, and are never removed. One address began 2,000 at once, which is its hour's
   allowance. So 50 addresses can fill the default limit in an hour, and 500 the highest that a lead
   can set. Should abandoned responses stop counting?
3. **Another lead can use up a creator's quota for good.** Ann makes Bob a lead. He removes her, and
   publishes large editions until he gets 409. Soon her other questionnaire gets 409 for publishing,
   or for a longer draft. She can't see why or free the room. Should the quota go with the team?
4. **A question that nobody can reach may be published with no warning.** `a` (`x` or `y`) jumps to `c`
   on `x`, and otherwise goes to the required `b` and then `c`. At `c`, any answer to `b` jumps to the
   ending, and then `a` = `y` jumps to `d`. Nobody is ever asked `d`, but it's published, so the study
   would collect nothing for it. Of about 29,000 small generated drafts, 5 passed with such a step.
5. **An optional typed question can never be quoted,** since no jump can test it. An ending that says
   "You said {{a}}" gets `skippable_quote`. This belongs with the open question in NOTES.md.

Not tried: filling the server's memory, and setting its clock back.

## 2027-01-07, of 9a1cd71: one bug

### Bug: a member whose name is an email address can't be removed from a team, or added to one
`POST /join` takes `{"name": "bob@example.org", "password": "a long password"}` with 200. Bob can then
log in, and create a questionnaire. Ann has joined as `ann`.

| Input | The right answer | What it did |
|-|-|-|
| Bob creates Q, and makes `ann` a lead. She sends `DELETE Q/team/bob@example.org` | 204, and Bob loses access | 404 `not_found`. `GET Q/team` still lists that name, and Bob exports answers that are given later |
| She sends `PUT Q/team/bob@example.org` with `{"role": "author"}`, or Bob sends that DELETE himself | 200, or 204 | 404, and he stays a lead |
| On a questionnaire of her own, Ann sends that PUT with `{"role": "analyst"}` | 200, and Bob is on the team | 404, as if he had no account |

README.md says that a lead gives someone a role or removes them, and NOTES.md that "a lead can add any
account to the team". Neither rules out such a name, and many people would choose one. So these members
can't join a colleague's study, and a creator who leaves can read its answers for good. They can also
remove the other leads. `%40` for the `@`, or a restart, makes no difference. `eve@` and `f@g` fail
too, while `@dan` works, as did every other name that was tried and that `/join` took.

### What else was tried, with nothing wrong
- 10,000 generated studies of up to 6 editions, against a separate model. These added, removed, moved
  and brought back questions, and changed them between typed and choices. The map of every pair of
  editions agreed with it, as did a trend and a paged export of each study.
- Names with spaces, `%`, `?` or other scripts; broken UTF-8; odd paths and spans; paging through 1,000
  questionnaires; logging out, across a kill; and reading back drafts of almost 1 MiB.
- Listing and exporting responses of up to 400 KB each. Six trends at once, of 200 editions of 500
  questions, while 64 callers answered: nothing was refused, and the slowest took 5 s.
- Shortening a draft at the quota, before and after a restart.
- A full memory (`STET_MEMORY=256M`), and disk writes that fail. Answers got 507, and the export had as
  many rows as there were finished responses, before and after `kill -9`.
- Data saved by the first finished build (dbd1e22). It gives the same maps, and a respondent can finish.

### More known gaps that could hurt a user, for the owner to decide
README.md or NOTES.md names each of these, so none counts as a bug. Each was tried.

6. **One person can swamp the results.** One address finished 2,000 responses in under 3 s, and all
   were counted. Nothing marks them or takes them out. Should a lead be able to set responses aside?
7. **A full memory stops every study.** Once one questionnaire's answers had filled it, another's
   respondent got 507 partway through, and its lead got 507 for setting the limit to 0. Export pages of
   4 MiB got 503, though small ones worked. Should responses count toward a quota?
8. **Old editions can pool different questions.** On the first build, `b` asks "Is {{a}} on time?", and
   `a` is redefined from transit to the post. Today's trend and export give `b` one series across that,
   with no warning. If any such data exists, should those editions be checked again?
9. **A short join code keeps nobody out.** Wrong codes aren't slowed, and `4821` was found in 0.7 s.
   Should guesses be limited, or a short code refused at startup?
10. **Nobody can leave a team that they didn't ask to join.** A stranger adds Ann as an analyst, and she
    gets 403 for removing herself. Its title stays in her list. Should a member be able to leave?
11. **Setting the clock back reopens a finished link.** On a simulated server, a link that had got 410
    showed "Thank you, Sam." again once the clock was put back 58 minutes. Should expiry be final?

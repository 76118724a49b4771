# Branching Questionnaire Editions

An HTTP service that checks a questionnaire's skip logic before publication, and keeps track of which
questions remain comparable between editions. Authors draft, a lead publishes, respondents finish
the edition that they began, and analysts get a map of the choices that can be counted together.
They can also pool many editions, as a trend or as one table.

## Running it

    stet build
    tmp/main

It listens on `HOST` and `PORT` (127.0.0.1:8080), and saves its data in the folder `DATA` (data/).
All of the data is also kept in memory. Behind a proxy, set `STET_BEHIND_PROXY` to `https` or `http`,
or everyone will share one address's limits.

Anyone may sign up, unless `JOIN_CODE` is set and isn't empty. `POST /join` then needs the header
`Join-Code` with that value, or gets 403 `not_invited`. The code is never logged, and logging in
doesn't need it. An address may send 20 wrong or missing codes at once, and regains one every three
minutes. While it has none left, its joins get 429 with `Retry-After`, even with the right code. A
right code uses none, and a restart resets the count. Still choose a long, random code, since one
address gets 480 guesses a day.

A name is only a name, even if it looks like an email address. Nobody confirms an address, so anyone
may have joined under your colleague's. Ask them which account is theirs before you add it to a team.

This publishes a question, takes an answer, splits a choice, and compares the two editions:

```sh
api=http://127.0.0.1:8080
field() { sed -E "s/.*\"$1\":\"([^\"]*)\".*/\1/"; }
key=$(curl -s $api/join --json '{"name": "ann", "password": "a long password"}' | field token)
as_ann() { curl -s -w '\n' -H "Authorization: Bearer $key" "$@"; }
study=$api/questionnaires/$(as_ann $api/questionnaires --json '{"title": "Travel"}' | field id)

as_ann -X PUT $study/draft --json '{"revision": 0, "form": {
  "start": "mode",
  "questions": {"mode": {
    "text": "How do you get to work?",
    "choices": [{"id": "car", "label": "Car"}, {"id": "transit", "label": "Bus or train"}],
    "jumps": [{"question": "mode", "choices": ["car"], "to": "driver"}],
    "next": "end"}},
  "endings": {"driver": "Drive safely.", "end": "You said: {{mode}}. Thank you."}}}'
as_ann $study/editions --json '{"revision": 1}'

token=$(curl -s -X POST $study/responses | field token)
curl -s -w '\n' -X PUT $api/responses/$token/answers/mode --json '{"choice": "transit"}'

as_ann -X PUT $study/draft --json '{"revision": 2, "form": {
  "start": "mode",
  "questions": {"mode": {
    "text": "How do you get to work?",
    "choices": [
      {"id": "car", "label": "Car"},
      {"id": "bus", "label": "Bus", "was": ["transit"]},
      {"id": "train", "label": "Train", "was": ["transit"]}],
    "next": "end"}},
  "endings": {"end": "Thank you."}}}'
as_ann $study/editions --json '{"revision": 3}'
as_ann "$study/comparison?from=1&to=2"
```

In the map, the old answer is counted with bus and train together, and with neither alone:

```json
{"from": [{"id": "transit", "label": "Bus or train", "count": 1}],
 "to": [{"id": "bus", "label": "Bus", "count": 0}, {"id": "train", "label": "Train", "count": 0}],
 "total": 1}
```

## Routes

`Q` stands for `/questionnaires/:id`. A lead may do all that an author or an analyst may.

| Route | Who | What it does |
|-|-|-|
| `POST /join`, `POST /login` | anyone | Takes `name` and `password`, and returns a bearer `token` |
| `POST /logout` | a member | Ends the session |
| `POST /questionnaires` | a member | Creates one, with a `title` |
| `GET /questionnaires` | a member | Lists theirs, in pages |
| `GET Q/team` | the team | Lists the team |
| `PUT`, `DELETE Q/team/:name` | a lead | Gives someone a `role` (`lead`, `author` or `analyst`), or removes them |
| `GET Q/draft` | the team | Returns the draft's `revision`, `form` and `problems` |
| `PUT Q/draft` | an author | Saves a `form` over that `revision`, or gets 409 if the draft has moved on |
| `POST Q/editions` | a lead | Publishes that `revision`, or gets 422 with its `problems`. The draft's revision goes up by one |
| `GET Q/editions`, `GET Q/editions/:number` | the team | Shows what was published |
| `GET Q/limit` | the team | Returns the limit on responses, as `{"responses": 100000}` |
| `PUT Q/limit` | a lead | Sets `responses` to a whole number from 0 to 1,000,000, and returns it |
| `POST Q/responses` | anyone | Begins the latest edition, and returns the first question and a secret `token`. At the limit, it gets 409 `full` |
| `GET /responses/:token` | the respondent | Shows their current question and whether it's `optional`, or their ending |
| `PUT /responses/:token/answers/:question` | the respondent | Takes a `choice`, a `text` or `{"decline": true}`, and shows what comes next |
| `GET Q/comparison?from=1&to=2` | an analyst | Returns the map between any two editions |
| `GET Q/trend?first=1&last=3` | an analyst | Returns each question's counts across those editions |
| `GET Q/export?first=1&last=3` | an analyst | Returns their finished responses as CSV, in pages |
| `GET Q/editions/:number/responses` | an analyst | Lists finished responses, in pages |
| `GET /healthz` | anyone | Says that the server is up |

For the following page, pass a reply's `next` as `?from=`. It still works after a restart, or after
you leave the questionnaire that it stops at. An empty `from` asks for the first page, and a malformed
one gets 400. Errors have an `error` code and a `message`.

A response's latest answer or decline can be repeated for five minutes after it was accepted, and
meanwhile a different one gets 409 `already_answered`. A retry or a restart doesn't lengthen that. Any
other well-formed PUT to a question that isn't being asked gets the same 409 `wrong_question`.
Unfinished responses that were saved before this rule are past their five minutes.

A token works until five minutes after its response finishes, so that the last answer can be retried.
From then on, each GET and each well-formed PUT with it gets the same 410 `expired`. So do the tokens
of responses that finished before tokens could expire. Analysts still get every finished response.
An unfinished response never expires.

## Writing a form

After each answer, the question's first jump that applies is taken, or else its `next`. A jump may
test that answer or an earlier one. A question with no `choices` is answered in the respondent's own
words. `{{id}}` in a question or an ending quotes an earlier answer.

Mark a question `"optional": true` to let respondents decline it. Any other question refuses a decline
with 400 `not_offered`. A jump that tests a declined question doesn't apply, there or later. So an
optional question can only be quoted behind such a jump, where everyone has answered it. A decline is
listed as `{"decline": true}`, and adds nothing to a map's or a trend's counts, or to `answered`.

A question is the same one across editions if it has the same id. If you change its text, make it
optional or required, or redefine a question that it quotes, say `"comparable": true` or `false`. Give
a new or relabeled choice a `was`, which lists the previous edition's choices that its people would
have picked. A question with `"comparable": false` needs none. Both are cleared from the draft when
it's published.

A question also needs `comparable` if it quotes one in which any choice comes from an old choice with
a different label, as after a split, a merge or a relabeling. A new id with the same label, or a new
order, needs nothing. Nor does an ending.

| Problem | Meaning |
|-|-|
| `no_questions` | There's nothing to ask |
| `unknown_start`, `unknown_target`, `unknown_test`, `unknown_quote` | It names a step or a choice that doesn't exist |
| `loop` | These questions lead back to one another |
| `unconnected` | Nobody can reach this question or ending |
| `dead_jump` | Nobody can take this jump. They're numbered from 0 |
| `skippable_quote` | These steps quote a question that can be skipped or declined, as `route` shows |
| `reworded` | The text or `optional` changed, and `comparable` is missing |
| `redefined_quote` | It quotes a question that's marked as not comparable, or whose choices come from ones with other labels, and its own `comparable` is missing |
| `unexplained_choice`, `dropped_choice` | A new choice has no `was`, or no choice comes from an old one |
| `unknown_origin`, `nothing_to_compare` | The previous edition didn't have that choice, or that question |

## Reading the map

| A question's status | Meaning |
|-|-|
| `comparable` | Each group's old and new choices can be counted together, and it has a `total` |
| `rerouted` | The choices still match, but the jumps may send other people to it. Its groups have no `total` |
| `redefined` | An author marked it as not comparable, or an edition in between left it out |
| `added`, `removed` | Only one of the two editions has it |

## Pooling editions

A trend and an export cover the editions from `first` to `last`, which may be equal. They count each
finished response in the edition that it began.

Both cut a question's history into *series*: the longest runs of editions in which each map to the
next calls it `comparable`. A series `begins` with `first`, or else because its question was `added`,
`redefined` or `rerouted`. Nothing is added up across series. Its choices fall into the smallest
*groups* that keep each with those that it comes from, and a group is named after its choices in the
series' last edition. So a span that leaves out a split keeps the halves apart.

To go on with the example above:

```sh
as_ann "$study/trend?first=1&last=2"
as_ann "$study/export?first=1&last=2"
```

`answered` and `counts` have a number for each edition of the series. A typed question has no groups.

```json
{"questions": [{"question": "mode", "series": [
  {"from": 1, "to": 2, "begins": "first", "answered": [1, 0], "groups": [
    {"code": "car", "label": "Car", "counts": [0, 0], "total": 0},
    {"code": "bus+train", "label": "Bus / Train", "counts": [1, 0], "total": 1}]}]}]}
```

The export has a column for each series, in the trend's order: the last edition's questions, and then
those that each earlier one adds. A cell has a group's code or a typed answer. It's empty if the
question was skipped or declined, or the response's edition is outside the series.

```csv
response,edition,ending,mode.1-2
066468b1872f380f91068dd960504e7a,1,end,bus+train
```

A page has up to `limit` rows, which is 1 to 5,000, and 1,000 if it isn't given. It stops early once
it has over 4 MiB. If rows remain, pass its header `Next` as `from`. Only the first page has the column
names, so the pages join into one file. Typed answers are exactly as given, and a spreadsheet may run
one that starts with `=`, so import those columns as text.

These times are for all 200 editions of a study, on four cores. Each edition relabels a choice and
changes a jump, and one question in ten is typed.

| Questions | Responses | Trend | A page of 1,000 rows | The whole export, with `limit=5000` |
|-|-|-|-|-|
| 20 | 100,000 | 0.13 s | 0.03 s | 1.0 s, for 33 MB in 20 pages |
| 500 | 1,600 | 1.1 s | 1.0 s | 1.2 s, for 4 MB in one page |

Each page works out the series again, so with a large form, ask for large pages.

## Limits

A form has up to 1 MiB, 500 questions, 100 endings and 300 choices for each question. A text has up
to 4,000 bytes, a label 500 and a typed answer 2,000. A member can create 1,000 questionnaires, each
with 200 editions. One address can begin 2,000 responses an hour, and send 100,000 answers.

Each member has a quota of 256 MiB of memory. An edition counts toward the quota of the lead who
publishes it, wherever they publish, and even after they leave. A draft counts toward that of its
questionnaire's creator, and so does an edition that was saved before this rule. One questionnaire's
draft and editions together may also take 256 MiB. That's room for 200 editions of 500 ordinary
questions, but for as few as 14 of a 1 MiB form. A change that would pass either limit gets 409, with
a message that says which. Shortening a draft works at either.

A questionnaire takes 100,000 responses, until a lead sets another limit. Every response that was
ever begun counts, in any edition, finished or not. So 0 closes it to newcomers, and whoever has begun
can still finish. Anyone with its id can learn that the limit is reached.

Nothing is deleted, and nothing limits the number of accounts or the size of all responses together.
Once the server's memory is full, nobody's answers are saved. So set `JOIN_CODE`, and choose limits
that fit: one response to 500 typed questions can hold 1 MB.

Whoever holds an unfinished response's link can go on answering, and sees each step with the answers
that it quotes. The step itself may show which way an earlier answer went. For five minutes after an
answer, they can also guess that one, since the right guess gets 200 and a wrong one 409. The holder
of a finished response's link sees its ending for those five minutes.

Extreme forms are costly:
- A map usually takes well under a second. It can take 2 s if hundreds of jumps each list hundreds of
  choices, and the two editions' jumps differ.
- A trend or a page of an export makes a map for each edition, and gets 504 after 30 s. That happened
  for 39 such editions in a row, so ask for a shorter span of those.
- A trend of a whole quota of choices took up to 6 s, and made a reply of up to 200 MB. A trend or a
  page may use 1 GiB of memory.
- A text that quotes one long answer 800 times makes a reply of 9.6 MB, and a refused publication's
  can be 16 MB. With 20 to 40 such clients, other writers waited 0.6 s.
- Each answer writes its whole response to disk again. Six of the largest responses wrote 2.7 GB.

## What's proved, and what's tested

The proofs take the store and the HTTP and JSON libraries on trust. They're about requests that get
an answer, and don't rule out a 500 or a timeout.

**Routes and quotes.** Proved, for every form and every set of answers:
- No route through an edition repeats a step or leads to a missing one, so each reaches an ending.
- Every route to a quote passes the question that it quotes. If that question is optional, the route
  also takes a jump that tests it.
- A respondent takes the first jump that applies, or else `next`. They're never asked a question
  twice, have given every answer that's quoted to them, and resume at the step where they left off.
  They take no jump that tests a question which they declined.
- The question being asked takes each answer that it offers, and no other. An accepted answer is put
  in the response that has its token.
- The question being asked can be declined, and is shown as `optional`, exactly when it's optional in
  the edition that the respondent began.

The first two are checked whenever an edition is published or loaded, and the proof is that the check
lets no other form through. That it accepts the safe ones is only tested. So is the rest of what a
respondent is shown: the step, its text with the quotes filled in, and its choices.

**The map.** Proved, from the stored editions to the reply, for any two editions and all in between:
- An old choice is in a group exactly when each new choice that came from it is. So a split choice
  is never grouped with one half alone. "Came from" means that `was` lists it, or that the id and the
  label are the same.
- Every question of either edition is listed. It has groups only if every edition asks it and no
  later one marks it as not comparable. Otherwise it's `added`, `removed` or `redefined`.
- In a question's groups, every old choice is listed once. So is every new one, given that each
  edition accounts for its changes, which is checked when it's published.
- A count is the number of that edition's finished responses with that choice. A group has a total
  only if its question is `comparable`, and it's the sum of the group's counts.

The proof doesn't say whether a question is `comparable` or `rerouted`, or that groups are as small as
they can be, or that labels are right. Those are only tested.

**Revising a draft.** Proved of a draft with no problems, for each question that the last edition had:
- It accounts for each new, relabeled and dropped choice, unless it's marked as not comparable.
- Its author has said whether it's comparable, if its text or `optional` has changed.
- They've also said so if a question that it quotes is redefined, or has a choice that comes from one
  with another label. Editions that are older than this rule aren't checked again.

**Trends and exports.** Proved: a choice's group has every choice that came from it in the series'
last edition. So a split choice is never grouped with one half alone. This too relies on each edition
accounting for its changes. The rest is only tested: finding the series, writing each group's code and
label, and putting each answer in the right count or cell.

**Stored data.** Proved for every route, and checked again on every change:
- Only a lead publishes, sets the limit on responses or changes an existing team, and only a lead or
  an author changes the draft.
- No response is added that takes a questionnaire past its limit. That the limit is 100,000 or what
  the lead sent, and that it stops nobody else, is only tested.
- An edition records who published it and never changes, and editions are numbered in order. Each
  change to a draft makes a later revision. So does publishing, which also clears `was` and
  `comparable`.
- A response keeps its edition and its answers. It's a route through that edition, and is finished
  exactly when it's at an ending. It only changes by a new answer, records when that was accepted,
  and never changes once it's finished.
- Each choice's stored count is the number of finished responses that picked it. The map's counts
  rely on this. Data that was saved before this rule isn't recounted.
- A declined question adds to no choice's count. That it's left out of `answered` and of an export's
  cells is only tested.

Checked on every change, but not proved: a new edition is the draft that stood before it, and accounts
for each change since the last. A team has a lead, and the limits on questionnaires, editions and
their memory hold.

**Privacy.** Proved:
- The check that opens a questionnaire lets in only its team, and the check that opens its answers
  only a lead or an analyst. That each route keeps teams apart is only tested.
- Unless you're a questionnaire's lead or analyst, its answers make no difference to what you get from
  a GET under `/questionnaires`, or to how you're refused. That covers the routes listed in
  src/privacy.stet, including the trend and the export. It leaves out timing, writes, and the results
  of another questionnaire that you may analyze. The last two are tested.
- A token opens nothing from five minutes after its response finished, or if it finished before tokens
  could expire. It's only tested that a token works until then, and that each later request gets the
  same 410, even one that repeats an idempotency key.
- While a token works, an answer to a question that isn't being asked gets 409 `wrong_question`,
  unless that's the last one answered, and less than five minutes ago. It's only tested that those
  refusals have the same body, that an idempotency key changes nothing, and that the latest answer can
  be repeated in time.

These four trust each handler to pass on the real caller and the real time.

Only tested:
- Against a listing of every route or answer, on generated forms: the loops, unconnected steps, dead
  jumps and skippable quotes that are reported, and that groups are as small as they can be.
- On generated revisions that split, merge, add, remove, redefine, move and reroute: that a
  `comparable` question is put to the same people, and each of its groups counts the same people.
- Against slow models, on generated editions: which questions are rerouted, and that a series' groups
  are as small as they can be, and in order.
- On a simulated server, with generated answers and editions: that every trend and export agrees with
  a plain list of who answered what, that counting an export's codes gives the trend, and that each
  response which finished before the first page is exported once, whatever happens between pages.
- On a simulated server, with generated editions and declines: that the export and the trend have
  just the answers that were given, and that making a question optional or required reroutes nothing.
- Against a plain list of who pays for each form, on generated saves and publications: whose quota
  each one takes, and which limit refuses it.
- On a simulated server, with generated answers, pauses and restarts: what every guess at a link gets.
  With generated joins from two addresses: when a code is judged, and when it gets 429.
- On a simulated server: that each list's pages have every item once, and a damaged `from` gets 400.
- By example: which gap in `was` or `comparable` is reported, finding and filling in quotes, the list
  of finished responses, that what's published is the revision that the lead named, the join code,
  which forms of a decline get 400, and that data from before expiry, limits and declines still loads.
- On a simulated server: every map against a plain list of who answered what, races, crashes, disk
  faults, that each route keeps teams apart, and that two servers with different answers send an
  author or an outsider the same replies.

Nothing can check that an author's `was` or `comparable` is true.

# Branching Questionnaire Editions

This is an HTTP service for researchers who need to revise a questionnaire while people are still
answering it. It checks a questionnaire's skip logic before anyone sees it, and keeps track of which
answers can still be counted together after a revision.

Each questionnaire has a team, whose members have one of three roles:
- An *author* edits the *draft*. It holds a *form*, which has the questions, their choices, the
  endings, and the *jumps* that send people different ways according to their answers.
- A *lead* publishes the draft as a numbered *edition*, which never changes. A lead also manages the
  team, and may do all that the others may. Whoever creates a questionnaire is its first lead, and a
  team always has at least one.
- An *analyst* reads the results. A *map* compares two editions, and shows which old and new choices
  can be counted together. A *trend* gives the counts across many editions, and an *export* gives
  their answers as one table. All three use only finished responses.

A *respondent* needs only the questionnaire's id, and no account. They get a secret link to their
*response*, and finish the edition that they began, whatever is published meanwhile.

## Trying it

Build the server and start it:

    stet build
    tmp/main

Then run these commands in another terminal. They sign up as Ann, publish a question, take an
answer, split a choice in a second edition, and ask for the map. Ann can only sign up once, so start
with no data/ folder.

```sh
api=http://127.0.0.1:8080
field() { sed -E "s/.*\"$1\":\"([^\"]*)\".*/\1/"; }
key=$(curl -s $api/join --json '{"name": "ann", "password": "a long password"}' | field token)
as_ann() { curl -s -w '\n' -H "Authorization: Bearer $key" "$@"; }
study=$api/questionnaires/$(as_ann $api/questionnaires --json '{"title": "Travel"}' | field id)

as_ann -X PUT $study/draft --json '{"revision": 0, "form": {
  "start": "mode",
  "questions": {"mode": {
    "text": "How do you get to work?",
    "choices": [{"id": "car", "label": "Car"}, {"id": "transit", "label": "Bus or train"}],
    "jumps": [{"question": "mode", "choices": ["car"], "to": "driver"}],
    "next": "end"}},
  "endings": {"driver": "Drive safely.", "end": "You said: {{mode}}. Thank you."}}}'
as_ann $study/editions --json '{"revision": 1}'

token=$(curl -s -X POST $study/responses | field token)
curl -s -w '\n' -X PUT $api/responses/$token/answers/mode --json '{"choice": "transit"}'

as_ann -X PUT $study/draft --json '{"revision": 2, "form": {
  "start": "mode",
  "questions": {"mode": {
    "text": "How do you get to work?",
    "choices": [
      {"id": "car", "label": "Car"},
      {"id": "bus", "label": "Bus", "was": ["transit"]},
      {"id": "train", "label": "Train", "was": ["transit"]}],
    "next": "end"}},
  "endings": {"end": "Thank you."}}}'
as_ann $study/editions --json '{"revision": 3}'
as_ann "$study/comparison?from=1&to=2"
```

The last reply is the map. Its second group shows that the old answer is counted with bus and train
together, and with neither alone:

```json
{"from": [{"id": "transit", "label": "Bus or train", "count": 1}],
 "to": [{"id": "bus", "label": "Bus", "count": 0}, {"id": "train", "label": "Train", "count": 0}],
 "total": 1}
```

These two commands get the trend and the export of the same editions, which are shown below them.
Your response will have another id.

```sh
as_ann "$study/trend?first=1&last=2"
as_ann "$study/export?first=1&last=2"
```

```json
{"questions": [{"question": "mode", "series": [
  {"from": 1, "to": 2, "begins": "first", "answered": [1, 0], "groups": [
    {"code": "car", "label": "Car", "counts": [0, 0], "total": 0},
    {"code": "bus+train", "label": "Bus / Train", "counts": [1, 0], "total": 1}]}]}]}
```

```csv
response,edition,ending,mode.1-2
066468b1872f380f91068dd960504e7a,1,end,bus+train
```

## Routes

`Q` stands for `/questionnaires/:id`, and a member is anyone who has an account.

| Route | Who | What it does |
|-|-|-|
| `POST /join`, `POST /login` | anyone | Takes `name` and `password`, and returns a bearer `token` |
| `POST /logout` | a member | Ends the session |
| `POST /questionnaires` | a member | Creates one, with a `title` |
| `GET /questionnaires` | a member | Lists theirs, in pages |
| `GET Q/team` | the team | Lists the team |
| `PUT`, `DELETE Q/team/:name` | a lead | Gives someone a `role` (`lead`, `author` or `analyst`), or removes them |
| `GET Q/draft` | the team | Returns the draft's `revision`, `form` and `problems` |
| `PUT Q/draft` | an author | Saves a `form` over that `revision`, or gets 409 if the draft has moved on |
| `POST Q/editions` | a lead | Publishes that `revision`, or gets 422 with its `problems`. The draft's revision goes up by one |
| `GET Q/editions`, `GET Q/editions/:number` | the team | Shows what was published |
| `GET Q/limit` | the team | Returns the limit on responses, as `{"responses": 100000}` |
| `PUT Q/limit` | a lead | Sets `responses` to a whole number from 0 to 1,000,000, and returns it |
| `POST Q/responses` | anyone | Begins the latest edition, and returns the first question and a secret `token`. At the limit, it gets 409 `full` |
| `GET /responses/:token` | the respondent | Shows their current question and whether it's `optional`, or their ending |
| `PUT /responses/:token/answers/:question` | the respondent | Takes a `choice`, a `text` or `{"decline": true}`, and shows what comes next |
| `GET Q/comparison?from=1&to=2` | an analyst | Returns the map between any two editions |
| `GET Q/trend?first=1&last=3` | an analyst | Returns each question's counts across those editions |
| `GET Q/export?first=1&last=3` | an analyst | Returns their finished responses as CSV, in pages |
| `GET Q/editions/:number/responses` | an analyst | Lists finished responses, in pages |
| `GET /healthz` | anyone | Says that the server is up |

A page of a list has up to `limit` items, which is 1 to 200, and 50 if it isn't given. For the
following page, pass the reply's `next` as `from`. That still works after a restart, or after you
leave the questionnaire that it stops at. An empty `from` asks for the first page, and a malformed
one gets
400. Errors have an `error` code and a `message`.

## Writing a form

After each answer, the question's first jump that applies is taken, or else its `next`. A jump may
test that answer or an earlier one. A question with no `choices` is answered in the respondent's own
words. `{{id}}` in a question or an ending quotes an earlier answer.

Mark a question `"optional": true` to let respondents decline it. Any other question refuses a
decline with 400 `not_offered`. A jump doesn't apply to someone who skipped or declined the question
that it tests. So an optional question can only be quoted behind such a jump, where everyone has
answered it. A decline is listed as `{"decline": true}`, and adds nothing to any count.

A question is the same one across editions if it has the same id. If you change its text, make it
optional or required, or redefine a question that it quotes, say `"comparable": true` or `false`.
Give a new or relabeled choice a `was`, which lists the previous edition's choices that its people
would have picked. A question with `"comparable": false` needs none. Both are cleared from the draft
when it's published.

A question also needs `comparable` if it quotes one in which any choice comes from an old choice
with a different label, as after a split, a merge or a relabeling. A new id with the same label, or
a new order, needs nothing. Nor does an ending.

A draft can be saved with any of these problems, but can't be published until it has none.

| Problem | Meaning |
|-|-|
| `no_questions` | There's nothing to ask |
| `unknown_start`, `unknown_target`, `unknown_test`, `unknown_quote` | It names a step or a choice that doesn't exist |
| `loop` | These questions lead back to one another |
| `unconnected` | Nobody can reach this question or ending |
| `dead_jump` | Nobody can take this jump. They're numbered from 0 |
| `skippable_quote` | These steps quote a question that can be skipped or declined, as `route` shows |
| `reworded` | The text or `optional` changed, and `comparable` is missing |
| `redefined_quote` | It quotes a question that's marked as not comparable, or whose choices come from ones with other labels, and its own `comparable` is missing |
| `unexplained_choice`, `dropped_choice` | A new choice has no `was`, or no choice comes from an old one |
| `unknown_origin`, `nothing_to_compare` | The previous edition didn't have that choice, or that question |

## A respondent's link

A response's link is `/responses/:token`. Until the response is finished, whoever holds the link can
go on answering, however long they take. They see each step with the answers that it quotes, and the
step itself may show which way an earlier answer went.

For five minutes after an answer or a decline is accepted, it can be sent again, as long as it's the
latest. Meanwhile a different one gets 409 `already_answered`, so the link's holder could guess it.
A retry or a restart doesn't lengthen that time. Any other well-formed PUT to a question that isn't
being asked gets the same 409 `wrong_question`.

A finished response's link shows its ending for those five minutes. From then on, each GET and each
well-formed PUT gets the same 410 `expired`. Analysts still get the response.

## Reading the map

| A question's status | Meaning |
|-|-|
| `comparable` | Each group's old and new choices can be counted together, and it has a `total` |
| `rerouted` | The choices still match, but the jumps may send other people to it. Its groups have no `total` |
| `redefined` | An author marked it as not comparable, or an edition in between left it out |
| `added`, `removed` | Only one of the two editions has it |

## Pooling editions

A trend and an export cover the editions from `first` to `last`, which may be equal. They count each
finished response in the edition that it began.

Both cut a question's history into *series*: the longest runs of editions in which each map to the
next calls it `comparable`. A series `begins` with `first`, or else because its question was
`added`, `redefined` or `rerouted`. Nothing is added up across series. Its choices fall into the
smallest *groups* that keep each with those that it comes from, and a group is named after its
choices in the series' last edition. So a span that leaves out a split keeps the halves apart.

In a trend, `answered` and `counts` have a number for each edition of the series. A typed question
has no groups.

The export has a column for each series, in the trend's order: the last edition's questions, and
then those that each earlier one adds. A cell has a group's code or a typed answer. It's empty if
the question was skipped or declined, or the response's edition is outside the series.

A page of an export has up to `limit` rows, which is 1 to 5,000, and 1,000 if it isn't given. It
stops early once it has over 4 MiB. If rows remain, pass its header `Next` as `from`. Only the first
page has the column names, so the pages join into one file. Typed answers are exactly as given, and
a spreadsheet may run one that starts with `=`, so import those columns as text.

## Running it for others

The server listens on `HOST` and `PORT` (127.0.0.1:8080), and saves its data in the folder `DATA`
(data/). All of the data is also kept in memory. Behind a proxy, set `STET_BEHIND_PROXY` to `https`
or `http`, or everyone will share one address's limits.

Anyone may sign up, unless `JOIN_CODE` is set and isn't empty. `POST /join` then needs the header
`Join-Code` with that value, or gets 403 `not_invited`. The code is never logged, and logging in
doesn't need it. An address may send 20 wrong or missing codes at once, and regains one every three
minutes. While it has none left, its joins get 429 with `Retry-After`, even with the right code. A
right code uses none, and a restart resets the count. Still choose a long, random code, since one
address gets 480 guesses a day.

### Limits

A title has up to 200 characters, and an id up to 40. A form has up to 1 MiB, 500 questions, 100
endings and 300 choices for each question. A text has up to 4,000 bytes, a label 500 and a typed
answer 2,000. A member can create 1,000 questionnaires, each with 200 editions. One address can
begin 2,000 responses an hour, and send 100,000 answers.

Each member has a quota of 256 MiB of memory. An edition counts toward the quota of the lead who
publishes it, and a draft toward that of its questionnaire's creator, even after they leave the
team. One questionnaire's draft and editions together may also take 256 MiB. That's room for 200
editions of 500 ordinary questions, but for as few as 14 of a 1 MiB form. A change that would pass
either limit gets 409, with a message that says which. At either, a draft can still be shortened,
and respondents aren't affected.

A questionnaire takes 100,000 responses, until a lead sets another limit. Every response that was
ever begun counts, in any edition, finished or not. So 0 closes it to newcomers, and whoever has
begun can still finish. Anyone with its id can learn that the limit is reached.

### Speed

These times are for all 200 editions of a study, on four cores. Each edition relabels a choice and
changes a jump, and one question in ten is typed.

| Questions | Responses | Trend | A page of 1,000 rows | The whole export, with `limit=5000` |
|-|-|-|-|-|
| 20 | 100,000 | 0.13 s | 0.03 s | 1.0 s, for 33 MB in 20 pages |
| 500 | 1,600 | 1.1 s | 1.0 s | 1.2 s, for 4 MB in one page |

Each page works out the series again, so with a large form, ask for large pages.

Extreme forms are costly:
- A map usually takes well under a second. It can take 2 s if hundreds of jumps each list hundreds
  of choices, and the two editions' jumps differ.
- A trend or a page of an export makes a map for each edition, and gets 504 after 30 s. That
  happened for 39 such editions in a row, so ask for a shorter span of those.
- A trend of a whole quota of choices took up to 6 s, and made a reply of up to 200 MB. A trend or a
  page may use 1 GiB of memory.
- A text that quotes one long answer 800 times makes a reply of 9.6 MB, and a refused publication's
  can be 16 MB. With 20 to 40 such clients, other writers waited 0.6 s.
- Each answer writes its whole response to disk again. Six of the largest responses wrote 2.7 GB.

### Data that earlier builds saved

This build opens all of it, but an earlier build may refuse what this one adds, so back up before an
upgrade. Older data differs in these ways:
- If a response was saved without the time of its latest answer, its five minutes are over. So its
  link has expired if it's finished, and otherwise that answer can't be repeated.
- If an edition was saved without its publisher, it counts toward the quota of the questionnaire's
  creator.
- Editions aren't checked again for `redefined_quote`, which the first builds didn't look for. So a
  map, a trend or an export may pool a question across a change to one that it quotes.
- Each choice's stored count is taken as it is, and isn't recounted.

## Known gaps

- Anyone who has a questionnaire's id may answer it any number of times. Nothing marks such
  responses or takes them out, so one person can swamp the results.
- A stranger can close a questionnaire to newcomers, since abandoned responses count toward its
  limit. Fifty addresses can fill the default limit in an hour.
- Nothing is ever deleted, and nothing limits the number of accounts or the size of all responses
  together. A full memory stops every study: answers get 507, so does a lead's change of the limit,
  and large pages of an export can get 503. So set `JOIN_CODE`, and choose limits that fit. One
  response to 500 typed questions can hold 1 MB.
- A lead can add any account to a team without its owner's consent, and an author or an analyst
  can't leave by themselves.
- Nobody confirms a name that looks like an email address, so anyone may have joined under your
  colleague's. Ask them which account is theirs before you add it to a team.
- A question that's ruled out only by how two questions' answers combine can be published with no
  warning, and is then never asked.
- An optional typed question can never be quoted, since no jump can test it.
- An answer's five minutes go by the server's clock. Setting that back into them opens them again,
  even for a link that had expired.
- Nothing can check that an author's `was` or `comparable` is true.

## What's proved

`stet prove` shows that these hold for every input. The proofs take the store and the HTTP and JSON
libraries on trust, and don't rule out a 500 or a timeout.

- **Editions.** An edition is checked whenever it's published or loaded, and the check only passes a
  form in which every route reaches an ending, and no step quotes an answer that may have been
  skipped or declined.
- **Answering.** A respondent takes the first jump that applies, is never asked a question twice,
  and resumes where they left off. The question being asked takes each answer that it offers and no
  other, and is shown as optional and can be declined exactly when it's optional in their edition.
  An accepted answer goes in the response that has its token.
- **Revising.** A draft with no problems accounts for each new, relabeled or dropped choice of a
  question that the last edition had, unless that's marked as not comparable. Its author has also
  said `comparable` wherever "Writing a form" asks.
- **Split choices.** In a map, an old choice is in a group exactly when each choice that came from
  it is. In a series, a choice's group has every choice that came from it. So neither puts a split
  choice with one half alone.
- **Maps.** A map lists every question of either edition. It has groups just for those that every
  edition asks and none redefines, and they list each choice once. Each count is the number of that
  edition's finished responses with that choice, and only a `comparable` question has totals.
- **Roles.** Whatever the route, only a lead publishes, sets the limit on responses or changes an
  existing team, and only a lead or an author changes the draft.
- **Stored data.** Editions are numbered in order, record their publisher and never change. Each
  change to a draft makes a later revision, and publishing clears `was` and `comparable`. No
  response begins past the limit. A response follows its edition, changes only by a new answer, and
  is counted once, when it reaches an ending. A decline adds to no choice's count.
- **Privacy.** The check that opens a questionnaire lets in only its team, and the one that opens
  its answers only a lead or an analyst. For anyone else, its answers make no difference to the
  reply to a GET about it, for each route that's listed in src/privacy.stet.
- **Links.** A token opens nothing from five minutes after its response finished. Until then, an
  answer to a question that isn't being asked gets 409 `wrong_question`, unless that's the last one
  answered, and less than five minutes ago.

The last two trust each handler to pass on the real caller and the real time. What's proved of a
series' groups, and of a map's listing every new choice, relies on each edition's accounting for its
changes.

## What's checked on every change

These rules aren't proved, but the server refuses to save a change that breaks one:
- A new edition is the draft that stood before it.
- A new edition accounts for each change since the last.
- A team has a lead, and the limits on questionnaires, editions and their memory hold.

## What's only tested

These are left to `stet test --scripts`, which tries examples and generated inputs.

- **Forms.** Against a listing of every route or answer of generated forms, it tests which problems
  are reported, and that a safe form is accepted. Examples test which problem a missing `was` or
  `comparable` gets, and the step, text and choices that a respondent is shown.
- **Maps and series.** Against slow models, on generated revisions, it tests whether a question is
  `comparable` or `rerouted`, that a total counts the same people in both editions, and that groups
  are as small as they can be. Examples test finding the series, and labels.
- **Trends and exports.** On a simulated server, it tests that every count, code and cell agrees
  with a plain list of who answered or declined what. It also tests that a list's pages have each
  item once, whatever happens between the pages of an export, and that a damaged `from` gets 400.
- **Privacy.** Searches test that each route keeps teams apart, and that two servers with different
  answers send an author or an outsider the same replies, to writes as well as reads. Nothing checks
  what the timing of a reply gives away.
- **Links.** With generated answers, pauses and restarts, it tests that a link works and its latest
  answer can be repeated for the whole five minutes. It also tests that every other guess gets the
  same body, with or without an idempotency key.
- **Limits.** It tests the join code, the sizes, whose quota a change takes, and that the limit on
  responses is the one that the lead set and stops only newcomers.
- **Failures.** It tests races, crashes and disk faults, and that a lead publishes just the revision
  that they named. The scripts in test/ run the built server on the largest forms and on older data.

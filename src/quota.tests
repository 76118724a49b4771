// These use the helpers in state.tests, which breaks the other rules.
import ./samples { edition_of, form_of, long_form, travel }

const no_room = "The creator's quota is full, and has no room for this draft."

// Each way to make a form large.
type Bulk = words | quotes | choices | jumps | origins

fn bulky_form(bulk: Bulk) -> Form {
  choices = List.filled_by(80, i => "\{\"id\":\"{i}\",\"label\":\"A\"}").join(",")
  jumps = List.filled(45, `{"question":"0","choices":["a"],"to":"500"}`).join(",")
  origins = List.filled(480, `"a"`).join(",")
  form_of(long_form(match bulk {
    :words => `"text":"` + "word ".repeat(400) + `"`
    :quotes => `"text":"` + `{{0}}`.repeat(400) + `"`
    :choices => `"text":"Which?","choices":[` + choices + "]"
    :jumps => `"text":"Which?","jumps":[` + jumps + "]"
    :origins => `"text":"Which?","comparable":false,"choices":[{"id":"a","label":"A","was":[`
      + origins
      + `]}]`
  }))
}

// Ann's questionnaire "q", whose draft is `form`, and has been published `count` times by a build
// that didn't save publishers.
fn with_editions(form: Form, count: Int) -> State {
  var state = State {}
  add_questionnaire(edit state, "q")
  state.team.insert(("q", "bo"), :lead)
  put_draft(edit state, 0, form)
  edition = edition_of(form)
  for number in 1..=count {
    state.editions.insert(("q", number), Private("q", Published { edition, at: Moment.epoch() }))
  }

  state
}

fn publish_again(edit state: State, form: Form, publisher: Str) {
  published = Published { edition: edition_of(form), at: Moment.epoch(), publisher }
  state.editions.insert(("q", state.edition_count("q") + 1), Private("q", published))
  put_draft(edit state, 1, lineage.next_draft(form))
}

test "whatever makes forms large, a creator's drafts and old editions take at most 256 MiB" {
  set_time_limit(2m)
  form = bulky_form(each(Bulk.all))
  fitting = (256 << 20) / (try bytes.memory_size(form))

  // With the draft, that leaves room for one more form, or for none.
  has_room = each(true, false)
  var before = with_editions(form, if has_room { fitting - 2 } else { fitting - 1 })
  add_questionnaire(edit before, "other")
  before.team.insert(("other", "bo"), :lead)
  expect (if has_room { "" } else { no_room }) == broken_rule(before, "bo", state => {
    state.drafts.put("other", Private("other", Draft { revision: 0, form }))
  })
}

test "a questionnaire that's out of room takes no edition, but its draft can be shortened" {
  set_time_limit(2m)
  form = bulky_form(:quotes)
  before = with_editions(form, 100)
  expect broken_rule(before, "bo", state => publish_again(edit state, form, "bo"))
    == "This questionnaire is full, and has no room for more editions or a longer draft."
  expect broken_rule(before, "bo", state => put_draft(edit state, 1, Form.blank())) == ""
}

test "there's room for 200 editions of 500 ordinary questions" {
  scale = List.filled_by(5, i => "\{\"id\":\"{i}\",\"label\":\"Neither agree nor disagree\"}")
  form = form_of(long_form("\"text\":\"{"word ".repeat(40)}\",\"choices\":[{scale.join(",")}]"))
  expect broken_rule(
    with_editions(form, 199),
    "ann",
    state => publish_again(edit state, form, "ann"),
  ) == ""
}

type Person = ann | bo | cy

table Project | creator: Person {
  q           | :ann
  r           | :ann
  s           | :bo
}

type Length = Int where 0 <= it <= 3
type Errand = save(Project, Length) | publish(Project, by: Person)

// A form that takes memory, and the person whose quota it counts toward.
data Charge { project: Project, payer: Person, size: Int, is_draft: Bool }

// A State, beside a plain list of what it holds.
data Ledger { state: State = State {}, charges: List<Charge> = [] }

fn form_of_length(length: Length) -> Form {
  form_of(travel.replace("Thank you.", "Thank you." + " ".repeat(1_300 * length)))
}

fn Ledger.save(edit self, project: Project, form: Form) {
  @state.drafts.put(project.name, Private(project.name, Draft { revision: 0, form }))
  @charges.retain(it => not (it.is_draft and it.project == project))
  @charges.push(Charge { project, payer: project.creator, size: memory_of(form), is_draft: true })
}

// `by` is none for an edition that an earlier build saved.
fn Ledger.publish(edit self, project: Project, by: Person?) {
  id = project.name
  draft = @state.drafts.get(id)?.read(private_rows.read_as(id)) else panic("it has a draft")
  var published = Published { edition: edition_of(draft.form), at: Moment.epoch() }
  if by is some(person) { published.publisher = person.name }
  @state.editions.insert((id, @state.edition_count(id) + 1), Private(id, published))
  size = memory_of(draft.form)
  @charges.push(Charge { project, payer: by else project.creator, size, is_draft: false })
}

fn Ledger.total(self, counts: fn(Charge) -> Bool) -> Int {
  @charges.filter(it => counts(it)).sum(it => it.size)
}

type Projects = List<Project> where it.size <= 6

test "whoever saves and publishes wherever, a change is refused just when its own room runs out" (
  old_editions: Projects,
  errands: List<Errand>,
) {
  var ledger = Ledger {}
  for project in Project.all {
    questionnaire = Questionnaire { title: "Travel", creator: project.creator.name }
    ledger.state.questionnaires.insert(project.name, Private(project.name, questionnaire))
    ledger.save(project, form_of_length(1))
  }

  for project in old_editions { ledger.publish(project, none) }

  limit = memory_of(form_of_length(1)) * each(3, 5)
  for errand in errands {
    var next = copy ledger
    (project, payer, whose) = match errand {
      :save(project, length) => {
        next.save(project, form_of_length(length))
        (project, project.creator, Overrun.creator)
      }
      :publish(project, by) => {
        next.publish(project, by)
        (project, by, Overrun.publisher)
      }
    }

    expected: Overrun? = if next.total(_ => true) <= ledger.total(_ => true) {
      none
    } else if next.total(it => it.project == project) > limit {
      :questionnaire
    } else if next.total(it => it.payer == payer) > limit {
      whose
    } else {
      none
    }

    // Nobody else pays for it.
    for other in Person.all.filter(person => person != payer) {
      expect next.state.memory_used_by(other.name) == ledger.state.memory_used_by(other.name)
    }

    expect next.state.overrun(ledger.state, limit) == expected
    if expected is none { ledger = next }
  }
}

import ./samples { censuses, commutes, editions_of }

fn outline(forms: [Text]) -> Text {
  all_in(History { span: Span { first: 1, last: forms.size }, editions: editions_of(forms) })
    .map(it => "{it.question} {it.span.first}-{it.span.last} {it.begins.name}")
    .join(", ")
}

test "a split doesn't end a series" {
  expect outline(commutes()[..3]) == "mode 1-3 first, fare 1-3 first, note 1-3 first"
}

test "a question that's rerouted and routed back has three series" {
  expect outline(commutes())
    == "mode 1-5 first, fare 1-3 first, fare 4-4 rerouted, fare 5-5 rerouted, note 1-5 first"
}

test "a question that comes back is added, and one that the last edition lacks is listed last" {
  expect outline(censuses())
    == "age 1-2 first, age 3-3 redefined, job 1-1 first, job 3-3 added, town 2-2 added"
}

test "questions are listed from the last edition back" {
  forms = ["a", "b", "c"].map(id => censuses()[0].replace("job", id))
  expect outline(forms) == "age 1-3 first, c 3-3 added, b 2-2 added, a 1-1 first"
}

test "what the first edition says of the one before it makes no difference" {
  expect outline(censuses()[2..]) == "age 1-1 first, job 1-1 first"
}

import ./people { circles, people, picked, Picks }
import ./samples { id_of }

// Reads "bus<transit walk<walk,run" as links from each new choice to its origins.
fn links_of(text: Str) -> Links {
  var links = Links()
  for word in text.words() {
    (choice, origins) = word.cut('<')
    links[id_of(choice)] =
      (origins else panic("no origins")).split(',').map(origin => id_of(origin))
  }

  links
}

// The groups of the old choices a, b and c, as "old,old=new,new".
fn grouped(history: [Str]) -> List<Text> {
  of_history(["a", "b", "c"], history.map(text => links_of(text)))
    .map(group => group.old_choices.join(",") + "=" + group.new_choices.join(","))
}

expect grouped([]) == ["a=a", "b=b", "c=c"]
expect grouped(["a1<a a2<a b<b c<c"]) == ["a=a1,a2", "b=b", "c=c"]
expect grouped(["ab<a,b c<c"]) == ["a,b=ab", "c=c"]

test "choices that were merged and split again can't be told apart" {
  expect grouped(["ab<a,b c<c", "a<ab b<ab c<c"]) == ["a,b=a,b", "c=c"]
}

test "a half that's merged with another choice brings its whole along" {
  expect grouped(["a1<a a2<a b<b c<c", "a1<a1 x<a2,b c<c"]) == ["a,b=a1,x", "c=c"]
}

test "a split that's undone leaves the choice as it was" {
  expect grouped(["a1<a a2<a b<b c<c", "a<a1,a2 b<b c<c"]) == ["a=a", "b=b", "c=c"]
}

test "a group's old and new choices count the same people, and none could be smaller" (
  first: Picks,
  later: List<Picks>,
) {
  var history = List<Links>(), last = first
  for picks in later {
    var links = Links()
    for person in people {
      links.get_or_insert(picked(picks, person), []).push_unique(picked(last, person))
    }

    history.push(links)
    last = picks
  }

  groups = of_history(Set.of(people.map(person => picked(first, person))).keys(), history)
  expect groups.size == Set.of(circles([first] + later)).size
  for group in groups {
    expect people.filter(person => group.old_choices.has(picked(first, person)))
      == people.filter(person => group.new_choices.has(picked(last, person)))
  }
}

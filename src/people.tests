// Six people, whom each edition sorts into choices. Tests generate who picks what, so choices are
// split, merged and reused in every way, and it's still known who can be told apart.
import ./id { Id }
import ./samples { id_of }

pub const people = [0, 1, 2, 3, 4, 5]

// Which choice each person makes in one edition.
pub type Picks = [Pick; 6]
pub type Pick = Int where 0 <= it <= 5

pub fn picked(picks: Picks, person: Int) -> Id { id_of("c{picks[person]}") }

// A slow model of the groups: a number for each person, which they share with those whom they can't
// be told apart from. Any edition in which two people make the same choice joins their circles.
pub fn circles(history: [Picks]) -> List<Int> {
  var circle = people.map(person => person)
  for picks in history {
    for a in people {
      for b in people.filter(b => picks[a] == picks[b]) {
        circle = circle.map(n => if n == circle[b] { circle[a] } else { n })
      }
    }
  }

  circle
}

// The text of a question or an ending, in which {{id}} quotes the answer to another question.
import ./id { Id }

pub type Piece = words(Text) | quote(Id)

pub type Wording { pub readonly pieces: List<Piece>, pub readonly quoted: Set<Id> }
  claim every piece in @pieces {
    if piece is :quote(id) { @quoted.has(id) }
  }

pub const opening_mark = "\{\{"
const closing_mark = "}}"

// Every opening mark has to begin a quote, so that a typo isn't shown to respondents.
pub fn Wording.parse(text: Str) -> Wording? {
  if not (1 <= text.size <= 4_000) { return none }

  parts = text.split_text(opening_mark)
  var pieces: List<Piece> = [:words(parts[0])], quoted = Set<Id>()
  for part in parts[1..] {
    (name, words) = part.cut_text(closing_mark)
    id = try Id.of(name)
    quoted.add(id)
    pieces.push(:quote(id))
    pieces.push(:words(try words))
  }

  Wording { pieces, quoted }
}

pub Wording is StandIn {
  fn stand_in(self) -> Text {
    texts = @pieces.map(piece => match piece {
      :words(words) => copy words
      :quote(id) => "{opening_mark}{id}{closing_mark}"
    })

    texts.join("")
  }

  rejection = `must have 1 to 4000 bytes, and use {{ only to quote a question, as in {{age}}`

  fn from_stand_in(take text: Text) -> Wording? { Wording.parse(text) }
}

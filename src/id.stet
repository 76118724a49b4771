const id_bytes = ascii_set_where(c => c is 'a'..='z' | 'A'..='Z' | '0'..='9' | '_' | '-')

// Names a question, an ending, or one of a question's choices.
pub type Id = Text
  where 1 <= it.size <= 40 and it.bytes.all(byte => id_bytes.has(byte)),
    "must be 1 to 40 letters, digits, _ or -"

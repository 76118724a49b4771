import csv

test "a cell is in quotes only if it has a comma, a quote, CR or LF" {
  for plain in ["a", " a ", "=1+1", "a;b\tc", "it's", "\\.", "\u{feff}a", "Café"] {
    expect cell_of(plain) == plain
  }

  for mark in [",", "\r", "\n"] { expect cell_of("a{mark}") == "\"a{mark}\"" }
  expect cell_of(`"late"`) == `"""late"""`
}

test "a CSV reader gets back whatever was typed" (words: Text, more: Text) {
  typed = "{words}{each("", ",", "\"", "\r", "\n", "\r\n")}{more}"
  expect csv.rows("a,{cell_of(typed)},b\r\n", ',') == [["a", typed, "b"]]
}

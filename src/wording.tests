expect Wording.parse(`Is {{car}} {red}?`)?.pieces
  == [:words("Is "), :quote("car"), :words(` {red}?`)]

test "a broken quote is refused" {
  expect Wording.parse(each("", `{{car`, `{{car}`, `{{}}`, `{{ car }}`, `{{{car}}}`)) is none
}

type Token = open | close | brace | word | accent

test "wording is written as it was read" (tokens: List<Token>) {
  texts = tokens.map(token => match token {
    :open => `{{a`
    :close => `}}`
    :brace => `{`
    :word => "b"
    :accent => "é"
  })

  if Wording.parse(texts.join("")) is some(wording) { expect wording.stand_in() == texts.join("") }
}

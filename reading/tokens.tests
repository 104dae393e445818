expect Tokens("Q1'27 PEAK,ex\tFeb").texts() == ["q", "1", "'", "27", "peak", ",", "ex", "feb"]
expect Tokens("Jan–Mar\u{a0}’27 ++").texts() == ["jan", "-", "mar", "'", "27", "+", "+"]
expect Tokens("FRÜH").texts() == ["früh"]
expect Tokens("  ").is_done()

test "a message quotes the source as it was written" {
  var tokens = Tokens("Früh Q1 Peek")
  tokens.skip(3)
  expect tokens.text_since(0) == "Früh Q1"
  expect tokens.expected("a period").message == "expected a period, but found 'Peek'"
  tokens.skip()
  expect tokens.expected("a period").message == "expected a period at the end"
}

test "spaces are remembered" {
  expect Tokens("M+1").is_attached(1) and not Tokens("M +1").is_attached(1)
}

test "a number has only digits" {
  expect Tokens("027").number(0, 1, 3) == 27
  expect Tokens("027").number(0, 1, 2) is none and Tokens("-7").number(0, 1, 2) is none
}

test "words, numbers and symbols are told apart, and comments are dropped" {
  tokens = Tokens("rule up_1: x<=-1->x:=0..9 # note\n.")
  expect tokens.list.map(token => token.text).join(" ") == "rule up_1 : x <= - 1 -> x := 0 .. 9 . "
  expect tokens.list[..3].map(token => token.kind) == [:keyword, :name, :symbol]
  expect tokens.list[6].kind == :number(1)
}

test "the end is never used up" {
  var tokens = Tokens("x")
  expect tokens.next().text == "x" and tokens.next().kind is :end and tokens.next().kind is :end
  expect tokens.skip(")") fails Mistake {
    at: 1,
    message: "expected ')', but found the end of the file",
  }
}

test "text that isn't a token is refused" {
  expect Tokens("x ≠ 1") fails Mistake { at: 2, message: "unexpected character '≠'" }
  expect Tokens("2x") fails Mistake { at: 0, message: "'2x' isn't a 64-bit number" }
  expect Tokens("9223372036854775808") fails Mistake { at: 0, .. }
}

test "a mistake is shown in its line" {
  source = "var x: bool\r\n\trule y\r\nhealthy"
  expect Mistake { at: 19, message: "no" }.show("a.rules", source)
    == "a.rules:2:7: no\n   rule y\n        ^"
  expect Mistake { at: 0, message: "no" }.show("a.rules", "") == "a.rules:1:1: no\n  \n  ^"
}

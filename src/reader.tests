fn value(source: Str) -> Int {
  var reader = Reader(source)
  typed = reader.any_formula()
  expect reader.tokens.peek().kind is :end
  Formula { expression: typed.expression, at: typed.at }.value()
}

test "operators bind as in arithmetic and logic" {
  (source, expected) = each(
    ("1 + 2 * 3", 7),
    ("(1 + 2) * 3", 9),
    ("10 - 3 - 2", 5),
    ("-1 % 5", 4),
    ("-7 / 2", -4),
    ("7 / -1", -7),
    ("abs(2 - 5) + min(4, 9) * max(1, 2)", 11),
    ("true or true and false", 1),
    ("not 1 == 2 and false", 0),
    ("(1 < 2) != false", 1),
    ("if 1 > 2 then 3 else if true then 4 else 5 + 1", 4),
  )
  expect value(source) == expected
}

test "comparisons agree with the host's" (a: i8, b: i8) {
  expect ["<", "<=", ">", ">=", "==", "!="].map(symbol => value("{a} {symbol} {b}") == 1)
    == [a < b, a <= b, a > b, a >= b, a == b, a != b]
}

test "only the side that's needed is worked out" {
  expect value("false and 1 / 0 == 0") == 0 and value("true or 1 / 0 == 0") == 1
  expect value("if true then 1 else 1 / 0") == 1
}

test "a mistake is found where it is" {
  (source, at, message) = each(
    ("1 + true", 4, "expected a number, but this is true or false"),
    ("1 < 2 < 3", 0, "expected a number, but this is true or false"),
    ("true == 1", 8, "expected true or false, but this is a number"),
    ("if true then 1 else false", 20, "expected a number, but this is true or false"),
    ("(1 + ", 4, "expected a value, but found the end of the file"),
    ("min(1)", 5, "expected ',', but found ')'"),
    ("1 % 0", 2, "this divides by zero"),
    ("9223372036854775807 + 1", 20, "this doesn't fit in 64 bits"),
    ("(-9223372036854775807 - 1) / -1", 27, "this doesn't fit in 64 bits"),
    ("abs(-9223372036854775807 - 1)", 0, "this doesn't fit in 64 bits"),
  )
  expect value(source) fails Mistake { at, message }
}

test "the least number has a remainder" { expect value("(-9223372036854775807 - 1) % -1") == 0 }

test "deep nesting is refused, and doesn't overflow the stack" {
  source = each("(".repeat(100_000), "not ".repeat(100_000), "1" + "+1".repeat(100_000))
  expect value(source) fails Mistake { at: 0, message: "this is nested too deeply" }
}

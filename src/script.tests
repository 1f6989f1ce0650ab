import ./samples { state_of, token_ring }

test "a script reads back the same, among other lines" {
  rules = token_ring(3, 4)
  script = Script { start: state_of([3, 0, 1]), turns: [:one(2), :everyone, :one(0)] }
  expect script.show(rules) == "state: x=3,0,1\nturns: 2 all 0\n"
  expect parse("Last state: x=0,0,0\n{script.show(rules)}The end", rules) == script
}

test "a script with no turns has a bare line for them" {
  rules = token_ring(3, 4)
  script = Script { start: state_of([3, 0, 1]), turns: [] }
  expect script.show(rules) == "state: x=3,0,1\nturns:\n"
  expect parse(script.show(rules), rules) == script
}

test "a bad script is refused" {
  (text, message) = each(
    ("turns: 0", "expected one line that starts with 'state:', but found 0"),
    (
      "state: x=0,0,0\nturns: 0\nturns: 1",
      "expected one line that starts with 'turns:', but found 2",
    ),
    ("state: x=0\nturns: 0", "x has 1 value, for a ring of 3 nodes"),
    ("state: x=0,0,0\nturns: 3", "a turn is 'all' or one of the network's nodes, not '3'"),
  )
  expect parse(text, token_ring(3, 4)) fails BadScript { message }
}

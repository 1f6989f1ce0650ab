import ./network { ring }
import ./program { parse }
import ./samples { state_of, token_ring }

test "simultaneous moves all read the old state" {
  rules = parse("var x: 0..9  rule shift: true -> x := left.x  healthy: true", ring(4))
  now = Snapshot(rules, state_of([1, 2, 3, 4]))
  expect now.after(rules, :everyone).state == state_of([4, 1, 2, 3])
  expect now.after(rules, :one(2)).state == state_of([1, 2, 2, 4])
}

test "a node fires the first rule whose condition holds, or stays as it is" {
  rules = parse(
    "var x: 0..9  rule high: x > 5 -> x := 5  rule low: x > 0 -> x := 1  healthy: true",
    ring(3),
  )
  now = Snapshot(rules, state_of([9, 0, 3]))
  expect now.moves.map(move => move?.rule) == [0, none, 1]
  expect now.movers(:everyone) == [0, 2]
    and now.movers(:one(1)) == []
    and now.movers(:one(2)) == [2]
  expect now.after(rules, :everyone).state == state_of([5, 0, 1])
    and now.after(rules, :one(1)).state == now.state
}

type Digit = Int where 0 <= it < 4

test "the token ring moves as Dijkstra describes it" (x: [Digit; 5]) {
  has_token = List.filled_by(5, i => if i == 0 { x[0] == x[4] } else { x[i] != x[i - 1] })
  next = List.filled_by(5, i => {
    if not has_token[i] { Int(x[i]) } else if i == 0 { (x[0] + 1) % 4 } else { Int(x[i - 1]) }
  })

  rules = token_ring(5, 4)
  now = Snapshot(rules, state_of(x.map(digit => Int(digit))))
  expect now.moves.map(move => move is not none) == has_token
  expect now.is_healthy == (has_token.count(token => token) == 1)
  expect now.after(rules, :everyone).state == state_of(next)
}

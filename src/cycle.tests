import ./network { ring }
import ./program { parse }
import ./samples { coloring, state_of, token_ring }

test "a cycle is confirmed only if it's legal, unhealthy and closes" {
  rules = coloring(ring(4))
  start = state_of([0, 0, 0, 0])
  expect confirm(rules, start, [:everyone, :everyone])?.lap.health == [false, false, false]
  expect confirm(rules, start, [:everyone]) is none
  expect confirm(rules, start, []) is none
  expect confirm(rules, state_of([0, 0, 1, 2]), [:one(2)]) is none

  // The one token goes round twice, which restores the state.
  lap: List<Turn> = [:one(0), :one(1), :one(0), :one(1)]
  expect replay(token_ring(2, 2), state_of([0, 0]), lap).now.state == state_of([0, 0])
  expect confirm(token_ring(2, 2), state_of([0, 0]), lap) is none
}

test "a cycle is noticed as soon as it closes, without the steps that led into it" {
  rules =
    parse("var x: 0..9  rule r: true -> x := if x == 4 then 2 else x + 1  healthy: false", ring(2))
  var history = History(rules, state_of([0, 0])), lookout = Lookout()
  for _ in 0..5 {
    expect lookout.notice(rules, history) is none
    history.advance(rules, :everyone)
  }

  cycle = lookout.notice(rules, history) else panic("step 5 repeats step 2")
  expect cycle.lap.start == state_of([2, 2]) and cycle.lap.step() == 3
}

test "two states with one fingerprint don't make a cycle" {
  rules = parse("var x: 0..9  rule r: x < 9 -> x := x + 1  healthy: false", ring(2))
  var history = History(rules, state_of([0, 0]))
  history.advance(rules, :one(0))
  var lookout = Lookout { seen: Map.of_pairs([(fingerprint(history.now.state), 0)]) }
  expect lookout.notice(rules, history) is none
}

test "a node is starved if it can always move and never does" {
  // Node 1 can move only some of the time, and node 2 always can.
  rules =
    parse("var x: 0..1  rule r: id != 1 or left.x == 0 -> x := 1 - x  healthy: false", ring(3))
  cycle = confirm(rules, state_of([0, 0, 0]), [:one(0), :one(0)]) else panic("it closes")
  expect cycle.starved(rules) == [2]
}

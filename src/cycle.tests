import splitmix
import ./network { ring }
import ./program { parse }
import ./samples { coloring, state_of, token_ring }

test "a cycle is confirmed only if it's legal, unhealthy and closes" {
  rules = coloring(ring(4))
  start = state_of([0, 0, 0, 0])
  expect confirm(rules, start, [:everyone, :everyone])?.lap.health == [false, false, false]
  expect confirm(rules, start, [:everyone]) is none
  expect confirm(rules, start, []) is none
  expect confirm(rules, state_of([0, 0, 1, 2]), [:one(2)]) is none

  // The one token goes round twice, which restores the state.
  lap: List<Turn> = [:one(0), :one(1), :one(0), :one(1)]
  expect replay(token_ring(2, 2), state_of([0, 0]), lap).now.state == state_of([0, 0])
  expect confirm(token_ring(2, 2), state_of([0, 0]), lap) is none
}

test "a cycle is noticed as soon as it closes, without the steps that led into it" {
  rules =
    parse("var x: 0..9  rule r: true -> x := if x == 4 then 2 else x + 1  healthy: false", ring(2))
  var history = History(rules, state_of([0, 0])), lookout = Lookout()
  for _ in 0..5 {
    expect lookout.notice(rules, history) is none
    history = history.advanced(rules, :everyone)
  }

  Sighting { cycle, step } = lookout.notice(rules, history) else panic("step 5 repeats step 2")
  expect step == 2 and cycle.lap.start == state_of([2, 2]) and cycle.lap.step() == 3
}

test "two states with one fingerprint don't make a cycle" {
  rules = parse("var x: 0..9  rule r: x < 9 -> x := x + 1  healthy: false", ring(2))
  var history = History(rules, state_of([0, 0]))
  history = history.advanced(rules, :one(0))
  var lookout = Lookout { seen: Map.of_pairs([(history.now.fingerprint, List.filled(1, Size(0)))]) }

  expect lookout.notice(rules, history) is none
}

test "a node is starved if it can always move and never does" {
  // Node 1 can move only some of the time, and node 2 always can.
  rules =
    parse("var x: 0..1  rule r: id != 1 or left.x == 0 -> x := 1 - x  healthy: false", ring(3))
  cycle = confirm(rules, state_of([0, 0, 0]), [:one(0), :one(0)]) else panic("it closes")
  expect cycle.starved(rules) == [2]
}

test "a cycle doesn't start at another state that has its fingerprint" {
  // Step 1 has the fingerprint of step 0. From there, the run stays put or goes back.
  (rule, length) = each(("a := a", 1), ("a := 0, b := 0", 2))

  // With these values, each variable adds to the fingerprint what the other did with 0.
  twin = Int.wrap(splitmix.increment <<% 32)
  source = """
    var a: min({twin}, 0)..max({twin}, 0)  var b: min({-twin}, 0)..max({-twin}, 0)
    rule go: a == 0 -> a := {twin}, b := {-twin}
    rule next: true -> {rule}
    healthy: false
    """
  rules = parse(source, network.tree(1, 1))
  var history = History(rules, State { columns: [[0], [0]] }), lookout = Lookout()
  for _ in 0..2 {
    expect history.now.fingerprint == Snapshot(rules, history.start).fingerprint
    expect lookout.notice(rules, history) is none
    history = history.advanced(rules, :one(0))
  }

  expect lookout.notice(rules, history)?.cycle.lap.step() == length
}

import random
import ./network { ring }
import ./program { parse }
import ./samples { state_of, token_ring }
import ./shapes { make_shape }
import ./snapshot { Snapshot }
import ./state { scramble }

fn countdown() -> Program {
  parse("var x: 0..9  rule down: x > 0 -> x := x - 1  healthy: all(n in nodes: n.x < 2)", ring(2))
}

test "a search finds each state once, with every move between them" {
  found = explore(countdown(), state_of([2, 3]), 12, each(Ranking.all))
  expect found.is_complete and found.visits.size == 3 * 4
  expect found.visits.sum(visit => visit.successors.size) == 2 * 4 + 3 * 3
  expect found.visits.count(visit => visit.is_healthy) == 4
  expect found.visits.count(visit => visit.is_at_rest) == 1
}

test "a search that stops at its limit says so, and takes no state for a deadlock" {
  limit = each(1..12)
  found = explore(countdown(), state_of([2, 3]), limit, each(Ranking.all))
  expect not found.is_complete and found.visits.size == limit
  expect found.visits.all(visit => visit.is_healthy or not visit.is_at_rest)
  expect found.visits.all(visit => visit.successors.all(next => next < limit))
}

test "the move that keeps the most tokens is tried first" {
  // Node 1's token would merge with node 2's, while node 2's would move on to node 3.
  rules = token_ring(5, 6)
  expect by_unrest(gains_in(rules, state_of([0, 1, 2, 2, 2]), :exact)) == [1, 2]
  expect by_unrest(gains_in(rules, state_of([0, 1, 1, 2, 3]), :exact)).first() == 3
}

test "gains that are carried from move to move are those of the whole network" (seed: u32) {
  var rng = random.new(seed)
  source = """
    var x: 0..2
    def wanted = (1 + sum(n in neighbors: n.x)) % 3
    rule r: x != wanted -> x := wanted
    healthy: false
    """
  rules = parse(source, make_shape(12, edit rng).network())
  var state = scramble(rules.variables, rules.network, edit rng)
  var gains = gains_in(rules, state, :exact)
  for _ in 0..8 {
    able = Snapshot(rules, state).movers(:everyone)
    expect gains == List.filled_by(rules.network.size(), node => {
      if not able.has(node) { return none }
      Snapshot(rules, moved(rules, state, node)).movers(:everyone).size - able.size
    })

    mover = rng.choice(able) else return
    state = moved(rules, state, mover)
    gains = gains_after(rules, state, gains, mover, :exact)
  }
}

test "a quick search knows which nodes can move, and ranks all but those in a crowd" {
  // Nodes 0 to 99 are a star, whose hub is 0, and 99 to 103 are a line.
  hub = List.filled_by(100, node => "{node}").join(" ")
  shape = network.parse("{hub}\n100 99 101\n102 101 103")
  rules = parse("var x: 0..1  rule r: x == 0 -> x := 1  healthy: false", shape)
  var state = state_of(List.filled(104, 0)), gains = gains_in(rules, state, :quick)
  for mover in [5, 101, 0] {
    state = moved(rules, state, mover)
    gains = gains_after(rules, state, gains, mover, :quick)
    expect gains == List.filled_by(104, node => {
      if state.columns[0][node] == 1 { none } else if node < 100 { some(0) } else { some(-1) }
    })
  }
}

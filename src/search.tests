import ./network { ring, tree }
import ./program { parse }
import ./samples { state_of, token_ring }

fn countdown() -> Program {
  parse("var x: 0..9  rule down: x > 0 -> x := x - 1  healthy: all(n in nodes: n.x < 2)", ring(2))
}

test "a search finds each state once, with every move between them" {
  found = explore(countdown(), state_of([2, 3]), 12)
  expect found.is_complete and found.visits.size == 3 * 4
  expect found.visits.sum(visit => visit.successors.size) == 2 * 4 + 3 * 3
  expect found.visits.count(visit => visit.is_healthy) == 4
  expect found.visits.count(visit => visit.is_at_rest) == 1
}

test "a search that stops at its limit says so, and takes no state for a deadlock" {
  limit = each(1..12)
  found = explore(countdown(), state_of([2, 3]), limit)
  expect not found.is_complete and found.visits.size == limit
  expect found.visits.all(visit => visit.is_healthy or not visit.is_at_rest)
  expect found.visits.all(visit => visit.successors.all(next => next < limit))
}

test "the move that keeps the most tokens is tried first" {
  // Node 1's token would merge with node 2's, while node 2's would move on to node 3.
  rules = token_ring(5, 6)
  expect by_unrest(rules, Snapshot(rules, state_of([0, 1, 2, 2, 2]))) == [1, 2]
  expect by_unrest(rules, Snapshot(rules, state_of([0, 1, 1, 2, 3]))).first() == 3
}

test "larger and denser networks are searched less far" {
  expect default_limit(ring(5)) > default_limit(ring(50)) > default_limit(tree(50, 49)) > 0
}

import ./moves { Fault }
import ./network { ring, tree }
import ./program { parse }
import ./samples { state_of }
import ./state { State }

// Its states are x=0,0, x=0,1, x=1,0 and x=1,1.
const copying = "var x: 0..1  rule r: x != left.x -> x := left.x  healthy: root.x == root.left.x"

test "single moves give a link for each node that can move" {
  rules = parse(copying, ring(2))
  states = StateGraph(rules, each(Scheduler.single, Scheduler.unhelpful))
  expect states.links.to_lists() == [[], [3, 0], [0, 3], []]
  expect states.health == [true, false, false, true] and states.costs[1] == 1
  expect states.script([2, 3]) == Script { start: state_of([1, 0]), turns: [:one(1)] }
}

test "simultaneous moves give one link, which costs a move for each node that can move" {
  rules = parse(copying, ring(2))
  states = StateGraph(rules, :simultaneous)
  expect states.links.to_lists() == [[], [2], [1], []] and states.costs[1] == 2
  expect states.script([1, 2, 1]).turns == [:everyone, :everyone]
}

test "moves that change nothing share a link, and the lowest node takes it" {
  rules = parse("var x: 0..0  rule idle: id >= 2 -> x := x  healthy: true", ring(50))
  states = StateGraph(rules, :single)
  expect states.links.to_lists() == [[0]] and states.script([0, 0]).turns == [:one(2)]
}

test "the fault is the first state's, even if an earlier state leads to a later one" {
  source = """
    var x: 0..9
    rule jump: x == 0 -> x := 9
    rule overflow: x == 5 or x == 9 -> x := 10
    healthy: true
    """
  rules = parse(source, tree(1, 1))
  expect StateGraph(rules, :single) fails Fault { state: State { columns: [[5]] }, .. }
}

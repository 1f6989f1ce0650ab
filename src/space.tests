import ./network { ring, tree }
import ./program { parse }
import ./samples { token_ring }

fn state_lines(program: Program) -> List<Text> {
  space = Space(program)
  List.filled_by(space.size, number => space.state(number).show(program.variables))
}

test "each kind of value has its order" {
  (domain, values) = each(
    ("-1..1", "x=-1 x=0 x=1"),
    ("9..10", "x=9 x=10"),
    ("bool", "x=false x=true"),
    ("\{red, blue, green}", "x=red x=blue x=green"),
    ("9223372036854775806..9223372036854775807", "x=9223372036854775806 x=9223372036854775807"),
  )
  expect state_lines(parse("var x: {domain}  healthy: true", tree(1, 1))).join(" ") == values
}

test "a pointer has its own node's neighbors, after none" {
  lines = state_lines(parse("var p: neighbor  healthy: true", network.parse("2\n1 3 0")))
  expect lines.size == 12 and lines[11] == "p=1,3,none,1"
  expect lines[..5] == [
    "p=none,none,none,none",
    "p=none,none,none,1",
    "p=none,0,none,none",
    "p=none,0,none,1",
    "p=none,3,none,none",
  ]
}

test "states are ordered from the left of their lines" {
  lines = state_lines(parse("var x: 0..2  var k: 7..7  var y: 0..1  healthy: true", ring(2)))
  expect lines.size == 36 and lines.is_sorted() and Set.of(lines).size == 36
}

test "a turn leads to the number of the state that a run would have next" {
  source = """
    var x: 3..5  var p: neighbor
    rule follow: x != 4 -> x := max(n in neighbors: n.x), p := first(n in neighbors: n.x > x)
    healthy: true
    """
  rules = parse(source, tree(3, 2))
  space = Space(rules)
  for number in 0..space.size {
    now = Snapshot(rules, space.state(number))
    for turn in [Turn.everyone, :one(0), :one(1), :one(2)] {
      expect space.state(space.number_after(now, turn)) == now.after(rules, turn).state
    }
  }
}

test "10,000,000 states are allowed" { expect Space(token_ring(7, 10)).size == 10_000_000 }

test "any more are refused, however many" {
  (nodes, values) = each((2, 3163), (24, 2), (64, 2), (1000, 1001), (2, Int.max_value()))
  expect Space(token_ring(nodes, values)) fails TooManyStates {}
  expect Space(parse("var x: 0..10000000  healthy: true", tree(1, 1))) fails TooManyStates {}
}

// Compares made-up chains of definitions with a table of their values at each node. Each uses the
// one before it at least twice, so code that works out every use afresh would never finish.
import random
import ./moves { Fault, is_healthy, next_move }
import ./network
import ./program
import ./shapes { Shape, make_shape }
import ./state { State }

const chain_length = 60

// How a definition uses the one before it. Only `doubled` and `guarded` can be used in a rule.
type Link = doubled | guarded | around | everywhere | risky

// A definition's value at each node, or none where it has a mistake.
type Row = List<Int?>

fn Link.source(self, last: Str, own: Str) -> Text {
  match self {
    :doubled => "({last} + 2 * {last} + 1) % 101"
    :guarded => "if {last} % 2 == 0 then {last} + x else 100 / ({last} % 2) - {last} % 100"
    :around => "({last} + sum(n in neighbors: n.{own})) % 101"
    :everywhere => "(sum(n in nodes: n.{own}) + root.{own}) % 101"
    :risky => "if id == 0 then {last} else {last} + 1 / ({last} - 7)"
  }
}

fn total(row: Row, nodes: [Int]) -> Int? {
  var sum = 0
  for node in nodes { sum += try row[node] }
  sum
}

fn Link.value(self, last: Row, shape: Shape, x: [Int], node: Int) -> Int? {
  match self {
    :doubled => (3 * (try last[node]) + 1).floor_mod(101)
    :guarded =>
      last[node].map(own => if own % 2 == 0 { own + x[node] } else { 100 - own.floor_mod(100) })
    :around => (try total(last, shape.neighbors(node) + [node])).floor_mod(101)
    :everywhere => (try total(last, shape.nodes() + [0])).floor_mod(101)
    :risky => {
      own = try last[node]
      if node == 0 { own } else if own == 7 { none } else { own + 1.floor_div(own - 7) }
    }
  }
}

// A `d` may be the same at every node, and then can't follow a dot. Its `e` always can.
fn source_of(links: [Link]) -> Text {
  var source = "var x: -999..999  def d0 = abs(x)  def e0 = d0\n"
  for at, link in links {
    source.add("def d{at + 1} = {link.source("d{at}", "e{at}")}\n")
    source.add("def e{at + 1} = d{at + 1} + 0 * id\n")
  }

  source
}

fn last_row(links: [Link], shape: Shape, x: [Int]) -> Row {
  var row: Row = x.map(value => some(value))
  for link in links {
    row = shape.nodes().map(node => link.value(row, shape, x, node))
  }

  row
}

// Returns whether the value was found, and not a mistake.
fn check_health(seed: u32) -> Bool {
  var rng = random.new(seed)
  shape = make_shape(8, edit rng)
  links = List.filled_by(chain_length, _ => Link.all[rng.below(Link.all.size)])
  x = shape.nodes().map(_ => Int(rng.below(100)))
  row = last_row(links, shape, x)

  // The value at the last node isn't asked for, so its mistakes count only if another's needs it.
  asked = shape.nodes()[..max(shape.size - 1, 1)].map(node => node)
  expected = total(row, asked)
  condition = "sum(n in nodes where n.id < {asked.size}: n.e{chain_length}) == {expected else 0}"
  rules = program.parse("{source_of(links)} healthy: {condition}", shape.network())
  state = State { columns: [x] }
  if expected is none {
    expect is_healthy(rules, state) fails Fault { .. }
  } else {
    expect is_healthy(rules, state)
  }

  expected is not none
}

test "a healthy condition gets a long chain's value, or its mistake if that's needed" (seed: u32) {
  _ = check_health(seed)
}

test "the made-up chains cover values and mistakes" {
  found = List.filled_by(100, seed => check_health(u32(seed)))
  expect 10 <= found.count(is_found => is_found) <= 90
}

test "a rule gets a long chain's value at its node and at each neighbor" (seed: u32) {
  var rng = random.new(seed)
  shape = make_shape(8, edit rng)
  links = List.filled_by(chain_length, _ => [Link.doubled, Link.guarded][rng.below(2)])
  rule = "rule r: true -> x := {Link.around.source("d{chain_length}", "e{chain_length}")}"
  rules = program.parse("{source_of(links)} {rule} healthy: true", shape.network())
  for _ in 0..2 {
    x = shape.nodes().map(_ => Int(rng.below(100)))
    for node, value in last_row(links + [Link.around], shape, x) {
      expect next_move(rules, State { columns: [x] }, node)?.values[0] == value
    }
  }
}

test "a constant may use a long chain" {
  var source = "def d0 = 1"
  for at in 0..chain_length { source.add(" def d{at + 1} = d{at} + d{at}") }
  rules =
    program.parse("{source} const K = d{chain_length} var x: bool healthy: true", network.ring(2))
  expect rules.constants == [("K", 1 << chain_length)]
}

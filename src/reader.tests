import random
import ./network { Node, ring, tree }
import ./state { State }

fn value_at(network: Network, node: Node, source: Str) -> Int {
  var reader = Reader(source, network)
  typed = reader.any_formula(:definition)
  expect reader.tokens.peek().kind is :end
  Formula { expression: typed.expression, at: typed.at }.value(
    [],
    network,
    State { columns: [] },
    node,
    reader.scope,
  )
}

fn value(source: Str) -> Int { value_at(ring(5), 0, source) }

test "operators bind as in arithmetic and logic" {
  (source, expected) = each(
    ("1 + 2 * 3", 7),
    ("(1 + 2) * 3", 9),
    ("10 - 3 - 2", 5),
    ("-1 % 5", 4),
    ("-7 / 2", -4),
    ("7 / -1", -7),
    ("abs(2 - 5) + min(4, 9) * max(1, 2)", 11),
    ("true or true and false", 1),
    ("not 1 == 2 and false", 0),
    ("(1 < 2) != false", 1),
    ("true == not 1 == 2", 1),
    ("if 1 > 2 then 3 else if true then 4 else 5 + 1", 4),
  )
  expect value(source) == expected
}

test "comparisons agree with the host's" (a: i8, b: i8) {
  expect ["<", "<=", ">", ">=", "==", "!="].map(symbol => value("{a} {symbol} {b}") == 1)
    == [a < b, a <= b, a > b, a >= b, a == b, a != b]
}

test "only the side that's needed is worked out" {
  expect value("false and 1 / 0 == 0") == 0 and value("true or 1 / 0 == 0") == 1
  expect value("if true then 1 else 1 / 0") == 1
}

test "a mistake is found where it is" {
  (source, at, message) = each(
    ("1 + true", 4, "expected a number, but this is true or false"),
    ("1 < 2 < 3", 6, chained),
    ("(1 < 2) < 3", 0, "expected a number, but this is true or false"),
    ("true == 1", 8, "expected true or false, but this is a number"),
    ("if true then 1 else false", 20, "expected a number, but this is true or false"),
    ("(1 + ", 4, "expected a value, but found the end of the file"),
    ("min(1)", 5, "expected ',', but found ')'"),
    ("1 % 0", 2, "this divides by zero"),
    ("9223372036854775807 + 1", 20, "this doesn't fit in 64 bits"),
    ("(-9223372036854775807 - 1) / -1", 27, "this doesn't fit in 64 bits"),
    ("abs(-9223372036854775807 - 1)", 0, "this doesn't fit in 64 bits"),
  )
  expect value(source) fails Mistake { at, message }
}

const chained = "comparisons can't be chained: join them with 'and', or add parentheses"

// Text, and where each comparison in it is that follows another with nothing to set them apart.
type Phrase { text: Text = "", chains: List<Int> = [] }

// Each clause has one comparison or a chain. Only a chain's sides may differ in type.
fn Phrase.add_condition(edit self, depth: Int, edit rng: random.Rng) {
  for clause in 0..rng.between(1, 2) {
    if clause > 0 { @text.add([" and ", " or "][rng.below(2)]) }
    if rng.chance(0.3) { @text.add("not ") }

    is_numeric = rng.chance(0.5)
    comparisons = if rng.chance(0.2) { rng.between(2, 3) } else { 1 }
    @add_side(is_numeric, depth, edit rng)
    for done in 0..comparisons {
      if done > 0 { @chains.push(@text.size + 1) }
      symbols = if is_numeric or comparisons > 1 { 6 } else { 2 }
      @text.add([" == ", " != ", " < ", " <= ", " > ", " >= "][rng.below(symbols)])
      @add_side(if comparisons > 1 { rng.chance(0.5) } else { is_numeric }, depth, edit rng)
    }
  }
}

fn Phrase.add_side(edit self, is_numeric: Bool, depth: Int, edit rng: random.Rng) {
  if depth == 0 or rng.chance(0.6) {
    return @text.add(if is_numeric { ["1", "-id", "2 * N + 1"][rng.below(3)] } else { "true" })
  }

  (before, after) = match (is_numeric, rng.chance(0.5)) {
    (true, true) => ("1 + count(k{depth} in 0..1: ", ")")
    (true, false) => ("(if ", " then 1 else 2)")
    (false, true) => ("any(k{depth} in neighbors where ", ": true)")
    (false, false) => ("(", ")")
  }

  @text.add(before)
  @add_condition(depth - 1, edit rng)
  @text.add(after)
}

test "a condition is refused at its first chain, and accepted if it has none" (seed: u32) {
  var rng = random.new(seed), phrase = Phrase {}
  phrase.add_condition(2, edit rng)
  if phrase.chains.first() is some(at) {
    expect value(phrase.text) fails Mistake { at, message: chained }
  } else {
    expect value(phrase.text) is 0 | 1
  }
}

test "the least number has a remainder" { expect value("(-9223372036854775807 - 1) % -1") == 0 }

test "deep nesting is refused, and doesn't overflow the stack" {
  source = each("(".repeat(100_000), "not ".repeat(100_000), "1" + "+1".repeat(100_000))
  expect value(source) fails Mistake { at: 0, message: "this is nested too deeply" }
}

test "a node knows its place in a ring" {
  expect ["N", "id", "degree", "left.id", "right.id", "right.right.id"].map(source => value(source))
    == [5, 0, 2, 4, 1, 2]
  expect value("self == root and left != right and left.right == self and left != none") == 1
}

test "folds range over nodes and numbers" {
  // Node 1 has the parent 0, and the children 3 and 4.
  (source, expected) = each(
    ("sum(n in neighbors: n.id)", 7),
    ("min(n in children: n.id)", 3),
    ("max(n in neighbors where n != parent: -n.id)", -3),
    ("count(n in nodes: n.degree == 1)", 3),
    ("count(n in parent.children: true)", 2),
    ("all(n in children: n.parent == self)", 1),
    ("all(n in neighbors: n.id > 0)", 0),
    ("any(n in neighbors: n.id == 3)", 1),
    ("first(n in nodes: n.degree == 1).id", 3),
    ("first(k in 0..N: all(n in neighbors: n.id != k))", 1),
    ("sum(a in 1..3: sum(b in a..3: 10 * a + b))", 114),
    ("sum(n in children: id * 100 + n.id)", 207),
    ("count(k in 9223372036854775806..9223372036854775807: true)", 2),
  )
  expect value_at(tree(6, 2), 1, source) == expected
}

test "a fold over nothing has its usual value" {
  expect value("all(k in 1..0: false) and not any(k in 1..0: true)") == 1
  expect value("count(k in 1..0: true) + sum(k in 1..3 where false: k)") == 0
  expect value("first(n in neighbors: false) == none") == 1
}

test "a fold stops once its answer is known" {
  expect value("any(k in -1..0: 1 / k == -1) and not all(k in -1..0: 1 / k == 0)") == 1
}

test "a mistake about nodes is found where it is" {
  (source, at, message) = each(
    ("x", 0, "'x' isn't declared above this"),
    ("left.id", 0, "'left' needs --ring, but this is a tree of 3 nodes"),
    ("id.id", 0, "expected a node, but this is a number"),
    ("self + 1", 0, "expected a number, but this is a node"),
    ("parent.id", 7, "this reads from none, which isn't a node"),
    ("any(n in parent.children: true)", 0, "this reads from none, which isn't a node"),
    ("min(n in neighbors where false: 1)", 0, "min has nothing to choose from"),
    ("first(k in 0..1: false)", 0, "first has nothing to choose from"),
    ("any(n in nodes: any(n in nodes: true))", 20, "'n' is already declared"),
    ("any(n in nodes: true) and n == self", 26, "'n' isn't declared above this"),
    ("any(id in nodes: true)", 4, "'id' is part of the language, so choose another name"),
  )
  expect value_at(tree(3, 2), 0, source) fails Mistake { at, message }
}

test "only a tree has children" {
  expect value("any(n in children: true)") fails Mistake {
    at: 9,
    message: "'children' needs a tree, but this is a ring of 5 nodes",
  }
}

import ./network { ring, tree }

const every_part = """
  const K = N + 1
  const widest = max(n in nodes: n.degree)
  var x: -K..widest
  var on: bool
  var hue: \{red, blue}
  var old_hue: \{red, blue}
  var p: neighbor
  def lit = on and hue == red
  def lamps = count(n in nodes: n.lit)
  rule flip: lit -> on := false, old_hue := hue
  rule aim: p == none -> p := first(n in neighbors: n.lit)
  healthy: lamps == 1
  """

test "each kind of declaration is read" {
  program = parse(every_part, tree(4, 3))
  expect program.constants == [("K", 5), ("widest", 3)]
  hues = Domain.choices(["red", "blue"])
  expect program.variables.map(variable => variable.domain)
    == [:numbers(-5, 3), :truth, hues, hues, :neighbor]
  expect program.rules.map(rule => rule.name) == ["flip", "aim"]
  expect program.rules[0].assignments.map(assignment => assignment.variable) == [1, 3]
}

test "variables and definitions are read at the right node" {
  program = parse(every_part, ring(3))
  state = State { columns: [[0, 0, 0], [1, 1, 0], [1, 0, 0], [0, 0, 0], [-1, -1, -1]] }
  expect [0, 1, 2].map(node => program.value(program.rules[0].condition, state, node)) == [0, 1, 0]
  expect program.value(program.rules[1].assignments[0].value, state, 2) == 1
  expect program.value(program.healthy, state, 0) == 1
}

test "an overridden constant is used by all that follows it" {
  source = "const K = 1 / 0  const L = K * 2  var x: 0..L  healthy: true"
  program = parse(source, ring(3), Map.of_pairs([("K", 4)]))
  expect program.variables[0].domain == :numbers(0, 8)
}

// Expects a mistake at the place that's marked by ^.
fn expect_mistake(marked: Str, message: Str) {
  at = marked.find('^') else panic("the test has a mark")
  expect parse(marked.replace("^", ""), ring(4)) fails Mistake { at, message }
}

test "a bad declaration is refused" {
  (source, message) = each(
    ("^x := 1", "expected const, var, def, rule or healthy, but found 'x'"),
    ("var ^x: bool", "'x' is already declared"),
    ("var a: \{on, off} var b: \{^on}", "'on' is already declared"),
    ("var a: \{on, ^on}", "'on' is already declared"),
    ("var y: ^3..2", "3..2 has no values"),
    (
      "var y: ^0..9223372036854775807",
      "0..9223372036854775807 has too many values to count in 64 bits",
    ),
    ("var y: 0..root.^x", "'x' can change, so it isn't a constant"),
    ("def d = sum(n in nodes: n.x) const K = ^d", "'d' can change, so it isn't a constant"),
    ("const K = ^id", "say which node's 'id' you mean, as in all(n in nodes: ... n.id ...)"),
    (
      "def d = x healthy: ^d == 0",
      "say which node's 'd' you mean, as in all(n in nodes: ... n.d ...)",
    ),
    ("def d = ^d", "'d' isn't declared above this"),
    ("def d = left.^N", "'N' doesn't belong to a node"),
    ("rule r: ^x -> x := 0", "expected true or false, but this is a number"),
    ("rule r: true -> x := ^true", "expected a number, but this is true or false"),
    ("rule r: true -> ^left.x := 0", "a node can set only its own variables"),
    ("rule r: true -> ^id := 0", "expected a variable to set, but found 'id'"),
    ("rule r: true -> x := 0, ^x := 1", "this rule already sets 'x'"),
    ("rule r: true -> x := 0 rule ^r", "there's already a rule named 'r'"),
    ("healthy: true ^healthy", "'healthy' is already declared"),
    ("const K = 1^", "expected 'healthy:' and a condition, but found the end of the file"),
  )
  expect_mistake("var x: 0..3\n{source}", message)
}

test "rules need a variable" {
  expect_mistake(
    "healthy: true^",
    "expected a variable, as in 'var x: 0..9', but found the end of the file",
  )
}

const near_and_far = """
  var x: 0..3
  var p: neighbor
  def doubled = 2 * x
  def same = x == left.x
  def beyond = right.right
  def total = sum(n in nodes: n.x)
  """

test "a rule may read its neighbors, and compare any nodes" {
  condition = each(
    "same and self.same and left.doubled == p.x",
    "left.p == self and p.p != root and beyond != self",
    "first(n in neighbors: n.x > x).degree == 2",
    "any(n in neighbors: any(m in n.neighbors: m == p))",
  )
  program = parse("{near_and_far} rule r: {condition} -> x := 0 healthy: total == root.x", ring(4))
  expect program.rules.size == 1
}

test "a rule can't read past its neighbors" {
  (rule, word) = each(
    ("left.left.^x == 0", "x"),
    ("p.p.^id == 0", "id"),
    ("root.^x == 0", "x"),
    ("left.^same", "same"),
    ("beyond.^x == 0", "x"),
    ("^total == 0", "total"),
    ("any(n in ^nodes: true)", "nodes"),
    ("any(n in neighbors: n.p.^x == 0)", "x"),
    ("any(n in left.neighbors: n.^x == 0)", "x"),
    ("any(n in beyond.^neighbors: true)", "neighbors"),
    ("first(n in left.neighbors: true).^x == 0", "x"),
    ("(if x == 0 then self else beyond).^x == 0", "x"),
    ("true -> x := left.p.^x", "x"),
  )
  expect_mistake(
    "{near_and_far} rule r: {rule}",
    "a rule may read only its node and that node's neighbors, but '{word}' reaches further here",
  )
}

test "definitions count towards the limit on nesting, and the deepest allowed can be evaluated" {
  var source = "var x: 0..9  def d0 = x"
  for level in 1..1000 { source.add(" def d{level} = sum(k in 0..0: d{level - 1})") }

  program = parse("{source} rule r: true -> x := d999 healthy: true", ring(4))
  expect program.value(program.rules[0].assignments[0].value, State { columns: [[7]] }, 0) == 7
  expect_mistake("{source} def deeper = ^-d999", "this is nested too deeply")
}

test "a near read is accepted and a far one refused, in each part of a rule" {
  rule = each(
    "@ == 0 -> x := 0",
    "false and not @ == 0 -> x := 0",
    "true -> p := none, x := @",
    "any(m in neighbors where @ == 0: true) -> x := 0",
    "true -> x := count(k in @..3: true)",
    "true -> x := count(k in 0..@: true)",
    "true -> x := sum(k in 1..0: @)",
    "true -> x := if true then 0 else min(0, abs(-@))",
    "any(m in (if @ == 0 then self else p).children: true) -> x := 0",
  )
  (near, far) = each(
    ("parent.x", "parent.parent.x"),
    ("p.degree", "p.parent.degree"),
    ("self.above", "parent.above"),
    ("sum(n in children: n.x)", "sum(n in parent.children: n.x)"),
    ("sum(n in children: n.id)", "sum(n in children: n.p.id)"),
    ("first(n in children: true).x", "first(n in children: true).below"),
    (
      "sum(n in children: count(c in n.children: true))",
      "sum(n in children: sum(c in n.children: c.x))",
    ),
  )
  source = """
    var x: 0..3  var p: neighbor
    def above = parent.x  def below = sum(n in children: n.x)
    rule r: {rule}
    healthy: true
    """
  expect parse(source.replace("@", near), tree(7, 2)) succeeds
  expect parse(source.replace("@", far), tree(7, 2)) fails Mistake { message, .. }
    and message.starts_with("a rule may read only")
}

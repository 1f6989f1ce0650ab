// Compares made-up rules with a plain interpreter, which can see the whole state and notes each
// node that it reads. The rules use every kind of expression, on every kind of network.
import random
import ./moves { Fault, next_move }
import ./program { Program }
import ./shapes { Shape, make_shape }
import ./state { State }
import ./tokens

type Term =
  | number(Int)
  | name(Text)
  | dot(Term, Text)
  | prefix(Text, Term)
  | infix(Term, Text, Term)
  | call(Text, Term, Term)
  | choice(Term, Term, Term)
  | fold(how: Text, item: Text, members: Members, filter: Term, body: Term)

type Members = range(Term, Term) | own(set: Text) | around(Term, set: Text) | nodes

fn Term.show(self) -> Text {
  match self {
    :number(value) => "{value}"
    :name(name) => name
    :dot(owner, name) => "{owner.show()}.{name}"
    :prefix(word, a) => "({word}({a.show()}))"
    :infix(a, symbol, b) => "({a.show()} {symbol} {b.show()})"
    :call(name, a, b) => "{name}({a.show()}, {b.show()})"
    :choice(test, yes, no) => "(if {test.show()} then {yes.show()} else {no.show()})"
    :fold(how, item, members, filter, body) => {
      set = match members {
        :range(low, high) => "{low.show()}..{high.show()}"
        :own(name) => name
        :around(owner, name) => "{owner.show()}.{name}"
        :nodes => "nodes"
      }

      "{how}({item} in {set} where {filter.show()}: {body.show()})"
    }
  }
}

type Sort = number | truth | node

type Maker {
  rng: random.Rng,
  attributes: List<(Text, Sort)>,  // The names that may follow a dot.
  sets: List<Text>,
  items: List<(Text, Sort)> = [],
  folds: Int = 0,
}

fn Maker.new(shape: Shape, take rng: random.Rng) -> Maker {
  var maker = Maker {
    rng,
    attributes: [
      ("x", :number),
      ("x", :number),
      ("id", :number),
      ("degree", :number),
      ("on", :truth),
      ("p", :node),
      ("self", :node),
    ],
    sets: ["neighbors"],
  }

  if shape.kind is :ring { maker.attributes.append([("left", :node), ("right", :node)]) }
  if shape.parents is not none {
    maker.attributes.push(("parent", :node))
    maker.sets.push("children")
  }

  maker
}

fn Maker.pick(edit self, words: [Text]) -> Text { words[@rng.below(words.size)] }

fn names_of(names: [(Text, Sort)], sort: Sort) -> List<Text> {
  names.filter(name => name.1 == sort).map(name => name.0)
}

fn Maker.term(edit self, sort: Sort, depth: Int) -> Term {
  if depth == 0 { return @leaf(sort) }

  less = depth - 1
  match @rng.below(8) {
    0 => @leaf(sort)
    1 | 2 => :dot(@term(:node, @rng.below(depth)), @pick(names_of(@attributes, sort)))
    3 => :choice(@term(:truth, less), @term(sort, less), @term(sort, less))
    4 | 5 if sort is not :node => @operation(sort, less)
    else => @fold(sort, less)
  }
}

fn Maker.leaf(edit self, sort: Sort) -> Term {
  attribute = @pick(names_of(@attributes, sort))
  if @rng.choice(@items) is some((item, item_sort)) and @rng.chance(0.6) {
    if item_sort == sort and @rng.chance(0.7) { return :name(item) }
    if item_sort is :node { return :dot(:name(item), attribute) }
  }

  if @rng.chance(0.8) { return :name(attribute) }
  match sort {
    :number => :number(@rng.below(4))
    :truth => :name(@pick(["true", "false"]))
    :node => :name(@pick(["root", "none"]))
  }
}

fn Maker.operation(edit self, sort: Sort, depth: Int) -> Term {
  match (sort, @rng.below(4)) {
    (:number, 0) => :prefix(@pick(["-", "abs"]), @term(:number, depth))
    (:number, 1) => :call(@pick(["min", "max"]), @term(:number, depth), @term(:number, depth))
    (:number, _) => @infix(:number, ["+", "-", "*", "/", "%"], depth)
    (_, 0) => :prefix("not", @term(:truth, depth))
    (_, 1) => @infix(:truth, ["and", "or"], depth)
    (_, 2) => @infix(:node, ["==", "!="], depth)
    else => @infix(:number, ["==", "!=", "<", "<=", ">", ">="], depth)
  }
}

fn Maker.infix(edit self, sort: Sort, symbols: [Text], depth: Int) -> Term {
  :infix(@term(sort, depth), @pick(symbols), @term(sort, depth))
}

fn Maker.fold(edit self, sort: Sort, depth: Int) -> Term {
  how = match sort {
    :number => @pick(["count", "sum", "min", "max", "first"])
    :truth => @pick(["all", "any"])
    :node => "first"
  }

  item_sort: Sort = if how == "first" { sort } else if @rng.chance(0.3) { :number } else { :node }
  members: Members = match @rng.below(10) {
    _ if item_sort is :number => :range(@term(:number, depth), @term(:number, depth))
    0 => :nodes
    1..=4 => :around(@term(:node, depth), @pick(@sets))
    else => :own(@pick(@sets))
  }

  @folds += 1
  item = "n{@folds}"
  @items.push((item, item_sort))
  filter: Term = if @rng.chance(0.5) { @term(:truth, depth) } else { :name("true") }
  body = @term(if how is "sum" | "min" | "max" { :number } else { :truth }, depth)
  _ = @items.pop()
  :fold(how, item, members, filter, body)
}

data NoValue {}

type Interpreter {
  shape: Shape,
  definitions: Map<Text, Term>,
  columns: List<List<Int>>,  // For x, on and p.
  items: Map<Text, Int> = Map(),
  nodes_read: Set<Int> = Set(),
}

fn Interpreter.value(edit self, term: Term, node: Int) -> Int {
  match term {
    :number(value) => value
    :name(name) => @named(name, node)
    :dot(owner, name) => @named(name, @value(owner, node))
    :prefix("not", a) => 1 - @value(a, node)
    :prefix("abs", a) => @value(a, node).abs()
    :prefix(_, a) => -@value(a, node)
    :infix(a, "and", b) => Int(@value(a, node) == 1 and @value(b, node) == 1)
    :infix(a, "or", b) => Int(@value(a, node) == 1 or @value(b, node) == 1)
    :infix(a, symbol, b) | :call(symbol, a, b) => apply(@value(a, node), symbol, @value(b, node))
    :choice(test, yes, no) => @value(if @value(test, node) == 1 { yes } else { no }, node)
    :fold(how, item, members, filter, body) => {
      var values = List<Int>()
      for member in @list(members, node) {
        @items[item] = member
        if @value(filter, node) == 0 { continue }
        match (how, @value(body, node)) {
          ("all", 0) => return 0
          ("any", 1) => return 1
          ("first", 1) => return member
          (_, value) => values.push(value)
        }
      }

      match how {
        "all" => 1
        "any" => 0
        "first" => if members is :range(_, _) { fail NoValue {} } else { -1 }
        "min" => values.min() else fail NoValue {}
        "max" => values.max() else fail NoValue {}
        else => values.sum()
      }
    }
  }
}

fn apply(a: Int, symbol: Str, b: Int) -> Int {
  match symbol {
    "+" => a + b
    "-" => a - b
    "*" => a * b
    "/" => (F64(a) / F64(b)).floor().to_int() else fail NoValue {}
    "%" => a - b * apply(a, "/", b)
    "min" => min(a, b)
    "max" => max(a, b)
    "!=" => Int(a != b)
    else => Int(symbol.contains(if a < b { "<" } else if a > b { ">" } else { "=" }))
  }
}

fn Interpreter.visit(edit self, node: Int) {
  if node == -1 { fail NoValue {} }
  @nodes_read.add(node)
}

fn Interpreter.named(edit self, name: Str, node: Int) -> Int {
  @visit(node)
  match name {
    "true" => 1
    "false" | "root" => 0
    "none" => -1
    "x" => @columns[0][node]
    "on" => @columns[1][node]
    "p" => @columns[2][node]
    "id" | "self" => node
    "degree" => @shape.neighbors(node).size
    "left" => (if node == 0 { @shape.size } else { node }) - 1
    "right" => if node == @shape.size - 1 { 0 } else { node + 1 }
    "parent" => @parent(node)
    else => @items.get(name) else @value(@definitions[name], node)
  }
}

fn Interpreter.parent(self, node: Int) -> Int { (@shape.parents else panic("it's a tree"))[node] }

fn Interpreter.list(edit self, members: Members, node: Int) -> List<Int> {
  match members {
    :range(low, high) => {
      first = @value(low, node)
      List.filled_by(max(@value(high, node) - first + 1, 0), at => first + at)
    }
    :own(set) => {
      @visit(node)
      if set == "children" {
        @shape.nodes().filter(other => @parent(other) == node)
      } else {
        @shape.neighbors(node)
      }
    }
    :around(owner, set) => @list(:own(set), @value(owner, node))
    :nodes => @shape.nodes()
  }
}

// A condition, and what it assigns to x, on and p.
data PlainRule { condition: Term, values: List<Term> }

fn Interpreter.fire(edit self, rule: PlainRule, node: Int) -> List<Int>? {
  if @value(rule.condition, node) == 0 { return none }

  var values = List<Int>()
  for term in rule.values { values.push(@value(term, node)) }
  if values[0].abs() > 9 or not (@shape.neighbors(node) + [-1]).has(values[2]) { fail NoValue {} }
  values
}

fn source_of(definitions: Map<Text, Term>, rule: PlainRule) -> Text {
  values = rule.values.map(value => value.show())
  """
    var x: -9..9  var on: bool  var p: neighbor
    {definitions.map((name, term) => "def {name} = {term.show()}").join("\n")}
    rule r: {rule.condition.show()} -> x := {values[0]}, on := {values[1]}, p := {values[2]}
    healthy: true
    """
}

type Outcome = refused | stays | moves | mistake

// Returns what came of the rule at each node.
fn check_rule(seed: u32) -> List<Outcome> {
  var rng = random.stream(seed, 0)
  shape = make_shape(8, edit rng)
  var maker = Maker(shape, random.stream(seed, 1)), definitions = Map<Text, Term>()
  for name in ["d", "e"] {
    sort = Sort.all[rng.below(3)]

    // Only a definition that uses its node may follow a dot, so each of these reads `on`.
    definitions[name] = :choice(:name("on"), maker.term(sort, 1), maker.leaf(sort))
    maker.attributes.push((name, sort))
  }

  // Just one part is deep, or nearly every rule would be refused.
  var depths = [3, 1, 0, 0]
  rng.shuffle(edit depths)
  rule = PlainRule {
    condition: maker.term(:truth, depths[0]),
    values: [
      maker.term(:number, depths[1]),
      maker.term(:truth, depths[2]),
      maker.term(:node, depths[3]),
    ],
  }

  rules = program.parse(
    source_of(definitions, rule),
    shape.network(),
  ) catch tokens.Mistake(mistake) {
    expect mistake.message.starts_with("a rule may read only")
    return [:refused]
  }

  columns: List<List<Int>> = [
    shape.nodes().map(_ => rng.between(-2, 4)),
    shape.nodes().map(_ => rng.between(0, 1)),
    shape.nodes().map(node => shape.any_pointer(node, edit rng)),
  ]

  shape.nodes().map(node => {
    var plain = Interpreter { shape, definitions, columns }
    outcome = compare(rules, edit plain, rule, node)
    expect plain.nodes_read.all(other => other == node or shape.neighbors(node).has(other))
    outcome
  })
}

fn compare(rules: Program, edit plain: Interpreter, rule: PlainRule, node: Int) -> Outcome {
  state = State { columns: plain.columns }
  values = plain.fire(rule, node) catch NoValue(_) {
    expect next_move(rules, state, node) fails Fault { .. }
    return :mistake
  }

  expect next_move(rules, state, node)?.values == values
  if values is none { :stays } else { :moves }
}

test "an accepted rule reads only nearby, and moves as the plain interpreter says" (seed: u32) {
  for offset in 0..10 { _ = check_rule(seed +% u32(offset)) }
}

test "the made-up rules cover each outcome" {
  outcomes = List.filled_by(3000, seed => u32(seed)).flat_map(seed => check_rule(seed))
  for outcome in Outcome.all { expect outcomes.count(each => each == outcome) >= 500 }
}

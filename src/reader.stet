// Reads expressions, and checks their names and types as it goes.
import ./expression { Expression, Fact, Fold, Formula, Gather, Items, Operator, max_height }
import ./network { Network }
import ./reach { Bounds, Scope, far, never_further }
import ./state { no_node }
import ./tokens { Mistake, Token, Tokens }

// How far away something can be from the node that an expression is worked out at.
pub type Hops = zero | one | more

pub type Type = number | truth | node(Hops) | choice(List<Text>)

pub data Typed { expression: Expression, type: Type, at: Size }

// The kind of declaration that an expression is in, which limits what it may use.
pub type Place = constant | definition | rule | health

// What working out an expression depends on.
pub data Needs { own_node: Bool = false, variables: Bool = false, reach: Hops = :zero }

// What a name stands for.
pub data Meaning { expression: Expression, type: Type, needs: Needs = Needs {} }

pub type Reader {
  pub tokens: Tokens,
  network: read Network,
  names: Map<Text, Meaning>,
  items: List<(Text, Type)> = [],  // The names that enclosing folds give their items.
  place: Place = :definition,

  // These describe the formula that was read last.
  pub readonly needs: Needs = Needs {},
  pub readonly height: Int = 0,

  pub readonly scope: ProofOnly<Scope> = proof_only(Scope {}),
}
  claim every _, meaning in @names { meaning.is_true_in(@scope) }

pub spec fn Type.distance(self) -> Int {
  if self is :node(hops) { Int(hops) } else { far }
}

pub spec fn Meaning.is_true_in(self, scope: Scope) -> Bool {
  scope.keeps(@expression, Bounds { distance: @type.distance(), reach: Int(@needs.reach) })
}

spec fn Reader.distances(self) -> [Int] { @items.map(item => item.1.distance()) }

// Whether the reader has noted how far this expression reads, and how far away its value can be.
spec fn Reader.covers(self, typed: Typed) -> Bool {
  @scope.reach(typed.expression, @distances()) <= Int(@needs.reach)
    and @scope.distance(typed.expression, @distances()) <= typed.type.distance()
}

spec fn Reader.covers_set(self, set: Items, item: Type) -> Bool {
  @scope.set_reach(set, @distances()) <= Int(@needs.reach)
    and @scope.item_distance(set, @distances()) <= item.distance()
}

// Whether it's further on in the same fold of the same formula, and has forgotten no read.
spec fn Reader.continues(self, earlier: Reader) -> Bool {
  @scope == earlier.scope
    and @items == earlier.items
    and @place == earlier.place
    and Int(@needs.reach) >= Int(earlier.needs.reach)
    and if @place is :rule and earlier.needs.reach is not :more { @needs.reach is not :more }
}

// Whether it's between formulas, and these are the declarations so far.
pub spec fn Reader.is_after(self, scope: Scope) -> Bool { @scope == scope and @items.is_empty() }

pub fn Reader.new(source: Str, network: Network) -> Reader {
  claim if succeeds { result.is_after(Scope {}) }

  Reader { tokens: Tokens(source), network, names: built_in_names(network) }
}

fn built_in_names(network: Network) -> Map<Text, Meaning> {
  Map.of_pairs([
    ("true", constant(1, :truth)),
    ("false", constant(0, :truth)),
    ("none", constant(no_node, :node(:zero))),
    ("root", constant(0, :node(:more))),
    ("N", constant(network.size(), :number)),
    ("self", fact(:id, :node(:zero))),
    ("id", fact(:id, :number)),
    ("degree", fact(:degree, :number)),
    ("left", fact(:left, :node(:one))),
    ("right", fact(:right, :node(:one))),
    ("parent", fact(:parent, :node(:one))),
  ])
}

pub fn constant(value: Int, type: Type) -> Meaning { Meaning { expression: :number(value), type } }

fn fact(which: Fact, type: Type) -> Meaning {
  Meaning { expression: :own(which), type, needs: Needs { own_node: true } }
}

pub fn Reader.declare(edit self, name: Token, take meaning: Meaning) {
  proved require meaning.is_true_in(@scope)

  @check_unused(name)
  @names[name.text] = meaning
}

pub fn Reader.extend_scope(edit self, scope: ProofOnly<Scope>) {
  proved require scope.extends(@scope)

  prove every _, meaning in @names { meaning.is_true_in(scope) } by {
    never_further(meaning.expression, scope, [], @scope, [])
  }

  @scope = scope
}

pub fn Type.describe(self) -> Text {
  match self {
    :number => "a number"
    :truth => "true or false"
    :node(_) => "a node"
    :choice(names) => "one of {names.join(", ")}"
  }
}

// Returns the type that covers both, if there's one.
fn Type.join(self, other: Type) -> Type? {
  if self is :node(a) and other is :node(b) { return :node(a.farther(b)) }
  if self == other { self } else { none }
}

fn Hops.farther(self, other: Hops) -> Hops {
  if Int(self) > Int(other) { self } else { other }
}

table Hops.plus(self, other: Hops) -> Hops {
  :zero | _     => other
  _     | :zero => self
  _     | _     => :more
}

fn Typed.hops(self) -> Hops {
  :node(hops) = @type else fail @instead_of(:node(:zero))
  hops
}

fn Typed.of_type(take self, type: Type) -> Expression {
  if @type.join(type) is none { fail @instead_of(type) }
  @expression
}

fn Typed.instead_of(self, type: Type) -> Mistake {
  Mistake { at: @at, message: "expected {type.describe()}, but this is {@type.describe()}" }
}

pub fn Reader.formula(edit self, place: Place, type: Type) -> Formula {
  proved require @is_after(@scope)
  claim if succeeds { @is_after(old @scope) }
  claim if succeeds and place is :rule { @scope.reach(result.expression, []) <= 1 }

  typed = @any_formula(place)
  Formula { at: typed.at, expression: typed.of_type(type) }
}

pub fn Reader.any_formula(edit self, place: Place) -> Typed {
  proved require @is_after(@scope)
  claim if succeeds { @is_after(old @scope) and @covers(result) }
  claim if succeeds and place is :rule { @needs.reach is not :more }

  @place = place
  @needs = Needs {}
  too_deep = @tokens.peek().mistake("this is nested too deeply")
  typed = @operation(0) catch TooDeep(_) { fail too_deep }
  @height = typed.expression.height() catch TooDeep(_) { fail too_deep }
  if @height > max_height { fail too_deep }
  typed
}

fn Reader.expression(edit self, type: Type) -> Expression {
  claim if succeeds {
    @continues(old self) and @scope.reach(result, @distances()) <= Int(@needs.reach)
  }

  @operation(0).of_type(type)
}

// An operator with a higher level binds more tightly.
const comparing = 3
const negating = 6

table infix_level(symbol: Str) -> Int? {
  "or"                                       => 1
  "and"                                      => 2
  "==" or "!=" or "<" or "<=" or ">" or ">=" => comparing
  "+" or "-"                                 => 4
  "*" or "/" or "%"                          => 5
  else                                       => none
}

// Each of these takes two numbers.
table numeric_operator(symbol: Str) -> (Operator, Type)? {
  "+"  => (:plus, :number)
  "-"  => (:minus, :number)
  "*"  => (:times, :number)
  "/"  => (:divide, :number)
  "%"  => (:remainder, :number)
  "<"  => (:less, :truth)
  "<=" => (:at_most, :truth)
  ">"  => (:greater, :truth)
  ">=" => (:at_least, :truth)
  else => none
}

// Reads operands that are joined by operators of at least this level.
fn Reader.operation(edit self, lowest: Int) -> Typed {
  max_depth 500
  claim if succeeds { @continues(old self) and @covers(result) }

  var left = @attributes(@operand())
  while infix_level(@tokens.peek().text) is some(level) and level >= lowest {
    symbol = @tokens.next()
    right = @operation(level + 1)
    if level == comparing and infix_level(@tokens.peek().text) == comparing {
      fail @tokens.peek()
        .mistake("comparisons can't be chained: join them with 'and', or add parentheses")
    }

    left = combine(left, symbol, right)
  }

  left
}

fn combine(take left: Typed, symbol: Token, take right: Typed) -> Typed {
  at = left.at
  if numeric_operator(symbol.text) is some((operator, type)) {
    a = left.of_type(:number)
    return Typed { expression: :binary(operator, a, right.of_type(:number), symbol.at), type, at }
  }

  expression: Expression = match symbol.text {
    "and" => :choose(left.of_type(:truth), right.of_type(:truth), :number(0))
    "or" => :choose(left.of_type(:truth), :number(1), right.of_type(:truth))
    else => {
      operator: Operator = if symbol.text == "==" { :equal } else { :unequal }
      b = right.of_type(left.type)
      :binary(operator, left.expression, b, symbol.at)
    }
  }

  Typed { expression, type: :truth, at }
}

fn Reader.operand(edit self) -> Typed {
  claim if succeeds { @continues(old self) and @covers(result) }

  token = @tokens.next()
  at = token.at
  if token.kind is :number(value) {
    return Typed { expression: :number(value), type: :number, at }
  }

  match token.text {
    "(" => {
      inner = @operation(0)
      @tokens.skip(")")
      Typed { ..inner, at }
    }
    "not" => {
      inner = @operation(comparing).of_type(:truth)
      Typed { expression: :binary(:equal, inner, :number(0), at), type: :truth, at }
    }
    "-" => {
      inner = @operation(negating).of_type(:number)
      Typed { expression: :binary(:minus, :number(0), inner, at), type: :number, at }
    }
    "if" => @conditional(at)
    "abs" | "all" | "any" | "count" | "sum" | "min" | "max" | "first" => {
      @tokens.skip("(")
      gather = Gather.from_name(token.text)
      is_call = gather is none or (gather is :min | :max and not @tokens.second_is("in"))
      inner = if gather is some(how) and not is_call { @fold(how, at) } else { @call(token) }
      @tokens.skip(")")
      inner
    }
    else => @named(token)
  }
}

fn Reader.named(edit self, name: Token) -> Typed {
  claim if succeeds { @continues(old self) and @covers(result) }

  at = name.at
  if @items.find_where(item => item.0 == name.text) is some(index) {
    return Typed { expression: :item(@items.size - 1 - index), type: @items[index].1, at }
  }

  meaning = @meaning(name)
  @note(meaning.needs, name)
  proof never_further(meaning.expression, @scope, @distances(), @scope, [])
  Typed { expression: meaning.expression, type: meaning.type, at }
}

// Adds to what the formula needs, unless its place can't supply that.
fn Reader.note(edit self, needs: Needs, word: Token) {
  claim if succeeds {
    @continues(old self) and Int(@needs.reach) >= Int(needs.reach)
  }

  if @place.refusal(needs, word.text) is some(message) { fail word.mistake(message) }

  @needs = Needs {
    own_node: @needs.own_node or needs.own_node,
    variables: @needs.variables or needs.variables,
    reach: @needs.reach.farther(needs.reach),
  }
}

fn Place.refusal(self, needs: Needs, word: Str) -> Text? {
  if self is :rule and needs.reach is :more {
    return "a rule may read only its node and that node's neighbors, but '{word}' reaches further here"
  }

  if self is :constant and needs.variables { return "'{word}' can change, so it isn't a constant" }
  if self is :constant | :health and needs.own_node {
    return "say which node's '{word}' you mean, as in all(n in nodes: ... n.{word} ...)"
  }

  none
}

fn Reader.meaning(self, name: Token) -> Meaning {
  claim if succeeds { result.is_true_in(@scope) }

  @check_shape(name)
  if @names.get(name.text) is some(meaning) { return meaning }
  if name.kind is :name { fail name.mistake("'{name.text}' isn't declared above this") }
  fail name.instead_of("a value")
}

fn Reader.check_shape(self, word: Token) {
  if word.text is "left" | "right" and not @network.is_ring() {
    fail word.mistake("'{word.text}' needs --ring, but this is {@network.describe()}")
  }

  if word.text is "parent" | "children" and not @network.is_tree() {
    fail word.mistake("'{word.text}' needs a tree, but this is {@network.describe()}")
  }
}

fn Reader.check_unused(self, name: Token) {
  if @names.has(name.text) or @items.any(item => item.0 == name.text) {
    fail name.mistake("'{name.text}' is already declared")
  }
}

// Reads each `.name` after a node, apart from a set of nodes, which is left for a fold.
fn Reader.attributes(edit self, take first: Typed) -> Typed {
  proved require @covers(first)
  claim if succeeds { @continues(old self) and @covers(result) }

  var owner = first
  while not @tokens.second_is("neighbors")
      and not @tokens.second_is("children")
      and @tokens.eat(".") {
    name = @tokens.next()
    meaning = @meaning(name)
    if not meaning.needs.own_node { fail name.mistake("'{name.text}' doesn't belong to a node") }
    hops = owner.hops()
    @note(Needs { variables: meaning.needs.variables, reach: hops.plus(meaning.needs.reach) }, name)
    type: Type = if meaning.type is :node(onward) { :node(hops.plus(onward)) } else { meaning.type }
    at = owner.at
    owner = Typed { expression: :of(owner.expression, meaning.expression, name.at), type, at }
  }

  owner
}

// Reads the inside of a fold's parentheses.
fn Reader.fold(edit self, gather: Gather, at: Size) -> Typed {
  claim if succeeds { @continues(old self) and @covers(result) }

  name = @tokens.name()
  @check_unused(name)
  @tokens.skip("in")
  (items, item_type) = @fold_items()
  spec inner = @distances() + [@scope.item_distance(items, @distances())]

  @items.push((name.text, item_type))
  filter: Expression = if @tokens.eat("where") { @expression(:truth) } else { :number(1) }
  @tokens.skip(":")
  body = @expression(if gather is :sum | :min | :max { :number } else { :truth })
  proof never_further(filter, @scope, inner, @scope, @distances())
  proof never_further(body, @scope, inner, @scope, @distances())
  _ = @items.pop()

  (type, if_empty) = fold_result(gather, item_type)
  Typed { expression: :fold(Box.of(Fold { gather, items, filter, body, if_empty, at })), type, at }
}

// The type of a fold, and its value if no item counts.
fn fold_result(gather: Gather, item: Type) -> (Type, Int?) {
  match gather {
    :all => (:truth, 1)
    :any => (:truth, 0)
    :count | :sum => (:number, 0)
    :min | :max => (:number, none)
    :first => (item, if item is :number { none } else { no_node })
  }
}

// Reads what a fold ranges over, and returns it with the type of each item.
fn Reader.fold_items(edit self) -> (Items, Type) {
  claim if succeeds { @continues(old self) and @covers_set(result.0, result.1) }

  next = copy @tokens.peek()
  if @tokens.eat("nodes") {
    @note(Needs { reach: :more }, next)
    return (:range(:number(0), :number(@network.size() - 1)), :node(:more))
  }

  if next.text is "neighbors" | "children" {
    @note(Needs { own_node: true }, next)
    return @nodes_around(Typed { expression: :own(:id), type: :node(:zero), at: next.at })
  }

  start = @operation(0)
  if @tokens.eat(".") { return @nodes_around(start) }
  low = start.of_type(:number)
  @tokens.skip("..")
  (:range(low, @expression(:number)), :number)
}

fn Reader.nodes_around(edit self, take owner: Typed) -> (Items, Type) {
  proved require @covers(owner)
  claim if succeeds { @continues(old self) and @covers_set(result.0, result.1) }

  set = @tokens.next()
  @check_shape(set)
  hops = owner.hops()
  @note(Needs { reach: hops }, set)
  node = owner.expression
  (if set.text == "children" { :children(node) } else { :neighbors(node) }, :node(hops.plus(:one)))
}

fn Reader.conditional(edit self, at: Size) -> Typed {
  claim if succeeds { @continues(old self) and @covers(result) }

  condition = @expression(:truth)
  @tokens.skip("then")
  yes = @operation(0)
  @tokens.skip("else")
  no = @operation(0)
  type = yes.type.join(no.type) else fail no.instead_of(yes.type)
  Typed { expression: :choose(condition, yes.expression, no.expression), type, at }
}

// Reads the arguments of abs(a), min(a, b) or max(a, b).
fn Reader.call(edit self, function: Token) -> Typed {
  claim if succeeds { @continues(old self) and @covers(result) }

  a = @expression(:number)
  expression: Expression = if function.text == "abs" {
    :binary(:distance, a, :number(0), function.at)
  } else {
    @tokens.skip(",")
    operator: Operator = if function.text == "min" { :smaller } else { :larger }
    :binary(operator, a, @expression(:number), function.at)
  }

  Typed { expression, type: :number, at: function.at }
}

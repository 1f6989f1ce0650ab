// Expressions whose names and types have been checked, and how to work out their values.
import ./network { Network, Node }
import ./state { Values, no_node }
import ./tokens { Mistake }

pub type Operator =
  | plus
  | minus
  | times
  | divide
  | remainder
  | smaller
  | larger
  | distance
  | equal
  | unequal
  | less
  | at_most
  | greater
  | at_least

// An expression is worked out at some node. Each `at` is where to point in the rules if that part
// has no value.
pub type Expression =
  | number(Int)
  | binary(operator: Operator, left: Expression, right: Expression, at: Size)
  | choose(condition: Expression, yes: Expression, no: Expression)
  | own(Fact)
  | variable(Size)
  | definition(index: Size, height: Int)
  | of(node: Expression, attribute: Expression, at: Size)  // The attribute, at that node.
  | item(depth: Size)  // The current item of a fold. The innermost fold has depth 0.
  | fold(Box<Fold>)

pub type Fact = id | degree | left | right | parent

pub type Gather = all | any | count | sum | min | max | first

pub type Items =
  | range(low: Expression, high: Expression)
  | neighbors(node: Expression)
  | children(node: Expression)

// Such as `min(n in neighbors where n.awake: n.x)`.
pub data Fold {
  gather: Gather,
  items: Items,
  filter: Expression,
  body: Expression,
  if_empty: Int?,
  at: Size,
}

// A whole expression, and where it starts in the rules.
pub data Formula { expression: Expression, at: Size }

type Evaluator<V: Values> {
  definitions: [Expression],
  network: read Network,
  values: read V,
  items: List<Int> = [],
}

pub fn Formula.value<V: Values>(
  self,
  definitions: [Expression],
  network: Network,
  values: V,
  node: Node,
) -> Int {
  var evaluator = Evaluator { definitions, network, values }
  evaluator.value(@expression, node)
}

// The reader refuses anything higher, so that evaluation can't overflow the stack.
pub const max_height = 2000

// How deeply the expression is nested, including the definitions that it uses.
pub fn Expression.height(self) -> Int {
  max_depth max_height

  1 + match self {
    :number(_) | :own(_) | :variable(_) | :item(_) => 0
    :definition(_, height) => height
    :binary(_, a, b, _) | :of(a, b, _) => max(a.height(), b.height())
    :choose(a, b, c) => max(a.height(), max(b.height(), c.height()))
    :fold(fold) => {
      items = match fold.items {
        :range(low, high) => max(low.height(), high.height())
        :neighbors(node) | :children(node) => node.height()
      }

      max(items, max(fold.filter.height(), fold.body.height()))
    }
  }
}

fn Evaluator.value(edit self, expression: Expression, here: Node) -> Int {
  match expression {
    :number(value) => value
    :binary(operator, left, right, at) =>
      operator.apply(@value(left, here), @value(right, here), at)
    :choose(condition, yes, no) => {
      if @value(condition, here) == 1 { @value(yes, here) } else { @value(no, here) }
    }
    :own(fact) => fact.value(@network, here)
    :variable(index) => @values.get(index, here)
    :definition(index, _) => @value(@definitions[index], here)
    :of(node, attribute, at) => @value(attribute, as_node(@value(node, here), at))
    :item(depth) => @items[@items.size - 1 - depth]
    :fold(fold) => @fold(fold, here)
  }
}

fn as_node(value: Int, at: Size) -> Node {
  if value == no_node {
    fail Mistake { at, message: "this reads from none, which isn't a node" }
  }

  Node(value)
}

fn Fact.value(self, network: Network, node: Node) -> Int {
  match self {
    :id => node
    :degree => network.neighbors(node).size
    :left => network.left(node)
    :right => network.right(node)
    :parent => if network.parent(node) is some(parent) { parent } else { no_node }
  }
}

fn Evaluator.fold(edit self, fold: Fold, here: Node) -> Int {
  var total: Int? = none
  match fold.items {
    :range(low, high) => for item in @value(low, here)..=@value(high, here) {
      if @gather(fold, item, here, edit total) { break }
    }
    :neighbors(owner) | :children(owner) => {
      node = as_node(@value(owner, here), fold.at)
      network = @network
      skipped = if fold.items is :children(_) { network.parent(node) } else { none }
      for neighbor in network.neighbors(node) {
        if skipped != neighbor and @gather(fold, neighbor, here, edit total) { break }
      }
    }
  }

  total
    else fold.if_empty
    else fail Mistake { at: fold.at, message: "{fold.gather.name} has nothing to choose from" }
}

// Adds one item to the total. Returns true if later items can't change it.
fn Evaluator.gather(edit self, fold: Fold, item: Int, here: Node, edit total: Int?) -> Bool {
  @items.push(item)
  found: Int? = if @value(fold.filter, here) == 1 { @value(fold.body, here) } else { none }
  _ = @items.pop()
  value = found else return false

  total = match fold.gather {
    :all | :any => value
    :count | :sum => Operator.plus.apply(total else 0, value, fold.at)
    :min => min(total else value, value)
    :max => max(total else value, value)
    :first => if value == 1 { item } else { none }
  }

  match fold.gather {
    :all => value == 0
    :any | :first => value == 1
    :count | :sum | :min | :max => false
  }
}

// Division rounds down, so that `(x - 1) % K` stays in 0..K-1.
fn Operator.apply(self, a: Int, b: Int, at: Size) -> Int {
  if b == 0 and self is :divide | :remainder {
    fail Mistake { at, message: "this divides by zero" }
  }

  value: Int? = match self {
    :plus => a.checked_add(b)
    :minus => a.checked_sub(b)
    :times => a.checked_mul(b)
    :divide => if b == -1 { a.checked_mul(-1) } else { a.floor_div(b) }
    :remainder => a.floor_mod(b)
    :smaller => min(a, b)
    :larger => max(a, b)
    :distance => max(a, b).checked_sub(min(a, b))
    :equal => Int(a == b)
    :unequal => Int(a != b)
    :less => Int(a < b)
    :at_most => Int(a <= b)
    :greater => Int(a > b)
    :at_least => Int(a >= b)
  }

  value else fail Mistake { at, message: "this doesn't fit in 64 bits" }
}

// Expressions whose names and types have been checked, and how to work out their values.
import ./network { Network, Node }
import ./reach { Scope, can_read, is_within, links_between, never_further }
import ./state { Values, no_node }
import ./tokens { Mistake }

pub type Operator =
  | plus
  | minus
  | times
  | divide
  | remainder
  | smaller
  | larger
  | distance
  | equal
  | unequal
  | less
  | at_most
  | greater
  | at_least

// An expression is worked out at some node. Each `at` is where to point in the rules if that part
// has no value.
pub type Expression =
  | number(Int)
  | binary(operator: Operator, left: Expression, right: Expression, at: Size)
  | choose(condition: Expression, yes: Expression, no: Expression)
  | own(Fact)
  | variable(Size)
  // A shared definition has the same value at every node.
  | definition(index: Size, height: Int, is_shared: Bool)
  | of(node: Expression, attribute: Expression, at: Size)  // The attribute, at that node.
  | item(depth: Size)  // The current item of a fold. The innermost fold has depth 0.
  | fold(Box<Fold>)

pub type Fact = id | degree | left | right | parent

pub type Gather = all | any | count | sum | min | max | first

pub type Items =
  | range(low: Expression, high: Expression)
  | neighbors(node: Expression)
  | children(node: Expression)

// Such as `min(n in neighbors where n.awake: n.x)`.
pub data Fold {
  gather: Gather,
  items: Items,
  filter: Expression,
  body: Expression,
  if_empty: Int?,
  at: Size,
}

// A whole expression, and where it starts in the rules.
pub data Formula { expression: Expression, at: Size }

// A definition that has fewer parts than this to work out is quicker to repeat than to remember.
const worth_remembering = 64

// Works out one formula, in one state.
type Evaluator<V: Values> {
  definitions: [Expression],
  network: read Network,
  values: read V,
  items: List<Int> = [],
  // The values of definitions, by their index and node. A shared one has no node.
  known: Map<(Size, Node?), Int> = Map(),
  // A lower bound on how many parts would have been worked out by now, if nothing were remembered.
  cost_afresh: Int = 0,
  scope: ProofOnly<Scope>,
}
  claim @scope.describes(@definitions), @scope.points_nearby(@values, @network)
  claim every key, value in @known {
    if key.1 is some(node) {
      is_within(@network, node, value, @scope.definition_distance(key.0))
    }
  }

spec fn Evaluator.distances(self, here: Node) -> [Int] {
  @items.map(item => links_between(@network, here, item))
}

spec fn Evaluator.can_work_out(self, expression: Expression, here: Node, items: [Int]) -> Bool {
  can_read(@values, @network, here, @scope.reach(expression, items))
}

// Whether it can work out the fold's filter and body, for an item that's this far away.
spec fn Evaluator.can_gather(self, fold: Fold, here: Node, distance: Int) -> Bool {
  items = @distances(here) + [distance]
  @can_work_out(fold.filter, here, items) and @can_work_out(fold.body, here, items)
}

pub fn Formula.value<V: Values>(
  self,
  definitions: [Expression],
  network: Network,
  values: V,
  node: Node,
  scope: ProofOnly<Scope>,
) -> Int {
  proved require scope.describes(definitions), scope.points_nearby(values, network)
  proved require can_read(values, network, node, scope.reach(@expression, []))

  var evaluator = Evaluator { definitions, network, values, scope }
  evaluator.value(@expression, node)
}

// The reader refuses anything higher, so that evaluation can't overflow the stack.
pub const max_height = 2000

// How deeply the expression is nested, including the definitions that it uses.
pub fn Expression.height(self) -> Int {
  max_depth max_height

  1 + match self {
    :number(_) | :own(_) | :variable(_) | :item(_) => 0
    :definition(_, height, _) => height
    :binary(_, a, b, _) | :of(a, b, _) => max(a.height(), b.height())
    :choose(a, b, c) => max(a.height(), max(b.height(), c.height()))
    :fold(fold) => {
      items = match fold.items {
        :range(low, high) => max(low.height(), high.height())
        :neighbors(node) | :children(node) => node.height()
      }

      max(items, max(fold.filter.height(), fold.body.height()))
    }
  }
}

fn Evaluator.value(edit self, expression: Expression, here: Node) -> Int {
  proved require @can_work_out(expression, here, @distances(here))
  claim if succeeds {
    @items == old @items
      and is_within(@network, here, result, @scope.distance(expression, @distances(here)))
  }

  @cost_afresh += 1
  match expression {
    :number(value) => value
    :binary(operator, left, right, at) =>
      operator.apply(@value(left, here), @value(right, here), at)
    :choose(condition, yes, no) => {
      if @value(condition, here) == 1 { @value(yes, here) } else { @value(no, here) }
    }
    :own(fact) => fact.value(@network, here)
    :variable(index) => @values.get(index, here)
    :definition(index, _, is_shared) => @definition(index, is_shared, here)
    :of(node, attribute, at) => {
      there = as_node(@value(node, here), at)
      proof never_further(attribute, @scope, @distances(there), @scope, [])
      @value(attribute, there)
    }
    :item(depth) => @items[@items.size - 1 - depth]
    :fold(fold) => @fold(fold, here)
  }
}

// Definitions build on each other, so working out each use afresh could take exponential time. One
// is still worked out only when it's needed, since it may have a mistake.
fn Evaluator.definition(edit self, index: Size, is_shared: Bool, here: Node) -> Int {
  proved require @can_work_out(:definition(index, 0, is_shared), here, [])
  claim if succeeds {
    @items == old @items
      and (is_shared or is_within(@network, here, result, @scope.definition_distance(index)))
  }

  key: (Size, Node?) = (index, if is_shared { none } else { here })
  if not @known.is_empty() and @known.get(key) is some(value) {
    @cost_afresh += worth_remembering  // It cost at least this, or it wouldn't be known.
    return value
  }

  definition = @definitions[index]
  cost_before = @cost_afresh
  proof never_further(definition, @scope, @distances(here), @scope, [])
  value = @value(definition, here)
  if @cost_afresh - cost_before >= worth_remembering { @known[key] = value }
  value
}

fn as_node(value: Int, at: Size) -> Node {
  if value == no_node {
    fail Mistake { at, message: "this reads from none, which isn't a node" }
  }

  Node(value)
}

fn Fact.value(self, network: Network, node: Node) -> Int {
  match self {
    :id => node
    :degree => network.neighbors(node).size
    :left => network.left(node)
    :right => network.right(node)
    :parent => if network.parent(node) is some(parent) { parent } else { no_node }
  }
}

fn Evaluator.fold(edit self, fold: Fold, here: Node) -> Int {
  spec item_distance = old @scope.item_distance(fold.items, @distances(here))
  proved require can_read(@values, @network, here, @scope.set_reach(fold.items, @distances(here)))
  proved require @can_gather(fold, here, item_distance)
  claim if succeeds { @items == old @items }
  claim if succeeds and fold.gather is :first and fold.if_empty == no_node {
    is_within(@network, here, result, item_distance)
  }

  var total: Int? = none
  match fold.items {
    :range(low, high) => for item in @value(low, here)..=@value(high, here) {
      proof nearer_item(self, fold, here, item, item_distance)
      if @gather(fold, item, here, edit total) { break }
    }
    :neighbors(owner) | :children(owner) => {
      node = as_node(@value(owner, here), fold.at)
      network = @network
      skipped = if fold.items is :children(_) { network.parent(node) } else { none }
      for neighbor in network.neighbors(node) {
        if skipped != neighbor and @gather(fold, neighbor, here, edit total) { break }
      }
    }
  }

  total
    else fold.if_empty
    else fail Mistake { at: fold.at, message: "{fold.gather.name} has nothing to choose from" }
}

proof fn nearer_item<V: Values>(
  evaluator: Evaluator<V>,
  fold: Fold,
  here: Node,
  item: Int,
  limit: Int,
) {
  spec distance = links_between(evaluator.network, here, item)

  require distance <= limit, evaluator.can_gather(fold, here, limit)

  claim evaluator.can_gather(fold, here, distance)

  scope = evaluator.scope
  outer = evaluator.distances(here)
  never_further(fold.filter, scope, outer + [distance], scope, outer + [limit])
  never_further(fold.body, scope, outer + [distance], scope, outer + [limit])
}

// Adds one item to the total. Returns true if later items can't change it.
fn Evaluator.gather(edit self, fold: Fold, item: Int, here: Node, edit total: Int?) -> Bool {
  proved require @can_gather(fold, here, links_between(@network, here, item))
  claim if succeeds { @items == old @items }
  claim if succeeds and fold.gather is :first {
    total is none or total == item or total == old total
  }

  @items.push(item)
  found: Int? = if @value(fold.filter, here) == 1 { @value(fold.body, here) } else { none }
  _ = @items.pop()
  value = found else return false

  total = match fold.gather {
    :all | :any => value
    :count | :sum => Operator.plus.apply(total else 0, value, fold.at)
    :min => min(total else value, value)
    :max => max(total else value, value)
    :first => if value == 1 { item } else { none }
  }

  match fold.gather {
    :all => value == 0
    :any | :first => value == 1
    :count | :sum | :min | :max => false
  }
}

// Division rounds down, so that `(x - 1) % K` stays in 0..K-1.
fn Operator.apply(self, a: Int, b: Int, at: Size) -> Int {
  if b == 0 and self is :divide | :remainder {
    fail Mistake { at, message: "this divides by zero" }
  }

  value: Int? = match self {
    :plus => a.checked_add(b)
    :minus => a.checked_sub(b)
    :times => a.checked_mul(b)
    :divide => if b == -1 { a.checked_mul(-1) } else { a.floor_div(b) }
    :remainder => a.floor_mod(b)
    :smaller => min(a, b)
    :larger => max(a, b)
    :distance => max(a, b).checked_sub(min(a, b))
    :equal => Int(a == b)
    :unequal => Int(a != b)
    :less => Int(a < b)
    :at_most => Int(a <= b)
    :greater => Int(a > b)
    :at_least => Int(a >= b)
  }

  value else fail Mistake { at, message: "this doesn't fit in 64 bits" }
}

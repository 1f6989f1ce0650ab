// How far from its node an expression can read. Only proofs use this: the reader is proved never to
// underestimate it, and the evaluator never to read any further.
import ./expression { Expression, Items }
import ./network { Network, Node }
import ./state { Values, Variable, no_node }

// Distances are in links, and this one stands for any that's beyond a node's neighbors.
pub const far = 2

// The most that an expression's `distance` and `reach` can be.
pub spec data Bounds { distance: Int, reach: Int } where distance >= 0, reach >= 0

// The variables and definitions that have been declared.
pub spec data Scope { variables: List<Variable> = [], definitions: List<Bounds> = [] }

// How far away the node that an expression names can be. `items` has that distance for the current
// item of each enclosing fold, with the innermost last.
pub spec fn Scope.distance(self, expression: Expression, items: [Int]) -> Int {
  claim 0 <= result <= far

  match expression {
    :number(value) => if value == no_node { 0 } else { far }
    :own(:id) => 0
    :own(:left | :right | :parent) => 1
    :own(:degree) | :binary(_, _, _, _) => far
    :choose(_, yes, no) => max(@distance(yes, items), @distance(no, items))
    :variable(index) => if index < @variables.size and @variables[index].domain is :neighbor {
      1
    } else {
      far
    }
    :definition(index, _, is_shared) => if is_shared { far } else { @definition_distance(index) }
    :of(node, attribute, _) => min(@distance(node, items) + @distance(attribute, []), far)
    :item(depth) => if depth < items.size {
      max(0, min(items[items.size - 1 - depth], far))
    } else {
      far
    }
    :fold(fold) => if fold.gather is :first and fold.if_empty == no_node {
      @item_distance(fold.items, items)
    } else {
      far
    }
  }
}

pub spec fn Scope.definition_distance(self, index: Size) -> Int {
  if index < @definitions.size { min(@definitions[index].distance, far) } else { far }
}

pub spec fn Scope.item_distance(self, set: Items, items: [Int]) -> Int {
  claim 0 <= result <= far

  match set {
    :range(_, _) => far
    :neighbors(node) | :children(node) => min(@distance(node, items) + 1, far)
  }
}

// How far away a node can be, if working out the expression reads anything from it.
pub spec fn Scope.reach(self, expression: Expression, items: [Int]) -> Int {
  claim 0 <= result <= far

  match expression {
    :number(_) | :own(_) | :variable(_) | :item(_) => 0
    :binary(_, a, b, _) => max(@reach(a, items), @reach(b, items))
    :choose(a, b, c) => max(@reach(a, items), max(@reach(b, items), @reach(c, items)))
    :definition(index, _, _) => if index < @definitions.size {
      min(@definitions[index].reach, far)
    } else {
      far
    }
    :of(node, attribute, _) =>
      max(@reach(node, items), min(@distance(node, items) + @reach(attribute, []), far))
    :fold(fold) => {
      inner = items + [@item_distance(fold.items, items)]
      max(@set_reach(fold.items, items), max(@reach(fold.filter, inner), @reach(fold.body, inner)))
    }
  }
}

pub spec fn Scope.set_reach(self, set: Items, items: [Int]) -> Int {
  claim 0 <= result <= far

  match set {
    :range(low, high) => max(@reach(low, items), @reach(high, items))
    :neighbors(node) | :children(node) => max(@reach(node, items), @distance(node, items))
  }
}

// Whether an expression that's inside no fold keeps to these bounds.
pub spec fn Scope.keeps(self, expression: Expression, bounds: Bounds) -> Bool {
  @distance(expression, []) <= bounds.distance and @reach(expression, []) <= bounds.reach
}

pub spec fn Scope.describes(self, definitions: [Expression]) -> Bool {
  @definitions.size == definitions.size
    and every at, definition in definitions { @keeps(definition, @definitions[at]) }
}

// Whether `to` is at most this far from `from`, or is none.
pub spec fn is_within(network: Network, from: Int, to: Int, distance: Int) -> Bool {
  links_between(network, from, to) <= distance
}

pub spec fn links_between(network: Network, from: Int, to: Int) -> Int {
  if to == from or to == no_node { 0 } else if network.is_neighbor(from, to) { 1 } else { far }
}

// Whether `values` has every node that's this near.
pub spec fn can_read<V: Values>(values: V, network: Network, from: Int, distance: Int) -> Bool {
  values.shows(from) and every node: Node {
    if is_within(network, from, node, distance) { values.shows(node) }
  }
}

// Whether each `neighbor` variable points to a neighbor of the node that has it, or to none.
pub spec fn Scope.points_nearby<V: Values>(self, values: V, network: Network) -> Bool {
  every at: Size, node: Node, value: Int {
    if values.holds(at, node, value)
        and at < @variables.size
        and @variables[at].domain is :neighbor {
      is_within(network, node, value, 1)
    }
  }
}

pub spec fn Scope.extends(self, earlier: Scope) -> Bool {
  earlier.variables.is_prefix_of(@variables) and earlier.definitions.is_prefix_of(@definitions)
}

// Whether `items` ends with distances that are no greater than those in `limits`.
pub spec fn are_within(items: [Int], limits: [Int]) -> Bool {
  limits.size <= items.size
    and every at, limit in limits { items[items.size - limits.size + at] <= limit }
}

// Later declarations and nearer items never make an expression reach further.
pub proof fn never_further(
  expression: Expression,
  later: Scope,
  nearer: [Int],
  scope: Scope,
  items: [Int],
) {
  require later.extends(scope), are_within(nearer, items)
  claim later.distance(expression, nearer) <= scope.distance(expression, items)
  claim later.reach(expression, nearer) <= scope.reach(expression, items)

  if expression is :binary(_, a, b, _) {
    never_further(a, later, nearer, scope, items)
    never_further(b, later, nearer, scope, items)
  }

  if expression is :choose(a, b, c) {
    never_further(a, later, nearer, scope, items)
    never_further(b, later, nearer, scope, items)
    never_further(c, later, nearer, scope, items)
  }

  if expression is :of(node, attribute, _) {
    never_further(node, later, nearer, scope, items)
    never_further(attribute, later, [], scope, [])
  }

  if expression is :fold(fold) {
    if fold.items is :range(low, high) {
      never_further(low, later, nearer, scope, items)
      never_further(high, later, nearer, scope, items)
    }

    if fold.items is :neighbors(node) | :children(node) {
      never_further(node, later, nearer, scope, items)
    }

    inner_nearer = nearer + [later.item_distance(fold.items, nearer)]
    inner = items + [scope.item_distance(fold.items, items)]
    never_further(fold.filter, later, inner_nearer, scope, inner)
    never_further(fold.body, later, inner_nearer, scope, inner)
  }
}

// The variables that each node has, and the values that they hold across a network.
import random
import ./network { Network, Node, has_no_repeats, parse_node }

// Every value is an Int. A truth value is 0 or 1, a choice is its position in the declaration, and
// a node is its number.
pub const no_node = -1

pub type Domain =
  | numbers(low: Int, high: Int)
  | truth
  | choices(List<Text>)
  | neighbor  // One of the node's own neighbors, or none.

pub data Variable { name: Text, domain: Domain }

// There's a column for each variable, with a value for each node.
pub data State { columns: List<List<Int>> }

// What an expression reads variables from.
pub trait Values {
  spec shows(self, node: Int) -> Bool
  spec holds(self, variable: Size, node: Node, value: Int) -> Bool

  get(self, variable: Size, node: Node) -> Int
    proved require @shows(node)
    claim @holds(variable, node, result)
}

pub State is Values {
  spec fn shows(self, _node: Int) -> Bool { true }

  spec fn holds(self, variable: Size, node: Node, value: Int) -> Bool {
    variable < @columns.size and @columns[variable].get(node) == value
  }

  fn get(self, variable: Size, node: Node) -> Int { @columns[variable][node] }
}

pub type BadState { pub message: Text }

pub fn Domain.allows(self, value: Int, neighbors: [Node]) -> Bool {
  claim result == @has(value, neighbors)

  match self {
    :numbers(low, high) => low <= value <= high
    :truth => 0 <= value <= 1
    :choices(names) => 0 <= value < names.size
    :neighbor => value == no_node or neighbors.any(neighbor => neighbor == value)
  }
}

// What a declaration means. Claims use this and not `allows`, so that a slip there can't hide.
pub spec fn Domain.has(self, value: Int, neighbors: [Node]) -> Bool {
  match self {
    :numbers(low, high) => not (value < low or value > high)
    :truth => value is 0 | 1
    :choices(names) => names.get(value) is not none
    :neighbor => value == no_node or any neighbor in neighbors { neighbor == value }
  }
}

// Whether each node has a value for each variable, and one that its declaration allows.
pub spec fn State.fits(self, variables: [Variable], network: Network) -> Bool {
  @columns.size == variables.size
    and every at, column in @columns { variables[at].domain.allows_column(column, network) }
}

pub spec fn State.value(self, variable: Int, node: Int) -> Int {
  if 0 <= variable < @columns.size { @columns[variable].get(node) else 0 } else { 0 }
}

spec fn Domain.allows_column(self, column: [Int], network: Network) -> Bool {
  column.size == network.size()
    and every node, value in column { @has(value, network.neighbors(Node(node))) }
}

pub fn Domain.describe(self) -> Text {
  match self {
    :numbers(low, high) => "in {low}..{high}"
    :truth => "true or false"
    :choices(names) => "one of {names.join(", ")}"
    :neighbor => "a neighbor or none"
  }
}

pub fn Domain.show(self, value: Int) -> Text {
  match self {
    :numbers(_, _) => "{value}"
    :truth => "{value == 1}"
    :choices(names) => names[value]
    :neighbor => if value == no_node { "none" } else { "{value}" }
  }
}

fn Domain.read(self, word: Str) -> Int? {
  match self {
    :numbers(_, _) => word.to_int()
    :truth => match word {
      "false" => 0
      "true" => 1
      else => none
    }
    :choices(names) => names.find_where(name => name == word)
    :neighbor => if word == "none" { no_node } else { Int(try parse_node(word)) }
  }
}

// How many values it allows at a node that has these neighbors.
pub fn Domain.size(self, neighbors: [Node]) -> Int {
  claim result == @count(neighbors)

  match self {
    :numbers(low, high) => high - low + 1
    :truth => 2
    :choices(names) => names.size
    :neighbor => neighbors.size + 1
  }
}

// Counts through those values from the lowest, so none comes before any neighbor.
pub fn Domain.value_at(self, position: Int, neighbors: [Node]) -> Int {
  proved require 0 <= position < @count(neighbors), has_no_repeats(neighbors)
  claim @has(result, neighbors), @rank(result, neighbors) == position

  match self {
    :numbers(low, _) => low + position
    :truth | :choices(_) => position
    :neighbor => if position == 0 { no_node } else { neighbors[position - 1] }
  }
}

pub fn Domain.position(self, value: Int, neighbors: [Node]) -> Int {
  claim result == @rank(value, neighbors)

  match self {
    :numbers(low, _) => value - low
    :truth | :choices(_) => value
    :neighbor => if neighbors.find_where(node => node == value) is some(at) { at + 1 } else { 0 }
  }
}

pub spec fn Domain.count(self, neighbors: [Node]) -> Int {
  match self {
    :numbers(low, high) => high - low + 1
    :truth => 2
    :choices(names) => names.size
    :neighbor => neighbors.size + 1
  }
}

pub spec fn Domain.rank(self, value: Int, neighbors: [Node]) -> Int {
  match self {
    :numbers(low, _) => value - low
    :truth | :choices(_) => value
    :neighbor => if neighbors.find_where(node => node == value) is some(at) { at + 1 } else { 0 }
  }
}

// Each value that a declaration allows has a position of its own.
pub proof fn ranks_apart(domain: Domain, a: Int, b: Int, neighbors: [Node]) {
  require domain.has(a, neighbors), domain.has(b, neighbors)
  claim 0 <= domain.rank(a, neighbors) < domain.count(neighbors)
  claim (domain.rank(a, neighbors) == domain.rank(b, neighbors)) == (a == b)
}

fn Domain.pick(self, neighbors: [Node], edit rng: random.Rng) -> Int {
  claim @has(result, neighbors)

  match self {
    :numbers(low, high) => rng.between(low, high)
    :truth => rng.below(2)
    :choices(names) => rng.below(names.size)
    :neighbor => {
      at = rng.below(neighbors.size + 1)
      if at == neighbors.size { no_node } else { neighbors[at] }
    }
  }
}

// Gives each variable of each node any value that it may hold, all equally likely.
pub fn scramble(variables: [Variable], network: Network, edit rng: random.Rng) -> State {
  claim result.fits(variables, network)

  var columns = List<List<Int>>()
  for variable in variables {
    var column = List<Int>()
    for node in 0..network.size() {
      column.push(variable.domain.pick(network.neighbors(node), edit rng))
    }

    columns.push(column)
  }

  State { columns }
}

pub fn State.set_node(edit self, node: Node, values: [Int]) {
  claim @columns.size == old @columns.size, values.size >= @columns.size
  claim every variable, column in old @columns {
    node < column.size and @columns[variable] == column.with_item_at(node, values[variable])
  }

  for variable in 0..@columns.size { @columns[variable][node] = values[variable] }
}

// Writes a state as `parse` reads it, as in "x=2,0,1 awake=true,true,false".
pub fn State.show(self, variables: [Variable]) -> Text {
  @show_only(variables, List.filled_by(variables.size, at => at))
}

// Writes just the variables at these positions.
pub fn State.show_only(self, variables: [Variable], positions: [Size]) -> Text {
  var words = List<Text>()
  for at in positions {
    variable = variables[at]
    words.push("{variable.name}={@columns[at].map(value => variable.domain.show(value)).join(",")}")
  }

  words.join(" ")
}

pub fn parse(text: Str, variables: [Variable], network: Network) -> State {
  claim if succeeds { result.fits(variables, network) }

  var given = Map<Text, Text>()
  for word in text.words() {
    (name, some(values)) = word.cut('=')
      else fail BadState { message: "expected NAME=VALUE,VALUE,... but found '{word}'" }
    if not variables.any(variable => variable.name == name) {
      fail BadState { message: "there's no variable '{name}'" }
    }

    if given.has(name) { fail BadState { message: "{name} is given twice" } }
    given[name] = values
  }

  var columns = List<List<Int>>()
  for variable in variables {
    values = given.get(variable.name) else fail BadState { message: "{variable.name} isn't given" }
    columns.push(parse_column(values, variable, network))
  }

  State { columns }
}

fn parse_column(text: Str, variable: Variable, network: Network) -> List<Int> {
  claim if succeeds { variable.domain.allows_column(result, network) }

  words = text.split(',').list()
  if words.size != network.size() {
    count = words.size.with_noun("value", "values")
    fail BadState { message: "{variable.name} has {count}, for {network.describe()}" }
  }

  var column = List<Int>()
  for node, word in words {
    if variable.domain.read(word) is some(value)
        and variable.domain.allows(value, network.neighbors(node)) {
      column.push(value)
    } else {
      expected = variable.domain.describe()
      fail BadState { message: "node {node}'s {variable.name} must be {expected}, not '{word}'" }
    }
  }

  column
}

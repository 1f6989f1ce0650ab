// All that a node can see of a state. A rule is run on one of these, and never on the state itself.
import ./network { Network, Node }
import ./state { State, Values }

pub type Neighborhood {
  pub readonly network: read Network,
  pub readonly node: Node,
  pub readonly own: List<Int>,  // The value of each variable.
  around: List<List<Int>>,      // For each variable, its value at each neighbor.
}

pub fn Neighborhood.new(network: Network, state: State, node: Node) -> Neighborhood {
  require node < network.size(), state.columns.all(column => column.size == network.size())
  claim never panics
  claim terminates

  claim result.node == node and identical(result.network, network)
  claim result.own.size == state.columns.size and result.around.size == state.columns.size
  claim every variable, column in state.columns {
    result.own[variable] == column[node]
      and result.around[variable].size == network.neighbors(node).size
      and every at, neighbor in network.neighbors(node) {
        result.around[variable][at] == column[neighbor]
      }
  }

  own = state.columns.map(column => column[node])
  around = state.columns.map(column => network.neighbors(node).map(neighbor => column[neighbor]))
  Neighborhood { network, node, own, around }
}

pub Neighborhood is Values {
  spec fn shows(self, node: Int) -> Bool { node == @node or @network.is_neighbor(@node, node) }

  spec fn holds(self, variable: Size, node: Node, value: Int) -> Bool {
    if node == @node { return @own.get(variable) == value }
    variable < @around.size
      and @node < @network.size()
      and any at, neighbor in @network.neighbors(@node) {
        neighbor == node and @around[variable].get(at) == value
      }
  }

  fn get(self, variable: Size, node: Node) -> Int {
    if node == @node { @own[variable] } else { @around[variable][@position(node)] }
  }
}

fn Neighborhood.position(self, neighbor: Node) -> Size {
  proved require @network.is_neighbor(@node, neighbor)
  claim never panics

  found = @network.find_neighbor(@node, neighbor)
  prove found is not none
  found else panic("the reader refuses a rule that reads past its neighbors")
}

// Whatever a rule reads from a neighborhood is what the state held when that was made.
pub proof fn shows_the_state(
  network: Network,
  state: State,
  node: Node,
  variable: Size,
  other: Node,
) {
  require node < network.size(), every column in state.columns { column.size == network.size() }
  require other == node or network.is_neighbor(node, other)
  claim if Neighborhood(network, state, node) returns seen
      and seen.get(variable, other) returns value {
    value == state.columns[variable][other]
  }
}

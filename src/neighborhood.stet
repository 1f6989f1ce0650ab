// All that a node can see of a state. A rule is run on one of these, and never on the state itself.
import ./network { Network, Node }
import ./state { State, Values }

pub type Neighborhood {
  network: read Network,
  pub readonly node: Node,
  pub readonly own: List<Int>,  // The value of each variable.
  around: List<List<Int>>,      // For each variable, its value at each neighbor.
}

pub fn Neighborhood.new(network: Network, state: State, node: Node) -> Neighborhood {
  own = state.columns.map(column => column[node])
  around = state.columns.map(column => network.neighbors(node).map(neighbor => column[neighbor]))
  Neighborhood { network, node, own, around }
}

pub Neighborhood is Values {
  fn get(self, variable: Size, node: Node) -> Int {
    if node == @node { return @own[variable] }

    at = @network.find_neighbor(@node, node)
      else panic("the reader refuses a rule that reads past its neighbors")
    @around[variable][at]
  }
}

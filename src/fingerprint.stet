// A number that stands for a state. It's a sum with a term for each node, so a move changes one
// term.
import splitmix
import ./network { Node }
import ./state { State }

pub spec fn fingerprint_of(state: State, size: Size) -> Int {
  range_list(0, size).sum(node => term_of(state, node))
}

pub spec fn term_of(state: State, node: Int) -> Int {
  range_list(0, state.columns.size)
    .sum(variable => mixed(variable, node, state.value(variable, node)))
}

fn mixed(variable: Int, node: Int, value: Int) -> u64 {
  place = (u64.wrap(variable) <<% 32) +% u64.wrap(node)
  splitmix.mix(place *% splitmix.increment +% u64.wrap(value))
}

pub fn term(state: State, node: Node) -> i128 {
  claim result == term_of(state, node)

  var total: i128 = 0
  for variable, column in state.columns { total += mixed(variable, node, column[node]) }
  total
}

// `size` is the number of nodes.
pub fn fingerprint(state: State, size: Size) -> i128 {
  claim result == fingerprint_of(state, size)

  var total: i128 = 0
  for node in 0..size { total += term(state, node) }
  total
}

// If only one node has changed, so has only its term.
pub proof fn one_term_changes(before: State, after: State, size: Size, node: Node) {
  require node < size, after.columns.size == before.columns.size
  require every variable in 0..before.columns.size {
    every other in 0..size {
      other == node or after.value(variable, other) == before.value(variable, other)
    }
  }

  claim fingerprint_of(after, size) - term_of(after, node)
    == fingerprint_of(before, size) - term_of(before, node)

  sum_differs_at(
    range_list(0, size),
    node,
    other => term_of(after, other),
    other => term_of(before, other),
  )
}

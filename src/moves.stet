// What the rules do: which nodes can move in a state, and the state that their moves lead to.
import ./neighborhood { Neighborhood }
import ./network { Node }
import ./program { Program, Rule }
import ./state { State }
import ./tokens { Mistake }

// The rule that a node would fire, and the value that each of its variables would then have.
pub data Move { rule: Size, values: List<Int> }

// Who moves in one step. `everyone` is every node that can.
pub type Turn = one(Node) | everyone

// A mistake that only showed as the rules ran. It has no node if it's in the healthy condition.
pub data Fault { mistake: Mistake, node: Node?, state: State }

pub fn is_healthy(program: Program, state: State) -> Bool {
  // The reader doesn't let this condition use a node of its own, so any will do.
  value = program.value(program.healthy, state, 0) catch mistake {
    fail Fault { mistake, node: none, state }
  }

  value == 1
}

// Returns none if no rule's condition holds at the node.
pub fn next_move(program: Program, state: State, node: Node) -> Move? {
  decide(program, Neighborhood(program.network, state, node)) catch mistake {
    fail Fault { mistake, node, state }
  }
}

fn decide(program: Program, seen: Neighborhood) -> Move? {
  for index, rule in program.rules {
    if program.value(rule.condition, seen, seen.node) == 1 {
      return Move { rule: index, values: assign(program, rule, seen) }
    }
  }

  none
}

// Each assignment reads the old values, whatever the ones before it set.
fn assign(program: Program, rule: Rule, seen: Neighborhood) -> List<Int> {
  var values = copy seen.own
  for assignment in rule.assignments {
    value = program.value(assignment.value, seen, seen.node)
    variable = program.variables[assignment.variable]
    if not variable.domain.allows(value, program.network.neighbors(seen.node)) {
      message = "{variable.name} must be {variable.domain.describe()}, but this is {value}"
      fail Mistake { at: assignment.value.at, message }
    }

    values[assignment.variable] = value
  }

  values
}

// A state, with all that the rules say about it.
pub type Snapshot {
  pub readonly state: State,
  pub readonly is_healthy: Bool,
  pub readonly moves: List<Move?>,  // One for each node.
}

pub fn Snapshot.new(program: Program, take state: State) -> Snapshot {
  var moves = List<Move?>()
  for node in 0..program.network.size() { moves.push(next_move(program, state, node)) }

  Snapshot { is_healthy: is_healthy(program, state), state, moves }
}

pub fn Snapshot.can_move(self, node: Node) -> Bool { @moves[node] is not none }

pub fn Snapshot.is_at_rest(self) -> Bool { @moves.all(move => move is none) }

// The nodes that would move in this turn.
pub fn Snapshot.movers(self, turn: Turn) -> List<Node> {
  var movers = List<Node>()
  for node, move in @moves {
    if move is not none and turn.includes(node) { movers.push(node) }
  }

  movers
}

pub fn Turn.includes(self, node: Node) -> Bool { self is :everyone or self == :one(node) }

// Returns the state after the turn. Every move was worked out before any is applied.
pub fn Snapshot.after(self, turn: Turn) -> State {
  var state = copy @state
  for node, found in @moves {
    if found is some(move) and turn.includes(node) { state.set_node(node, move.values) }
  }

  state
}

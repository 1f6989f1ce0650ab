// What the rules say about a state: each node's next move, and whether the network is healthy.
import ./neighborhood { Neighborhood }
import ./network { Node }
import ./program { Program, Rule }
import ./state { State }
import ./tokens { Mistake }

// The rule that a node would fire, and the value that each of its variables would then have.
pub data Move { rule: Size, values: List<Int> }

pub spec fn Move.fits(self, program: Program, node: Node) -> Bool {
  @values.size == program.variables.size and every at, value in @values {
    program.variables[at].domain.allows(value, program.network.neighbors(node))
  }
}

// A mistake that only showed as the rules ran. It has no node if it's in the healthy condition.
pub data Fault { mistake: Mistake, node: Node?, state: State }

pub fn is_healthy(program: Program, state: State) -> Bool {
  proved require program.allows(state)

  // The reader doesn't let this condition use a node of its own, so any will do.
  value = program.value(program.healthy, state, 0) catch mistake {
    fail Fault { mistake, node: none, state }
  }

  value == 1
}

// Returns none if no rule's condition holds at the node.
pub fn next_move(program: Program, state: State, node: Node) -> Move? {
  proved require program.allows(state)
  claim if succeeds {
    result == decide(program, Neighborhood(program.network, state, node))
  }

  claim succeeds == (decide(program, Neighborhood(program.network, state, node)) succeeds)
  claim if node < program.network.size() and succeeds and result is some(move) {
    move.fits(program, node)
  }

  decide(program, Neighborhood(program.network, state, node)) catch mistake {
    fail Fault { mistake, node, state }
  }
}

// The state after one node moves.
pub fn moved(program: Program, take state: State, node: Node) -> State {
  proved require program.allows(state)
  claim if succeeds { program.allows(result) }

  move = next_move(program, state, node) else panic("the caller knows that the node can move")
  state.set_node(node, move.values)
  state
}

// A node reads only itself and its neighbors: the rest of the state makes no difference to its
// move.
pub proof fn only_neighbors_matter(program: Program, a: State, b: State, node: Node) {
  require node < program.network.size(), program.allows(a), program.allows(b)
  require every variable in 0..a.columns.size {
    agree(a.columns[variable], b.columns[variable], node)
      and every neighbor in program.network.neighbors(node) {
        agree(a.columns[variable], b.columns[variable], neighbor)
      }
  }

  claim if next_move(program, a, node) returns move and next_move(program, b, node) returns other {
    move == other
  }

  // Nor does it decide whether the node meets a mistake in the rules, or which one.
  claim not (next_move(program, a, node) succeeds and next_move(program, b, node) fails)
  claim if next_move(program, a, node) fails fault and next_move(program, b, node) fails other {
    fault.mistake == other.mistake
  }
}

spec fn agree(a: [Int], b: [Int], node: Node) -> Bool {
  node < a.size and node < b.size and a[node] == b[node]
}

// Whether this is part of the program's network, with pointers that keep to their declarations.
spec fn can_run(program: Program, seen: Neighborhood) -> Bool {
  identical(seen.network, program.network) and program.scope.points_nearby(seen, program.network)
}

fn holds(program: Program, rule: Rule, seen: Neighborhood) -> Bool {
  proved require can_run(program, seen), rule.is_local(program.scope)

  program.value(rule.condition, seen, seen.node) == 1
}

fn decide(program: Program, seen: Neighborhood) -> Move? {
  proved require can_run(program, seen)

  // A node fires the first rule whose condition holds, and stays only if none does.
  claim if succeeds and result is some(move) {
    move.rule < program.rules.size
      and holds(program, program.rules[move.rule], seen)
      and move.values == assign(program, program.rules[move.rule], seen)
      and every earlier in 0..move.rule { not holds(program, program.rules[earlier], seen) }
  }

  claim if succeeds and result is none {
    every rule in program.rules { not holds(program, rule, seen) }
  }

  for index, rule in program.rules {
    if holds(program, rule, seen) {
      return Move { rule: index, values: assign(program, rule, seen) }
    }
  }

  none
}

// Each assignment reads the old values, whatever the ones before it set.
fn assign(program: Program, rule: Rule, seen: Neighborhood) -> List<Int> {
  proved require can_run(program, seen), rule.is_local(program.scope)

  // A variable that the rule sets gets a value that its declaration allows, and the rest are kept.
  claim if succeeds {
    result.size == seen.own.size and every at in 0..result.size {
      if rule.assignments.any(assignment => assignment.variable == at) {
        program.variables[at].domain.allows(result[at], program.network.neighbors(seen.node))
      } else {
        result[at] == seen.own[at]
      }
    }
  }

  // That value is its expression's, in the neighborhood as it was before the move.
  claim if succeeds {
    every assignment in rule.assignments {
      result.get(assignment.variable) == program.value(assignment.value, seen, seen.node)
    }
  }

  // It's refused only if an expression has no value, or one that the declaration doesn't allow.
  claim if every assignment in rule.assignments {
    program.value(assignment.value, seen, seen.node) returns value
      and program.variables.get(assignment.variable) is some(variable)
      and variable.domain.allows(value, program.network.neighbors(seen.node))
  } {
    succeeds
  }

  var values = copy seen.own
  for assignment in rule.assignments {
    value = program.value(assignment.value, seen, seen.node)
    variable = program.variables[assignment.variable]
    if not variable.domain.allows(value, program.network.neighbors(seen.node)) {
      message = "{variable.name} must be {variable.domain.describe()}, but this is {value}"
      fail Mistake { at: assignment.value.at, message }
    }

    values[assignment.variable] = value
  }

  values
}

// What the rules do: which nodes can move in a state, and the state that their moves lead to.
import ./fingerprint { fingerprint, fingerprint_of, one_term_changes, term }
import ./neighborhood { Neighborhood }
import ./network { Node }
import ./node_set { NodeSet }
import ./program { Program, Rule }
import ./state { State }
import ./tokens { Mistake }

// The rule that a node would fire, and the value that each of its variables would then have.
pub data Move { rule: Size, values: List<Int> }

spec fn Move.fits(self, program: Program, node: Node) -> Bool {
  @values.size == program.variables.size and every at, value in @values {
    program.variables[at].domain.allows(value, program.network.neighbors(node))
  }
}

// Who moves in one step. `everyone` is every node that can.
pub type Turn = one(Node) | everyone

// A mistake that only showed as the rules ran. It has no node if it's in the healthy condition.
pub data Fault { mistake: Mistake, node: Node?, state: State }

pub fn is_healthy(program: Program, state: State) -> Bool {
  proved require program.allows(state)

  // The reader doesn't let this condition use a node of its own, so any will do.
  value = program.value(program.healthy, state, 0) catch mistake {
    fail Fault { mistake, node: none, state }
  }

  value == 1
}

// Returns none if no rule's condition holds at the node.
pub fn next_move(program: Program, state: State, node: Node) -> Move? {
  proved require program.allows(state)
  claim if succeeds {
    result == decide(program, Neighborhood(program.network, state, node))
  }

  claim succeeds == (decide(program, Neighborhood(program.network, state, node)) succeeds)
  claim if node < program.network.size() and succeeds and result is some(move) {
    move.fits(program, node)
  }

  decide(program, Neighborhood(program.network, state, node)) catch mistake {
    fail Fault { mistake, node, state }
  }
}

// The state after one node moves.
pub fn moved(program: Program, take state: State, node: Node) -> State {
  proved require program.allows(state)
  claim if succeeds { program.allows(result) }

  move = next_move(program, state, node) else panic("the caller knows that the node can move")
  state.set_node(node, move.values)
  state
}

// A node reads only itself and its neighbors: the rest of the state makes no difference to its
// move.
pub proof fn only_neighbors_matter(program: Program, a: State, b: State, node: Node) {
  require node < program.network.size(), program.allows(a), program.allows(b)
  require every variable in 0..a.columns.size {
    agree(a.columns[variable], b.columns[variable], node)
      and every neighbor in program.network.neighbors(node) {
        agree(a.columns[variable], b.columns[variable], neighbor)
      }
  }

  claim if next_move(program, a, node) returns move and next_move(program, b, node) returns other {
    move == other
  }

  // Nor does it decide whether the node meets a mistake in the rules, or which one.
  claim not (next_move(program, a, node) succeeds and next_move(program, b, node) fails)
  claim if next_move(program, a, node) fails fault and next_move(program, b, node) fails other {
    fault.mistake == other.mistake
  }
}

spec fn agree(a: [Int], b: [Int], node: Node) -> Bool {
  node < a.size and node < b.size and a[node] == b[node]
}

// Whether this is part of the program's network, with pointers that keep to their declarations.
spec fn can_run(program: Program, seen: Neighborhood) -> Bool {
  identical(seen.network, program.network) and program.scope.points_nearby(seen, program.network)
}

fn holds(program: Program, rule: Rule, seen: Neighborhood) -> Bool {
  proved require can_run(program, seen), rule.is_local(program.scope)

  program.value(rule.condition, seen, seen.node) == 1
}

fn decide(program: Program, seen: Neighborhood) -> Move? {
  proved require can_run(program, seen)

  // A node fires the first rule whose condition holds, and stays only if none does.
  claim if succeeds and result is some(move) {
    move.rule < program.rules.size
      and holds(program, program.rules[move.rule], seen)
      and move.values == assign(program, program.rules[move.rule], seen)
      and every earlier in 0..move.rule { not holds(program, program.rules[earlier], seen) }
  }

  claim if succeeds and result is none {
    every rule in program.rules { not holds(program, rule, seen) }
  }

  for index, rule in program.rules {
    if holds(program, rule, seen) {
      return Move { rule: index, values: assign(program, rule, seen) }
    }
  }

  none
}

// Each assignment reads the old values, whatever the ones before it set.
fn assign(program: Program, rule: Rule, seen: Neighborhood) -> List<Int> {
  proved require can_run(program, seen), rule.is_local(program.scope)

  // A variable that the rule sets gets a value that its declaration allows, and the rest are kept.
  claim if succeeds {
    result.size == seen.own.size and every at in 0..result.size {
      if rule.assignments.any(assignment => assignment.variable == at) {
        program.variables[at].domain.allows(result[at], program.network.neighbors(seen.node))
      } else {
        result[at] == seen.own[at]
      }
    }
  }

  // That value is its expression's, in the neighborhood as it was before the move.
  claim if succeeds {
    every assignment in rule.assignments {
      result.get(assignment.variable) == program.value(assignment.value, seen, seen.node)
    }
  }

  // It's refused only if an expression has no value, or one that the declaration doesn't allow.
  claim if every assignment in rule.assignments {
    program.value(assignment.value, seen, seen.node) returns value
      and program.variables.get(assignment.variable) is some(variable)
      and variable.domain.allows(value, program.network.neighbors(seen.node))
  } {
    succeeds
  }

  var values = copy seen.own
  for assignment in rule.assignments {
    value = program.value(assignment.value, seen, seen.node)
    variable = program.variables[assignment.variable]
    if not variable.domain.allows(value, program.network.neighbors(seen.node)) {
      message = "{variable.name} must be {variable.domain.describe()}, but this is {value}"
      fail Mistake { at: assignment.value.at, message }
    }

    values[assignment.variable] = value
  }

  values
}

// A state, with all that the rules say about it.
pub type Snapshot {
  pub readonly state: State,
  pub readonly is_healthy: Bool,
  pub readonly moves: List<Move?>,  // One for each node.
  pub readonly able: NodeSet,       // The nodes that have a move.
  pub readonly fingerprint: i128,
  pub readonly program: ProofOnly<Program>,
}
  // Every variable is inside its declaration, and no move would take one out.
  claim @program.allows(@state), @moves.size == @program.network.size()
  claim every node, found in @moves {
    if found is some(move) { move.fits(@program, Node(node)) }
  }
  // The health and every move were worked out from this one state.
  claim is_healthy(@program, @state) returns found and found == @is_healthy
  claim every node, move in @moves { is_next_move(@program, @state, Node(node), move) }
  claim are_able(@able, @moves), @fingerprint == fingerprint_of(@state, @moves.size)

spec fn are_able(able: NodeSet, moves: [Move?]) -> Bool {
  able.has.size == moves.size and every node, move in moves { able.has[node] == (move is not none) }
}

// `returns _` also says that the call doesn't panic, which a move needs if it's to be kept.
spec fn is_next_move(program: Program, state: State, node: Node, move: Move?) -> Bool {
  program.allows(state)
    and next_move(program, state, node) returns _
    and next_move(program, state, node) returns found
    and found == move
}

pub spec fn Snapshot.is_of(self, program: Program) -> Bool { identical(@program, program) }

pub fn Snapshot.new(program: Program, take state: State) -> Snapshot {
  proved require program.allows(state)
  claim if succeeds { result.is_of(program) and result.state == old state }

  var moves = List<Move?>()
  for node in 0..program.network.size() { moves.push(next_move(program, state, node)) }

  var able = NodeSet(moves.size)
  for node, move in moves { able.set(node, move is not none) }

  Snapshot {
    is_healthy: is_healthy(program, state),
    fingerprint: fingerprint(state, moves.size),
    state,
    moves,
    able,
    program: proof_only(program),
  }
}

pub fn Snapshot.can_move(self, node: Node) -> Bool { @moves[node] is not none }

pub fn Snapshot.is_at_rest(self) -> Bool {
  claim result == every move in @moves { move is none }

  @able.is_empty()
}

// The nodes that would move in this turn.
pub fn Snapshot.movers(self, turn: Turn) -> List<Node> {
  claim result == range_list(0, @moves.size)
    .filter(node => @moves[node] is not none and turn.includes(Node(node)))
  claim result.size == @count_movers(turn)

  if turn is :one(node) {
    proof moves_alone(self, node, @moves.size)
    return if node < @moves.size and @can_move(node) { [node] } else { [] }
  }

  // This step makes the proof of the count quick.
  spec nodes = range_list(0, @moves.size)
  proof count_same(nodes, node => @able.has[node], node => @move_made(node, turn) is not none)
  @able.list()
}

// Of the first `size` nodes, only the picked one can move in its turn.
proof fn moves_alone(now: Snapshot, picked: Node, size: Int) {
  require 0 <= size <= now.moves.size
  decreases size

  spec turn = Turn.one(picked)
  spec is_in = picked < size and now.moves[picked] is not none
  claim range_list(0, size)
      .filter(node => now.moves[node] is not none and turn.includes(Node(node)))
    == if is_in { [picked] } else { [] }
  claim range_list(0, size).count(node => now.move_made(node, turn) is not none) == Int(is_in)

  if size > 0 { moves_alone(now, picked, size - 1) }
}

pub proof fn one_mover(now: Snapshot, turn: Turn) {
  claim turn is :everyone or now.count_movers(turn) <= 1
}

pub fn Turn.includes(self, node: Node) -> Bool { self is :everyone or self == :one(node) }

// What one node's variable would hold after this turn.
pub fn Snapshot.value_after(self, turn: Turn, variable: Size, node: Node) -> Int {
  claim result == @next_value(turn, variable, node)

  if turn.includes(node) and @moves[node] is some(move) {
    move.values[variable]
  } else {
    @state.columns[variable][node]
  }
}

// Takes the turn. Every move was worked out before any is applied, and only a node that can see
// one of them has to work out its next move again.
pub fn Snapshot.after(take self, program: Program, turn: Turn) -> Snapshot {
  proved require @is_of(program)
  claim if succeeds {
    result.is_of(program) and (old self).leads_to(result.state, turn)
  }

  claim before next_move(_, _, node) { (old self).sees_a_move(node, turn) }

  spec before = self
  movers = @movers(turn)
  var state = take @state, moves = take @moves, able = take @able, total = @fingerprint
  for at, node in movers {
    invariant before.has_moved(state, movers[..at])
    invariant total == fingerprint_of(state, moves.size)

    move = moves[node] else panic("a mover has a move")
    spec unmoved = state
    total -= term(state, node)
    state.set_node(node, move.values)
    total += term(state, node)
    proof one_term_changes(unmoved, state, moves.size, node)
  }

  prove before.leads_to(state, turn)
  prove program.allows(state)
  stirred = program.network.around(movers)
  prove every node: Node { stirred.has(node) == before.sees_a_move(node, turn) }
  prove every node, move in moves {
    stirred.has(Node(node)) or is_next_move(program, state, Node(node), move)
  } by {
    if not stirred.has(Node(node)) { keeps_its_move(before, state, turn, Node(node)) }
  }

  for at, node in stirred {
    invariant moves.size == program.network.size(), are_able(able, moves)
    invariant every other, found in moves {
      if found is some(move) { move.fits(program, Node(other)) }
    }

    invariant every other, move in moves {
      stirred[at..].has(Node(other)) or is_next_move(program, state, Node(other), move)
    }

    moves[node] = next_move(program, state, node)
    able.set(node, moves[node] is not none)
  }

  Snapshot {
    is_healthy: is_healthy(program, state),
    fingerprint: total,
    state,
    moves,
    able,
    program: proof_only(program),
  }
}

// Whether, in `next`, these nodes have made their moves, and every other is unchanged.
spec fn Snapshot.has_moved(self, next: State, nodes: [Node]) -> Bool {
  next.columns.size == @state.columns.size and every variable, column in @state.columns {
    next.columns[variable].size == column.size and every node, before in column {
      if nodes.has(Node(node)) and @moves.get(node) is some(some(move)) {
        move.values.get(variable) == next.columns[variable][node]
      } else {
        next.columns[variable][node] == before
      }
    }
  }
}

// A node that saw no move has the same neighborhood as before, and so the same next move.
proof fn keeps_its_move(before: Snapshot, next: State, turn: Turn, node: Node) {
  require before.leads_to(next, turn), before.program.allows(next)
  require node < before.moves.size, not before.sees_a_move(node, turn)
  claim is_next_move(before.program, next, node, before.moves[node])

  program = before.program
  prove Neighborhood(program.network, before.state, node) returns _
  prove identical(
    Neighborhood(program.network, before.state, node),
    Neighborhood(program.network, next, node),
  )
}

// Whether, in `next`, each mover holds the values of the move that it worked out from this state,
// and every other node is unchanged.
pub spec fn Snapshot.leads_to(self, next: State, turn: Turn) -> Bool {
  next.columns.size == @state.columns.size and every variable, column in @state.columns {
    next.columns[variable].size == column.size and every node, before in column {
      if @move_made(node, turn) is some(move) {
        move.values.get(variable) == next.columns[variable][node]
      } else {
        next.columns[variable][node] == before
      }
    }
  }
}

pub spec fn Snapshot.next_value(self, turn: Turn, variable: Int, node: Int) -> Int {
  if @move_made(node, turn) is some(move) {
    move.values.get(variable) else 0
  } else {
    @state.value(variable, node)
  }
}

spec fn Snapshot.move_made(self, node: Int, turn: Turn) -> Move? {
  if turn is :one(picked) and picked != node { none } else { @moves.get(node) else none }
}

// Whether the node, or one of its neighbors, moves in this turn.
pub spec fn Snapshot.sees_a_move(self, node: Node, turn: Turn) -> Bool {
  any other in 0..@moves.size {
    @move_made(other, turn) is not none
      and (other == node or @program.network.is_neighbor(node, other))
  }
}

pub spec fn Snapshot.count_movers(self, turn: Turn) -> Int {
  range_list(0, @moves.size).count(node => @move_made(node, turn) is not none)
}

// A turn has only one outcome in a state.
pub proof fn one_outcome(a: Snapshot, b: Snapshot, turn: Turn, after_a: State, after_b: State) {
  require a.is_of(b.program),
    a.state == b.state,
    a.leads_to(after_a, turn),
    b.leads_to(after_b, turn)
  claim after_a == after_b, a.count_movers(turn) == b.count_movers(turn)
}

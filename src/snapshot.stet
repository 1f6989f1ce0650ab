// A state with all of its moves worked out, and the step from one such state to the next.
part proofs/snapshot

import ./fingerprint { fingerprint, fingerprint_of, one_term_changes, term }
import ./moves { Move, is_healthy, next_move }
import ./neighborhood { Neighborhood }
import ./network { Node }
import ./node_set { NodeSet }
import ./program { Program }
import ./state { State }

// Who moves in one step. `everyone` is every node that can.
pub type Turn = one(Node) | everyone

pub fn Turn.includes(self, node: Node) -> Bool { self is :everyone or self == :one(node) }

// A state, with all that the rules say about it.
pub type Snapshot {
  pub readonly state: State,
  pub readonly is_healthy: Bool,
  pub readonly moves: List<Move?>,  // One for each node.
  pub readonly able: NodeSet,       // The nodes that have a move.
  pub readonly fingerprint: i128,
  pub readonly program: ProofOnly<Program>,
}
  // Every variable is inside its declaration, and no move would take one out.
  claim @program.allows(@state), @moves.size == @program.network.size()
  claim every node, found in @moves {
    if found is some(move) { move.fits(@program, Node(node)) }
  }
  // The health and every move were worked out from this one state.
  claim is_healthy(@program, @state) returns found and found == @is_healthy
  claim every node, move in @moves { is_next_move(@program, @state, Node(node), move) }
  claim are_able(@able, @moves), @fingerprint == fingerprint_of(@state, @moves.size)

spec fn are_able(able: NodeSet, moves: [Move?]) -> Bool {
  able.has.size == moves.size and every node, move in moves { able.has[node] == (move is not none) }
}

// `returns _` also says that the call doesn't panic, which a move needs if it's to be kept.
spec fn is_next_move(program: Program, state: State, node: Node, move: Move?) -> Bool {
  program.allows(state)
    and next_move(program, state, node) returns _
    and next_move(program, state, node) returns found
    and found == move
}

pub spec fn Snapshot.is_of(self, program: Program) -> Bool { identical(@program, program) }

pub fn Snapshot.new(program: Program, take state: State) -> Snapshot {
  proved require program.allows(state)
  claim if succeeds { result.is_of(program) and result.state == old state }

  var moves = List<Move?>()
  for node in 0..program.network.size() { moves.push(next_move(program, state, node)) }

  var able = NodeSet(moves.size)
  for node, move in moves { able.set(node, move is not none) }

  Snapshot {
    is_healthy: is_healthy(program, state),
    fingerprint: fingerprint(state, moves.size),
    state,
    moves,
    able,
    program: proof_only(program),
  }
}

pub fn Snapshot.can_move(self, node: Node) -> Bool { @moves[node] is not none }

pub fn Snapshot.is_at_rest(self) -> Bool {
  claim result == every move in @moves { move is none }

  @able.is_empty()
}

// The nodes that would move in this turn.
pub fn Snapshot.movers(self, turn: Turn) -> List<Node> {
  claim result == range_list(0, @moves.size)
    .filter(node => @moves[node] is not none and turn.includes(Node(node)))
  claim result.size == @count_movers(turn)

  if turn is :one(node) {
    proof moves_alone(self, node, @moves.size)
    return if node < @moves.size and @can_move(node) { [node] } else { [] }
  }

  // This step makes the proof of the count quick.
  spec nodes = range_list(0, @moves.size)
  proof count_same(nodes, node => @able.has[node], node => @move_made(node, turn) is not none)
  @able.list()
}

// What one node's variable would hold after this turn.
pub fn Snapshot.value_after(self, turn: Turn, variable: Size, node: Node) -> Int {
  claim result == @next_value(turn, variable, node)

  if turn.includes(node) and @moves[node] is some(move) {
    move.values[variable]
  } else {
    @state.columns[variable][node]
  }
}

// Takes the turn. Every move was worked out before any is applied, and only a node that can see
// one of them has to work out its next move again.
pub fn Snapshot.after(take self, program: Program, turn: Turn) -> Snapshot {
  proved require @is_of(program)
  claim if succeeds {
    result.is_of(program) and (old self).leads_to(result.state, turn)
  }

  claim before next_move(_, _, node) { (old self).sees_a_move(node, turn) }

  spec before = self
  movers = @movers(turn)
  var state = take @state, moves = take @moves, able = take @able, total = @fingerprint
  make_moves(movers, moves, edit state, edit total)

  stirred = program.network.around(movers)
  proof only_the_stirred_change(before, turn, movers, stirred, state)
  renew_moves(program, state, stirred, edit moves, edit able)

  Snapshot {
    is_healthy: is_healthy(program, state),
    fingerprint: total,
    state,
    moves,
    able,
    program: proof_only(program),
  }
}

// Gives each mover the values of its move, and keeps `total` as the state's fingerprint.
fn make_moves(movers: [Node], moves: [Move?], edit state: State, edit total: i128) {
  proved require total == fingerprint_of(state, moves.size), can_make(movers, moves, state)
  claim have_moved(movers, moves, old state, state), total == fingerprint_of(state, moves.size)

  for at, node in movers {
    invariant have_moved(movers[..at], moves, old state, state)

    move = moves[node] else panic("a mover has a move")
    spec unmoved = state
    total -= term(state, node)
    state.set_node(node, move.values)
    total += term(state, node)
    proof one_term_changes(unmoved, state, moves.size, node)
  }
}

// Runs the rules again at these nodes, whose moves may be out of date.
fn renew_moves(
  program: Program,
  state: State,
  stale: [Node],
  edit moves: List<Move?>,
  edit able: NodeSet,
) {
  proved require program.allows(state), are_able(able, moves)
  proved require are_current_except(stale, program, state, moves)
  claim if succeeds {
    are_able(able, moves) and are_current_except([], program, state, moves)
  }

  for at, node in stale {
    invariant are_able(able, moves), are_current_except(stale[at..], program, state, moves)

    moves[node] = next_move(program, state, node)
    able.set(node, moves[node] is not none)
  }
}

// Whether, in `next`, each mover holds the values of the move that it worked out from this state,
// and every other node is unchanged.
pub spec fn Snapshot.leads_to(self, next: State, turn: Turn) -> Bool {
  next.columns.size == @state.columns.size and every variable, column in @state.columns {
    next.columns[variable].size == column.size and every node, before in column {
      if @move_made(node, turn) is some(move) {
        move.values.get(variable) == next.columns[variable][node]
      } else {
        next.columns[variable][node] == before
      }
    }
  }
}

pub spec fn Snapshot.next_value(self, turn: Turn, variable: Int, node: Int) -> Int {
  if @move_made(node, turn) is some(move) {
    move.values.get(variable) else 0
  } else {
    @state.value(variable, node)
  }
}

spec fn Snapshot.move_made(self, node: Int, turn: Turn) -> Move? {
  if turn is :one(picked) and picked != node { none } else { @moves.get(node) else none }
}

// Whether the node, or one of its neighbors, moves in this turn.
pub spec fn Snapshot.sees_a_move(self, node: Node, turn: Turn) -> Bool {
  any other in 0..@moves.size {
    @move_made(other, turn) is not none
      and (other == node or @program.network.is_neighbor(node, other))
  }
}

pub spec fn Snapshot.count_movers(self, turn: Turn) -> Int {
  range_list(0, @moves.size).count(node => @move_made(node, turn) is not none)
}

// A turn has only one outcome in a state.
pub proof fn one_outcome(a: Snapshot, b: Snapshot, turn: Turn, after_a: State, after_b: State) {
  require a.is_of(b.program),
    a.state == b.state,
    a.leads_to(after_a, turn),
    b.leads_to(after_b, turn)
  claim after_a == after_b, a.count_movers(turn) == b.count_movers(turn)
}

pub proof fn one_mover(now: Snapshot, turn: Turn) {
  claim turn is :everyone or now.count_movers(turn) <= 1
}

// Why a step needs to look only at the nodes that move, and at their neighbors.
part of snapshot

// Of the first `size` nodes, only the picked one can move in its turn.
proof fn moves_alone(now: Snapshot, picked: Node, size: Int) {
  require 0 <= size <= now.moves.size
  decreases size

  spec turn = Turn.one(picked)
  spec is_in = picked < size and now.moves[picked] is not none
  claim range_list(0, size)
      .filter(node => now.moves[node] is not none and turn.includes(Node(node)))
    == if is_in { [picked] } else { [] }
  claim range_list(0, size).count(node => now.move_made(node, turn) is not none) == Int(is_in)

  if size > 0 { moves_alone(now, picked, size - 1) }
}

// Whether each of these nodes is in the state, and has a move with a value for each variable.
spec fn can_make(movers: [Node], moves: [Move?], state: State) -> Bool {
  (every column in state.columns { column.size == moves.size }) and every node in movers {
    moves.get(node) is some(some(move)) and move.values.size == state.columns.size
  }
}

// Whether, in `next`, these nodes have made their moves, and every other is as it was before.
spec fn have_moved(nodes: [Node], moves: [Move?], before: State, next: State) -> Bool {
  next.columns.size == before.columns.size and every variable, column in before.columns {
    next.columns[variable].size == column.size and every node, value in column {
      if nodes.has(Node(node)) and moves.get(node) is some(some(move)) {
        move.values.get(variable) == next.columns[variable][node]
      } else {
        next.columns[variable][node] == value
      }
    }
  }
}

// Whether every move keeps to the declarations, and all but the stale ones are this state's.
spec fn are_current_except(stale: [Node], program: Program, state: State, moves: [Move?]) -> Bool {
  moves.size == program.network.size()
    and (every node, found in moves {
      if found is some(move) { move.fits(program, Node(node)) }
    })
    and every node, move in moves {
      stale.has(Node(node)) or is_next_move(program, state, Node(node), move)
    }
}

// Once the movers have moved, only they and their neighbors can have a different next move.
proof fn only_the_stirred_change(
  before: Snapshot,
  turn: Turn,
  movers: [Node],
  stirred: [Node],
  next: State,
) {
  spec program = before.program

  require every node: Node {
    movers.has(node) == (before.move_made(node, turn) is not none)
  }

  require every node: Node {
    stirred.has(node)
      == any mover in movers { mover == node or program.network.is_neighbor(mover, node) }
  }

  require have_moved(movers, before.moves, before.state, next)

  claim before.leads_to(next, turn), program.allows(next)
  claim every node: Node { stirred.has(node) == before.sees_a_move(node, turn) }
  claim are_current_except(stirred, program, next, before.moves)

  prove before.leads_to(next, turn)
  prove program.allows(next)
  prove every node: Node { stirred.has(node) == before.sees_a_move(node, turn) }
  prove every node, move in before.moves {
    stirred.has(Node(node)) or is_next_move(program, next, Node(node), move)
  } by {
    if not stirred.has(Node(node)) { keeps_its_move(before, next, turn, Node(node)) }
  }
}

// A node that saw no move has the same neighborhood as before, and so the same next move.
proof fn keeps_its_move(before: Snapshot, next: State, turn: Turn, node: Node) {
  require before.leads_to(next, turn), before.program.allows(next)
  require node < before.moves.size, not before.sees_a_move(node, turn)
  claim is_next_move(before.program, next, node, before.moves[node])

  program = before.program
  prove Neighborhood(program.network, before.state, node) returns _
  prove identical(
    Neighborhood(program.network, before.state, node),
    Neighborhood(program.network, next, node),
  )
}

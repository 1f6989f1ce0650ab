// Why a step needs to look only at the nodes that move, and at their neighbors.
part of snapshot

// Of the first `size` nodes, only the picked one can move in its turn.
proof fn moves_alone(now: Snapshot, picked: Node, size: Int) {
  require 0 <= size <= now.moves.size
  decreases size

  spec turn = Turn.one(picked)
  spec is_in = picked < size and now.moves[picked] is not none
  claim range_list(0, size)
      .filter(node => now.moves[node] is not none and turn.includes(Node(node)))
    == if is_in { [picked] } else { [] }
  claim range_list(0, size).count(node => now.move_made(node, turn) is not none) == Int(is_in)

  if size > 0 { moves_alone(now, picked, size - 1) }
}

// Whether, in `next`, these nodes have made their moves, and every other is unchanged.
spec fn Snapshot.has_moved(self, next: State, nodes: [Node]) -> Bool {
  next.columns.size == @state.columns.size and every variable, column in @state.columns {
    next.columns[variable].size == column.size and every node, before in column {
      if nodes.has(Node(node)) and @moves.get(node) is some(some(move)) {
        move.values.get(variable) == next.columns[variable][node]
      } else {
        next.columns[variable][node] == before
      }
    }
  }
}

// A node that saw no move has the same neighborhood as before, and so the same next move.
proof fn keeps_its_move(before: Snapshot, next: State, turn: Turn, node: Node) {
  require before.leads_to(next, turn), before.program.allows(next)
  require node < before.moves.size, not before.sees_a_move(node, turn)
  claim is_next_move(before.program, next, node, before.moves[node])

  program = before.program
  prove Neighborhood(program.network, before.state, node) returns _
  prove identical(
    Neighborhood(program.network, before.state, node),
    Neighborhood(program.network, next, node),
  )
}

// Explores the states that single moves can reach.
import ./moves { Snapshot, is_healthy, moved, next_move }
import ./network { Network, Node }
import ./program { Program }
import ./state { State }

// A state that the search reached, and the moves from it that were tried. States are numbered as
// they're found, so the start is 0.
pub data Visit {
  is_healthy: Bool,
  is_at_rest: Bool = false,
  successors: List<Int> = [],
  movers: List<Node> = [],  // The node whose move leads to each successor.
}

// It's complete if it has every state and move that the start can reach.
pub data Explored { visits: List<Visit>, is_complete: Bool }

// How many states a search may reach, including its start.
pub type SearchLimit = Size where it >= 1

// A state whose moves are being tried, from the last to the first.
type Frame { number: Size, state: State, untried: List<Node> }

// Stops at `limit` states. It goes depth first through unhealthy states and leaves healthy ones for
// later, so that even a search that's cut short has followed one bad run a long way.
pub fn explore(program: Program, start: State, limit: SearchLimit) -> Explored {
  proved require program.allows(start)
  claim if succeeds { result.visits.size <= limit }

  var visits: List<Visit> = [Visit { is_healthy: is_healthy(program, start) }]
  var numbers = Map<State, Size>(), later = Deque<State>(), stack = List<Frame>()
  numbers[start] = 0
  later.push_back(start)

  while later.pop_front() is some(first) {
    stack.push(open(program, first, numbers[first], edit visits))
    while edit stack.last() is some(frame) {
      invariant every state in later { program.allows(state) }
      invariant every each in stack { program.allows(each.state) }

      node = frame.untried.pop() else {
        _ = stack.pop()
        continue
      }

      from = frame.number
      next = moved(program, frame.state, node)
      to = numbers.get(next) else visits.size
      if to == limit { return Explored { visits, is_complete: false } }
      visits[from].successors.push(to)
      visits[from].movers.push(node)
      if to < visits.size { continue }

      numbers[next] = to
      visits.push(Visit { is_healthy: is_healthy(program, next) })
      if visits[to].is_healthy {
        later.push_back(next)
      } else {
        stack.push(open(program, next, to, edit visits))
      }
    }
  }

  Explored { visits, is_complete: true }
}

fn open(program: Program, take state: State, number: Size, edit visits: List<Visit>) -> Frame {
  proved require program.allows(state)

  now = Snapshot(program, state)
  visits[number].is_at_rest = now.is_at_rest()
  Frame { number, untried: by_unrest(program, now), state: now.state }
}

// The nodes that can move, ending with the one whose move leaves the most nodes able to move. A
// network with more left to do usually takes longer to recover.
fn by_unrest(program: Program, now: Snapshot) -> List<Node> {
  proved require now.is_of(program)

  var scratch = copy now.state, scored = List<(Int, Node)>()
  for node, found in now.moves {
    move = found else continue
    before = scratch.columns.map(column => column[node])
    scratch.set_node(node, move.values)

    // Only the node and its neighbors can see the move.
    var gain = Int(next_move(program, scratch, node) is not none) - 1
    for neighbor in program.network.neighbors(node) {
      gain += Int(next_move(program, scratch, neighbor) is not none) - Int(now.can_move(neighbor))
    }

    scratch.set_node(node, before)
    scored.push((gain, node))
  }

  scored.sorted().map(((_, node)) => node)
}

// Keeps a search under a second. Ranking a state's moves reads each neighborhood once per member.
pub fn default_limit(network: Network) -> SearchLimit {
  var work = 0
  for node in 0..network.size() { work += (network.neighbors(node).size + 1).pow(2) }
  max(5_000_000 / work, 10)
}

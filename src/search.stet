// Explores the states that single moves can reach.
import ./budget { Ranking, SearchLimit }
import ./moves { is_healthy, moved, next_move }
import ./network { Node }
import ./program { Program }
import ./state { State }

// A state that the search reached, and the moves from it that were tried. States are numbered as
// they're found, so the start is 0.
pub data Visit {
  is_healthy: Bool,
  is_at_rest: Bool = false,
  successors: List<Int> = [],
  movers: List<Node> = [],  // The node whose move leads to each successor.
}

// It's complete if it has every state and move that the start can reach.
pub data Explored { visits: List<Visit>, is_complete: Bool }

// For each node that can move, how many more nodes could move once it had. It's 0 for a move
// that the ranking doesn't try.
type Gains = List<Int?>

// A state whose moves are being tried, from the last to the first.
type Frame { number: Size, state: State, gains: Gains, untried: List<Node> }

// Stops at `limit` states. It goes depth first through unhealthy states and leaves healthy ones for
// later, so that even a search that's cut short has followed one bad run a long way.
pub fn explore(program: Program, start: State, limit: SearchLimit, ranking: Ranking) -> Explored {
  proved require program.allows(start)
  claim if succeeds { result.visits.size <= limit }

  var visits: List<Visit> = [Visit { is_healthy: is_healthy(program, start) }]
  var numbers = Map<State, Size>(), later = Deque<State>(), stack = List<Frame>()
  numbers[start] = 0
  later.push_back(start)

  while later.pop_front() is some(first) {
    stack.push(open(numbers[first], first, gains_in(program, first, ranking), edit visits))
    while edit stack.last() is some(frame) {
      invariant every state in later { program.allows(state) }
      invariant every each in stack { program.allows(each.state) }

      node = frame.untried.pop() else {
        _ = stack.pop()
        continue
      }

      from = frame.number
      next = moved(program, frame.state, node)
      to = numbers.get(next) else visits.size
      if to == limit { return Explored { visits, is_complete: false } }
      visits[from].successors.push(to)
      visits[from].movers.push(node)
      if to < visits.size { continue }

      numbers[next] = to
      visits.push(Visit { is_healthy: is_healthy(program, next) })
      if visits[to].is_healthy {
        later.push_back(next)
      } else {
        gains = gains_after(program, next, frame.gains, node, ranking)
        stack.push(open(to, next, gains, edit visits))
      }
    }
  }

  Explored { visits, is_complete: true }
}

fn open(number: Size, take state: State, take gains: Gains, edit visits: List<Visit>) -> Frame {
  untried = by_unrest(gains)
  visits[number].is_at_rest = untried.is_empty()
  Frame { number, state, gains, untried }
}

// The nodes that can move, ending with the one whose move leaves the most nodes able to move. A
// network with more left to do usually takes longer to recover.
fn by_unrest(gains: Gains) -> List<Node> {
  var scored = List<(Int, Node)>()
  for node, found in gains {
    if found is some(gain) { scored.push((gain, node)) }
  }

  scored.sorted().map(((_, node)) => node)
}

fn gains_in(program: Program, state: State, ranking: Ranking) -> Gains {
  proved require program.allows(state)

  nodes: List<Node> = List.filled_by(program.network.size(), node => node)
  rescored(program, state, List.filled(nodes.size, none), nodes, nodes, ranking)
}

// The gains in a state that one node's move led to. A gain depends on its node's neighbors' moves,
// so only those within two links of the mover can change.
fn gains_after(
  program: Program,
  state: State,
  before: Gains,
  mover: Node,
  ranking: Ranking,
) -> Gains {
  proved require program.allows(state)

  stirred = program.network.around([mover])
  rescored(program, state, before, stirred, program.network.around(stirred), ranking)
}

// Works out the gains of `nodes`, given that the rest are right, and that only those that are
// stirred can have gained or lost a move.
fn rescored(
  program: Program,
  state: State,
  take gains: Gains,
  stirred: [Node],
  nodes: [Node],
  ranking: Ranking,
) -> Gains {
  proved require program.allows(state)

  // A gain depends on which neighbors can move now, so that's settled first.
  for node in stirred { gains[node] = next_move(program, state, node).map(_ => 0) }

  network = program.network
  var scratch = copy state
  for node in nodes {
    if gains[node] is none or not ranking.tries(network, node) { continue }

    before = scratch.columns.map(column => column[node])
    scratch = moved(program, scratch, node)

    // Only the node and its neighbors can see the move.
    var gain = Int(next_move(program, scratch, node) is not none) - 1
    for neighbor in network.neighbors(node) {
      could_move = gains[neighbor] is not none
      gain += Int(next_move(program, scratch, neighbor) is not none) - Int(could_move)
    }

    scratch.set_node(node, before)
    gains[node] = gain
  }

  gains
}

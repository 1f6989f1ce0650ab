// Explores the states that single moves can reach.
import ./moves { is_healthy, moved, next_move }
import ./network { Network, Node }
import ./program { Program }
import ./state { State }

// A state that the search reached, and the moves from it that were tried. States are numbered as
// they're found, so the start is 0.
pub data Visit {
  is_healthy: Bool,
  is_at_rest: Bool = false,
  successors: List<Int> = [],
  movers: List<Node> = [],  // The node whose move leads to each successor.
}

// It's complete if it has every state and move that the start can reach.
pub data Explored { visits: List<Visit>, is_complete: Bool }

// How many states a search may reach, including its start.
pub type SearchLimit = Size where it >= 1

// For each node that can move, how many more nodes could move once it had.
type Gains = List<Int?>

// A state whose moves are being tried, from the last to the first.
type Frame { number: Size, state: State, gains: Gains, untried: List<Node> }

// Stops at `limit` states. It goes depth first through unhealthy states and leaves healthy ones for
// later, so that even a search that's cut short has followed one bad run a long way.
pub fn explore(program: Program, start: State, limit: SearchLimit) -> Explored {
  proved require program.allows(start)
  claim if succeeds { result.visits.size <= limit }

  var visits: List<Visit> = [Visit { is_healthy: is_healthy(program, start) }]
  var numbers = Map<State, Size>(), later = Deque<State>(), stack = List<Frame>()
  numbers[start] = 0
  later.push_back(start)

  while later.pop_front() is some(first) {
    stack.push(open(numbers[first], first, gains_in(program, first), edit visits))
    while edit stack.last() is some(frame) {
      invariant every state in later { program.allows(state) }
      invariant every each in stack { program.allows(each.state) }

      node = frame.untried.pop() else {
        _ = stack.pop()
        continue
      }

      from = frame.number
      next = moved(program, frame.state, node)
      to = numbers.get(next) else visits.size
      if to == limit { return Explored { visits, is_complete: false } }
      visits[from].successors.push(to)
      visits[from].movers.push(node)
      if to < visits.size { continue }

      numbers[next] = to
      visits.push(Visit { is_healthy: is_healthy(program, next) })
      if visits[to].is_healthy {
        later.push_back(next)
      } else {
        gains = gains_after(program, next, frame.gains, node)
        stack.push(open(to, next, gains, edit visits))
      }
    }
  }

  Explored { visits, is_complete: true }
}

fn open(number: Size, take state: State, take gains: Gains, edit visits: List<Visit>) -> Frame {
  untried = by_unrest(gains)
  visits[number].is_at_rest = untried.is_empty()
  Frame { number, state, gains, untried }
}

// The nodes that can move, ending with the one whose move leaves the most nodes able to move. A
// network with more left to do usually takes longer to recover.
fn by_unrest(gains: Gains) -> List<Node> {
  var scored = List<(Int, Node)>()
  for node, found in gains {
    if found is some(gain) { scored.push((gain, node)) }
  }

  scored.sorted().map(((_, node)) => node)
}

fn gains_in(program: Program, state: State) -> Gains {
  proved require program.allows(state)

  size = program.network.size()
  rescored(program, state, List.filled(size, none), List.filled_by(size, node => node))
}

// The gains in a state that one node's move led to. A gain depends on its node's neighbors' moves,
// so only those within two links of the mover can change.
fn gains_after(program: Program, state: State, before: Gains, mover: Node) -> Gains {
  proved require program.allows(state)

  network = program.network
  rescored(program, state, before, network.around(network.around([mover])))
}

// Works out these nodes' gains, given that the rest are right.
fn rescored(program: Program, state: State, take gains: Gains, nodes: [Node]) -> Gains {
  proved require program.allows(state)

  // A gain depends on which neighbors can move now, so that's settled first.
  moves = nodes.map(node => next_move(program, state, node))
  for at, node in nodes { gains[node] = moves[at].map(_ => 0) }

  var scratch = copy state
  for at, node in nodes {
    move = moves[at] else continue
    before = scratch.columns.map(column => column[node])
    scratch.set_node(node, move.values)

    // Only the node and its neighbors can see the move.
    var gain = Int(next_move(program, scratch, node) is not none) - 1
    for neighbor in program.network.neighbors(node) {
      could_move = gains[neighbor] is not none
      gain += Int(next_move(program, scratch, neighbor) is not none) - Int(could_move)
    }

    scratch.set_node(node, before)
    gains[node] = gain
  }

  gains
}

// Keeps a search under a second. Ranking a state's moves reads each neighborhood once per member.
pub fn default_limit(network: Network) -> SearchLimit {
  var work = 0
  for node in 0..network.size() { work += (network.neighbors(node).size + 1).pow(2) }
  max(5_000_000 / work, 10)
}

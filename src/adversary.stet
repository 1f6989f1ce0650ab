// The unhelpful scheduler. It searches ahead, and picks single moves that do the most harm: best of
// all those that never recover, then a relapse, and otherwise the slowest recovery.
import graph { Graph }
import ./budget { Budget, SearchLimit }
import ./network { Network, Node }
import ./program { Program }
import ./search { Explored, explore }
import ./snapshot { Snapshot }

// What the search from the start of a run established.
pub type Coverage =
  | slowest(states: Size)    // Every order of moves recovers for good, and none takes longer.
  | failure                  // It found a deadlock, an unhealthy cycle or a relapse.
  | cut_short(states: Size)  // It found none of those before its limit.

pub type Adversary {
  budget: Budget,
  planned: List<Node> = [],                 // The next move is last.
  pub readonly coverage: Coverage? = none,  // It has one once its first search has ended.
}

pub fn Adversary.new(network: Network, limit: SearchLimit?) -> Adversary {
  Adversary { budget: Budget(network, limit) }
}

// Returns none if it knows of no way to reach another unhealthy state. A move that it returns has
// to be made before the next call.
pub fn Adversary.next_move(edit self, program: Program, now: Snapshot) -> Node? {
  proved require now.is_of(program)
  claim if succeeds and result is some(node) { now.count_movers(:one(node)) > 0 }

  // No search is left out of the count.
  claim @budget.steps == old @budget.steps + 1, explore.calls.size <= 1
  claim every explore returned found {
    @budget.searched == old @budget.searched + found.visits.size
  }

  @budget.add_step()
  may_do_more = @coverage is none or (@coverage is not :slowest(_) and not now.is_healthy)
  if @planned.is_empty() and may_do_more and @budget.next_limit() is some(limit) {
    explored = explore(program, now.state, limit, @budget.ranking)
    @budget.spend(explored.visits.size, explored.is_complete)
    (path, coverage) = worst_path(explored)
    @planned = movers_along(explored, path).reversed()
    if @coverage is none { @coverage = coverage }
  }

  node = try @planned.pop()
  if not now.can_move(node) { panic("a plan has only moves that can be made") }
  node
}

// A path is a list of the states that it passes, from state 0.
fn worst_path(explored: Explored) -> (List<Int>, Coverage) {
  links = Graph.of_lists(explored.visits.map(visit => visit.successors))
  if path_to_trap(explored, links) is some(path) { return (path, :failure) }

  onward = slowest_moves(explored, links)
  if path_to_relapse(explored, links) is some(path) { return (extended(path, onward), :failure) }

  states = explored.visits.size
  (extended([0], onward), if explored.is_complete { :slowest(states) } else { :cut_short(states) })
}

fn path_to(links: Graph, is_goal: fn(Int) -> Bool) -> List<Int>? {
  if is_goal(0) { [0] } else { links.shortest_path(0, is_goal) }
}

// Leads to an unhealthy state in which no node can move, or to one on a cycle and once round that.
fn path_to_trap(explored: Explored, links: Graph) -> List<Int>? {
  cycles = links.cycles()
  visits = explored.visits
  path = try path_to(links, at => {
    not visits[at].is_healthy and (visits[at].is_at_rest or cycles[at] is not none)
  })

  trap = path[path.size - 1]
  if visits[trap].is_at_rest { return path }
  lap = links.shortest_path(trap, at => at == trap) else panic("the state is on a cycle")
  path + lap[1..]
}

fn path_to_relapse(explored: Explored, links: Graph) -> List<Int>? {
  visits = explored.visits
  relapses = visits.map(visit => {
    if visit.is_healthy {
      visit.successors.find_where(next => not visits[next].is_healthy)
    } else {
      none
    }
  })

  path = try path_to(links, at => relapses[at] is not none)
  last = path[path.size - 1]
  path + [visits[last].successors[relapses[last] else panic("that was the goal")]]
}

// For each state, the next on the longest path that ends in an unhealthy state. Each state is
// handled after its successors, apart from any that close a cycle, which are thereby left out.
fn slowest_moves(explored: Explored, links: Graph) -> List<Int?> {
  var lengths = List<Int?>.filled(explored.visits.size, none), onward = copy lengths

  // allow(slow-guard): it only checks the one starting node.
  for at in links.postorder([0]) {
    var longest: Int? = if explored.visits[at].is_healthy { none } else { 0 }
    for next in explored.visits[at].successors {
      if lengths[next] is some(length) and length + 1 > (longest else 0) {
        longest = length + 1
        onward[at] = next
      }
    }

    lengths[at] = longest
  }

  onward
}

fn extended(take path: List<Int>, onward: [Int?]) -> List<Int> {
  while onward[path[path.size - 1]] is some(next) { path.push(next) }
  path
}

fn movers_along(explored: Explored, path: [Int]) -> List<Node> {
  List.filled_by(path.size - 1, at => {
    visit = explored.visits[path[at]]
    visit.movers[visit.successors.find(path[at + 1]) else panic("a path follows moves")]
  })
}

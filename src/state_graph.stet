// Every state, by its number, and the steps that one kind of scheduler can take between them.
import graph { Graph }
import ./program { Program }
import ./script { Script }
import ./settings { Scheduler }
import ./snapshot { Snapshot, Turn }
import ./space { Space, max_states }
import ./state { State }

pub type StateGraph {
  pub readonly space: Space,
  pub readonly scheduler: Scheduler,
  pub readonly links: Graph,  // A state's links are in the order of the nodes that move.
  pub readonly health: List<Bool>,
  pub readonly costs: List<Size>,  // How many moves there are in one step from each state.
  pub readonly snapshots: ProofOnly<List<Snapshot>>,  // Every state, for proofs to speak of.
}
  claim @snapshots.size == @space.size, @links.node_count == @space.size
  claim every number, now in @snapshots {
    now.is_of(@space.program) and @space.number_of(now.state) == number
  }
  claim @health == @snapshots.map(now => now.is_healthy)
  claim @costs == @snapshots.map(now => cost(@scheduler, now))
  claim every to in @links.targets { to < @space.size }
  // One state links to another exactly when a step of this kind leads there.
  claim every from, now in @snapshots { links_steps(@links, from, now, @space, @scheduler) }
  claim every from, now in @snapshots { links_if_moving(@links, from, now, @space.size) }

pub spec fn has_link(links: Graph, from: Int, to: Int) -> Bool {
  0 <= from < links.node_count and any edge in links.first_edge(from)..links.first_edge(from + 1) {
    links.targets.get(edge) is some(target) and target == to
  }
}

// Whether it's this scheduler's kind of turn, and some node would move.
pub spec fn can_take(scheduler: Scheduler, now: Snapshot, turn: Turn) -> Bool {
  (turn is :everyone) == (scheduler is :simultaneous) and now.count_movers(turn) > 0
}

pub spec fn is_step(scheduler: Scheduler, now: Snapshot, next: State) -> Bool {
  any turn: Turn { can_take(scheduler, now, turn) and now.leads_to(next, turn) }
}

spec fn cost(scheduler: Scheduler, now: Snapshot) -> Int {
  if scheduler is :simultaneous { now.count_movers(:everyone) } else { 1 }
}

spec fn links_steps(
  links: Graph,
  from: Int,
  now: Snapshot,
  space: Space,
  scheduler: Scheduler,
) -> Bool {
  every next: State {
    if space.program.allows(next) {
      has_link(links, from, space.number_of(next)) == is_step(scheduler, now, next)
    }
  }
}

spec fn links_if_moving(links: Graph, from: Int, now: Snapshot, size: Int) -> Bool {
  (any move in now.moves { move is not none }) == any to in 0..size { has_link(links, from, to) }
}

// Fails with the fault of the first state that has one.
pub fn StateGraph.new(program: Program, scheduler: Scheduler) -> StateGraph {
  claim if succeeds {
    identical(result.space.program, program) and result.scheduler == scheduler
  }

  space = Space(program)
  var links = Graph(), health = List<Bool>(), costs = List<Size>()
  spec var snapshots: [Snapshot] = []
  for number in 0..space.size {
    invariant snapshots.size == number,
      links.node_count == number,
      links.first_edge(number) == links.targets.size

    invariant every from, then in snapshots { links_steps(links, from, then, space, scheduler) }

    now = Snapshot(program, space.state(number))
    spec snapshots = snapshots + [now]
    targets = successors(space, now, scheduler)
    add_node(edit links, targets)
    prove if targets.first() is some(to) { has_link(links, number, to) }
    health.push(now.is_healthy)
    costs.push(if scheduler is :simultaneous { now.movers(:everyone).size } else { 1 })
  }

  StateGraph { space, scheduler, links, health, costs, snapshots: proof_only(snapshots) }
}

fn add_node(edit links: Graph, successors: [Int]) {
  proved require links.first_edge(links.node_count) == links.targets.size
  proved require every to in successors { 0 <= to < max_states }
  claim links.node_count == old links.node_count + 1
  claim links.first_edge(links.node_count) == links.targets.size
  claim every to in links.targets { (old links).targets.has(to) or successors.has(Int(to)) }
  claim every from in 0..old links.node_count {
    every to: Int { has_link(links, from, to) == has_link(old links, from, to) }
  }

  claim every to: Int {
    has_link(links, old links.node_count, to) == successors.has(to)
  }

  for to in successors { links.add(to) }
  links.end_node()
}

fn successors(space: Space, now: Snapshot, scheduler: Scheduler) -> List<Int> {
  proved require now.is_of(space.program)
  claim every to in result { 0 <= to < space.size }
  claim result.is_empty() == every move in now.moves { move is none }
  claim every next: State {
    if space.program.allows(next) {
      result.has(space.number_of(next)) == is_step(scheduler, now, next)
    }
  }

  // Any number of nodes may have a move that changes nothing, and one link does for them all.
  var numbers = List<Int>()
  choices = turns(now, scheduler)
  for at, turn in choices {
    invariant numbers.is_empty() == (at == 0)
    invariant every next: State {
      if space.program.allows(next) {
        numbers.has(space.number_of(next))
          == any taken in choices[..at] { now.leads_to(next, taken) }
      }
    }

    numbers.push_unique(space.number_after(now, turn))
  }

  numbers
}

// The turns that the scheduler could take, with the lowest node first.
fn turns(now: Snapshot, scheduler: Scheduler) -> List<Turn> {
  claim every turn: Turn { result.has(turn) == can_take(scheduler, now, turn) }
  claim result.is_empty() == every move in now.moves { move is none }

  match scheduler {
    :single | :unhelpful => now.movers(:everyone).map(node => Turn.one(node))
    :simultaneous => if now.is_at_rest() { [] } else { [:everyone] }
  }
}

pub fn StateGraph.size(self) -> Size { @space.size }

pub fn StateGraph.successors(self, from: Size) -> [u32] {
  claim every to in result { to < @size() and has_link(@links, from, to) }
  claim every to: Int {
    if has_link(@links, from, to) {
      any next in result { next == to }
    }
  }

  @links.successors(from)
}

// The script that goes through these states, with the lowest node wherever there's a choice.
pub fn StateGraph.script(self, path: [Int]) -> Script {
  claim if succeeds { @space.program.allows(result.start) }

  var taken = List<Turn>()
  for at in 1..path.size {
    now = Snapshot(@space.program, @space.state(path[at - 1]))
    turn = turns(now, @scheduler).first_where(turn => @space.number_after(now, turn) == path[at])
      else panic("a path follows links")
    taken.push(turn)
  }

  Script { start: @space.state(path[0]), turns: taken }
}

// Every state, by its number, and the steps that one kind of scheduler can take between them.
import graph { Graph }
import ./moves { Snapshot, Turn }
import ./program { Program }
import ./run { Scheduler }
import ./script { Script }
import ./space { Space }

pub type StateGraph {
  pub readonly space: Space,
  pub readonly scheduler: Scheduler,
  pub readonly links: Graph,  // A state's links are in the order of the nodes that move.
  pub readonly health: List<Bool>,
  pub readonly costs: List<Size>,  // How many moves there are in one step from each state.
}

// Fails with the fault of the first state that has one.
pub fn StateGraph.new(program: Program, scheduler: Scheduler) -> StateGraph {
  claim if succeeds {
    identical(result.space.program, program) and result.scheduler == scheduler
  }

  space = Space(program)
  var links = Graph(), health = List<Bool>(), costs = List<Size>()
  for number in 0..space.size {
    now = Snapshot(program, space.state(number))

    // Any number of nodes may have a move that changes nothing, and one link does for them all.
    var successors = List<Int>()
    for turn in turns(now, scheduler) { successors.push_unique(space.number_after(now, turn)) }

    links.add_all(successors)
    links.end_node()
    health.push(now.is_healthy)
    costs.push(if scheduler is :simultaneous { now.movers(:everyone).size } else { 1 })
  }

  StateGraph { space, scheduler, links, health, costs }
}

// The turns that the scheduler could take, with the lowest node first.
fn turns(now: Snapshot, scheduler: Scheduler) -> List<Turn> {
  match scheduler {
    :single | :unhelpful => now.movers(:everyone).map(node => Turn.one(node))
    :simultaneous => if now.is_at_rest() { [] } else { [:everyone] }
  }
}

pub fn StateGraph.size(self) -> Size { @space.size }

// The script that goes through these states, with the lowest node wherever there's a choice.
pub fn StateGraph.script(self, path: [Int]) -> Script {
  claim if succeeds { @space.program.allows(result.start) }

  var taken = List<Turn>()
  for at in 1..path.size {
    now = Snapshot(@space.program, @space.state(path[at - 1]))
    turn = turns(now, @scheduler).first_where(turn => @space.number_after(now, turn) == path[at])
      else panic("a path follows links")
    taken.push(turn)
  }

  Script { start: @space.state(path[0]), turns: taken }
}

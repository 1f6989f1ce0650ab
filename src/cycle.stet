// Finds unhealthy cycles. A fingerprint suggests one, and only a replay can confirm it.
import splitmix
import ./history { History, replay }
import ./moves { Turn, is_healthy }
import ./network { Node }
import ./program { Program }
import ./state { State }

// Turns that lead from an unhealthy state back to it. Only `confirm` makes one.
pub type Cycle { pub readonly lap: History }

pub fn confirm(program: Program, start: State, turns: [Turn]) -> Cycle? {
  proved require program.allows(start)
  claim if succeeds and result is some(cycle) {
    not turns.is_empty()
      and cycle.lap.is_of(program)
      and cycle.lap.start == start
      and cycle.lap.turns == turns
      and replay(program, start, turns).now.state == start
      and not is_healthy(program, start)
  }

  lap = replay(program, start, turns) catch history.CannotMove(_) { return none }
  if turns.is_empty() or lap.now.is_healthy or lap.now.state != start { return none }
  Cycle { lap }
}

// The nodes that could move at every step of the cycle, and never do.
pub fn Cycle.starved(self, program: Program) -> List<Node> {
  proved require @lap.is_of(program)

  var waiting = @lap.now.movers(:everyone)
  @lap.each_step(program, (step, now) => {
    if @lap.turns.get(step) is some(turn) {
      waiting.retain(node => now.can_move(node) and not turn.includes(node))
    }
  })

  waiting
}

// The step at which each unhealthy state was last seen, by its fingerprint. That's far smaller than
// the states of a large network.
pub type Lookout { seen: Map<u64, Size> = Map() }

pub fn Lookout.new() -> Lookout { Lookout {} }

// Call this at each step. It returns the cycle that has just closed, if there's one.
pub fn Lookout.notice(edit self, program: Program, history: History) -> Cycle? {
  proved require history.is_of(program)

  if history.now.is_healthy { return none }

  key = fingerprint(history.now.state)
  earlier = @seen.get(key)
  @seen[key] = history.step()
  confirm(program, history.now.state, history.turns[try earlier..])
}

fn fingerprint(state: State) -> u64 {
  var hash: u64 = 0
  for column in state.columns {
    for value in column {
      hash = splitmix.mix(hash +% u64.wrap(value) +% splitmix.increment)
    }
  }

  hash
}

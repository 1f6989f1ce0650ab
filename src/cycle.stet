// Finds unhealthy cycles. A fingerprint suggests one, and only a replay can confirm it.
import ./history { History, replay, same_turns_agree }
import ./moves { is_healthy }
import ./network { Node }
import ./program { Program }
import ./snapshot { Snapshot, Turn }
import ./state { State }

// Turns that lead from an unhealthy state back to it. Only `confirm` makes one.
pub type Cycle { pub readonly lap: History }
  claim not @lap.turns.is_empty(), @lap.now.state == @lap.start, not @lap.now.is_healthy

pub fn confirm(program: Program, start: State, turns: [Turn]) -> Cycle? {
  proved require program.allows(start)
  claim if succeeds and result is some(cycle) {
    not turns.is_empty()
      and cycle.lap.is_of(program)
      and cycle.lap.start == start
      and cycle.lap.turns == turns
      and replay(program, start, turns).now.state == start
      and not is_healthy(program, start)
  }

  lap = replay(program, start, turns) catch history.CannotMove(_) { return none }
  if turns.is_empty() or lap.now.is_healthy or lap.now.state != start { return none }
  Cycle { lap }
}

// The nodes that could move at every step of the cycle, and never do.
pub fn Cycle.starved(self, program: Program) -> List<Node> {
  proved require @lap.is_of(program)

  var waiting = @lap.now.movers(:everyone)
  @lap.each_step(program, (step, now) => {
    if @lap.turns.get(step) is some(turn) {
      waiting.retain(node => now.can_move(node) and not turn.includes(node))
    }
  })

  waiting
}

// A cycle, and the step of the run at which it began.
pub data Sighting { cycle: Cycle, step: Size }

// The step at which the cycle closed.
pub fn Sighting.end(self) -> Int { @step + @cycle.lap.step() }

// Whether the cycle is that stretch of the run, with its turns, states, health and moves.
pub spec fn Sighting.is_in(self, history: History) -> Bool {
  @cycle.lap.starts_like(history, @step) and @cycle.lap.agrees_with(history, @step)
}

// The unhealthy steps so far, by the fingerprints of their states. Those are far smaller than the
// states of a large network, but different states can share one.
pub type Lookout { seen: Map<i128, List<Size>> = Map() }

pub fn Lookout.new() -> Lookout { Lookout {} }

// Whether it has noted each unhealthy one of these steps.
pub spec fn Lookout.has_seen(self, steps: [Snapshot]) -> Bool {
  every step, then in steps {
    then.is_healthy
      or (@seen.get(then.fingerprint) is some(alike) and any noted in alike { noted == step })
  }
}

// Call this at each step. It returns the cycle that has just closed, if there's one.
pub fn Lookout.notice(edit self, program: Program, history: History) -> Sighting? {
  proved require history.is_of(program), @has_seen(history.trail[..history.step()])
  claim if succeeds and result is some(sighting) {
    sighting.is_in(history) and sighting.end() == history.step()
  }

  claim if succeeds and result is none {
    @has_seen(history.trail) and not history.repeats_at(history.step())
  }

  state = history.now.state
  if history.now.is_healthy { return none }

  edit alike = @seen.get_or_insert(history.now.fingerprint, [])
  for step in alike {
    if history.state_at(program, step) == state {
      cycle = confirm(program, state, history.turns[step..])
        else panic("the same turns lead to the same state")
      proof same_turns_agree(cycle.lap, history, step)
      return Sighting { cycle, step }
    }
  }

  alike.push(history.step())
  none
}

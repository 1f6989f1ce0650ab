// The record of a run. Step 0 is the start, and each turn leads to the next step.
import ./moves { Snapshot, Turn }
import ./program { Program }
import ./state { State }

// Only the first and last states are kept. Replaying the turns gives the others.
pub type History {
  pub readonly start: State,
  pub readonly now: Snapshot,
  pub readonly turns: List<Turn> = [],
  pub readonly health: List<Bool>,                // Whether each step is healthy.
  pub readonly moves: List<Int> = [0],            // How many moves led up to each step.
  pub readonly trail: ProofOnly<List<Snapshot>>,  // Every step, for proofs to speak of.
}
  claim @trail.size == @turns.size + 1, @health.size == @trail.size, @moves.size == @trail.size
  claim @trail[0].state == @start, identical(@trail[@turns.size], @now)
  claim every step, then in @trail {
    then.is_of(@now.program) and @health[step] == then.is_healthy
  }
  // Each turn moved some node and led to the next step, and each node that moved is counted once.
  claim @moves[0] == 0
  claim every step, turn in @turns {
    @trail[step].count_movers(turn) > 0
      and @trail[step].leads_to(@trail[step + 1].state, turn)
      and @moves[step + 1] == @moves[step] + @trail[step].count_movers(turn)
  }

pub spec fn History.is_of(self, program: Program) -> Bool { @now.is_of(program) }

pub fn History.new(program: Program, start: State) -> History {
  proved require program.allows(start)
  claim if succeeds {
    result.is_of(program) and result.start == start and result.turns.is_empty()
  }

  now = Snapshot(program, start)
  History { start, health: [now.is_healthy], trail: proof_only([now]), now }
}

pub fn History.step(self) -> Size { @turns.size }

pub fn History.advance(edit self, program: Program, turn: Turn) {
  proved require @is_of(program), @now.count_movers(turn) > 0
  claim @is_of(program), @start == old @start
  claim if succeeds {
    @turns == old @turns + [turn] and @trail == old @trail + [@now]
  }

  claim if fails { identical(self, old self) }

  next = Snapshot(program, @now.after(turn))
  @moves.push(@moves[@turns.size] + @now.movers(turn).size)
  @turns.push(turn)
  @health.push(next.is_healthy)
  @trail = proof_only(@trail + [next])
  @now = next
}

pub data CannotMove { step: Size }

// Fails if a turn would move no node.
pub fn replay(program: Program, start: State, turns: [Turn]) -> History {
  proved require program.allows(start)
  claim if succeeds {
    result.is_of(program) and result.start == start and result.turns == turns
  }

  var history = History(program, start)
  for step, turn in turns {
    if history.now.movers(turn).is_empty() { fail CannotMove { step } }
    history.advance(program, turn)
  }

  history
}

// Goes through the run again, from the start to the last step.
pub fn History.each_step<E>(self, program: Program, visit: fn(Size, Snapshot) fails E) {
  proved require @is_of(program)

  var now = Snapshot(program, @start)
  for step, turn in @turns {
    visit(step, now)
    now = Snapshot(program, now.after(turn))
  }

  visit(@step(), now)
}

// The step from which the network was healthy to the end, or none if it ended unhealthy.
pub fn recovery(health: [Bool]) -> Size? {
  claim (result is not none) == (health.last() == true)
  claim if result is some(step) {
    step < health.size
      and (step == 0 or not health[step - 1])
      and every later in step..health.size { health[later] }
  }

  last_unhealthy = health.find_last_where(is_healthy => not is_healthy)
  step = if last_unhealthy is some(before) { before + 1 } else { 0 }
  if step < health.size { step } else { none }
}

// The unhealthy steps that come right after a healthy one.
pub fn relapses(health: [Bool]) -> List<Size> {
  claim result == range_list(1, health.size).filter(step => health[step - 1] and not health[step])

  var steps = List<Size>()
  for step in 1..health.size {
    if health[step - 1] and not health[step] { steps.push(step) }
  }

  steps
}

// The record of a run. Step 0 is the start, and each turn leads to the next step.
import ./moves { next_move }
import ./program { Program }
import ./snapshot { Snapshot, Turn, one_outcome }
import ./state { State }

data Waypoint { step: Size, state: State }

// With these, the waypoints reach back over about the last quarter of a run.
const max_waypoints = 3
const waypoint_spacing = 8  // The gap between two is the run's length divided by this.

// Only a few states are kept. Replaying the turns gives the others.
pub type History {
  pub readonly start: State,
  pub readonly now: Snapshot,
  pub readonly turns: List<Turn> = [],
  pub readonly health: List<Bool>,  // Whether each step is healthy.
  pub readonly moves: List<Int> = [0],  // How many moves led up to each step.
  waypoints: List<Waypoint> = [],  // Recent states, to save replaying from the start.
  pub readonly trail: ProofOnly<List<Snapshot>>,  // Every step, for proofs to speak of.
}
  claim @trail.size == @turns.size + 1, @health.size == @trail.size, @moves.size == @trail.size
  claim @trail[0].state == @start, identical(@trail[@turns.size], @now)
  claim every step, then in @trail {
    then.is_of(@now.program) and @health[step] == then.is_healthy
  }
  claim every kept in @waypoints {
    kept.step < @trail.size and kept.state == @trail[kept.step].state
  }
  // Each turn moved some node and led to the next step, and each node that moved is counted once.
  claim @moves[0] == 0
  claim every step, turn in @turns {
    @trail[step].count_movers(turn) > 0
      and @trail[step].leads_to(@trail[step + 1].state, turn)
      and @moves[step + 1] == @moves[step] + @trail[step].count_movers(turn)
  }

pub spec fn History.is_of(self, program: Program) -> Bool { @now.is_of(program) }

pub fn History.new(program: Program, start: State) -> History {
  proved require program.allows(start)
  claim if succeeds {
    result.is_of(program) and result.start == start and result.turns.is_empty()
  }

  now = Snapshot(program, start)
  History { start, health: [now.is_healthy], trail: proof_only([now]), now }
}

pub fn History.step(self) -> Size { @turns.size }

pub fn History.advanced(take self, program: Program, turn: Turn) -> History {
  proved require @is_of(program), @now.count_movers(turn) > 0
  claim if succeeds {
    result.is_of(program)
      and result.start == old @start
      and result.turns == old @turns + [turn]
      and result.trail == old @trail + [result.now]
  }

  // A step costs nothing at a node that can't see any of its moves.
  claim before next_move(_, _, node) { (old @now).sees_a_move(node, turn) }

  @moves.push(@moves[@turns.size] + @now.movers(turn).size)
  @now = (take @now).after(program, turn)
  @turns.push(turn)
  @health.push(@now.is_healthy)
  @trail = proof_only(@trail + [@now])

  step = @turns.size
  if step - (@waypoints.last()?.step else 0) >= step / waypoint_spacing {
    if @waypoints.size == max_waypoints { _ = @waypoints.remove(0) }
    @waypoints.push(Waypoint { step, state: @now.state })
  }

  self
}

pub data CannotMove { step: Size }

// Fails if a turn would move no node.
pub fn replay(program: Program, start: State, turns: [Turn]) -> History {
  proved require program.allows(start)
  claim if succeeds {
    result.is_of(program) and result.start == start and result.turns == turns
  }

  var history = History(program, start)
  for step, turn in turns {
    if history.now.movers(turn).is_empty() { fail CannotMove { step } }
    history = history.advanced(program, turn)
  }

  history
}

// Works out the state at an earlier step again.
pub fn History.state_at(self, program: Program, step: Size) -> State {
  proved require @is_of(program)
  claim if succeeds { step < @trail.size and result == @trail[step].state }

  nearest = @waypoints.last_where(kept => kept.step <= step)
  var then = Snapshot(program, nearest?.state else @start)
  for done in (nearest?.step else 0)..step {
    spec before = then
    then = then.after(program, @turns[done])
    proof one_outcome(before, @trail[done], @turns[done], then.state, @trail[done + 1].state)
  }

  then.state
}

// Each node that moved in one of the first `steps` steps counts once for that step.
pub spec fn History.moves_made(self, steps: Int) -> Int {
  require 0 <= steps <= @turns.size

  if steps == 0 {
    0
  } else {
    @moves_made(steps - 1) + @trail[steps - 1].count_movers(@turns[steps - 1])
  }
}

pub proof fn counts_every_move(history: History, steps: Int) {
  require 0 <= steps <= history.turns.size
  claim history.moves[steps] == history.moves_made(steps)
}

// Whether this step has the state of an earlier, unhealthy one.
pub spec fn History.repeats_at(self, step: Int) -> Bool {
  0 <= step < @trail.size and any earlier in 0..step {
    not @trail[earlier].is_healthy and @trail[earlier].state == @trail[step].state
  }
}

// Whether this starts from the state that `whole` had at step `from`, and takes its next turns.
pub spec fn History.starts_like(self, whole: History, from: Size) -> Bool {
  @is_of(whole.now.program)
    and from + @turns.size <= whole.turns.size
    and @start == whole.trail[from].state
    and @turns == whole.turns[from..from + @turns.size]
}

// Whether this has the states, the health and the moves of `whole`, from its step `from`.
pub spec fn History.agrees_with(self, whole: History, from: Size) -> Bool {
  from + @turns.size <= whole.turns.size and every step, then in @trail {
    then.state == whole.trail[from + step].state
      and @health[step] == whole.health[from + step]
      and @moves[step] == whole.moves[from + step] - whole.moves[from]
  }
}

// A replay of any stretch of a run goes just as that stretch did.
pub proof fn same_turns_agree(part: History, whole: History, from: Size) {
  require part.starts_like(whole, from)
  claim part.agrees_with(whole, from)

  prove every step in 0..part.trail.size {
    part.trail[step].state == whole.trail[from + step].state
      and part.moves[step] == whole.moves[from + step] - whole.moves[from]
  } by {
    agree_at(part, whole, from, step)
  }
}

proof fn agree_at(part: History, whole: History, from: Size, step: Int) {
  require part.starts_like(whole, from), 0 <= step <= part.turns.size
  decreases step
  claim part.trail[step].state == whole.trail[from + step].state
  claim part.moves[step] == whole.moves[from + step] - whole.moves[from]

  if step > 0 {
    agree_at(part, whole, from, step - 1)
    one_outcome(
      part.trail[step - 1],
      whole.trail[from + step - 1],
      part.turns[step - 1],
      part.trail[step].state,
      whole.trail[from + step].state,
    )
  }
}

// Goes through the run again, from the start to the last step.
pub fn History.each_step<E>(self, program: Program, visit: fn(Size, Snapshot) fails E) {
  proved require @is_of(program)

  var now = Snapshot(program, @start)
  for step, turn in @turns {
    visit(step, now)
    now = now.after(program, turn)
  }

  visit(@step(), now)
}

// The step from which the network was healthy to the end, or none if it ended unhealthy.
pub fn recovery(health: [Bool]) -> Size? {
  claim (result is not none) == (health.last() == true)
  claim if result is some(step) {
    step < health.size
      and (step == 0 or not health[step - 1])
      and every later in step..health.size { health[later] }
  }

  last_unhealthy = health.find_last_where(is_healthy => not is_healthy)
  step = if last_unhealthy is some(before) { before + 1 } else { 0 }
  if step < health.size { step } else { none }
}

// How many moves led up to that step.
pub fn History.moves_to_recover(self) -> Int? { @moves[try recovery(@health)] }

// The unhealthy steps that come right after a healthy one.
pub fn relapses(health: [Bool]) -> List<Size> {
  claim result == range_list(1, health.size).filter(step => health[step - 1] and not health[step])

  var steps = List<Size>()
  for step in 1..health.size {
    if health[step - 1] and not health[step] { steps.push(step) }
  }

  steps
}

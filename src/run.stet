// Runs the rules under a scheduler, until there's nothing more to learn.
import random
import ./cycle { Cycle, Lookout }
import ./history { History, relapses }
import ./moves { Snapshot, Turn }
import ./program { Program }
import ./state { State, scramble }

pub type Scheduler = single | simultaneous

pub data Settings {
  scheduler: Scheduler,
  start: State? = none,  // If there's none, the network is scrambled.
  max_steps: Size,       // From this step on, an unhealthy state ends the run.
  watch: Size,           // This many steps after recovery end the run.
}

pub type Ending =
  | at_rest  // No node can move.
  | watched  // It stayed healthy for as long as it was watched.
  | cycling  // The scheduler can repeat the cycle forever.
  | out_of_steps

// A cycle, and the step of the run at which it began.
pub data Sighting { cycle: Cycle, step: Size }

pub data Run { history: History, ending: Ending, sighting: Sighting? }

// Whether the network righted itself, with no sign of trouble on the way.
pub fn Run.is_good(self) -> Bool {
  @history.now.is_healthy and relapses(@history.health).is_empty() and @sighting is none
}

pub fn run(program: Program, settings: Settings, seed: u32) -> Run {
  // The start has a stream of its own, so that a seed gives every scheduler the same start.
  var scrambling = random.stream(seed, 0), scheduling = random.stream(seed, 1)
  start = settings.start else scramble(program.variables, program.network, edit scrambling)

  var history = History(program, start), healthy_states = 0
  var lookout = Lookout(), sighting: Sighting? = none
  loop {
    if sighting is none and lookout.notice(program, history) is some(cycle) {
      sighting = Sighting { step: history.step() - cycle.lap.step(), cycle }

      // Chance may still lead the single scheduler out of the cycle.
      if settings.scheduler is not :single { return Run { history, ending: :cycling, sighting } }
    }

    healthy_states = if history.now.is_healthy { healthy_states + 1 } else { 0 }
    if ending_for(history, healthy_states, settings) is some(ending) {
      return Run { history, ending, sighting }
    }

    turn = match settings.scheduler {
      :single => any_one(history.now, edit scheduling)
      :simultaneous => Turn.everyone
    }

    history.advance(program, turn)
  }
}

// `healthy_states` is how many states in a row have been healthy, up to this one.
fn ending_for(history: History, healthy_states: Int, settings: Settings) -> Ending? {
  if history.now.is_at_rest() { return :at_rest }
  if healthy_states > settings.watch { return :watched }
  if not history.now.is_healthy and history.step() >= settings.max_steps { return :out_of_steps }
  none
}

fn any_one(now: Snapshot, edit rng: random.Rng) -> Turn {
  :one(rng.choice(now.movers(:everyone)) else panic("a run ends when no node can move"))
}

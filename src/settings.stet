// What a run is asked to be.
import random
import ./budget { SearchLimit }
import ./program { Program }
import ./state { State, scramble }

pub type Scheduler = single | simultaneous | unhelpful

pub data Settings {
  scheduler: Scheduler,
  start: State? = none,  // If there's none, the network is scrambled.
  max_steps: Size,       // From this step on, an unhealthy state ends the run.
  watch: Size,           // This many steps after recovery end the run.
  // How many states the unhelpful scheduler may look at in one search.
  search: SearchLimit? = none,
}

pub spec fn Settings.suit(self, program: Program) -> Bool {
  if @start is some(start) { program.allows(start) }
}

// The start has a stream of its own, so that a seed gives every scheduler the same start.
pub fn scrambled(program: Program, seed: u32) -> State {
  var scrambling = random.stream(seed, 0)
  scramble(program.variables, program.network, edit scrambling)
}

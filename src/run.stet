// Runs the rules under a scheduler, until there's nothing more to learn.
import random
import ./adversary { Adversary, Coverage }
import ./cycle { Lookout, Sighting }
import ./history { CannotMove, History, recovery, relapses, replay, same_turns_agree }
import ./moves { Fault, Snapshot, Turn }
import ./program { Program }
import ./settings { Settings }
import ./state { State }

pub type Ending =
  | at_rest  // No node can move.
  | watched  // It stayed healthy for as long as it was watched.
  | cycling  // The scheduler can repeat the cycle forever.
  | out_of_steps
  | replayed

pub type Run {
  pub readonly history: History,
  pub readonly ending: Ending,
  pub readonly sighting: Sighting?,
  pub readonly coverage: Coverage?,
}
  claim is_first_cycle(@sighting, @history)

// Whether this is the first cycle to close in the run, or there's none in either.
spec fn is_first_cycle(sighting: Sighting?, history: History) -> Bool {
  if sighting is some(found) {
    found.is_in(history) and every step in 0..found.end() { not history.repeats_at(step) }
  } else {
    every step in 0..=history.step() { not history.repeats_at(step) }
  }
}

// Whether the network righted itself, with no sign of trouble on the way.
pub fn Run.is_good(self) -> Bool {
  // A good run ends healthy, stays so once it is, and is never in the same unhealthy state twice.
  spec is_untroubled = @history.now.is_healthy and every step in 1..@history.health.size {
    (@history.health[step] or not @history.health[step - 1]) and not @history.repeats_at(step)
  }

  claim result == is_untroubled

  prove if @sighting is some(found) { @history.repeats_at(found.end()) }
  @history.now.is_healthy and relapses(@history.health).is_empty() and @sighting is none
}

// Whether the run was good, and its search covered every other order of moves.
pub fn Run.is_worst_case(self) -> Bool { @coverage is some(:slowest(_)) and @is_good() }

// Whether the run was good, but its search stopped early.
pub fn Run.may_hide_worse(self) -> Bool { @coverage is some(:cut_short(_)) and @is_good() }

// A run that hasn't ended yet.
pub type Progress {
  pub readonly history: History,
  pub readonly sighting: Sighting? = none,
  lookout: Lookout,
}
  claim is_first_cycle(@sighting, @history)
  claim if @sighting is none { @lookout.has_seen(@history.trail) }

pub fn Progress.new(program: Program, start: State) -> Progress {
  proved require program.allows(start)

  history = History(program, start)
  var lookout = Lookout()
  sighting = lookout.notice(program, history)
  Progress { history, lookout, sighting }
}

pub fn Progress.advanced(take self, program: Program, turn: Turn) -> Progress {
  proved require @history.is_of(program), @history.now.count_movers(turn) > 0
  claim if succeeds {
    result.history.is_of(program)
      and result.history.start == @history.start
      and result.history.turns == @history.turns + [turn]
      and result.history.health == @history.health + [result.history.now.is_healthy]
  }

  claim if succeeds and @sighting is none and result.sighting is some(found) {
    found.end() == result.history.step()
  }

  var lookout = take @lookout, sighting = take @sighting
  history = (take @history).advanced(program, turn)
  if sighting is none { sighting = lookout.notice(program, history) }
  Progress { history, lookout, sighting }
}

pub fn Progress.end(take self, ending: Ending, coverage: Coverage? = none) -> Run {
  Run { history: @history, ending, sighting: @sighting, coverage }
}

// Whether the run was made with these rules, from the start that was asked for, and with the
// scheduler's kind of turn.
spec fn Run.is_as_asked(self, program: Program, settings: Settings, seed: u32) -> Bool {
  @history.is_of(program)
    and @history.start == settings.start_for(program, seed)
    and every turn in @history.turns {
      (turn is :everyone) == (settings.scheduler is :simultaneous)
    }
}

// Whether the reason that it gives for ending is true.
spec fn Run.ends_rightly(self, settings: Settings) -> Bool {
  match @ending {
    :at_rest => every move in @history.now.moves { move is none }
    :watched => @history.step() >= settings.watch
      and every step in @history.step() - settings.watch..=@history.step() { @history.health[step] }
    :cycling => settings.scheduler is not :single
      and @sighting is some(sighting)
      and sighting.end() == @history.step()
    :out_of_steps => not @history.now.is_healthy and @history.step() >= settings.max_steps
    :replayed => false
  }
}

pub fn run(program: Program, settings: Settings, seed: u32) -> Run {
  proved require settings.suit(program)
  claim if succeeds {
    result.is_as_asked(program, settings, seed) and result.ends_rightly(settings)
  }

  match settings.scheduler {
    :single | :simultaneous => plain_run(program, settings, seed)
    :unhelpful => unhelpful_run(program, settings, seed)
  }
}

fn plain_run(program: Program, settings: Settings, seed: u32) -> Run {
  proved require settings.suit(program)
  claim if succeeds {
    result.is_as_asked(program, settings, seed) and result.ends_rightly(settings)
  }

  var nobody: Adversary? = none
  play(program, settings, seed, edit nobody)
}

// A search that's cut short can miss harm that chance would do, so the single scheduler's run is
// made too, and taken if it's worse.
fn unhelpful_run(program: Program, settings: Settings, seed: u32) -> Run {
  proved require settings.suit(program), settings.scheduler is :unhelpful
  claim if succeeds {
    result.is_as_asked(program, settings, seed) and result.ends_rightly(settings)
  }

  single = Settings { ..settings, scheduler: :single }
  var adversary: Adversary? = Adversary(program.network, settings.search)
  searched = play(program, settings, seed, edit adversary) catch fault {
    // A complete search meets every mistake, so one that comes later shows that it was cut short.
    if adversary?.coverage is none { fail fault }
    by_chance = plain_run(program, single, seed) catch Fault(_) { fail fault }
    if by_chance.is_good() { fail fault }
    return by_chance.adopted(program, adversary?.coverage)
  }

  if not searched.is_good() or searched.is_worst_case() { return searched }

  by_chance = plain_run(program, single, seed)
  if by_chance.is_good() and by_chance.moves_to_recover() <= searched.moves_to_recover() {
    return searched
  }

  by_chance.adopted(program, searched.coverage)
}

fn Run.moves_to_recover(self) -> Int {
  @history.moves[recovery(@history.health) else panic("a good run ends healthy")]
}

// A single run as the unhelpful scheduler would make it, which ends when a cycle closes.
fn Run.adopted(take self, program: Program, coverage: Coverage?) -> Run {
  proved require @history.is_of(program)
  claim if succeeds {
    result.history.is_of(program)
      and result.history.start == @history.start
      and result.history.turns.is_prefix_of(@history.turns)
      and if @sighting is none {
        identical(result.history, @history) and result.ending == @ending and result.sighting is none
      } else {
        result.ending is :cycling
          and result.sighting is some(found)
          and found.end() == result.history.step()
      }
  }

  sighting = @sighting else return Run { ..self, coverage }
  history = replay(program, @history.start, @history.turns[..sighting.end()]) catch CannotMove(_) {
    panic("the same turns can be taken again")
  }

  proof same_turns_agree(history, @history, 0)
  Run { history, ending: :cycling, sighting, coverage }
}

// Takes the adversary's moves, if there's one and it knows of any, and otherwise the scheduler's.
fn play(program: Program, settings: Settings, seed: u32, edit adversary: Adversary?) -> Run {
  proved require settings.suit(program)
  proved require adversary is none or settings.scheduler is :unhelpful
  claim if succeeds {
    result.is_as_asked(program, settings, seed) and result.ends_rightly(settings)
  }

  var progress = Progress(program, settings.start_for(program, seed))
  var scheduling = random.stream(seed, 1), healthy_states = 0
  loop {
    spec step = progress.history.step()

    invariant progress.history.start == settings.start_for(program, seed)
    invariant every turn in progress.history.turns {
      (turn is :everyone) == (settings.scheduler is :simultaneous)
    }

    invariant adversary is none or settings.scheduler is :unhelpful
    invariant 0 <= healthy_states <= step
    invariant every earlier in step - healthy_states..step { progress.history.health[earlier] }
    invariant if progress.sighting is some(found) and settings.scheduler is not :single {
      found.end() == step
    }

    healthy_states = if progress.history.now.is_healthy { healthy_states + 1 } else { 0 }
    ending = progress.ending(healthy_states, settings)

    // The watch goes on for as long as the adversary knows of more harm to do.
    if edit adversary is some(searcher) and (ending is none or ending == :watched) {
      if searcher.next_move(program, progress.history.now) is some(node) {
        progress = progress.advanced(program, :one(node))
        continue
      }
    }

    if ending is some(reason) { return progress.end(reason, adversary?.coverage) }

    turn = match settings.scheduler {
      :single | :unhelpful => any_one(progress.history.now, edit scheduling)
      :simultaneous => Turn.everyone
    }

    progress = progress.advanced(program, turn)
  }
}

// An adversary never helps. If the single run with the same seed, start and limits has trouble, so
// does the unhelpful one, and otherwise that's no quicker to recover. This leaves out a search that
// covered every order of moves, which the tests compare with a plain model.
pub proof fn never_kinder_than_chance(program: Program, settings: Settings, seed: u32) {
  require settings.suit(program), settings.scheduler is :unhelpful
  claim if run(program, settings, seed) returns unhelpful
      and run(program, Settings { ..settings, scheduler: :single }, seed) returns single
      and unhelpful.is_good()
      and not unhelpful.is_worst_case() {
    single.is_good()
      and recovery(single.history.health) is some(sooner)
      and recovery(unhelpful.history.health) is some(later)
      and single.history.moves[sooner] <= unhelpful.history.moves[later]
  }
}

// A fault, and the seed of the run that met it.
pub data Halt { fault: Fault, seed: u32 }

// Like `run`, but a fault keeps its seed, so that the user can repeat the run.
pub fn run_or_halt(program: Program, settings: Settings, seed: u32) -> Run {
  proved require settings.suit(program)

  run(program, settings, seed) catch fault { fail Halt { fault, seed } }
}

// `healthy_states` is how many states in a row have been healthy, up to this one.
fn Progress.ending(self, healthy_states: Int, settings: Settings) -> Ending? {
  // Chance may still lead the single scheduler out of a cycle.
  if @sighting is not none and settings.scheduler is not :single { return :cycling }
  if @history.now.is_at_rest() { return :at_rest }
  if healthy_states > settings.watch { return :watched }
  if not @history.now.is_healthy and @history.step() >= settings.max_steps { return :out_of_steps }
  none
}

fn any_one(now: Snapshot, edit rng: random.Rng) -> Turn {
  claim result is :one(_) and now.count_movers(result) > 0

  :one(now.able.nth(rng.below(now.able.size())))
}

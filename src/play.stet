// Runs the rules under one scheduler, until there's nothing more to learn.
import random
import ./adversary { Adversary, Coverage }
import ./moves { Fault }
import ./program { Program }
import ./run { Ending, Progress, Run }
import ./settings { Settings, scrambled }
import ./snapshot { Snapshot, Turn }

// What came of a scheduler's own choices.
pub type Attempt =
  | finished(Run)
  // It met a mistake before any search had ended: in the first one, or in a run that has none.
  | stopped(Fault)
  // It met a mistake that its first search had missed, by being cut short.
  | stopped_after_search(Fault, Coverage)

// Fails with the mistake that stopped it, if one did.
pub fn Attempt.into_run(take self) -> Run {
  match take self {
    :finished(finished) => finished
    :stopped(fault) | :stopped_after_search(fault, _) => fail fault
  }
}

pub fn Attempt.coverage(self) -> Coverage? {
  match self {
    :finished(finished) => finished.coverage
    :stopped(_) => none
    :stopped_after_search(_, coverage) => coverage
  }
}

pub fn play(program: Program, settings: Settings, seed: u32) -> Attempt {
  proved require settings.suit(program)
  claim if result is :finished(run) {
    run.is_as_asked(program, settings, seed) and run.ends_rightly(settings)
  }

  var adversary: Adversary? = match settings.scheduler {
    :single | :simultaneous => none
    :unhelpful => Adversary(program.network, settings.search)
  }

  finished = take_turns(program, settings, seed, edit adversary) catch fault {
    coverage = adversary?.coverage else return :stopped(fault)
    return :stopped_after_search(fault, coverage)
  }

  :finished(finished)
}

// Takes the adversary's moves, if there's one and it knows of any, and otherwise the scheduler's.
fn take_turns(program: Program, settings: Settings, seed: u32, edit adversary: Adversary?) -> Run {
  proved require settings.suit(program)
  proved require adversary is none or settings.scheduler is :unhelpful
  claim if succeeds {
    result.is_as_asked(program, settings, seed) and result.ends_rightly(settings)
  }

  var progress = Progress(program, settings.start else scrambled(program, seed))
  var scheduling = random.stream(seed, 1), healthy_states = 0
  loop {
    spec step = progress.history.step()

    invariant progress.history.start == (settings.start else scrambled(program, seed))
    invariant every turn in progress.history.turns {
      (turn is :everyone) == (settings.scheduler is :simultaneous)
    }

    invariant adversary is none or settings.scheduler is :unhelpful
    invariant 0 <= healthy_states <= step
    invariant every earlier in step - healthy_states..step { progress.history.health[earlier] }
    invariant if progress.sighting is some(found) and settings.scheduler is not :single {
      found.end() == step
    }

    healthy_states = if progress.history.now.is_healthy { healthy_states + 1 } else { 0 }
    ending = reason_to_end(progress, healthy_states, settings)

    // The watch goes on for as long as the adversary knows of more harm to do.
    if edit adversary is some(searcher) and (ending is none or ending == :watched) {
      if searcher.next_move(program, progress.history.now) is some(node) {
        progress = progress.advanced(program, :one(node))
        continue
      }
    }

    if ending is some(reason) { return progress.end(reason, adversary?.coverage) }

    turn = match settings.scheduler {
      :single | :unhelpful => any_one(progress.history.now, edit scheduling)
      :simultaneous => Turn.everyone
    }

    progress = progress.advanced(program, turn)
  }
}

// `healthy_states` is how many states in a row have been healthy, up to this one.
fn reason_to_end(progress: Progress, healthy_states: Int, settings: Settings) -> Ending? {
  history = progress.history

  // Chance may still lead the single scheduler out of a cycle.
  if progress.sighting is not none and settings.scheduler is not :single { return :cycling }
  if history.now.is_at_rest() { return :at_rest }
  if healthy_states > settings.watch { return :watched }
  if not history.now.is_healthy and history.step() >= settings.max_steps { return :out_of_steps }
  none
}

fn any_one(now: Snapshot, edit rng: random.Rng) -> Turn {
  claim result is :one(_) and now.count_movers(result) > 0

  :one(now.able.nth(rng.below(now.able.size())))
}

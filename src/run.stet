// The result of a run, and how it's built up one turn at a time.
import ./adversary { Coverage }
import ./cycle { Lookout, Sighting }
import ./history { CannotMove, History, relapses, replay, same_turns_agree }
import ./program { Program }
import ./settings { Settings, scrambled }
import ./snapshot { Turn }
import ./state { State }

pub type Ending =
  | at_rest  // No node can move.
  | watched  // It stayed healthy for as long as it was watched.
  | cycling  // The scheduler can repeat the cycle forever.
  | out_of_steps
  | replayed

pub type Run {
  pub readonly history: History,
  pub readonly ending: Ending,
  pub readonly sighting: Sighting?,
  pub readonly coverage: Coverage?,
}
  claim is_first_cycle(@sighting, @history)

// Whether this is the first cycle to close in the run, or there's none in either.
spec fn is_first_cycle(sighting: Sighting?, history: History) -> Bool {
  if sighting is some(found) {
    found.is_in(history) and every step in 0..found.end() { not history.repeats_at(step) }
  } else {
    every step in 0..=history.step() { not history.repeats_at(step) }
  }
}

// Whether the network righted itself, with no sign of trouble on the way.
pub fn Run.is_good(self) -> Bool {
  // A good run ends healthy, stays so once it is, and is never in the same unhealthy state twice.
  spec is_untroubled = @history.now.is_healthy and every step in 1..@history.health.size {
    (@history.health[step] or not @history.health[step - 1]) and not @history.repeats_at(step)
  }

  claim result == is_untroubled

  prove if @sighting is some(found) { @history.repeats_at(found.end()) }
  @history.now.is_healthy and relapses(@history.health).is_empty() and @sighting is none
}

// Whether the run was good, and its search covered every other order of moves.
pub fn Run.is_worst_case(self) -> Bool { @coverage is some(:slowest(_)) and @is_good() }

// Whether the run was good, but its search stopped early.
pub fn Run.may_hide_worse(self) -> Bool { @coverage is some(:cut_short(_)) and @is_good() }

// Whether the run was made with these rules, from the start that was asked for, and with the
// scheduler's kind of turn.
pub spec fn Run.is_as_asked(self, program: Program, settings: Settings, seed: u32) -> Bool {
  @history.is_of(program)
    and @history.start == (settings.start else scrambled(program, seed))
    and every turn in @history.turns {
      (turn is :everyone) == (settings.scheduler is :simultaneous)
    }
}

// Whether the reason that it gives for ending is true.
pub spec fn Run.ends_rightly(self, settings: Settings) -> Bool {
  match @ending {
    :at_rest => every move in @history.now.moves { move is none }
    :watched => @history.step() >= settings.watch
      and every step in @history.step() - settings.watch..=@history.step() { @history.health[step] }
    :cycling => settings.scheduler is not :single
      and @sighting is some(sighting)
      and sighting.end() == @history.step()
    :out_of_steps => not @history.now.is_healthy and @history.step() >= settings.max_steps
    :replayed => false
  }
}

// The same run, but if it has a cycle, it ends as that closes.
pub fn Run.until_first_cycle(take self, program: Program) -> Run {
  proved require @history.is_of(program)
  claim if succeeds {
    result.history.is_of(program)
      and result.history.start == @history.start
      and result.history.turns.is_prefix_of(@history.turns)
      and if @sighting is none {
        identical(result.history, @history) and result.ending == @ending and result.sighting is none
      } else {
        result.ending is :cycling
          and result.sighting is some(found)
          and found.end() == result.history.step()
      }
  }

  sighting = @sighting else return self
  history = replay(program, @history.start, @history.turns[..sighting.end()]) catch CannotMove(_) {
    panic("the same turns can be taken again")
  }

  proof same_turns_agree(history, @history, 0)
  Run { history, ending: :cycling, sighting, coverage: @coverage }
}

pub fn Run.with_coverage(take self, coverage: Coverage?) -> Run { Run { ..self, coverage } }

// A run that hasn't ended yet.
pub type Progress {
  pub readonly history: History,
  pub readonly sighting: Sighting? = none,
  lookout: Lookout,
}
  claim is_first_cycle(@sighting, @history)
  claim if @sighting is none { @lookout.has_seen(@history.trail) }

pub fn Progress.new(program: Program, start: State) -> Progress {
  proved require program.allows(start)

  history = History(program, start)
  var lookout = Lookout()
  sighting = lookout.notice(program, history)
  Progress { history, lookout, sighting }
}

pub fn Progress.advanced(take self, program: Program, turn: Turn) -> Progress {
  proved require @history.is_of(program), @history.now.count_movers(turn) > 0
  claim if succeeds {
    result.history.is_of(program)
      and result.history.start == @history.start
      and result.history.turns == @history.turns + [turn]
      and result.history.health == @history.health + [result.history.now.is_healthy]
  }

  claim if succeeds and @sighting is none and result.sighting is some(found) {
    found.end() == result.history.step()
  }

  var lookout = take @lookout, sighting = take @sighting
  history = (take @history).advanced(program, turn)
  if sighting is none { sighting = lookout.notice(program, history) }
  Progress { history, lookout, sighting }
}

pub fn Progress.end(take self, ending: Ending, coverage: Coverage? = none) -> Run {
  Run { history: @history, ending, sighting: @sighting, coverage }
}

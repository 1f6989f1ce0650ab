// Decides which run is reported, and which mistake wins.
import ./history { recovery }
import ./moves { Fault }
import ./play { Attempt, play }
import ./program { Program }
import ./run { Run }
import ./settings { Settings }

// A search that's cut short can miss harm that chance would do. So the unhelpful scheduler's
// attempt is then compared with the single scheduler's, and gives way if that does more harm.
pub fn run(program: Program, settings: Settings, seed: u32) -> Run {
  proved require settings.suit(program)
  claim if succeeds {
    result.is_as_asked(program, settings, seed) and result.ends_rightly(settings)
  }

  own = play(program, settings, seed)
  if settings.scheduler is not :unhelpful or is_final(own) { return own.into_run() }

  by_chance = play(program, Settings { ..settings, scheduler: :single }, seed)
  if harm(by_chance) <= harm(own) { return own.into_run() }

  // It's reported as an unhelpful run, which ends at a cycle and says how far it searched.
  by_chance.into_run().until_first_cycle(program).with_coverage(own.coverage())
}

// Whether an unhelpful attempt stands, whatever chance would do. Trouble does, and so do a recovery
// that no order of moves can make worse, and a mistake that the first search meets.
fn is_final(attempt: Attempt) -> Bool {
  match attempt {
    :finished(finished) => not finished.is_good() or finished.is_worst_case()
    :stopped(_) => true
    :stopped_after_search(_, _) => false
  }
}

// From the least harm to the most.
type Harm = recovery | mistake | trouble

// Its rank in Harm, and then its moves, since a slower recovery is the more harmful.
fn harm(attempt: Attempt) -> (Int, Int) {
  :finished(finished) = attempt else return (Int(Harm.mistake), 0)
  if not finished.is_good() { return (Int(Harm.trouble), 0) }
  (Int(Harm.recovery), finished.history.moves_to_recover() else panic("a good run ends healthy"))
}

// An adversary never helps. If the single run with the same seed, start and limits has trouble, so
// does the unhelpful one, and otherwise that's no quicker to recover. This leaves out a search that
// covered every order of moves, which the tests compare with a plain model.
pub proof fn never_kinder_than_chance(program: Program, settings: Settings, seed: u32) {
  require settings.suit(program), settings.scheduler is :unhelpful
  claim if run(program, settings, seed) returns unhelpful
      and run(program, Settings { ..settings, scheduler: :single }, seed) returns single
      and unhelpful.is_good()
      and not unhelpful.is_worst_case() {
    single.is_good()
      and recovery(single.history.health) is some(sooner)
      and recovery(unhelpful.history.health) is some(later)
      and single.history.moves[sooner] <= unhelpful.history.moves[later]
  }
}

// A fault, and the seed of the run that met it.
pub data Halt { fault: Fault, seed: u32 }

// Like `run`, but a fault keeps its seed, so that the user can repeat the run.
pub fn run_or_halt(program: Program, settings: Settings, seed: u32) -> Run {
  proved require settings.suit(program)

  run(program, settings, seed) catch fault { fail Halt { fault, seed } }
}

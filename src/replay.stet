// Makes a run from a script, as --replay does.
import ./cycle { Sighting }
import ./history { CannotMove, same_turns_agree }
import ./program { Program }
import ./run { Ending, Progress, Run }
import ./script { Script }

pub fn follow(program: Program, script: Script) -> Run {
  proved require program.allows(script.start)

  // It takes just the script's turns, from the script's start.
  claim if succeeds {
    result.history.is_of(program)
      and result.history.start == script.start
      and result.history.turns == script.turns
      and result.ending
        == if every move in result.history.now.moves { move is none } {
          :at_rest
        } else {
          :replayed
        }
  }

  var progress = Progress(program, script.start)
  for step, turn in script.turns {
    if progress.history.now.movers(turn).is_empty() { fail CannotMove { step } }
    progress = progress.advanced(program, turn)
  }

  ending: Ending = if progress.history.now.is_at_rest() { :at_rest } else { :replayed }
  progress.end(ending)
}

// What --replay does with a reported cycle ends in the unhealthy state that the run had at both of
// the cycle's ends, after as many moves as the run made between them.
pub proof fn a_cycle_replays(program: Program, reported: Run, sighting: Sighting) {
  require reported.history.is_of(program),
    reported.sighting is some(found) and identical(found, sighting)

  spec lap = sighting.cycle.lap
  spec history = reported.history
  claim if follow(program, Script { start: lap.start, turns: lap.turns }) returns again {
    again.history.now.state == lap.start
      and not again.history.now.is_healthy
      and history.trail[sighting.step].state == lap.start
      and history.trail[sighting.end()].state == lap.start
      and again.history.moves[lap.step()]
        == history.moves[sighting.end()] - history.moves[sighting.step]
  }

  if follow(program, Script { start: lap.start, turns: lap.turns }) returns again {
    same_turns_agree(again.history, history, sighting.step)
  }
}

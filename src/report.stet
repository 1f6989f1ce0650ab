// Puts the result of a run into words.
import ./adversary { Coverage }
import ./cycle { Sighting }
import ./history { History, counts_every_move, recovery, relapses }
import ./moves { Fault }
import ./program { Program }
import ./run { Run }
import ./runner { Halt }
import ./script { Script }
import ./view { View }

pub fn findings(program: Program, view: View, run: Run) -> Text {
  proved require run.history.is_of(program)
  claim if succeeds {
    result.starts_with("{outcome(run)}\n{relapse_summary(run.history)}\n")
  }

  claim if succeeds and run.sighting is some(sighting) {
    result.ends_with(cycle_summary(program, sighting))
  }

  var text = "{outcome(run)}\n{relapse_summary(run.history)}\n"
  if not run.history.now.is_healthy and run.ending is not :cycling {
    text.add("Last state: {run.history.now.state.show_only(program.variables, view.shown)}\n")
  }

  if run.coverage is some(coverage) { text.add(search_summary(coverage, run)) }
  if run.sighting is some(sighting) { text.add(cycle_summary(program, sighting)) }

  text
}

fn search_summary(coverage: Coverage, run: Run) -> Text {
  proved require run.coverage == coverage
  claim result.starts_with("No order of single moves") == run.is_worst_case()
  claim result.starts_with("A worse order of moves may exist") == run.may_hide_worse()

  match coverage {
    :slowest(states) if run.is_worst_case() => {
      "No order of single moves from this start does worse: the search covered {counted(states, "reachable state")}.\n"
    }
    :slowest(_) =>
      "Every order of single moves from this start recovers in the end: raise --steps.\n"
    :cut_short(states) if run.may_hide_worse() => {
      "A worse order of moves may exist: the search stopped at {counted(states, "state")} (--search).\n"
    }
    :cut_short(_) | :failure => ""
  }
}

pub fn cycle_summary(program: Program, sighting: Sighting) -> Text {
  proved require sighting.cycle.lap.is_of(program)

  // It gives the cycle's own moves and steps, and ends with the script that replays it.
  claim if succeeds {
    cycle = sighting.cycle.lap
    result.starts_with(
      "Unhealthy cycle of "
        + work_done(cycle, cycle.step())
        + ": step {sighting.end()} has the same state as step {sighting.step}.\n"
    ) and result.ends_with(Script { start: cycle.start, turns: cycle.turns }.show(program))
  }

  lap = sighting.cycle.lap
  length = moves_until(lap, lap.step())
  end = sighting.end()
  var text = "Unhealthy cycle of {length}: step {end} has the same state as step {sighting.step}.\n"
  if lap.health.has(true) {
    text.add("It passes through healthy states, but always relapses.\n")
  }

  starved = sighting.cycle.starved(program)
  if not starved.is_empty() {
    nodes = starved.map(node => "{node}").join(", ")
    text.add("It's unfair to {if starved.size == 1 { "node" } else { "nodes" }} {nodes}, ")
    text.add("which could move at every step without ever being picked.\n")
  }

  text + how_to_replay(program, lap)
}

// This state has the hidden variables too, since a replay can't start without them.
pub fn how_to_replay(program: Program, history: History) -> Text {
  script = Script { start: history.start, turns: history.turns }
  "To replay it, give this report to --replay.\n{script.show(program)}"
}

pub fn replay_verdict(history: History) -> Str {
  if history.now.state == history.start {
    "The replay ends in exactly the state that it began in."
  } else {
    "The replay doesn't end in the state that it began in."
  }
}

fn outcome(run: Run) -> Text {
  // A recovery is reported with the moves that were made up to it.
  claim if recovery(run.history.health) is some(step) {
    result.starts_with(
      if step == 0 {
        "Healthy from the start,"
      } else {
        "Recovered after " + work_done(run.history, step) + ","
      }
    )
  }

  // A network that ends unhealthy is never called recovered, and all of its moves are counted.
  claim if not run.history.now.is_healthy {
    work = work_done(run.history, run.history.step())
    result.starts_with(match run.ending {
      :at_rest => "Stuck after " + work + ":"
      :cycling => "Never recovers: after " + work + ","
      else => "Not recovered after " + work + ","
    })
  }

  history = run.history
  step = recovery(history.health) else {
    effort = moves_until(history, history.step())
    return if run.ending is :at_rest {
      "Stuck after {effort}: the network is unhealthy, and no node can move."
    } else if run.ending is :cycling {
      "Never recovers: after {effort}, it's back in an earlier state, and can repeat forever."
    } else if run.ending is :replayed {
      "Not recovered after {effort}, when the turns ran out."
    } else {
      "Not recovered after {effort}, when the run reached its step limit."
    }
  }

  recovered = if step == 0 {
    "Healthy from the start"
  } else {
    "Recovered after {moves_until(history, step)}"
  }

  watched = counted(history.step() - step, "step")
  if run.ending is :at_rest {
    "{recovered}, and stayed healthy until no node could move."
  } else {
    "{recovered}, and stayed healthy for the {watched} watched."
  }
}

fn relapse_summary(history: History) -> Text {
  claim if relapses(history.health).is_empty() {
    result == "No relapses."
  } else {
    result.starts_with(amount(relapses(history.health).size, "relapse") + ",")
  }

  steps = relapses(history.health)
  first = steps.first() else return "No relapses."
  healthy = history.health.find(true) else panic("a relapse follows a healthy step")
  place = if steps.size == 1 { "at step {first}" } else { "the first at step {first}" }
  "{counted(steps.size, "relapse")}, {place}. It was first healthy after {moves_until(history, healthy)}."
}

fn moves_until(history: History, step: Size) -> Text {
  proved require step <= history.step()
  claim result == work_done(history, step)

  proof counts_every_move(history, step)
  effort(history.moves[step], step)
}

// The words for the first `steps` steps of a run, and the moves that were made in them.
spec fn work_done(history: History, steps: Int) -> [u8] {
  require 0 <= steps <= history.step()

  moves = history.moves_made(steps)
  if moves == steps {
    amount(moves, "move")
  } else {
    amount(moves, "move") + " in " + amount(steps, "step")
  }
}

spec fn amount(count: Int, noun: [u8]) -> [u8] {
  decimal_with_commas(count) + " " + noun + if count == 1 { "" } else { "s" }
}

// Steps are only worth naming if several nodes moved in one.
fn effort(moves: Int, steps: Int) -> Text {
  if moves == steps {
    counted(moves, "move")
  } else {
    "{counted(moves, "move")} in {counted(steps, "step")}"
  }
}

fn counted(count: Int, noun: Str) -> Text {
  claim result == amount(count, noun)

  count.with_noun(noun, "{noun}s")
}

// Says where the fault is in the rules, and how to meet it again.
pub fn fault(program: Program, fault: Fault, file_name: Str, source: Str) -> Text {
  place = if fault.node is some(node) { "at node {node}, in" } else { "in" }
  "{fault.mistake.show(file_name, source)}\n{place} the state {fault.state.show(program.variables)}"
}

pub fn halt(program: Program, halt: Halt, file_name: Str, source: Str) -> Text {
  "{fault(program, halt.fault, file_name, source)}\nTo repeat this run, use --seed {halt.seed}."
}

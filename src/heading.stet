// The first line of a report, which says what the run was made on.
import ./program { Program }
import ./settings { Scheduler }
import ./tokens { is_word }

// Such as "a ring of 5 nodes, K=6".
fn subject(program: Program) -> Text {
  var text = program.network.describe()
  for (name, value) in program.constants { text.add(", {name}={value}") }
  text
}

pub fn of_run(program: Program, scheduler: Scheduler, seed: u32) -> Text {
  "On {subject(program)}, {scheduler.name} scheduler, seed {seed}"
}

pub fn of_trials(program: Program, scheduler: Scheduler, first_seed: u32, count: u32) -> Text {
  runs = Int(count).with_noun("run", "runs")
  "On {subject(program)}, {scheduler.name} scheduler, {runs} from seed {first_seed}"
}

pub fn of_every_start(program: Program, scheduler: Scheduler) -> Text {
  "On {subject(program)}, {scheduler.name} scheduler, every start"
}

pub fn of_replay(program: Program) -> Text { "On {subject(program)}, replayed" }

// The line to add to a replay of this file, if its heading names another network or constants.
pub fn warning(file: Str, program: Program) -> Text? {
  made_on = try read_subject(file.cut('\n').0.trim_end())
  if made_on == subject(program) { return none }
  "The report was made on {made_on}, so this replay may differ."
}

// Returns none unless the line is the heading of a run, a check of every start or a replay.
fn read_subject(line: Str) -> Str? {
  rest = try line.strip_prefix("On ")
  words = try (rest.strip_suffix(", replayed") else without_schedule(rest))
  parts = words.split_text(", ").list()
  if is_network(parts[0]) and parts[1..].all(is_constant) { words } else { none }
}

// Takes off an ending such as ", single scheduler, seed 3" or ", single scheduler, every start".
fn without_schedule(text: Str) -> Str? {
  (before, some(starts)) = text.cut_text(" scheduler, ") else return none
  (words, some(scheduler)) = before.cut_last(' ') else return none
  is_seed = starts.strip_prefix("seed ") is some(seed) and seed.to_u64() is not none
  if Scheduler.from_name(scheduler) is none or not (is_seed or starts == "every start") {
    return none
  }

  words.strip_suffix(",")
}

fn is_network(text: Str) -> Bool {
  ["a", "ring" | "tree" | "graph", "of", size, "node" | "nodes"] =
    text.split(' ').list() else return false
  size.replace(",", "").to_u64() is not none
}

fn is_constant(text: Str) -> Bool {
  (name, some(value)) = text.cut('=') else return false
  is_word(name) and value.to_int() is not none
}

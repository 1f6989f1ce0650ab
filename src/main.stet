// The command: reads the options and files, runs the rules, and prints the report.
import cli
import io
import ./history { CannotMove }
import ./moves { Fault }
import ./network { Network }
import ./program { Program }
import ./report
import ./run { Scheduler, Settings }
import ./script
import ./state
import ./tokens { Mistake }

type RingSize = u32 where it >= 2, "must be at least 2"
type Positive = u32 where it >= 1, "must be at least 1"

// Scrambles a network, runs the rules on it, and reports whether it rights itself.
data Options {
  rules: cli.File,
  ring: RingSize?,  // run on a ring of N nodes
  tree: Positive?,  // run on a balanced tree of N nodes
  branches: Positive?,  // the children of each node of --tree (default: 2)
  graph: cli.File?,  // run on a graph whose lines each have a node and its neighbors
  set: List<(Text, Text)>,  // replace the value of a constant
  scheduler: Scheduler = :single,  // who moves at each step
  seed: u32?,  // repeat an earlier run
  start: Text?,  // start from a state such as 'x=2,0,1', without scrambling
  steps: u32 = 100_000,  // give up if the network is unhealthy after this many steps
  watch: u32 = 1000,  // how many steps to watch for a relapse
  replay: cli.FileOrDash?,  // take the state and turns from a report, or from - for standard input
}
  where Int(ring is not none) + Int(tree is not none) + Int(graph is not none) == 1,
    "choose one of --ring, --tree and --graph",
    branches is none or tree is not none, "--branches needs --tree",
    replay is none or start is none, "--replay has its own start"

Options is cli.Cli {
  rules as "RULES",
  ring as "--ring N",
  tree as "--tree N",
  set as "--set NAME=VALUE",
  scheduler as "--scheduler",
  start as "--start STATE"
}

// Input that can't be used, with the whole message for the user.
type Refusal { message: Text }

data Output { text: Text, is_good: Bool }

fn refuse(message: Str) -> Refusal { Refusal { message: "settle: {message}" } }

fn read(file: cli.File) -> Text {
  io.read_text(file.path()) catch e { fail refuse("{e}") }
}

fn load_network(options: Options) -> Network {
  if options.ring is some(size) { return network.ring(size) }
  if options.tree is some(size) { return network.tree(size, options.branches else 2) }

  file = options.graph else panic("the options name a network")
  text = read(file)
  network.parse(text) catch e { fail refuse("{file.text()}: {e.message}") }
}

fn load_program(options: Options, source: Str) -> Program {
  var overrides = Map<Text, Int>()
  for (name, value) in options.set {
    overrides[name] = value.to_int() else fail refuse("--set {name} needs a whole number")
  }

  loaded = program.parse(source, load_network(options), overrides) catch Mistake(mistake) {
    fail Refusal { message: mistake.show(options.rules.text(), source) }
  }

  for name, _ in overrides {
    if not loaded.constants.any(constant => constant.0 == name) {
      fail refuse("--set: there's no constant '{name}'")
    }
  }

  loaded
}

fn settings_for(options: Options, loaded: Program) -> Settings {
  var settings = Settings {
    scheduler: options.scheduler,
    max_steps: options.steps,
    watch: options.watch,
  }

  if options.start is some(text) {
    settings.start = state.parse(text, loaded.variables, loaded.network) catch e {
      fail refuse("--start: {e.message}")
    }
  }

  settings
}

fn run_once(options: Options, loaded: Program) -> Output {
  seed = options.seed else u32(Random.below(1_000_000))
  result = run.run(loaded, settings_for(options, loaded), seed)
  heading = "On {report.subject(loaded)}, {options.scheduler.name} scheduler, seed {seed}"
  Output { text: "{heading}\n\n{report.findings(loaded, result)}", is_good: result.is_good() }
}

fn replay(file: cli.FileOrDash, loaded: Program) -> Output {
  bytes = io.reader_or_stdin(file.path()).read_all() catch e { fail refuse("{e}") }
  given = script.parse(bytes.utf8_lossy(), loaded) catch e { fail refuse("--replay: {e.message}") }
  result = run.follow(loaded, given) catch CannotMove(refused) {
    who = match given.turns[refused.step] {
      :one(node) => "node {node} can't"
      :everyone => "no node can"
    }

    fail refuse("--replay: {who} move at step {refused.step}")
  }

  heading = "On {report.subject(loaded)}, replayed"
  verdict = report.replay_verdict(result.history)
  Output {
    text: "{heading}\n\n{verdict}\n{report.findings(loaded, result)}",
    is_good: result.is_good(),
  }
}

fn run_or_replay(options: Options, loaded: Program) -> Output {
  if options.replay is some(file) { replay(file, loaded) } else { run_once(options, loaded) }
}

fn perform(options: Options) -> Output {
  source = read(options.rules)
  loaded = load_program(options, source)
  run_or_replay(options, loaded) catch Fault(fault) {
    fail Refusal { message: report.fault(loaded, fault, options.rules.text(), source) }
  }
}

fn main() -> u8 {
  options = cli.read<Options>("settle") catch e { return cli.report(e) }
  output = perform(options) catch refusal {
    io.print_error(refusal.message)
    return 2
  }

  io.with_stdout(print => print(output.text)) catch e {
    return io.report(3, "settle: the output is incomplete: {e}")
  }

  if output.is_good { 0 } else { 1 }
}

// The command: reads the options and files, runs the rules, and prints the report.
import cli
import io
import ./budget { SearchLimit }
import ./example { Example }
import ./heading
import ./history { CannotMove }
import ./moves { Fault }
import ./network { Network, max_built_size }
import ./program { Program }
import ./replay { follow }
import ./report
import ./run { Run }
import ./runner { Halt, run_or_halt }
import ./script
import ./settings { Scheduler, Settings }
import ./space { TooManyStates, max_states }
import ./state
import ./state_graph { StateGraph }
import ./survey { Survey }
import ./timeline { Detail }
import ./tokens { Mistake }
import ./trials { run_trials }
import ./verdict
import ./view { View }

type Positive = u32 where it >= 1, "must be at least 1"

// The size that was typed for a network. One that's too long for an Int is read as the largest
// Size, so that it's refused in the same words as any other that's too large.
data TypedSize { nodes: Int }

TypedSize is Shown {
  fn text(self) -> Text { "{@nodes}" }
}

TypedSize is FromText {
  misfit = "has to be an integer"

  fn read(text: Str) -> TypedSize? {
    TypedSize { nodes: try (text.to_int() else text.trim_prefix("+").parse_size_clamped()) }
  }
}

type AllowedSize = TypedSize where it.nodes <= max_built_size, "must be at most 10,000,000"
type RingSize = AllowedSize where it.nodes >= 2, "must be at least 2"
type TreeSize = AllowedSize where it.nodes >= 1, "must be at least 1"

// Scrambles a network, runs the rules on it, and reports whether it rights itself.
data Options {
  rules: cli.File,
  ring: RingSize?,                 // run on a ring of N nodes
  tree: TreeSize?,                 // run on a balanced tree of N nodes
  branches: Positive?,             // the children of each node of --tree (default: 2)
  graph: cli.File?,                // run on a graph whose lines each have a node and its neighbors
  set: List<(Text, Text)>,         // replace the value of a constant
  scheduler: Scheduler = :single,  // who moves at each step
  seed: u32?,                      // repeat an earlier run
  trials: Positive?,               // make N runs, each with the next seed, and sum them up
  every_start: Bool,               // check every state and order of moves, and give a verdict
  start: Text?,                    // start from a state such as 'x=2,0,1', without scrambling
  steps: u32 = 100_000,            // give up if the network is unhealthy after this many steps
  watch: u32 = 1000,               // how many steps to watch for a relapse
  search: Positive?,               // how many states the unhelpful scheduler may look ahead
  timeline: Detail = :brief,       // how much of the run to draw
  hide: List<Text>,                // leave a variable out of the timeline and the last state
  replay: cli.FileOrDash?,         // take the state and turns from a report
}
  where Int(ring is not none) + Int(tree is not none) + Int(graph is not none) == 1,
    "choose one of --ring, --tree and --graph",
    branches is none or tree is not none, "--branches needs --tree",
    replay is none or start is none, "--replay has its own start",
    replay is none or trials is none, "--replay makes just one run",
    not every_start or (start is none and trials is none and replay is none),
    "--every-start can't be used with --start, --trials or --replay"

Options is cli.Cli {
  rules as "RULES",
  ring as "--ring N",
  tree as "--tree N",
  set as "--set NAME=VALUE",
  scheduler as "--scheduler",
  timeline as "--timeline",
  hide as "--hide NAME",
  start as "--start STATE"
}

// Input that can't be used, with the whole message for the user.
type Refusal { message: Text }

fn refuse(message: Str) -> Refusal { Refusal { message: "settle: {message}" } }

fn read(file: cli.File) -> Text {
  text = io.read_text(file.path()) catch e { fail refuse("{e}") }
  plain(text)
}

// Some editors begin a file with a byte-order mark, or end its lines with CR LF or CR.
fn plain(text: Str) -> Text {
  text.trim_prefix("\u{feff}").replace("\r\n", "\n").replace("\r", "\n")
}

fn load_network(options: Options) -> Network {
  if options.ring is some(size) { return network.ring(size.nodes) }
  if options.tree is some(size) { return network.tree(size.nodes, options.branches else 2) }

  file = options.graph else panic("the options name a network")
  text = read(file)
  network.parse(text) catch e { fail refuse("{file.text()}: {e.message}") }
}

fn load_program(options: Options, source: Str) -> Program {
  var overrides = Map<Text, Int>()
  for (name, value) in options.set {
    overrides[name] = value.to_int() else fail refuse("--set {name} needs a whole number")
  }

  loaded = program.parse(source, load_network(options), overrides) catch Mistake(mistake) {
    fail Refusal { message: mistake.show(options.rules.text(), source) }
  }

  for name, _ in overrides {
    if not loaded.constants.any(constant => constant.0 == name) {
      fail refuse("--set: there's no constant '{name}'")
    }
  }

  loaded
}

fn settings_for(options: Options, loaded: Program) -> Settings {
  var settings = Settings {
    scheduler: options.scheduler,
    max_steps: options.steps,
    watch: options.watch,
    search: options.search.map(limit => SearchLimit(limit)),
  }

  if options.start is some(text) {
    settings.start = state.parse(text, loaded.variables, loaded.network) catch e {
      fail refuse("--start: {e.message}")
    }
  }

  settings
}

fn seed_for(options: Options) -> u32 { options.seed else u32(Random.below(1_000_000)) }

// The file that was given to --replay.
data Replay { text: Text, warning: Text? }

fn load_replay(file: cli.FileOrDash, loaded: Program) -> Replay {
  bytes = io.reader_or_stdin(file.path()).read_all() catch e { fail refuse("{e}") }
  text = plain(bytes.utf8_lossy())
  Replay { text, warning: heading.warning(text, loaded) }
}

fn with_warning(text: Str, warning: Text?) -> Text {
  if warning is some(line) { "{text}\n{line}" } else { text }
}

fn Replay.follow(self, loaded: Program) -> Run {
  given = script.parse(@text, loaded) catch e { fail refuse("--replay: {e.message}") }
  follow(loaded, given) catch CannotMove(refused) {
    who = match given.turns[refused.step] {
      :one(node) => "node {node} can't"
      :everyone => "no node can"
    }

    fail refuse("--replay: {who} move at step {refused.step}")
  }
}

// Prints the kind of report that was asked for. Like each of the four that it chooses from, it
// returns whether the network righted itself.
fn perform(
  options: Options,
  loaded: Program,
  view: View,
  replay: Replay?,
  print: fn([u8]) fails io.Error,
) -> Bool {
  if options.every_start { return report_every_start(options, loaded, view, print) }
  if replay is some(given) { return report_replay(options, loaded, view, given, print) }
  if options.trials is some(count) { return report_trials(options, loaded, count, print) }
  report_run(options, loaded, view, print)
}

fn report_every_start(
  options: Options,
  loaded: Program,
  view: View,
  print: fn([u8]) fails io.Error,
) -> Bool {
  states = StateGraph(loaded, options.scheduler) catch TooManyStates(_) {
    limit = "more than {max_states.with_commas()} starts"
    fail refuse("--every-start: there are {limit}: use a smaller network, or --trials")
  }

  survey = Survey(states)
  example = Example(survey)
  print("{heading.of_every_start(loaded, options.scheduler)}\n\n{verdict.summary(survey)}\n")
  timeline.write(loaded, view, example.replay, options.timeline, print)
  print(verdict.describe(loaded, example))
  survey.is_good()
}

fn report_replay(
  options: Options,
  loaded: Program,
  view: View,
  given: Replay,
  print: fn([u8]) fails io.Error,
) -> Bool {
  result = given.follow(loaded)
  print("{with_warning(heading.of_replay(loaded), given.warning)}\n\n")
  timeline.write(loaded, view, result, options.timeline, print)
  print("{report.replay_verdict(result.history)}\n{report.findings(loaded, view, result)}")
  result.is_good()
}

fn report_trials(
  options: Options,
  loaded: Program,
  count: u32,
  print: fn([u8]) fails io.Error,
) -> Bool {
  settings = settings_for(options, loaded)
  seed = seed_for(options)
  summary = run_trials(loaded, settings, seed, count)
  print("{heading.of_trials(loaded, options.scheduler, seed, count)}\n\n{summary.show()}")
  summary.is_good()
}

fn report_run(
  options: Options,
  loaded: Program,
  view: View,
  print: fn([u8]) fails io.Error,
) -> Bool {
  settings = settings_for(options, loaded)
  seed = seed_for(options)
  result = run_or_halt(loaded, settings, seed)
  print("{heading.of_run(loaded, options.scheduler, seed)}\n\n")
  timeline.write(loaded, view, result, options.timeline, print)
  print(report.findings(loaded, view, result))
  result.is_good()
}

fn load_and_perform(options: Options) -> Bool {
  source = read(options.rules)
  loaded = load_program(options, source)
  view = View(loaded.variables, options.hide) catch e { fail refuse("--hide: {e.message}") }
  replay = options.replay.map(file => load_replay(file, loaded))
  var is_good = false
  io.with_stdout(print => is_good = perform(options, loaded, view, replay, print)) catch failure {
    name = options.rules.text()
    message = match failure {
      Refusal(refusal) => refusal.message
      Halt(halt) => report.halt(loaded, halt, name, source)
      Fault(fault) => report.fault(loaded, fault, name, source)
      else => fail failure
    }

    fail Refusal { message: with_warning(message, replay?.warning) }
  }

  is_good
}

fn main() -> u8 {
  options = cli.read<Options>("settle") catch e { return cli.report(e) }
  is_good = load_and_perform(options) catch failure {
    match failure {
      Refusal(refusal) => {
        io.print_error(refusal.message)
        return 2
      }
      io.Error(e) => return io.report(3, "settle: the output is incomplete: {e}")
    }
  }

  if is_good { 0 } else { 1 }
}

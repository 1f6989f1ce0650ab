// Rules and helpers that several modules' tests share.
import ./network { Network }
import ./program { Program }
import ./state { State }

pub const examples = embed "../examples/"

pub fn example_text(name: Str) -> Text {
  (_, bytes) = examples.first_where(file => file.0 == name) else panic("there's no such example")
  bytes.utf8_lossy()
}

pub fn token_ring(size: Size, states: Int) -> Program {
  program.parse(example_text("token-ring.rules"), network.ring(size), Map.of_pairs([("K", states)]))
}

pub fn coloring(shape: Network) -> Program { program.parse(example_text("coloring.rules"), shape) }

// A state of rules that have one variable.
pub fn state_of(values: [Int]) -> State { State { columns: [copy values] } }

// What the worst order of single moves can do from a start.
pub type Worst = never_recovers | relapses | recovers(moves: Int)

// The lines that follow the table in a summary of the runs that have these reports.
pub fn search_rows(reports: [Text]) -> List<Text> {
  var rows = List<Text>()
  for (words, finding) in [
    ("No order of single moves", "no order of single moves from that start does worse."),
    (
      "A worse order of moves may exist",
      "a worse order of moves may exist: the search stopped early (--search).",
    ),
  ] {
    count = reports.count(report => report.contains(words))
    if count > 0 { rows.push("In {count.with_noun("run")}, {finding}") }
  }

  if not rows.is_empty() { rows.insert(0, "") }
  rows
}

// Rules and helpers that several modules' tests share.
import ./network { Network }
import ./program { Program }
import ./state { State }

const token_ring_bytes: [u8] = embed "../examples/token-ring.rules"
const coloring_bytes: [u8] = embed "../examples/coloring.rules"
const census_bytes: [u8] = embed "../examples/census.rules"

pub fn token_ring_text() -> Text { token_ring_bytes.utf8_lossy() }

pub fn coloring_text() -> Text { coloring_bytes.utf8_lossy() }

pub fn census_text() -> Text { census_bytes.utf8_lossy() }

pub fn token_ring(size: Size, states: Int) -> Program {
  program.parse(token_ring_text(), network.ring(size), Map.of_pairs([("K", states)]))
}

pub fn coloring(shape: Network) -> Program { program.parse(coloring_text(), shape) }

// A state of rules that have one variable.
pub fn state_of(values: [Int]) -> State { State { columns: [copy values] } }

// The lines that follow the table in a summary of the runs that have these reports.
pub fn search_rows(reports: [Text]) -> List<Text> {
  var rows = List<Text>()
  for (words, finding) in [
    ("No order of single moves", "no order of single moves from that start does worse."),
    (
      "A worse order of moves may exist",
      "a worse order of moves may exist: the search stopped early (--search).",
    ),
  ] {
    count = reports.count(report => report.contains(words))
    if count > 0 { rows.push("In {count.with_noun("run")}, {finding}") }
  }

  if not rows.is_empty() { rows.insert(0, "") }
  rows
}

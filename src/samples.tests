// Rules and helpers that several modules' tests share.
import ./network { Network }
import ./program { Program }
import ./state { State }

const token_ring_bytes: [u8] = embed "../examples/token-ring.rules"
const coloring_bytes: [u8] = embed "../examples/coloring.rules"

pub fn token_ring_text() -> Text { token_ring_bytes.utf8_lossy() }

pub fn coloring_text() -> Text { coloring_bytes.utf8_lossy() }

pub fn token_ring(size: Size, states: Int) -> Program {
  program.parse(token_ring_text(), network.ring(size), Map.of_pairs([("K", states)]))
}

pub fn coloring(shape: Network) -> Program { program.parse(coloring_text(), shape) }

// A state of rules that have one variable.
pub fn state_of(values: [Int]) -> State { State { columns: [copy values] } }

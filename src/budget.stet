// How far the unhelpful scheduler searches.
//
// One search reaches at most `limit` states, which is --search, or else depends on the network. A
// whole run may reach as many as `full_searches` of those, and `states_per_step` more for each
// step, until the extra ones are as many as the network affords. Once a search has been cut short,
// the later ones also spend less on ranking moves.
import ./network { Network, Node }

const full_searches = 10
const states_per_step = 5

// Work is counted in reads of a node. This many keep a search under a second, and set its default
// limit, unless that would be fewer states than `min_default_limit`.
const reads_per_search = 5_000_000
const min_default_limit = 10

// This many take a few seconds, and set how many extra states a network affords.
const reads_for_extra_states = 30_000_000

// A quick ranking doesn't try a move that would take more than this many.
const max_reads_to_rank = 64

// How many states a search may reach, including its start.
pub type SearchLimit = Size where it >= 1

// To rank a move exactly, a search tries it and works out each neighbor's move again. On a dense
// network that costs far more than the rest of the search, so a quick ranking skips the worst.
pub type Ranking = exact | quick

pub fn Ranking.tries(self, network: Network, node: Node) -> Bool {
  self is :exact or reads_after(network, node) <= max_reads_to_rank
}

// What one run may search, and what it has searched so far.
pub type Budget {
  limit: SearchLimit,
  affordable: Size,
  pub readonly steps: Int = 0,     // How often the scheduler has been asked for a move.
  pub readonly searched: Int = 0,  // The states in all of its searches.
  pub readonly ranking: Ranking = :exact,
}
  // However the rules behave, searching adds only a little to each step of a long run.
  claim @searched <= full_searches * @limit + states_per_step * @steps
  // Nor does it go on without end where each state is costly.
  claim @searched <= full_searches * @limit + @affordable

pub fn Budget.new(network: Network, limit: SearchLimit?) -> Budget {
  Budget { limit: limit else default_limit(network), affordable: affordable_states(network) }
}

pub fn Budget.add_step(edit self) { @steps += 1 }

// Returns none if there's nothing left to spend at this step.
pub fn Budget.next_limit(self) -> SearchLimit? {
  left = full_searches * @limit + min(states_per_step * @steps, @affordable) - @searched
  if left > 0 { min(@limit, left) } else { none }
}

// Counts a search that reached this many states.
pub fn Budget.spend(edit self, states: Size, is_complete: Bool) {
  proved require @next_limit() is some(limit) and states <= limit

  @searched += states
  if not is_complete { @ranking = :quick }
}

// Ranking a state's moves exactly reads each neighborhood once per member.
fn default_limit(network: Network) -> SearchLimit {
  var reads = 0
  for node in 0..network.size() { reads += (network.neighbors(node).size + 1).pow(2) }
  max(reads_per_search / reads, min_default_limit)
}

// The extra states of a run, supposing that the costliest move leads to each.
fn affordable_states(network: Network) -> Size {
  var most = 1
  for node in 0..network.size() { most = max(most, reads_after(network, node)) }
  reads_for_extra_states / most
}

// How many nodes this one's neighbors read, when they work out their moves again after its own.
fn reads_after(network: Network, node: Node) -> Int {
  network.neighbors(node).sum(neighbor => network.neighbors(neighbor).size)
}

// What can come of each start: the troubles that a run from it can meet, or else the most that its
// recovery can take.
part proofs/survey

import graph { Components, Graph }
import ./history { History }
import ./snapshot { Snapshot, one_mover }
import ./space { numbers_apart }
import ./state_graph { StateGraph, can_take, has_link, is_step }

// A trouble's sites are the states where it happens.
pub type Trouble =
  | relapse   // A healthy state with a step to an unhealthy one.
  | cycle     // An unhealthy state on a cycle.
  | deadlock  // An unhealthy state in which no node can move.

pub data Risk {
  first_site: Int?,
  starts: List<Bool>,  // Whether some run from each start meets the trouble.
}

// The most moves and the most steps until recovery, which different runs may take.
pub data Effort { moves: Size = 0, steps: Size = 0 }

pub type Survey {
  pub readonly states: StateGraph,
  pub readonly relapse: Risk,
  pub readonly cycle: Risk,
  pub readonly deadlock: Risk,
  pub readonly efforts: List<Effort?>,  // A start has one if it must recover.
}
  claim are_upheld(@efforts, @states)
  claim @relapse.is_real(@states, :relapse),
    @cycle.is_real(@states, :cycle),
    @deadlock.is_real(@states, :deadlock)

spec fn Risk.is_real(self, states: StateGraph, trouble: Trouble) -> Bool {
  @starts.size == states.space.size and every start, is_at_risk in @starts {
    if is_at_risk { can_meet(states, start, trouble) }
  }
}

// The numbers of the states that a run passes.
spec data Walk { path: List<Int> }

spec fn can_meet(states: StateGraph, start: Int, trouble: Trouble) -> Bool {
  any walk: Walk {
    walk.path.first() == start and is_run(states, walk.path) and ends_in(states, walk.path, trouble)
  }
}

spec fn is_run(states: StateGraph, path: [Int]) -> Bool {
  (every at in path { 0 <= at < states.space.size }) and every step in 1..path.size {
    is_step(states.scheduler, states.snapshots[path[step - 1]], states.snapshots[path[step]].state)
  }
}

spec fn ends_in(states: StateGraph, path: [Int], trouble: Trouble) -> Bool {
  require is_run(states, path), path.size > 0

  earlier = path[..path.size - 1]
  last = path[path.size - 1]
  not states.snapshots[last].is_healthy and match trouble {
    :relapse => earlier.last() is some(before) and states.snapshots[before].is_healthy
    :cycle => earlier.has(last)
    :deadlock => every move in states.snapshots[last].moves { move is none }
  }
}

pub fn Survey.new(take states: StateGraph) -> Survey {
  claim identical(result.states, old states)

  components = states.links.strongly_connected_components()
  backward = states.links.reversed()
  relapse = risk(states, backward, components, :relapse)
  cycle = risk(states, backward, components, :cycle)
  deadlock = risk(states, backward, components, :deadlock)

  // An unhealthy state with no trouble is on no cycle, so it comes after all of its successors.
  var efforts = List<Effort?>.filled(states.size(), none)
  for start in components.order {
    if relapse.starts[start] or cycle.starts[start] or deadlock.starts[start] { continue }
    efforts[start] = effort_from(states, start, efforts)
  }

  if not check_efforts(states, efforts) { panic("a start with no trouble must recover") }
  Survey { states, relapse, cycle, deadlock, efforts }
}

// `backward` has each link the other way round.
fn risk(states: StateGraph, backward: Graph, components: Components, trouble: Trouble) -> Risk {
  claim result.is_real(states, trouble)

  var sites = List<Int>()
  for at in 0..states.size() {
    is_site = match trouble {
      :relapse => states.health[at] and states.successors(at).any(to => not states.health[to])
      :cycle => not states.health[at] and states.links.is_on_cycle(components, at)
      :deadlock => not states.health[at] and states.successors(at).is_empty()
    }

    if is_site { sites.push(at) }
  }

  // Starts are ranked as a search back from the sites finds them, so each leads to a lower rank.
  var ranks = List<u32?>.filled(states.size(), none)

  // allow(slow-guard): it checks each site once.
  for rank, start in backward.reachable(sites) { ranks[start] = u32(rank) }
  if not check_ranks(states, trouble, ranks) { panic("a start at risk leads to the trouble") }

  prove every start, rank in ranks { rank is none or can_meet(states, start, trouble) } by {
    if rank is not none {
      ranks_lead_there(states, trouble, ranks, [start], range_list(0, ranks.size))
    }
  }

  Risk { first_site: sites.first(), starts: ranks.map(rank => rank is not none) }
}

// Tests that each ranked start is at the trouble, or has a step towards it. That an unhealthy state
// is on a cycle needs no test: a run that can always reach another has to repeat one.
fn check_ranks(states: StateGraph, trouble: Trouble, ranks: [u32?]) -> Bool {
  proved require ranks.size == states.size()
  claim if result { are_ranked(ranks, states, trouble) }

  for start, found in ranks {
    if found is some(rank) and not check_rank(states, trouble, ranks, start, rank) { return false }
  }

  true
}

fn check_rank(states: StateGraph, trouble: Trouble, ranks: [u32?], start: Size, rank: u32) -> Bool {
  proved require ranks.size == states.size(), start < ranks.size
  claim if result { way_on(states, trouble, ranks, start, rank) }

  successors = states.successors(start)
  successors.any(next => ranks[next] is some(lower) and lower < rank) or match trouble {
    :relapse => states.health[start] and successors.any(next => not states.health[next])
    :cycle => not states.health[start] and successors.any(next => ranks[next] is not none)
    :deadlock => not states.health[start] and successors.is_empty()
  }
}

fn effort_from(states: StateGraph, start: Size, efforts: [Effort?]) -> Effort {
  var most = Effort {}
  if states.health[start] { return most }

  for next in states.successors(start) {
    rest = efforts[next] else panic("a successor's effort is worked out first")
    most = most.max(Effort { moves: states.costs[start] + rest.moves, steps: 1 + rest.steps })
  }

  most
}

// Tests each effort against those one step on, which is enough for `must_recover`.
fn check_efforts(states: StateGraph, efforts: [Effort?]) -> Bool {
  proved require efforts.size == states.size()
  claim if result { are_upheld(efforts, states) }

  for start, found in efforts {
    if found is some(effort) and not check_effort(states, efforts, start, effort) { return false }
  }

  true
}

fn check_effort(states: StateGraph, efforts: [Effort?], start: Size, effort: Effort) -> Bool {
  proved require efforts.size == states.size(), start < efforts.size
  claim if result { is_upheld(effort, start, efforts, states) }

  successors = states.successors(start)
  if states.health[start] {
    return successors.all(next => states.health[next] and efforts[next] is not none)
  }

  prove if successors.first() is some(next) {
    next < efforts.size and has_link(states.links, start, next)
  }

  not successors.is_empty() and successors.all(next => {
    efforts[next] is some(rest)
      and effort.moves >= states.costs[start] + rest.moves
      and effort.steps > rest.steps
  })
}

fn Effort.max(self, other: Effort) -> Effort {
  Effort { moves: max(@moves, other.moves), steps: max(@steps, other.steps) }
}

// No run from a start that has an effort relapses, repeats an unhealthy state or gets stuck. Nor
// does it take a step from an unhealthy state once it has used the effort's moves or steps.
pub proof fn must_recover(survey: Survey, history: History, effort: Effort) {
  spec states = survey.states

  require history.is_of(states.space.program)
  require every turn in history.turns { (turn is :everyone) == (states.scheduler is :simultaneous) }
  require survey.efforts.get(states.space.number_of(history.start)) is some(some(found))
    and found == effort

  claim every step in 0..history.step() {
    history.health[step + 1] or not history.health[step]
  } by {
    many_steps(survey, history, 0, step)
    one_step(survey, history, step)
  }

  claim every step in 0..=history.step() { not history.repeats_at(step) } by {
    never_repeats(survey, history, step)
  }

  claim history.now.is_healthy or any move in history.now.moves { move is not none } by {
    many_steps(survey, history, 0, history.step())
    same_state(states, history.now)
  }

  claim every step in 0..history.step() {
    history.health[step] or (step + 1 <= effort.steps and history.moves[step + 1] <= effort.moves)
  } by {
    many_steps(survey, history, 0, step + 1)
  }
}

pub fn Survey.is_good(self) -> Bool { @efforts.all(effort => effort is not none) }

// The most that any start which must recover can take, or none if there's no such start.
pub fn Survey.worst_effort(self) -> Effort? {
  claim every found in @efforts {
    if found is some(effort) {
      result is some(worst) and effort.moves <= worst.moves and effort.steps <= worst.steps
    }
  }

  var worst: Effort? = none
  for found in @efforts {
    if found is some(effort) { worst = effort.max(worst else effort) }
  }

  worst
}

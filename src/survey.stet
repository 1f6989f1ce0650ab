// What can come of each start: the troubles that a run from it can meet, or else the most that its
// recovery can take.
import graph { Components }
import ./state_graph { StateGraph }

// A trouble's sites are the states where it happens.
pub type Trouble =
  | relapse   // A healthy state with a step to an unhealthy one.
  | cycle     // An unhealthy state on a cycle.
  | deadlock  // An unhealthy state in which no node can move.

pub data Risk {
  first_site: Size?,
  starts: List<Bool>,  // Whether some run from each start meets the trouble.
}

// The most moves and the most steps until recovery, which different runs may take.
pub data Effort { moves: Int = 0, steps: Int = 0 }

pub type Survey {
  pub readonly states: StateGraph,
  pub readonly relapse: Risk,
  pub readonly cycle: Risk,
  pub readonly deadlock: Risk,
  pub readonly efforts: List<Effort?>,  // A start has one if it must recover.
}

pub fn Survey.new(take states: StateGraph) -> Survey {
  claim identical(result.states, old states)

  components = states.links.strongly_connected_components()
  relapse = risk(states, components, :relapse)
  cycle = risk(states, components, :cycle)
  deadlock = risk(states, components, :deadlock)

  // An unhealthy state with no trouble is on no cycle, so it comes after all of its successors.
  var efforts = List<Effort?>.filled(states.size(), none)
  for start in components.order {
    if relapse.starts[start] or cycle.starts[start] or deadlock.starts[start] { continue }
    efforts[start] = effort_from(states, start, efforts)
  }

  Survey { states, relapse, cycle, deadlock, efforts }
}

fn risk(states: StateGraph, components: Components, trouble: Trouble) -> Risk {
  is_site = List.filled_by(states.size(), at => match trouble {
    :relapse => states.health[at] and states.links.successors(at).any(to => not states.health[to])
    :cycle => not states.health[at] and states.links.is_on_cycle(components, at)
    :deadlock => not states.health[at] and states.links.successors(at).is_empty()
  })

  Risk { first_site: is_site.find(true), starts: states.links.ancestors(is_site) }
}

fn effort_from(states: StateGraph, start: Size, efforts: [Effort?]) -> Effort {
  var most = Effort {}
  if states.health[start] { return most }

  for next in states.links.successors(start) {
    rest = efforts[next] else panic("a successor's effort is worked out first")
    most = most.max(Effort { moves: states.costs[start] + rest.moves, steps: 1 + rest.steps })
  }

  most
}

fn Effort.max(self, other: Effort) -> Effort {
  Effort { moves: max(@moves, other.moves), steps: max(@steps, other.steps) }
}

pub fn Survey.is_good(self) -> Bool { @efforts.all(effort => effort is not none) }

// The most that any start which must recover can take, or none if there's no such start.
pub fn Survey.worst_effort(self) -> Effort? {
  var worst: Effort? = none
  for found in @efforts {
    if found is some(effort) { worst = effort.max(worst else effort) }
  }

  worst
}

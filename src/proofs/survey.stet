// Why the checks of single steps say something about whole runs.
part of survey

spec fn are_upheld(efforts: [Effort?], states: StateGraph) -> Bool {
  efforts.size == states.space.size and every start, found in efforts {
    if found is some(effort) { is_upheld(effort, start, efforts, states) }
  }
}

spec fn is_upheld(effort: Effort, start: Int, efforts: [Effort?], states: StateGraph) -> Bool {
  require efforts.size == states.space.size, 0 <= start < efforts.size

  (states.health[start] or any next in 0..efforts.size { has_link(states.links, start, next) })
    and every next, found in efforts {
      if has_link(states.links, start, next) {
        found is some(rest)
          and if states.health[start] {
            states.health[next]
          } else {
            effort.moves >= states.costs[start] + rest.moves and effort.steps > rest.steps
          }
      }
    }
}

spec fn is_run_of(survey: Survey, history: History) -> Bool {
  history.is_of(survey.states.space.program) and every turn in history.turns {
    (turn is :everyone) == (survey.states.scheduler is :simultaneous)
  }
}

// The effort of the state that the run had at this step.
spec fn effort_at(survey: Survey, history: History, step: Int) -> Effort? {
  then = try history.trail.get(step)
  try survey.efforts.get(survey.states.space.number_of(then.state))
}

// A run's step is the graph's state of that number.
proof fn same_state(states: StateGraph, now: Snapshot) {
  require now.is_of(states.space.program)

  spec number = states.space.number_of(now.state)
  claim 0 <= number < states.space.size
  claim states.snapshots[number].state == now.state
  claim states.snapshots[number].moves == now.moves, states.health[number] == now.is_healthy

  numbers_apart(states.space, now.state, now.state)
  numbers_apart(states.space, now.state, states.snapshots[number].state)
}

proof fn one_step(survey: Survey, history: History, step: Int) {
  require is_run_of(survey, history), 0 <= step < history.turns.size
  claim if effort_at(survey, history, step) is some(effort) {
    effort_at(survey, history, step + 1) is some(rest)
      and if history.health[step] {
        history.health[step + 1]
      } else {
        effort.moves >= history.moves[step + 1] - history.moves[step] + rest.moves
          and effort.steps > rest.steps
      }
  }

  states = survey.states
  now = history.trail[step]
  next = history.trail[step + 1]
  turn = history.turns[step]
  same_state(states, now)
  same_state(states, next)
  from = states.space.number_of(now.state)
  prove states.snapshots[from].count_movers(turn) == now.count_movers(turn)
  prove can_take(states.scheduler, states.snapshots[from], turn)
  prove states.snapshots[from].leads_to(next.state, turn)
  prove has_link(states.links, from, states.space.number_of(next.state))
  prove if turn is :one(_) { now.count_movers(turn) <= 1 } by { one_mover(now, turn) }
}

// Between two steps, a healthy run stays healthy, and an unhealthy one uses up its effort.
proof fn many_steps(survey: Survey, history: History, from: Int, to: Int) {
  require is_run_of(survey, history), 0 <= from <= to <= history.turns.size
  decreases to
  claim if effort_at(survey, history, from) is some(effort) {
    effort_at(survey, history, to) is some(rest)
      and (history.health[to] or not history.health[from])
      and if from == to or not history.health[to - 1] {
        effort.moves >= history.moves[to] - history.moves[from] + rest.moves
          and effort.steps >= to - from + rest.steps
      }
  }

  if from < to {
    many_steps(survey, history, from, to - 1)
    one_step(survey, history, to - 1)
    if from < to - 1 {
      many_steps(survey, history, from, to - 2)
      one_step(survey, history, to - 2)
    }
  }
}

proof fn never_repeats(survey: Survey, history: History, step: Int) {
  require is_run_of(survey, history), 0 <= step <= history.turns.size
  require effort_at(survey, history, 0) is not none
  claim not history.repeats_at(step)

  prove every earlier in 0..step {
    history.trail[earlier].is_healthy or history.trail[earlier].state != history.trail[step].state
  } by {
    many_steps(survey, history, 0, earlier)
    many_steps(survey, history, earlier, step)
    many_steps(survey, history, earlier, step - 1)
    one_step(survey, history, step - 1)
  }
}

spec fn are_ranked(ranks: [u32?], states: StateGraph, trouble: Trouble) -> Bool {
  ranks.size == states.space.size and every start, found in ranks {
    if found is some(rank) { way_on(states, trouble, ranks, start, rank) }
  }
}

spec fn way_on(states: StateGraph, trouble: Trouble, ranks: [u32?], start: Int, rank: Int) -> Bool {
  require ranks.size == states.space.size, 0 <= start < ranks.size

  if trouble is :deadlock
      and not states.health[start]
      and every next in 0..ranks.size { not has_link(states.links, start, next) } {
    return true
  }

  any next in 0..ranks.size {
    has_link(states.links, start, next) and is_progress(states, trouble, ranks, start, rank, next)
  }
}

spec fn is_progress(
  states: StateGraph,
  trouble: Trouble,
  ranks: [u32?],
  start: Int,
  rank: Int,
  next: Int,
) -> Bool {
  require ranks.size == states.space.size, 0 <= start < ranks.size, 0 <= next < ranks.size

  (ranks[next] is some(lower) and lower < rank)
    or (trouble is :relapse and states.health[start] and not states.health[next])
    or (trouble is :cycle and not states.health[start] and ranks[next] is not none)
}

proof fn is_witness(states: StateGraph, path: [Int], trouble: Trouble) {
  require path.size > 0, is_run(states, path), ends_in(states, path, trouble)
  claim can_meet(states, path[0], trouble)
}

proof fn one_longer(states: StateGraph, path: [Int], next: Int) {
  require path.size > 0, is_run(states, path), 0 <= next < states.space.size
  require has_link(states.links, path[path.size - 1], next)
  claim is_run(states, path + [next])
}

// Makes the path longer until it ends in the trouble. Each step lowers the rank, or else uses up
// one of the unhealthy states that the path hasn't left yet.
proof fn ranks_lead_there(
  states: StateGraph,
  trouble: Trouble,
  ranks: [u32?],
  path: [Int],
  unseen: [Int],
) {
  require path.size > 0, is_run(states, path), are_ranked(ranks, states, trouble)
  require ranks[path[path.size - 1]] is not none
  require every at in 0..ranks.size { unseen.has(at) or path[..path.size - 1].has(at) }
  decreases (unseen.size, Int(ranks[path[path.size - 1]] else 0))
  claim can_meet(states, path[0], trouble)

  last = path[path.size - 1]
  rank = ranks[last] else return
  if trouble is :cycle and not states.health[last] and path[..path.size - 1].has(last) {
    // The path has come back to an unhealthy state.
    is_witness(states, path, trouble)
  } else if range_list(0, ranks.size).first_where(
    next => has_link(states.links, last, next)
      and is_progress(states, trouble, ranks, last, rank, next)
  ) is some(next) {
    one_longer(states, path, next)
    if ranks[next] is some(lower) and lower < rank {
      ranks_lead_there(states, trouble, ranks, path + [next], unseen)
    } else if trouble is :relapse {
      // This step is the relapse.
      is_witness(states, path + [next], trouble)
    } else {
      if unseen.find(last) is some(at) {
        ranks_lead_there(states, trouble, ranks, path + [next], unseen.without(at))
      }
    }
  } else {
    is_witness(states, path, trouble)
  }
}

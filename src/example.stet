// The one run that illustrates a verdict.
import ./history { CannotMove, recovery }
import ./replay { follow }
import ./run { Run }
import ./survey { Survey }

pub type Kind = cycle | deadlock | relapse | slowest(moves: Int)

pub type Example { pub readonly kind: Kind, pub readonly replay: Run }
  claim @kind.is_shown_by(@replay)

// Whether the run does what a report says of this kind of example.
fn Kind.is_shown_by(self, replay: Run) -> Bool {
  history = replay.history
  match self {
    :cycle => replay.sighting is some(found) and found.step == 0 and found.end() == history.step()
    :deadlock => history.health == [false] and history.now.is_at_rest()
    :relapse => history.health == [true, false]
    :slowest(moves) => recovery(history.health) == history.step() and history.moves.last() == moves
  }
}

// The run is made just as --replay would make it.
pub fn Example.new(survey: Survey) -> Example {
  claim if succeeds { result.replay.history.is_of(survey.states.space.program) }

  (kind, path) = choose(survey)
  replay = follow(survey.states.space.program, survey.states.script(path)) catch CannotMove(_) {
    panic("a path has only moves that can be made")
  }

  if not kind.is_shown_by(replay) { panic("an example does what its words say") }
  Example { kind, replay }
}

// A path is a list of the states that it passes. Each search tries links in order, so of two paths
// that are equally good, it finds the one with the lower node at the first difference.
fn choose(survey: Survey) -> (Kind, List<Int>) {
  states = survey.states
  if survey.cycle.first_site is some(site) {
    lap = states.links.shortest_path(site, at => at == site) else panic("the state is on a cycle")
    return (:cycle, lap)
  }

  if survey.deadlock.first_site is some(site) { return (:deadlock, [site]) }
  if survey.relapse.first_site is some(site) {
    next = states.successors(site).first_where(at => not states.health[at])
      else panic("the state can relapse")
    return (:relapse, [site, next])
  }

  worst = survey.worst_effort() else panic("with no trouble, every start must recover")
  (:slowest(worst.moves), slowest_path(survey, worst.moves))
}

fn slowest_path(survey: Survey, moves: Int) -> List<Int> {
  states = survey.states
  var at = survey.efforts.find_where(effort => effort?.moves == moves)
    else panic("some start takes the most moves")
  var path: List<Int> = [at], left = moves
  while not states.health[at] {
    left -= states.costs[at]
    at = states.successors(at).first_where(next => survey.efforts[next]?.moves == left)
      else panic("some successor takes the rest of the moves")
    path.push(at)
  }

  path
}

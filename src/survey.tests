import ./network { tree }
import ./program { Program, parse }

// One node, whose x goes to the value at that position, unless it's none.
fn walker(next: [Int?], healthy: Str) -> Program {
  var source = "var x: 0..{next.size - 1}  healthy: {healthy.replace("x", "root.x")}\n"
  for from, found in next {
    if found is some(to) { source.add("rule r{from}: x == {from} -> x := {to}\n") }
  }

  parse(source, tree(1, 1))
}

fn flagged(risk: Risk) -> List<Int> {
  List.filled_by(risk.starts.size, at => Int(at)).filter(at => risk.starts[at])
}

test "a start counts under each trouble that it can meet, however late" {
  rules = walker([1, 2, 3, none, 5, 6, 5, 8, 8], "x == 2 or x == 6 or x == 8")
  survey = Survey(StateGraph(rules, :single))
  expect flagged(survey.relapse) == [0, 1, 2, 4, 5, 6] and survey.relapse.first_site == 2
  expect flagged(survey.cycle) == [4, 5, 6] and survey.cycle.first_site == 5
  expect flagged(survey.deadlock) == [0, 1, 2, 3] and survey.deadlock.first_site == 3
  expect survey.efforts.filter_map(effort => effort) == [Effort { moves: 1, steps: 1 }, Effort {}]
  expect not survey.is_good()
}

test "a healthy cycle or a healthy rest is no trouble" {
  rules = walker([1, 2, 1, none, 0], "x >= 1 and x <= 3")
  survey = Survey(StateGraph(rules, :single))
  expect survey.is_good() and survey.worst_effort() == Effort { moves: 2, steps: 2 }
}

test "a move that changes nothing is a cycle, and then no start must recover" {
  rules = walker([0], "false")
  survey = Survey(StateGraph(rules, :single))
  expect flagged(survey.cycle) == [0] and flagged(survey.deadlock) == []
  expect survey.worst_effort() is none
}

test "the most steps may come from another start than the most moves" {
  source = """
    var x: 0..3
    rule alone: x == 3 and id == 0 -> x := 2
    rule again: x == 2 and id == 0 and all(n in neighbors: n.x == 0) -> x := 1
    rule clear: x > 0 -> x := 0
    healthy: all(n in nodes: n.x == 0) or root.x == 3 and any(n in root.neighbors: n.x > 0)
    """
  rules = parse(source, tree(5, 4))
  survey = Survey(StateGraph(rules, :simultaneous))
  expect survey.worst_effort() == Effort { moves: 5, steps: 3 }
  expect not survey.efforts.has(Effort { moves: 5, steps: 3 })
}

test "the check refuses an effort that's too low, or is for a start with trouble" {
  rules = walker([1, 2, none, none, 4, 0], "x == 2 or x == 5")
  states = StateGraph(rules, :single)
  var efforts = Survey(states).efforts
  expect check_efforts(states, efforts)

  (start, moves, steps) = each((0, 1, 2), (0, 2, 1), (3, 9, 9), (4, 9, 9), (5, 9, 9))
  efforts[start] = Effort { moves, steps }
  expect not check_efforts(states, efforts)
}

test "the check refuses a start that's ranked for a trouble which it can't meet" {
  rules = walker([1, 2, 1, 4, none], "x == 1 or x == 2 or x == 4")
  states = StateGraph(rules, :single)
  trouble = each(Trouble.all)
  ranks = List.filled_by(5, _ => each<u32?>(none, 0, 1))
  expect check_ranks(states, trouble, ranks) == ranks.all(rank => rank is none)
}

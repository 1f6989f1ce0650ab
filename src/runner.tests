import ./history { relapses }
import ./network { ring, tree }
import ./program { parse }
import ./samples { coloring, state_of, token_ring }
import ./settings { Scheduler }
import ./snapshot { Turn }

fn briefly(scheduler: Scheduler) -> Settings { Settings { scheduler, max_steps: 200, watch: 20 } }

test "the token ring recovers under any scheduler, and is then watched" (
  seed: u32,
  scheduler: Scheduler,
) {
  result = run(token_ring(4, 4), briefly(scheduler), seed)
  history = result.history
  expect result.ending == :watched and relapses(history.health) == []
  expect recovery(history.health) == history.step() - 20
}

test "a seed repeats its run, and gives every scheduler the same start" (seed: u32) {
  rules = coloring(ring(5))
  first = run(rules, briefly(:single), seed).history
  expect first.turns == run(rules, briefly(:single), seed).history.turns
  expect Scheduler.all.all(other => run(rules, briefly(other), seed).history.start == first.start)
}

test "the single scheduler moves one node at a time, and may pick any that can move" {
  rules = coloring(ring(4))
  var firsts = List<Turn>()
  for seed in 0..40 {
    history =
      run(rules, Settings { ..briefly(:single), start: state_of([0, 0, 0, 1]) }, u32(seed)).history
    expect history.moves == List.filled_by(history.step() + 1, step => step)
    firsts.push_unique(history.turns[0])
  }

  expect firsts.size == 3 and not firsts.has(:one(3))
}

test "a run ends when no node can move, healthy or not" {
  goal = each(0, 1)
  rules =
    parse("var x: 0..9  rule down: x > 0 -> x := x - 1  healthy: root.x == {goal}", tree(1, 1))
  result = run(rules, Settings { ..briefly(each(Scheduler.all)), start: state_of([3]) }, 0)
  expect result.ending == :at_rest and result.history.step() == 3
  expect result.history.now.is_healthy == (goal == 0)
}

test "the step limit ends an unhealthy run, and doesn't cut the watch short" {
  rules = parse("var x: 0..999  rule up: x < 999 -> x := x + 1  healthy: root.x >= 201", tree(1, 1))
  late = run(rules, Settings { ..briefly(:single), start: state_of([0]) }, 0)
  expect late.ending == :out_of_steps and late.history.step() == 200

  in_time = run(rules, Settings { ..briefly(:single), start: state_of([1]) }, 0)
  expect in_time.ending == :watched and in_time.history.step() == 220
}

test "simultaneous moves can repeat forever" {
  result =
    run(coloring(ring(4)), Settings { ..briefly(:simultaneous), start: state_of([2, 2, 2, 2]) }, 0)
  expect result.ending == :cycling and result.history.step() == 3 and not result.is_good()
  expect result.sighting is some(found) and found.step == 1 and found.cycle.lap.step() == 2
}

test "the single scheduler goes on past a cycle, which still counts against the rules" {
  // Node 0 flips for as long as node 1 waits.
  source = """
    var x: 0..1
    rule flip: (if id == 0 then right.x else x) == 0 -> x := 1 - x
    healthy: root.right.x == 1
    """
  rules = parse(source, ring(2))
  results = List.filled_by(20, seed => {
    run(rules, Settings { ..briefly(:single), start: state_of([0, 0]) }, u32(seed))
  })

  expect results.all(result => result.ending == :at_rest and result.history.now.is_healthy)
  expect results.all(result => result.is_good() == (result.history.step() < 3))
  expect results.any(result => result.sighting is not none)
}

import ./history { recovery, relapses }
import ./moves { Fault }
import ./network { ring, tree }
import ./play { play }
import ./program { parse }
import ./run { Run }
import ./runner
import ./samples { state_of, token_ring }
import ./settings { Settings }

fn against(program: Program, start: [Int], search: Size = 10_000, watch: Size = 5) -> Run {
  runner.run(
    program,
    Settings { scheduler: :unhelpful, start: state_of(start), max_steps: 9999, watch, search },
    0,
  )
}

test "it finds the cycle in a token ring that has too few states" {
  result = against(token_ring(5, 3), [0, 0, 2, 1, 0])
  expect result.ending == :cycling and result.coverage == :failure
}

test "it steers into a deadlock" {
  // Whichever node moves first blocks the other, and only node 0 should.
  source = "var x: 0..1  rule grab: x + left.x == 0 -> x := 1  healthy: root.x == 1"
  result = against(parse(source, ring(2)), [0, 0])
  expect result.ending == :at_rest and result.history.turns == [:one(1)]
}

test "it reaches a relapse that lies beyond the watch" {
  source = "var x: 0..99  rule up: x < 99 -> x := x + 1  healthy: root.x != 50"
  result = against(parse(source, tree(1, 1)), [0])
  expect relapses(result.history.health) == [50] and recovery(result.history.health) == 51
}

test "it takes the slowest way to recover" {
  // Node 1 can count down for as long as node 0 is kept waiting.
  source = "var x: 0..9  rule down: x > 0 -> x := x - 1  healthy: root.x == 0"
  result = against(parse(source, ring(2)), [1, 9])
  expect recovery(result.history.health) == 10 and result.coverage == :slowest(20)
}

test "with a small search, it still delays recovery far more than chance does" {
  rules = token_ring(12, 13)
  start = List.filled_by(12, node => (12 - node) % 12)
  result = against(rules, start, search: 20)
  expect result.coverage == :cut_short(20) and result.is_good()

  settings = Settings { scheduler: :single, start: state_of(start), max_steps: 9999, watch: 5 }
  by_chance = recovery(runner.run(rules, settings, 0).history.health) else panic("it recovers")
  expect recovery(result.history.health) is some(slow) and slow > 2 * by_chance
}

test "once a search is cut short, chance's trouble outranks a mistake that chance misses" {
  // The search counts node 1 down first, and so meets the mistake.
  source = """
    var x: 0..9
    rule wrong: id == 0 and x == 9 and right.x == 2 -> x := 10
    rule down: x > 0 -> x := x - 1
    healthy: GOAL
    """
  stuck = parse(source.replace("GOAL", "false"), ring(2))
  expect against(stuck, [9, 9], search: 3).ending == :at_rest
  expect against(stuck, [9, 9]) fails Fault { .. }

  recovering = parse(source.replace("GOAL", "root.x == 0"), ring(2))
  expect against(recovering, [9, 9], search: 3) fails Fault { .. }
}

test "chance's mistake outranks a short search's recovery, but not a mistake of its own" {
  // The search counts node 1 down first, and chance moves node 0 before that's done.
  source = """
    var x: 0..9
    rule early: id == 0 and x == 7 and right.x > 2 -> x := 10
    rule late: id == 0 and x == LATE -> x := 11
    rule down: x > 0 -> x := x - 1
    healthy: root.x == 0
    """
  recovering = parse(source.replace("LATE", "-1"), ring(2))
  settings = Settings {
    scheduler: :unhelpful,
    start: state_of([9, 9]),
    max_steps: 99,
    watch: 5,
    search: 2,
  }

  expect play(recovering, settings, 0) is :finished(searched) and searched.is_good()
  expect runner.run(recovering, settings, 0) fails fault and fault.mistake.message.ends_with("10")

  stopping = parse(source.replace("LATE", "1"), ring(2))
  expect play(stopping, settings, 0) is :stopped_after_search(_, _)
  expect runner.run(stopping, settings, 0) fails own and own.mistake.message.ends_with("11")
}

test "a short search ends in a cycle wherever chance meets one" {
  // Node 0 flips for as long as node 1 waits. The search finds that cycle by itself.
  source = """
    var x: 0..3
    rule flip: id == 0 and right.x < 3 -> x := 1 - x
    rule up: id == 1 and x < 3 -> x := x + 1
    healthy: root.right.x == 3
    """
  rules = parse(source, ring(2))
  settings = Settings {
    scheduler: :single,
    start: state_of([0, 0]),
    max_steps: 99,
    watch: 5,
    search: 2,
  }

  var cycles = 0
  for seed in 0..20 {
    single = runner.run(rules, settings, u32(seed))
    end = single.sighting?.end() else continue
    result = runner.run(rules, Settings { ..settings, scheduler: :unhelpful }, u32(seed))
    expect result.ending == :cycling and result.coverage == :cut_short(2)
    cycles += Int(result.history.turns == single.history.turns[..end])
  }

  expect cycles > 0
}

test "a cycle that's taken from chance ends the run" {
  // Node 0 flips for as long as node 1 waits. The search moves node 1 first, and so misses that.
  source = """
    var x: 0..2
    rule flip: id == 0 and right.x == 0 -> x := 1 - x
    rule up: id == 1 and x < 2 -> x := x + 1
    rule follow: id == 2 and left.x > x -> x := left.x
    healthy: root.left.x == 2
    """
  rules = parse(source, ring(3))
  settings = Settings {
    scheduler: :unhelpful,
    start: state_of([0, 0, 0]),
    max_steps: 99,
    watch: 5,
    search: 2,
  }

  expect play(rules, settings, 4) is :finished(searched) and searched.is_good()

  single = runner.run(rules, Settings { ..settings, scheduler: :single }, 4)
  expect single.sighting?.end() == 2 and single.history.step() > 2

  result = runner.run(rules, settings, 4)
  expect result.ending == :cycling and result.coverage == :cut_short(2)
  expect result.history.turns == single.history.turns[..2] and result.sighting?.end() == 2
}

// The reports of the unhelpful scheduler.
import server/scenarios { run_command, write_file }
import ../samples { example_text }
import ./tool { countdown, expect_report, with_tool }

test "the unhelpful scheduler says how far it searched" with scenarios {
  with_tool(() => {
    write_file("down", countdown + "healthy: root.x == 0")
    arguments = "down --ring 2 --scheduler unhelpful --start x=1,9"
    expect_report(arguments, 0, [
      "Recovered after 10 moves, and stayed healthy until no node could move.",
      "No relapses.",
      "No order of single moves from this start does worse: the search covered 20 reachable states.",
    ])
    expect run_command("{arguments} --search 4").stdout.lines().last()
      == "A worse order of moves may exist: the search stopped at 4 states (--search)."
    expect run_command("{arguments} --steps 4").stdout.lines().last()
      == "Every order of single moves from this start recovers in the end: raise --steps."
  })
}

test "an unfair cycle names the nodes that it starves" with scenarios {
  with_tool(() => {
    write_file("idle", "var x: bool  rule r: not x -> x := id > 0  healthy: any(n in nodes: n.x)")
    expect run_command("idle --ring 3 --scheduler unhelpful --start x=false,false,false").stdout
      .contains(
        "It's unfair to nodes 1, 2, which could move at every step without ever being picked."
      )
  })
}

fn moves_to_recover(report: Str) -> Int {
  after = report.cut_text("Recovered after ").1 else panic("the network recovers")
  after.cut(' ').0.replace(",", "").to_int() else panic("a number comes next")
}

test "on a large census, the unhelpful scheduler is no kinder than chance" with scenarios {
  set_time_limit(120s)
  with_tool(() => {
    census = example_text("census.rules")
    write_file("lenient", census.replace("all(n in nodes: n.total == N)", "root.total == N"))
    write_file("strict", census.replace("n.total == N", "n.total == N and n.below == n.counted"))

    expect moves_to_recover(run_command("census.rules --tree 255 --seed 1").stdout) == 1143
    expect moves_to_recover(
      run_command("census.rules --tree 255 --seed 1 --scheduler unhelpful").stdout
    ) >= 1143

    for scheduler in ["single", "unhelpful"] {
      result = run_command("lenient --tree 255 --seed 6 --scheduler {scheduler}")
      expect result.exit_code == 1 and result.stdout.contains("relapse, at step 226.")
    }

    expect_report("strict --tree 255 --trials 10 --seed 1 --steps 1000 --scheduler unhelpful", 1, [
      " 0  recovered",
      " 0  relapsed",
      " 0  went round an unhealthy cycle",
      " 0  got stuck",
      "10  reached the step limit         first with --seed 1",
    ])
  })
}

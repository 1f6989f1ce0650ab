// What the command makes of the text of the rules.
import server/scenarios { CommandResult, run_command, write_file }
import ./tool { expect_report, with_tool }

test "a chain of comparisons is refused, unless it has parentheses" with scenarios {
  with_tool(() => {
    chain = """
      var b: bool
      def agreed = left.b == b == right.b
      rule clear: b and not agreed -> b := false
      healthy: all(n in nodes: n.agreed)
      """
    write_file("chain", chain)
    expect run_command("chain --ring 3 --seed 1") == CommandResult {
      exit_code: 2,
      stderr: """
        chain:2:26: comparisons can't be chained: join them with 'and', or add parentheses
          def agreed = left.b == b == right.b
                                   ^

        """,
    }

    write_file("pair", chain.replace("left.b == b", "(left.b == b)"))
    expect_report("pair --ring 3 --scheduler simultaneous --seed 1 --start b=true,true,false", 1, [
      "Stuck after 2 moves in 1 step: the network is unhealthy, and no node can move.",
      "No relapses.",
      "Last state: b=false,false,false",
    ])
  })
}

test "a mistake in a definition stops nothing if its value isn't needed" with scenarios {
  with_tool(() => {
    source = """
      var x: 0..3
      def share = 6 / x
      def least = min(n in nodes: n.x)
      rule drop: x != 0 and share < 6 -> x := x - 1
      rule last: x != 0 and left.x == 0 -> x := 0
      healthy: all(n in nodes: n.x == least and (n.x == 0 or n.share > 6))
      """
    write_file("share", source)
    expect_report("share --ring 3 --scheduler simultaneous --seed 1 --start x=3,0,2", 0, [
      "Recovered after 5 moves in 3 steps, and stayed healthy until no node could move.",
      "No relapses.",
    ])
  })
}

test "a rule can't read past its neighbors through a definition" with scenarios {
  with_tool(() => {
    source = """
      var x: 0..3
      def same = x == left.x
      rule copy: left.same -> x := left.x
      healthy: all(n in nodes: n.same)
      """
    write_file("far.rules", source)
    expect run_command("far.rules --ring 5 --seed 1") == CommandResult {
      exit_code: 2,
      stderr: """
        far.rules:3:17: a rule may read only its node and that node's neighbors, but 'same' reaches further here
          rule copy: left.same -> x := left.x
                          ^

        """,
    }
  })
}

// Line ends and byte-order marks make no difference to a file.
import server/scenarios { run_command, write_file }
import ../samples { example_text }
import ./tool { LineEnd, expect_report, with_tool }

test "a byte-order mark is ignored" with scenarios {
  with_tool(() => {
    write_file("marked", "\u{feff}" + example_text("coloring.rules"))
    write_file("pair", "\u{feff}0 1\r\n")
    expect run_command("marked --graph pair").exit_code == 0
  })
}

test "a graph's lines may end with just a carriage return" with scenarios {
  with_tool(() => {
    write_file("line", "0 1\r1 2\r2 3\r")
    expect_report("coloring.rules --graph line --start color=0,1,0,1", 0, [
      "Healthy from the start, and stayed healthy until no node could move.",
      "No relapses.",
    ])
  })
}

test "no file's meaning depends on how its lines end" (
  rules: LineEnd,
  graph: LineEnd,
  turns: LineEnd,
) with scenarios {
  with_tool(() => {
    arguments = "rules --graph graph --replay turns"
    write_lines(:lf, :lf, :lf)
    plain = run_command(arguments)
    write_lines(rules, graph, turns)
    expect plain.exit_code == 0 and run_command(arguments) == plain
  })
}

fn write_lines(rules: LineEnd, graph: LineEnd, turns: LineEnd) {
  write_file("rules", rules.applied_to(example_text("coloring.rules")))
  write_file("graph", graph.applied_to("0 1\n1 2  # A line of four.\n\n2 3\n"))
  write_file("turns", turns.applied_to("state: color=0,0,0,0\nturns: 1 3\n"))
}

// The options and files that are refused, and the limits on numbers.
import server/scenarios { CommandResult, run_command, write_file }
import ./tool { with_tool }

test "bad input is refused with 2" with scenarios {
  with_tool(() => {
    write_file("gap", "0 2")
    write_file("up", "var x: 0..1\nrule up: true -> x := x + 1\nhealthy: true")
    for (arguments, message) in [
      ("nothing --ring 3", "settle: \"nothing\": no such file or folder"),
      (
        "token-ring.rules --graph gap",
        "settle: gap: node 1 is missing: number the nodes from 0, with no gaps",
      ),
      ("token-ring.rules --ring 3 --set L=1", "settle: --set: there's no constant 'L'"),
      ("token-ring.rules --ring 3 --set K=many", "settle: --set K needs a whole number"),
      (
        "token-ring.rules --ring 3 --start x=1",
        "settle: --start: x has 1 value, for a ring of 3 nodes",
      ),
      (
        "token-ring.rules --ring 3 --set K=0",
        "token-ring.rules:7:8: 0..-1 has no values\n  var x: 0..K-1\n         ^",
      ),
      (
        "up --ring 2 --start x=0,1 --seed 7",
        "up:2:23: x must be in 0..1, but this is 2\n  rule up: true -> x := x + 1\n"
          + "                        ^\nat node 1, in the state x=0,1\nTo repeat this run, use --seed 7.",
      ),
    ] {
      expect run_command(arguments) == CommandResult { exit_code: 2, stderr: "{message}\n" }
    }

    for (arguments, message) in [
      ("token-ring.rules", "choose one of --ring, --tree and --graph"),
      ("token-ring.rules --ring 3 --tree 3", "choose one of --ring, --tree and --graph"),
      ("token-ring.rules --ring 1", "must be at least 2"),
      ("token-ring.rules --ring -3", "must be at least 2"),
      ("token-ring.rules --tree 0", "must be at least 1"),
      ("token-ring.rules --tree many", "--tree has to be an integer"),
      ("token-ring.rules --ring 3 --branches 2", "--branches needs --tree"),
    ] {
      result = run_command(arguments)
      expect result.exit_code == 2 and result.stderr.contains(message)
    }
  })
}

test "a ring or a tree of more than 10,000,000 nodes is refused" with scenarios {
  with_tool(() => {
    for size in ["10000001", "1000000000", "4000000000", "5000000000", "9".repeat(50)] {
      for option in ["--ring", "--tree"] {
        expect run_command("coloring.rules {option} {size} --steps 0") == CommandResult {
          exit_code: 2,
          stderr: "settle: {option}: must be at most 10,000,000 (see --help)\n",
        }
      }
    }
  })
}

test "no other number has that limit" with scenarios {
  with_tool(() => {
    many = 4_000_000_000
    limits = "--branches {many} --search {many} --steps {many} --watch {many}"
    expect run_command("coloring.rules --tree 3 --scheduler unhelpful {limits}").exit_code == 0
  })
}

// The files in examples/.
import server/scenarios { run_command }
import ./tool { with_tool }

test "the examples behave as their comments say" with scenarios {
  with_tool(() => {
    for scheduler in ["single", "simultaneous", "unhelpful"] {
      trials = "--scheduler {scheduler} --trials 3 --search 50 --watch 20 --seed 1"
      expect run_command("token-ring.rules --ring 6 {trials}").exit_code == 0
      for name in ["matching", "spanning-tree", "independent-set"] {
        expect run_command("{name}.rules --graph petersen.graph {trials}").exit_code == 0
      }
    }

    expect run_command("token-ring.rules --ring 5 --set K=3 --scheduler unhelpful --seed 4").stdout
      .contains("Unhealthy cycle of 15 moves")
    start = "'below=4,1,1,1 total=4,4,4,4'"
    expect run_command("census.rules --tree 4 --scheduler unhelpful --start {start}").stdout
      .contains("1 relapse, at step 2.")
  })
}

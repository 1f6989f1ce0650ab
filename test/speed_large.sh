#!/bin/sh
# The largest networks, long cycles and long searches.
. "$(dirname "$0")/helpers.sh"

seconds=60

# expect_cycle SCHEDULER ARGUMENT...
# Expects an unhealthy cycle, which replays. Its report is left in the file report.
expect_cycle() {
  scheduler=$1
  shift
  expect_exit 1 "$@" --scheduler "$scheduler" --seed 1
  expect_line out '^Never recovers'
  mv out report
  expect_exit 1 "$@" --replay - < report
  expect_line out 'ends in exactly the state that it began in'
}

expect_cycle simultaneous "$examples/coloring.rules" --set most=3 --ring 100000
expect_cycle simultaneous "$examples/coloring.rules" --tree 100000

# This cycle is far longer than one search.
echo 'var x: 0..49999  rule tick: id == 0 -> x := (x + 1) % 50000  healthy: false' > clock.rules
expect_cycle unhelpful clock.rules --ring 3 --search 1000
expect_line report 'Unhealthy cycle of 50,000 moves'

make_graph line 2000 'b == a + 1'
expect_exit 0 "$examples/coloring.rules" --set most=3 --graph line --scheduler unhelpful --seed 1
expect_line out '^Recovered after'

# These rules keep relapsing, and count too far for any search to find a cycle.
cat > mutex.rules <<'RULES'
var inside: bool
var entries: 0..999999
rule enter: not inside and not left.inside -> inside := true, entries := (entries + 1) % 1000000
rule leave: inside -> inside := false
healthy: not any(n in nodes: n.inside and n.left.inside)
RULES

expect_exit 1 mutex.rules --ring 3 --scheduler unhelpful --seed 1
expect_line out 'relapses, the first at step 3'

# The largest ring and tree that may be asked for.
echo 'var x: 0..0  healthy: true' > still.rules
for shape in ring tree; do
  expect_exit 0 still.rules --$shape 10000000 --seed 1
  expect_line out "On a $shape of 10,000,000 nodes"
done

# The last state of the largest ring, with a variable hidden.
echo 'var spare: 0..0  var x: 1..1  healthy: false' > stuck.rules
expect_exit 1 stuck.rules --ring 10000000 --hide spare --seed 1
expect_line out 'Last state: x=1,1,1'
if grep -q spare out; then give_up 'a hidden variable is shown'; fi

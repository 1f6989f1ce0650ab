#!/bin/sh
# Runs the built program, $PROGRAM, on large networks and long cycles.
set -e

cat > coloring.rules <<'RULES'
var color: 0..3
def clash = any(n in neighbors: n.color == color)
rule recolor: clash -> color := first(c in 0..degree: all(n in neighbors: n.color != c))
healthy: all(n in nodes: not n.clash)
RULES

# Expects the program to report an unhealthy cycle, which replays.
expect_cycle() {
  scheduler=$1
  shift
  code=0
  "$PROGRAM" "$@" --scheduler "$scheduler" --seed 1 > report || code=$?
  [ "$code" = 1 ]
  grep -q '^Never recovers' report
  "$PROGRAM" "$@" --replay - < report | grep -q 'ends in exactly the state that it began in'
}

# Expects this exit code and these words in the report, from a run that should take seconds.
expect_soon() {
  expected_code=$1
  words=$2
  shift 2
  code=0
  timeout 60 "$PROGRAM" "$@" --seed 1 > report || code=$?
  [ "$code" != 124 ] || { echo "$*: still running after a minute"; exit 1; }
  [ "$code" = "$expected_code" ]
  grep -qF "$words" report
}

expect_cycle simultaneous coloring.rules --ring 100000
expect_cycle simultaneous coloring.rules --tree 100000

# This cycle is far longer than one search.
echo 'var x: 0..49999  rule tick: id == 0 -> x := (x + 1) % 50000  healthy: false' > clock.rules
expect_cycle unhelpful clock.rules --ring 3 --search 1000
grep -q 'Unhealthy cycle of 50,000 moves' report

awk 'BEGIN { for (i = 1; i < 2000; i++) print i, i - 1 }' > line.graph
"$PROGRAM" coloring.rules --graph line.graph --scheduler unhelpful --seed 1 > report
grep -q '^Recovered after' report

# These rules keep relapsing, and count too far for any search to find a cycle.
cat > mutex.rules <<'RULES'
var inside: bool
var entries: 0..999999
rule enter: not inside and not left.inside -> inside := true, entries := (entries + 1) % 1000000
rule leave: inside -> inside := false
healthy: not any(n in nodes: n.inside and n.left.inside)
RULES

expect_soon 1 'relapses, the first at step 3' mutex.rules --ring 3 --scheduler unhelpful

# Few of these nodes move in any one step, so most of the network has nothing new to work out.
cat > wave.rules <<'RULES'
var x: 0..N
rule spread: any(n in neighbors: n.x > x) -> x := max(n in neighbors: n.x)
healthy: false
RULES

expect_soon 0 'Recovered after' coloring.rules --ring 100000
expect_soon 1 'Stuck after 602,268 moves in 30,000 steps' wave.rules --ring 60000 --scheduler simultaneous

# Nor is there much that's new in each state that the unhelpful scheduler searches.
cat > hops.rules <<'RULES'
var hops: 0..N
def right_hops = if id == 0 then 0 else min(min(n in neighbors: n.hops) + 1, N)
rule repair: hops != right_hops -> hops := right_hops
healthy: all(n in nodes: n.hops == n.right_hops)
RULES

expect_soon 1 'Not recovered after 100,000 moves' hops.rules --tree 2000 --scheduler unhelpful

# The largest ring and tree that may be asked for.
echo 'var x: 0..0  healthy: true' > still.rules
expect_soon 0 'On a ring of 10,000,000 nodes' still.rules --ring 10000000
expect_soon 0 'On a tree of 10,000,000 nodes' still.rules --tree 10000000

# The last state of the largest ring, with a variable hidden.
echo 'var spare: 0..0  var x: 1..1  healthy: false' > stuck.rules
expect_soon 1 'Last state: x=1,1,1' stuck.rules --ring 10000000 --hide spare
[ "$(grep -c spare report)" = 0 ]

#!/bin/sh
# Runs the built program, $PROGRAM, under the unhelpful scheduler on made-up dense networks. However
# the links are laid out, it has to report in seconds.
set -e

cat > hops.rules <<'RULES'
var hops: 0..N
def right_hops = if id == 0 then 0 else min(min(n in neighbors: n.hops) + 1, N)
rule repair: hops != right_hops -> hops := right_hops
healthy: all(n in nodes: n.hops == n.right_hops)
RULES

# These never recover or repeat a state, so the scheduler searches until the step limit.
cat > restless.rules <<'RULES'
var x: 0..999999999
rule churn: true -> x := (x + 1 + sum(n in neighbors: n.x)) % 1000000000
healthy: false
RULES

# Writes a graph of this many nodes, in which a and b are linked if the condition holds.
make_graph() {
  awk -v n="$1" "BEGIN {
    for (a = 0; a < n; a++) { print a; for (b = a + 1; b < n; b++) if ($2) print a, b }
  }" > graph
}

expect_soon() {
  expected_code=$1
  shift
  code=0
  timeout 30 "$PROGRAM" "$@" --graph graph --scheduler unhelpful --seed 1 > report || code=$?
  [ "$code" != 124 ] || { echo "$1, $shape: still running after 30 seconds"; exit 1; }
  [ "$code" = "$expected_code" ] || { echo "$1, $shape: exited with $code"; exit 1; }
}

while read -r size shape; do
  make_graph "$size" "$shape"
  expect_soon 0 hops.rules
  expect_soon 1 restless.rules --steps 5000
done <<'SHAPES'
100 1
120 (a + b) % 2
150 (a * 7919 + b * b * 31) % 101 < 20 || b == a + 1
90 int(a / 45) == int(b / 45) || b == a + 1
SHAPES

# Around a hub, hops can be made to count up for longer than any step limit here.
while read -r size shape; do
  make_graph "$size" "$shape"
  expect_soon 1 restless.rules --steps 5000
done <<'SHAPES'
1000 a == 0
1000 a == 500 || b == 500 || b == a + 1
500 b >= n - 5
SHAPES

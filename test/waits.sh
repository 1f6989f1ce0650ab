#!/bin/sh
# Runs the built program, $PROGRAM, on rules and networks where careless work would take minutes.
set -e

# Expects this exit code and this line in the report, from a run that should take a few seconds.
expect_soon() {
  expected_code=$1
  line=$2
  shift 2
  code=0
  timeout 30 "$PROGRAM" "$@" --seed 1 > report || code=$?
  [ "$code" != 124 ] || { echo "$*: still running after 30 seconds"; exit 1; }
  [ "$code" = "$expected_code" ] || { echo "$*: exited with $code"; exit 1; }
  grep -q "^$line" report || { echo "$*: expected '$line'"; exit 1; }
}

# Each of these definitions uses the one before it three times.
{
  echo 'var hops: 0..N  def d0 = if id == 0 then 0 else N'
  for i in $(seq 15); do
    echo "def d$i = min(d$((i - 1)), 1 + min(n in neighbors: n.d$((i - 1))))"
  done
  echo 'def want = if id == 0 then 0 else min(1 + min(n in neighbors: n.hops), N)'
  echo 'rule repair: hops != want -> hops := want'
  echo 'healthy: all(n in nodes: n.hops == n.d15)'
} > distance.rules

expect_soon 0 'Recovered after 102 moves, and stayed healthy until' distance.rules --ring 30

# This one reads every node, and is used for every node.
cat > clock.rules <<'RULES'
var clock: 0..999999
def latest = max(n in nodes: n.clock)
rule tick: true -> clock := (max(clock, max(n in neighbors: n.clock)) + 1) % 1000000
healthy: all(n in nodes: n.clock == latest)
RULES

in_step='Recovered after 85,000 moves in 17 steps, and stayed healthy for the 1,000 steps watched'
expect_soon 0 "$in_step" clock.rules --tree 5000 --scheduler simultaneous

# A definition that's the same at every node may be used through others, and may read no variable.
sed '/^healthy/d' clock.rules > layers.rules
cat >> layers.rules <<'RULES'
def whole = sum(k in 1..N: k)
def leader = first(n in nodes: n.id == N - 1)
def current = clock == latest and id < whole and leader.clock == clock
healthy: count(n in nodes: n.current) == N
RULES

expect_soon 0 "$in_step" layers.rules --tree 5000 --scheduler simultaneous

# The unhelpful scheduler, where some node has a great many neighbors.
cat > tree.rules <<'RULES'
var hops: 0..N
var next: neighbor
def nearest = min(n in neighbors: n.hops)
def right_hops = if id == 0 then 0 else min(nearest + 1, N)
def right_next = if id == 0 then none else first(n in neighbors: n.hops == nearest)
def correct = hops == right_hops and next == right_next
rule repair: not correct -> hops := right_hops, next := right_next
healthy: all(n in nodes: n.correct and n.hops < N)
RULES

star() { seq 0 $(($1 - 2)) | sed "s/\$/ $(($1 - 1))/"; }
clique() { for node in $(seq 0 $(($1 - 2))); do seq -s ' ' "$node" $(($1 - 1)); done; }

for shape in 'star 200' 'clique 100' 'star 300' 'clique 150'; do
  $shape > "$shape"
  expect_soon 0 'Recovered after' tree.rules --graph "$shape" --scheduler unhelpful
done

expect_soon 1 '1  reached the step limit' tree.rules --graph 'star 200' --scheduler unhelpful \
  --trials 1 --steps 500

# Single moves on a large ring.
cat > coloring.rules <<'RULES'
const most = max(n in nodes: n.degree)
var color: 0..most
def clash = any(n in neighbors: n.color == color)
rule recolor: clash -> color := first(c in 0..degree: all(n in neighbors: n.color != c))
healthy: all(n in nodes: not n.clash)
RULES

expect_soon 1 'Not recovered after 100,000 moves' coloring.rules --ring 1000000

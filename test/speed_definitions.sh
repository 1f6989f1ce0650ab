#!/bin/sh
# Definitions that would take minutes if each use were worked out afresh.
. "$(dirname "$0")/helpers.sh"

# Each of these definitions uses the one before it three times.
{
  echo 'var hops: 0..N  def d0 = if id == 0 then 0 else N'
  for i in $(seq 15); do
    echo "def d$i = min(d$((i - 1)), 1 + min(n in neighbors: n.d$((i - 1))))"
  done
  echo 'def want = if id == 0 then 0 else min(1 + min(n in neighbors: n.hops), N)'
  echo 'rule repair: hops != want -> hops := want'
  echo 'healthy: all(n in nodes: n.hops == n.d15)'
} > distance.rules

expect_exit 0 distance.rules --ring 30 --seed 1
expect_line out '^Recovered after 102 moves, and stayed healthy until'

# This one reads every node, and is used for every node.
cat > clock.rules <<'RULES'
var clock: 0..999999
def latest = max(n in nodes: n.clock)
rule tick: true -> clock := (max(clock, max(n in neighbors: n.clock)) + 1) % 1000000
healthy: all(n in nodes: n.clock == latest)
RULES

in_step='^Recovered after 85,000 moves in 17 steps, and stayed healthy for the 1,000 steps watched'
expect_exit 0 clock.rules --tree 5000 --scheduler simultaneous --seed 1
expect_line out "$in_step"

# A definition that's the same at every node may be used through others, and may read no variable.
sed '/^healthy/d' clock.rules > layers.rules
cat >> layers.rules <<'RULES'
def whole = sum(k in 1..N: k)
def leader = first(n in nodes: n.id == N - 1)
def current = clock == latest and id < whole and leader.clock == clock
healthy: count(n in nodes: n.current) == N
RULES

expect_exit 0 layers.rules --tree 5000 --scheduler simultaneous --seed 1
expect_line out "$in_step"

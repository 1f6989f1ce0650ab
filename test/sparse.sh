#!/bin/sh
# Runs the built program, $PROGRAM, for 100,000 steps on a million nodes, with a healthy condition
# that reads one node. If any part of a step visits the whole network, that takes minutes.
set -e

expect_soon() {
  line=$1
  shift
  code=0
  timeout 30 "$PROGRAM" "$@" > report || code=$?
  [ "$code" != 124 ] || { echo "$*: still running after 30 seconds"; exit 1; }
  grep -q "^$line" report || { echo "$*: expected '$line', and it exited with $code"; exit 1; }
}

# Only the nodes that meet the condition can move, and no state comes up twice.
write_rules() {
  echo "var spare: bool  var x: 0..999999999  healthy: $2" > rules
  echo "rule tick: $1 -> x := (x + 1) % 1000000000" >> rules
}

limit='Not recovered after 100,000 moves'
for movers in true 'id == 0' 'id == N - 1' 'id % 1000 == 999'; do
  write_rules "$movers" 'root.x < 0'
  expect_soon "$limit" rules --ring 1000000 --seed 1
done

write_rules 'id > N / 2' 'root.x >= 0'
expect_soon 'Healthy from the start' rules --tree 1000000 --watch 100000 --seed 1

# Nor does a simultaneous step or a replayed one, if few nodes move.
write_rules 'id == N - 1' 'root.x < 0'
expect_soon "$limit" rules --ring 1000000 --scheduler simultaneous --seed 1

sed -n 's/^Last state:/state:/p' report > turns
awk 'BEGIN { printf "turns:"; for (i = 0; i < 100000; i++) printf " 999999"; print "" }' >> turns
expect_soon "$limit" rules --ring 1000000 --replay turns

#!/bin/sh
# Many steps that each stir little of a large network. If any part of a step visits the whole
# network, these take minutes.
. "$(dirname "$0")/helpers.sh"

limit='^Not recovered after 100,000 moves'

expect_exit 1 "$examples/coloring.rules" --ring 1000000 --seed 1
expect_line out "$limit"

# write_rules MOVERS HEALTHY
# Only the nodes that meet the first condition can move, and no state comes up twice.
write_rules() {
  echo "var spare: bool  var x: 0..999999999  healthy: $2" > rules
  echo "rule tick: $1 -> x := (x + 1) % 1000000000" >> rules
}

for movers in true 'id == 0' 'id == N - 1' 'id % 1000 == 999'; do
  write_rules "$movers" 'root.x < 0'
  expect_exit 1 rules --ring 1000000 --seed 1
  expect_line out "$limit"
done

write_rules 'id > N / 2' 'root.x >= 0'
expect_exit 0 rules --tree 1000000 --watch 100000 --seed 1
expect_line out '^Healthy from the start'

# A simultaneous step or a replayed one is as cheap, if few nodes move.
write_rules 'id == N - 1' 'root.x < 0'
expect_exit 1 rules --ring 1000000 --scheduler simultaneous --seed 1
expect_line out "$limit"

sed -n 's/^Last state:/state:/p' out > turns
awk 'BEGIN { printf "turns:"; for (i = 0; i < 100000; i++) printf " 999999"; print "" }' >> turns
expect_exit 1 rules --ring 1000000 --replay turns
expect_line out "$limit"

seconds=60

expect_exit 0 "$examples/coloring.rules" --set most=3 --ring 100000 --seed 1
expect_line out 'Recovered after'

cat > wave.rules <<'RULES'
var x: 0..N
rule spread: any(n in neighbors: n.x > x) -> x := max(n in neighbors: n.x)
healthy: false
RULES

expect_exit 1 wave.rules --ring 60000 --scheduler simultaneous --seed 1
expect_line out 'Stuck after 602,268 moves in 30,000 steps'

# Nor is there much that's new in each state that the unhelpful scheduler searches.
expect_exit 1 "$tests/hops.rules" --tree 2000 --scheduler unhelpful --seed 1
expect_line out "$limit"

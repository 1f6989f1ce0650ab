#!/bin/sh
# The unhelpful scheduler on dense networks. However the links are laid out, it has to report in
# seconds.
. "$(dirname "$0")/helpers.sh"

unhelpful='--scheduler unhelpful --seed 1'

make_graph clique_100 100 1
make_graph clique_150 150 1
make_graph bipartite 120 '(a + b) % 2'
make_graph scattered 150 '(a * 7919 + b * b * 31) % 101 < 20 || b == a + 1'
make_graph two_cliques 90 'int(a / 45) == int(b / 45) || b == a + 1'
make_graph star_200 200 'b == n - 1'
make_graph star_300 300 'b == n - 1'
make_graph star_1000 1000 'a == 0'
make_graph line_with_hub 1000 'a == 500 || b == 500 || b == a + 1'
make_graph five_hubs 500 'b >= n - 5'

# These leave out the largest hubs, around which hops can be made to count up past the step limit.
for graph in clique_100 bipartite scattered two_cliques; do
  expect_exit 0 "$tests/hops.rules" --graph $graph $unhelpful
done

for graph in clique_100 clique_150 star_200 star_300; do
  expect_exit 0 "$examples/spanning-tree.rules" --graph $graph $unhelpful
  expect_line out '^Recovered after'
done

expect_exit 1 "$examples/spanning-tree.rules" --graph star_200 $unhelpful --trials 1 --steps 500
expect_line out '^1  reached the step limit'

# These never recover or repeat a state, so the scheduler searches until the step limit.
cat > restless.rules <<'RULES'
var x: 0..999999999
rule churn: true -> x := (x + 1 + sum(n in neighbors: n.x)) % 1000000000
healthy: false
RULES

for graph in clique_100 bipartite scattered two_cliques star_1000 line_with_hub five_hubs; do
  expect_exit 1 restless.rules --graph $graph $unhelpful --steps 5000
done

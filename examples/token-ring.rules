# Dijkstra's K-state token ring (1974). Run it with --ring.
# It always recovers if K >= N. To see it fail, try
#   --ring 5 --set K=3 --scheduler unhelpful --seed 4

const K = N + 1

var x: 0..K-1

# Node 0 has a token if it equals its left neighbor, and any other node if it differs.
def token = if id == 0 then x == left.x else x != left.x

rule bump: id == 0 and token -> x := (x + 1) % K
rule copy: id != 0 and token -> x := left.x

healthy: count(n in nodes: n.token) == 1

# Each node finds its distance from node 0. It's examples/spanning-tree.rules without the pointers.
var hops: 0..N
def right_hops = if id == 0 then 0 else min(min(n in neighbors: n.hops) + 1, N)
rule repair: hops != right_hops -> hops := right_hops
healthy: all(n in nodes: n.hops == n.right_hops)

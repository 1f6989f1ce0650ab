# Builds a tree of shortest paths to node 0, on any connected network.
# It recovers under every scheduler.

var hops: 0..N
var next: neighbor

def nearest = min(n in neighbors: n.hops)
def right_hops = if id == 0 then 0 else min(nearest + 1, N)
def right_next = if id == 0 then none else first(n in neighbors: n.hops == nearest)
def correct = hops == right_hops and next == right_next

rule repair: not correct -> hops := right_hops, next := right_next

healthy: all(n in nodes: n.correct and n.hops < N)

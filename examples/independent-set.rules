# Picks leaders so that no two are neighbors, and every follower is next to one. On any network.
# Ids break ties, so it recovers even if nodes move simultaneously.

var role: {leader, follower}

def outranked = any(n in neighbors where n.id < id: n.role == leader)

rule resign: role == leader and outranked -> role := follower
rule stand: role == follower and not outranked -> role := leader

healthy: all(n in nodes: (n.role == follower) == n.outranked)

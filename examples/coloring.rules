# Gives neighbors different colors, on any network.
# It recovers if nodes move one at a time. If they move simultaneously, two neighbors can keep
# dodging in the same direction, like people who meet in a corridor.

const most = max(n in nodes: n.degree)

var color: 0..most

def clash = any(n in neighbors: n.color == color)

rule recolor: clash -> color := first(c in 0..degree: all(n in neighbors: n.color != c))

healthy: all(n in nodes: not n.clash)

# Hsu and Huang's maximal matching (1992), on any network.
# Where the paper lets a node pick any suitable neighbor, this picks the one with the lowest id.

var partner: neighbor

def courted = any(n in neighbors: n.partner == self)
def has_free_neighbor = any(n in neighbors: n.partner == none)
def married = partner != none and partner.partner == self

rule accept: partner == none and courted
  -> partner := first(n in neighbors: n.partner == self)

rule propose: partner == none and has_free_neighbor
  -> partner := first(n in neighbors: n.partner == none)

rule withdraw: partner != none and partner.partner != none and not married
  -> partner := none

healthy: all(n in nodes: n.married or n.partner == none and all(m in n.neighbors: m.married))

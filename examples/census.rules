# Tells every node how many nodes there are. Run it with --tree.
# The description of health is too weak: every node can have the right total while some subtree's
# count is still wrong, and then the network relapses. To see that, try
#   --tree 4 --scheduler unhelpful --start 'below=4,1,1,1 total=4,4,4,4'

var below: 1..N
var total: 1..N

def counted = min(1 + sum(n in children: n.below), N)
def announced = if parent == none then below else parent.total

rule gather: below != counted -> below := counted
rule spread: total != announced -> total := announced

healthy: all(n in nodes: n.total == N)

#!/bin/sh
# The exit codes of the built program, and which stream it prints to.
. "$(dirname "$0")/helpers.sh"

cat > spread.rules <<'RULES'
var x: 0..99
rule spread: any(n in neighbors: n.x > x) -> x := max(n in neighbors: n.x)
healthy: all(n in nodes: n.x == root.x)
RULES

expect_exit 0 spread.rules --ring 20 --seed 1
expect_line out 'Recovered after'

printf '0\n1\n' > apart.graph
expect_exit 1 spread.rules --graph apart.graph --start x=1,2
expect_line out 'Stuck after 0 moves'

expect_exit 2 missing --ring 3
expect_line err 'no such file or folder'

expect_exit 0 --help
expect_line out usage

#!/bin/sh
# Tests the output and exit codes of the built program, $PROGRAM. It runs in an empty folder.
set -e

# Runs a command, saves what it prints in the files out and err, and checks its exit code.
expect_exit() {
  expected_code=$1
  shift
  code=0
  "$@" > out 2> err || code=$?
  if [ "$code" != "$expected_code" ]; then
    echo "$*: expected exit code $expected_code, but got $code: $(cat err)"
    exit 1
  fi
}

expect_text() {
  grep -qF -- "$2" "$1" || { echo "expected '$2' in $1, but got: $(cat "$1")"; exit 1; }
}

cat > spread.rules <<'RULES'
var x: 0..99
rule spread: any(n in neighbors: n.x > x) -> x := max(n in neighbors: n.x)
healthy: all(n in nodes: n.x == root.x)
RULES

expect_exit 0 "$PROGRAM" spread.rules --ring 20 --seed 1
expect_text out 'Recovered after'

printf '0\n1\n' > apart.graph
expect_exit 1 "$PROGRAM" spread.rules --graph apart.graph --start x=1,2
expect_text out 'Stuck after 0 moves'

expect_exit 2 "$PROGRAM" missing --ring 3
expect_text err 'no such file or folder'

expect_exit 0 "$PROGRAM" --help
expect_text out usage

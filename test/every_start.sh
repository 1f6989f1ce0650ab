#!/bin/sh
# Checks every start with the built program, $PROGRAM, on the most starts and the longest examples.
set -e

cat > ring.rules <<'RULES'
const K = N + 1
var x: 0..K-1
def token = if id == 0 then x == left.x else x != left.x
rule bump: id == 0 and token -> x := (x + 1) % K
rule copy: id != 0 and token -> x := left.x
healthy: count(n in nodes: n.token) == 1
RULES

# Expects this exit code and these words in what's printed, within this many seconds.
expect_check() {
  seconds=$1
  expected_code=$2
  words=$3
  shift 3
  code=0
  timeout "$seconds" "$PROGRAM" "$@" --every-start > report 2>&1 || code=$?
  [ "$code" != 124 ] || { echo "$*: still running after $seconds seconds"; exit 1; }
  [ "$code" = "$expected_code" ] || { echo "$*: exited with $code"; exit 1; }
  grep -q "$words" report || { echo "$*: expected '$words'"; exit 1; }
}

expect_check 30 0 '^2,097,152  must recover  *in at most 55 moves$' ring.rules --ring 7
"$PROGRAM" ring.rules --ring 7 --replay report | grep -q '^Recovered after 55 moves'

# The most starts that are allowed, and far more.
expect_check 100 0 '^10,000,000  must recover' ring.rules --ring 7 --set K=10
expect_check 30 2 'more than 10,000,000 starts' ring.rules --ring 10000000

# One cycle goes through every state.
echo 'var x: 0..999999  rule tick: true -> x := (x + 1) % 1000000  healthy: false' > clock.rules
expect_check 30 1 '^Unhealthy cycle of 1,000,000 moves' clock.rules --tree 1

# A large network may have few starts.
echo 'var x: 0..0  rule idle: true -> x := x  healthy: false' > idle.rules
expect_check 30 1 '^1  can go round an unhealthy cycle' idle.rules --ring 1000000

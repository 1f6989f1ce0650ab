# What the scripts here share. Each runs the built program, $PROGRAM, in an empty folder.
#
# A test of speed goes in the script for what would make it slow:
#   speed_definitions.sh  costly definitions in the rules
#   speed_dense.sh        the unhelpful scheduler, where nodes have many neighbors
#   speed_sparse.sh       many steps that each stir little of a large network
#   speed_large.sh        any other run with a large network, a long cycle or a long search
#   speed_every_start.sh  --every-start
# A test that needs neither speed nor a real process goes in src/command/.
set -e

tests=$(dirname "$0")
examples=$tests/../examples
seconds=30  # The time limit of each run. A script may change it.

give_up() {
  echo "$arguments: $1"
  exit 1
}

# expect_exit CODE ARGUMENT...
# Runs the program within the time limit, and saves what it prints in the files out and err.
expect_exit() {
  expected_code=$1
  shift
  arguments=$*
  code=0
  timeout "$seconds" "$PROGRAM" "$@" > out 2> err || code=$?
  [ "$code" != 124 ] || give_up "still running after $seconds seconds"
  [ "$code" = "$expected_code" ] || give_up "exited with $code, not $expected_code: $(cat err)"
}

# expect_line FILE PATTERN
# Expects some line of out or err to match, as grep would match it.
expect_line() {
  grep -q -- "$2" "$1" || give_up "expected '$2' in $1, but got: $(head -c 2000 "$1")"
}

# make_graph FILE SIZE CONDITION
# Writes a graph of n nodes, in which a is linked to a higher b if the awk condition holds.
make_graph() {
  awk -v n="$2" "BEGIN {
    for (a = 0; a < n; a++) { print a; for (b = a + 1; b < n; b++) if ($3) print a, b }
  }" > "$1"
}

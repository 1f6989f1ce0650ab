#!/bin/sh
# --every-start on the most starts and the longest examples.
. "$(dirname "$0")/helpers.sh"

token_ring=$examples/token-ring.rules

expect_exit 0 "$token_ring" --ring 7 --every-start
expect_line out '^2,097,152  must recover  *in at most 55 moves$'
mv out report
expect_exit 0 "$token_ring" --ring 7 --replay report
expect_line out '^Recovered after 55 moves'

# One cycle goes through every state.
echo 'var x: 0..999999  rule tick: true -> x := (x + 1) % 1000000  healthy: false' > clock.rules
expect_exit 1 clock.rules --tree 1 --every-start
expect_line out '^Unhealthy cycle of 1,000,000 moves'

# A large network may have few starts.
echo 'var x: 0..0  rule idle: true -> x := x  healthy: false' > idle.rules
expect_exit 1 idle.rules --ring 1000000 --every-start
expect_line out '^1  can go round an unhealthy cycle'

# Far more starts than are allowed.
expect_exit 2 "$token_ring" --ring 10000000 --every-start
expect_line err 'more than 10,000,000 starts'

# The most that are allowed.
seconds=100
expect_exit 0 "$token_ring" --ring 7 --set K=10 --every-start
expect_line out '^10,000,000  must recover'

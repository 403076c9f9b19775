#!/bin/sh
# Runs the built program on a long period, on many loads, and on the largest numbers that it takes.
set -eu
. "$(dirname "$0")/helpers.sh"

expect_complete() {
  tail -n 1 out | grep -q '^Total' || { echo "the report is incomplete"; exit 1; }
}

write_loads 100 50
replay --limit 2800 --hours 8760
expect_limit_holds
expect_complete

write_loads 10000 50
replay --limit 280000
expect_limit_holds
expect_complete

write_loads 1 1000000
replay --limit 850000 --hours 1000000 --every 100000
expect_limit_holds
expect_complete

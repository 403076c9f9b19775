#!/bin/sh
# Runs the built program on a long period, on many loads, and on the largest numbers that it takes.
set -eu

# Writes COUNT loads of RATING kW. Every tenth is critical.
write_loads() {
  awk -v count="$1" -v rating="$2" 'BEGIN {
    print "name,rating_kw,priority,min_off_minutes,critical"
    for (i = 1; i <= count; i++)
      print "load " i "," rating "," i % 7 "," i % 30 "," (i % 10 == 0 ? "yes" : "no")
  }' > loads.csv
}

# In each case the critical loads fit under the limit, so it has to hold, and only by shedding.
expect_limit_holds() {
  "$PROGRAM" loads.csv "$@" > out
  grep -q '  shed  ' out || { echo "$*: nothing was shed"; exit 1; }
  grep -q '  restore  ' out || { echo "$*: nothing was restored"; exit 1; }
  grep -q 'never went over the limit' out || { echo "$*: the limit didn't hold"; exit 1; }
  tail -n 1 out | grep -q '^Total' || { echo "$*: the report is incomplete"; exit 1; }
}

write_loads 100 50
expect_limit_holds --limit 2800 --hours 8760

write_loads 10000 50
expect_limit_holds --limit 280000

write_loads 1 1000000
expect_limit_holds --limit 850000 --hours 1000000 --every 100000

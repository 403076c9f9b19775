#!/bin/sh
# Runs the built program with minimum on times, on many loads, and on the longest period with the
# largest load and the longest time.
set -eu

header=name,rating_kw,priority,min_off_minutes,critical,catch_up_percent,min_on_minutes

# In each case the critical loads fit under the limit, so it has to hold, however long loads are
# spared for.
expect_limit_holds() {
  "$PROGRAM" loads.csv "$@" > out
  grep -q '  restore  ' out || { echo "$*: nothing was restored"; exit 1; }
  grep -q 'never went over the limit' out || { echo "$*: the limit didn't hold"; exit 1; }

  # The report ends with the table of runs cut short, which adds up to the marks.
  marked=$(grep -c '; cut short: on ' out) || { echo "$*: no run was cut short"; exit 1; }
  counted=$(awk 'is_table { sum += $NF } /Runs cut short$/ { is_table = 1 } END { print sum }' out)
  [ "$marked" = "$counted" ] || { echo "$*: $marked marked, but '$counted' counted"; exit 1; }
}

awk -v header="$header" 'BEGIN {
  print header
  for (i = 1; i <= 10000; i++)
    print "load " i ",50," i % 7 "," i % 30 "," (i % 10 == 0 ? "yes" : "no") "," i % 101 "," i % 90
}' > loads.csv
expect_limit_holds --limit 280000

cat > loads.csv <<END
$header
Forever,1000000,1,1440,no,100,9223372036854775807
END
expect_limit_holds --limit 850000 --hours 1000000 --every 100000

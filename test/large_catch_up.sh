#!/bin/sh
# Runs the built program with catch-up, on many loads, and on the longest period with the largest
# loads, which never settle.
set -eu

header=name,rating_kw,priority,min_off_minutes,critical,catch_up_percent,catch_up_minutes

expect_line() {
  grep -qE -- "$1" out || { echo "no line matches '$1', and the report ends:"; tail out; exit 1; }
}

# Every tenth load is critical, and those fit under the limit, so it has to hold.
awk -v header="$header" 'BEGIN {
  print header
  for (i = 1; i <= 10000; i++)
    print "load " i ",50," i % 7 "," i % 30 "," (i % 10 == 0 ? "yes" : "no") "," i % 101 "," \
      (i % 3 == 0 ? "" : i)
}' > loads.csv
"$PROGRAM" loads.csv --limit 280000 > out
expect_line 'is catch-up\)$'
expect_line '  settled  '
expect_line 'never went over the limit'
expect_line 'Still owed kWh$'

cat > loads.csv <<END
$header
Forever,1000000,1,0,no,100,
Week,1000000,1,0,no,100,10080
END
"$PROGRAM" loads.csv --limit 1 --hours 1000000 --every 100000 > out
deferred=$(awk '$1 == "Forever" { print $NF; exit }' out)
expect_line "^Forever +60000000 +0\.000 +0\.000 +$deferred\$"
expect_line '^Week +60000000 +0\.000 +[1-9][0-9.]* +[1-9][0-9.]*$'

#!/bin/sh
# Runs the built program with minimum on times, on many loads, and on the longest period with the
# largest load and the longest time. The limit has to hold, however long loads are spared for.
set -eu
. "$(dirname "$0")/helpers.sh"

# The report ends with the table of runs cut short, which adds up to the marks.
expect_marks_are_counted() {
  marked=$(grep -c '; cut short: on ' out) || { echo "no run was cut short"; exit 1; }
  counted=$(awk 'is_table { sum += $NF } /Runs cut short$/ { is_table = 1 } END { print sum }' out)
  [ "$marked" = "$counted" ] || { echo "$marked marked, but '$counted' counted"; exit 1; }
}

write_loads 10000 50 catch_up_percent min_on_minutes
replay --limit 280000
expect_limit_holds
expect_marks_are_counted

cat > loads.csv <<END
$header,catch_up_percent,min_on_minutes
Forever,1000000,1,1440,no,100,9223372036854775807
END
replay --limit 850000 --hours 1000000 --every 100000
expect_limit_holds
expect_marks_are_counted

#!/bin/sh
# Runs the built program with catch-up, on many loads, and on the longest period with the largest
# loads, which never settle.
set -eu
. "$(dirname "$0")/helpers.sh"

write_loads 10000 50 catch_up_percent catch_up_minutes
replay --limit 280000
expect_limit_holds
expect_line 'is catch-up\)$'
expect_line '  settled  '
expect_line 'Still owed kWh$'

cat > loads.csv <<END
$header,catch_up_percent,catch_up_minutes
Forever,1000000,1,0,no,100,
Week,1000000,1,0,no,100,10080
END
replay --limit 1 --hours 1000000 --every 100000
deferred=$(awk '$1 == "Forever" { print $NF; exit }' out)
expect_line "^Forever +60000000 +0\.000 +0\.000 +$deferred\$"
expect_line '^Week +60000000 +0\.000 +[1-9][0-9.]* +[1-9][0-9.]*$'

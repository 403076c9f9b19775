# What the scripts that try large inputs share. They work in loads.csv and out.

header=name,rating_kw,priority,min_off_minutes,critical

# write_loads COUNT RATING [COLUMN...]
# Writes COUNT loads of RATING kW, with the optional columns that are named. Every tenth is critical.
write_loads() {
  count=$1 rating=$2
  shift 2
  awk -v count="$count" -v rating="$rating" -v header="$header" -v optional="$*" 'BEGIN {
    size = split(optional, columns, " ")
    for (c = 1; c <= size; c++) header = header "," columns[c]
    print header
    for (i = 1; i <= count; i++) {
      cells["catch_up_percent"] = i % 101
      cells["catch_up_minutes"] = i % 3 == 0 ? "" : i
      cells["min_on_minutes"] = i % 90
      row = "load " i "," rating "," i % 7 "," i % 30 "," (i % 10 == 0 ? "yes" : "no")
      for (c = 1; c <= size; c++) row = row "," cells[columns[c]]
      print row
    }
  }' > loads.csv
}

# Replays the loads with the options that are given.
replay() {
  echo "Replaying with $*"
  "$PROGRAM" loads.csv "$@" > out
}

expect_line() {
  grep -qE -- "$1" out || { echo "no line matches '$1', and the report ends:"; tail out; exit 1; }
}

# Where the critical loads fit under the limit, it has to hold, and only by shedding.
expect_limit_holds() {
  expect_line '  shed  '
  expect_line '  restore  '
  expect_line 'never went over the limit'
}

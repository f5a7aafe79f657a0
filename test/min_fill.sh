#!/bin/sh
# Keeps thin cartons out of very large shipments, with the built program, $PROGRAM.
set -eu
. "$(dirname "$0")/helpers/checks.sh"
. "$(dirname "$0")/helpers/shipments.sh"

# Runs the case named $1 with the options $2. It has to end with the words $3 and give no warning,
# and its saved list has to be acceptable, with no carton of fewer than $4 garments.
expect_plan() {
  echo "$1"
  expect_exit 1 $2 order packing.csv --brief --out revised.csv
  tail -n 1 out > plan
  expect_text plan "$3"
  expect_no_warning
  expect_revised_is_acceptable
  awk -F , -v least="$4" 'NR > 1 && $5 + 0 < least + 0 { print "too few in " $0; exit 1 }' revised.csv
}

write_stores 20000 24 2 3
expect_plan 'a thin carton for each store' '--min-fill 6' 'hold back 20,001, relabel 0 and open 0.' 6

write_stores 2000 22 2 20
expect_plan 'thin cartons that have to be filled up' '--min-fill 6' 'Then 10,000 cartons ship' 6

# The most that the files may hold: a million cartons, and nearly a billion garments.
printf '%s\n' 'sizes M' 'assortment SOLID Navy M=1000' 'ship Leeds SOLID=1000000' 'limit short=1%' \
  > order
printf '%s\n' $one_size_heading 1-999998,Leeds,,Navy,1000 999999-1000000,Leeds,,Navy,2 \
  > packing.csv
expect_plan 'a million cartons' '--make --min-fill 1000000000' 'hold back 2, relabel 0 and open 0.' 1000

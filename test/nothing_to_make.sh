#!/bin/sh
# Gives the built program, $PROGRAM, shipments that only just have a plan with no thin carton.
set -eu
. "$(dirname "$0")/helpers/checks.sh"

# Runs the case named $1 with the options $2, with --make and without. Each run has to give a plan
# and no warning, and its saved list has to be acceptable.
expect_no_thin() {
  echo "$1"
  for make in '' --make; do
    expect_exit_within 180 1 $2 $make order packing.csv --brief --out revised.csv
    expect_no_warning
    expect_revised_is_acceptable
  done
}

# Each of 5,000 stores orders five cartons of 24, and has a fifth of 2 or of 20 by turns.
awk 'BEGIN {
  print "sizes M\nassortment A Navy M=24\nlimit destination short=22" > "order"
  print "carton,destination,assortment,color,M\n25001,Nowhere,A,Navy,1" > "packing.csv"
  for (n = 1; n <= 5000; n++) {
    printf "ship D%d A=5\n", n > "order"
    printf "%d-%d,D%d,A,Navy,24\n", 5 * n - 4, 5 * n - 1, n > "packing.csv"
    printf "%d,D%d,A,Navy,%d\n", 5 * n, n, n % 2 ? 2 : 20 > "packing.csv"
  }
}'
expect_no_thin '5,000 stores' '--min-fill 6'

# better.csv is a packing of the same garments in full cartons.
cp "$(dirname "$0")"/cases/nine_destinations/* .
mv order.txt order
expect_exit 0 order better.csv --brief
expect_no_thin 'nine destinations' '--stock stock.csv --min-fill 18'

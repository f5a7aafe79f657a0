#!/bin/sh
# Gives the built program, $PROGRAM, shipments that only just have a plan with no thin carton.
set -eu
. "$(dirname "$0")/helpers/checks.sh"
. "$(dirname "$0")/helpers/shipments.sh"

# Runs the case named $1 with the options $2, with --make and without. Each run has to give a plan
# and no warning, and its saved list has to be acceptable.
expect_no_thin() {
  echo "$1"
  for make in '' --make; do
    expect_exit_within 180 1 $2 $make order packing.csv --brief --out revised.csv
    expect_no_warning
    expect_revised_is_acceptable
  done
}

write_stores 5000 22 2 20
expect_no_thin '5,000 stores' '--min-fill 6'

# better.csv is a packing of the same garments in full cartons.
cp "$(dirname "$0")"/cases/full_cartons_need_nothing_made/* .
mv order.txt order
expect_exit 0 order better.csv --brief
expect_no_thin 'enough for full cartons' '--stock stock.csv --min-fill 18'

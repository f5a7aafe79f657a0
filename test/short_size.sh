#!/bin/sh
# Settles orders with a short size at the largest size that README.md gives a time for, with the
# built program, $PROGRAM. The 10 seconds are tripled here, since other scripts run alongside.
set -eu
. "$(dirname "$0")/helpers/shipments.sh"

# Runs the case named $1, whose report has to end with the words $2 and to name no shortfall.
expect_answer() {
  timeout 30 "$PROGRAM" order packing.csv --brief > out || true
  if ! tail -n 1 out | grep -q "^$2" || grep -q 'no repacking can mend' out; then
    echo "$1: expected '$2' from the search, but got: $(tail -n 1 out)"
    exit 1
  fi
}

# Each destination lacks the S1 of 18 or 19 cartons in each color, which makes 74.
write_plain 18 2 0
expect_answer 'a plain order with just enough' 'PLAN: hold back 1,480, relabel 0 and open 0.'
write_plain 18 2 1
expect_answer 'a plain order with one garment fewer' 'NO PLAN'

write_ten_mixes
expect_answer 'ten mixes of everything' 'NO PLAN'

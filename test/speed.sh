#!/bin/sh
# Checks that the time of the built program, $PROGRAM, doesn't grow as the product of two sizes.
# Each case takes a second or two if it doesn't, and many minutes if it does.
set -eu

# In each case, carton 1 is marked for the wrong destination.
expect_quick_plan() {
  timeout 60 "$PROGRAM" order packing.csv --brief > out || true
  grep -qF 'PLAN: hold back 0, relabel 1 and open 0.' out || {
    echo "$1: expected a plan within a minute, but got: $(tail -n 1 out)"
    exit 1
  }
}

# Writes an order of $1 lines, each with its own destination, assortment and color, and the limit
# $2, in which N stands for the line's number.
write_files() {
  awk -v lines="$1" -v limit="$2" 'BEGIN {
    print "sizes S M" > "order"
    print "carton,destination,assortment,color,S,M" > "packing.csv"
    for (n = 1; n <= lines; n++) {
      text = "assortment AN CN S=4 M=8\nship DN AN=1\nlimit " limit " short=2% over=5%"
      gsub("N", n, text)
      print text > "order"
      printf "%d,D%d,A%d,C%d,4,8\n", n, n == 1 ? 2 : n, n, n > "packing.csv"
    }
  }'
}

for limit in 'destination=DN color size' 'assortment=AN' 'destination color=CN' \
  'destination=DN assortment=AN color=CN size'; do
  write_files 20000 "$limit"
  expect_quick_plan "a limit for each $limit"
done

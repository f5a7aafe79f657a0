#!/bin/sh
# Checks that the time of the built program, $PROGRAM, doesn't grow as the product of two sizes.
# Each case takes a few seconds if it doesn't, and minutes if it does.
set -eu

# Runs the case named $1, whose report has to say $2.
expect_quickly() {
  timeout 60 "$PROGRAM" order packing.csv --brief > out || true
  grep -qF "$2" out || {
    echo "$1: expected '$2' within a minute, but got: $(tail -n 1 out)"
    exit 1
  }
}

# Writes an order of $1 lines, each with its own destination, assortment and color, and the limit
# $2, in which N stands for the line's number. Carton 1 is marked for the wrong destination.
write_many_limits() {
  awk -v lines="$1" -v limit="$2" 'BEGIN {
    print "sizes S M" > "order"
    print "carton,destination,assortment,color,S,M" > "packing.csv"
    for (n = 1; n <= lines; n++) {
      text = "assortment AN CN S=4 M=8\nship DN AN=1\nlimit " limit " short=2% over=5%"
      gsub("N", n, text)
      print text > "order"
      printf "%d,D%d,A%d,C%d,4,8\n", n, n == 1 ? 2 : n, n, n > "packing.csv"
    }
  }'
}

for limit in 'destination=DN color size' 'assortment=AN' 'destination color=CN' \
  'destination=DN assortment=AN color=CN size'; do
  write_many_limits 20000 "$limit"
  expect_quickly "a limit for each $limit" 'PLAN: hold back 0, relabel 1 and open 0.'
done

# Writes 4,000 assortments, and a million cartons with the label $1 and the color $2.
write_many_assortments() {
  awk -v label="$1" -v color="$2" 'BEGIN {
    print "sizes S M\nlimit short=0" > "order"
    print "carton,destination,assortment,color,S,M" > "packing.csv"
    for (n = 1; n <= 4000; n++) {
      printf "assortment A%d C%d S=4 M=8\nship Leeds A%d=250\n", n, n, n > "order"
      printf "%d-%d,Leeds,%s,%s%d,4,8\n", n * 250 - 249, n * 250, label, color, n > "packing.csv"
    }
  }'
}

write_many_assortments '' C
expect_quickly 'cartons with no label' 'ACCEPTABLE: every carton may ship'
write_many_assortments OTHER C
expect_quickly 'cartons with an unknown label' 'PLAN: hold back 0, relabel 1,000,000 and open 0.'
write_many_assortments '' Other
expect_quickly 'unlabeled cartons that fit nothing' 'NO PLAN'
write_many_assortments A1 Other
expect_quickly 'labeled cartons that fit nothing' 'NO PLAN'

#!/bin/sh
# Settles orders with a short size at the largest size that README.md gives a time for, with the
# built program, $PROGRAM. The 10 seconds are tripled here, since other scripts run alongside.
set -eu

# Runs the case named $1, whose report has to end with the words $2 and to name no shortfall.
expect_answer() {
  timeout 30 "$PROGRAM" order packing.csv --brief > out || true
  if ! tail -n 1 out | grep -q "^$2" || grep -q 'no repacking can mend' out; then
    echo "$1: expected '$2' from the search, but got: $(tail -n 1 out)"
    exit 1
  fi
}

heading=carton,destination,assortment,color,S1,S2,S3,S4,S5,S6

# Each of 20 destinations may be 897 short of its 29,904 garments, which is 74 cartons of 12. They
# each lack the S1 of 74 cartons, and the first lacks $1 more.
write_plain() {
  awk -v heading=$heading -v more="$1" 'BEGIN {
    print "sizes S1 S2 S3 S4 S5 S6" > "order"
    print heading > "packing.csv"
    for (c = 0; c < 4; c++) {
      printf "assortment A%d C%d S1=1 S2=2 S3=3 S4=3 S5=2 S6=1\n", c, c > "order"
      for (d = 0; d < 20; d++) {
        printf "ship D%d A%d=623\n", d, c > "order"
        lacking = 18 + (c + d) % 2 + (c + d == 0 ? more : 0)
        row = "%d-%d,D%d,A%d,C%d,%d,2,3,3,2,1\n"
        printf row, last + 1, last + 623 - lacking, d, c, c, 1 > "packing.csv"
        printf row, last + 624 - lacking, last + 623, d, c, c, 0 > "packing.csv"
        last += 623
      }
    }
    print "limit short=3%\nlimit color short=4%\nlimit destination short=3% over=0" > "order"
    print "limit destination color short=5%\nlimit destination color size short=6%" > "order"
  }'
}

write_plain 0
expect_answer 'a plain order with just enough' 'PLAN: hold back 1,480, relabel 0 and open 0.'
write_plain 1
expect_answer 'a plain order with one garment fewer' 'NO PLAN'

# Ten mixes that each have every color and size, with a limit at each of the 16 levels. Of each
# line's 250 cartons, 10 lack the first color's S1.
awk -v heading=$heading 'BEGIN {
  print "sizes S1 S2 S3 S4 S5 S6" > "order"
  print heading > "packing.csv"
  for (a = 0; a < 10; a++) {
    mix = ""
    for (c = 0; c < 4; c++) {
      mix = mix " C" c
      for (s = 1; s <= 6; s++) {
        seed = (seed * 75 + 74) % 65537
        count[c, s] = 2 + seed % 4
        mix = mix " S" s "=" count[c, s]
      }
    }
    print "assortment A" a mix > "order"
    for (d = 0; d < 20; d++) {
      printf "ship D%d A%d=250\n", d, a > "order"
      for (c = 0; c < 4; c++) {
        rest = ""
        for (s = 2; s <= 6; s++) rest = rest "," count[c, s]
        row = "%d-%d,D%d,A%d,C%d,%d%s\n"
        printf row, last + 1, last + 240, d, a, c, count[c, 1], rest > "packing.csv"
        printf row, last + 241, last + 250, d, a, c, c ? count[c, 1] : 0, rest > "packing.csv"
      }
      last += 250
    }
  }
  split("destination assortment color size", words)
  for (level = 0; level < 16; level++) {
    text = "limit"
    for (w = 1; w <= 4; w++) if (int(level / 2 ^ (w - 1)) % 2) text = text " " words[w]
    print text " short=" (level == 0 ? 0.5 : level % 4 > 1 ? 12 : 6) "%" > "order"
  }
}'
expect_answer 'ten mixes of everything' 'NO PLAN'

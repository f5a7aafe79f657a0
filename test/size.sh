#!/bin/sh
# Plans large shipments with the built program, $PROGRAM. It runs in an empty folder.
set -eu
. "$(dirname "$0")/helpers/checks.sh"

expect_working_plan() {
  expect_exit 1 order packing.csv --out revised.csv
  tail -n 1 out > plan
  expect_revised_is_acceptable
}

heading=carton,destination,color,S,M

# The most that a file may hold: a million cartons and a billion garments.
cat > order <<'END'
sizes S M
assortment MIX Navy S=400 M=600
ship Leeds MIX=500000
ship Oslo MIX=500000
limit destination size short=0 over=0
END
printf '%s\n' $heading 1-600000,Leeds,Navy,400,600 600001-800000,Oslo,Navy,401,599 \
  800001-1000000,Oslo,Navy,399,601 > packing.csv
expect_working_plan
expect_text plan 'hold back 0, relabel 100,000 and open 400,000'

printf '%s\n' $heading 1-2000000000,Leeds,Navy,1,1 > packing.csv
expect_exit 2 order packing.csv
expect_text err 'more than 1,000,000 cartons'

# 900 order lines, with cartons that are misdirected, short or wrongly mixed.
awk -v heading=$heading 'BEGIN {
  print "sizes S M" > "order"
  print heading > "packing.csv"
  split("4 24 0", small)
  split("8 0 24", medium)
  for (color = 0; color < 10; color++) for (mix = 1; mix <= 3; mix++) {
    printf "assortment A%d-%d C%d S=%d M=%d\n", color, mix, color, small[mix], medium[mix] > "order"
    for (place = 0; place < 30; place++) {
      printf "ship D%d A%d-%d=10\n", place, color, mix > "order"
      for (i = 0; i < 10; i++) {
        number++; to = place; s = small[mix]; m = medium[mix]
        if (number % 37 == 0) to = (place + 7) % 30
        if (number % 23 == 0 && m > 0) { m--; s++ }
        if (number % 19 == 0 && s > 0) s--
        printf "%d,D%d,C%d,%d,%d\n", number, to, color, s, m > "packing.csv"
      }
    }
  }
  print "limit destination color size short=3% over=3%\nlimit destination short=1%" > "order"
}'
expect_working_plan

# No plan exists, since M ships in pairs and 299 are packed, but the search can't see that. It has
# to give up in time, however many easy lines there are besides.
awk -v heading=$heading 'BEGIN {
  print "sizes S M\nassortment A Navy S=2\nassortment B Navy M=2\nfull-cartons-only" > "order"
  print heading "\n0,E0,Navy,0,299" > "packing.csv"
  for (place = 1; place <= 30000; place++) {
    printf "ship D%d A=1\n", place > "order"
    printf "%d,D%d,Navy,2,0\n", place, place > "packing.csv"
  }
  for (place = 0; place < 60; place++) printf "ship E%d B=3\n", place > "order"
  print "limit destination size=S short=0 over=0\nlimit size=M short=61" > "order"
}'
expect_exit 4 order packing.csv --brief

#!/bin/sh
# Tops up short shipments at the largest sizes that README.md gives, with the built program,
# $PROGRAM. The times are tripled here, since other scripts run alongside.
set -eu
. "$(dirname "$0")/helpers/checks.sh"

# Runs the case named $1, which has $2 seconds to print a MAKE line that starts with $3. Then adds
# the list to the stock, and expects a plan whose saved list is acceptable.
expect_list() {
  echo "$1"
  expect_exit_within "$2" 5 order packing.csv --stock stock.csv --make --brief
  grep -q "^MAKE: $3" out || { echo "expected 'MAKE: $3', but got: $(tail -n 2 out)"; exit 1; }

  awk '/^Garments to make/ { getline; is_listed = 1; next }
    /^$/ { is_listed = 0 }
    is_listed { printf "%s", $1; for (s = 1; s <= 6; s++) printf ",%d", $2 == "S" s ? $3 : 0; print "" }
  ' out >> stock.csv
  expect_exit 1 order packing.csv --stock stock.csv --brief --out revised.csv
  expect_revised_is_acceptable
}

sizes=S1,S2,S3,S4,S5,S6
heading=carton,destination,assortment,color,$sizes

# Each of 20 destinations may do without 74 cartons of 12, and lacks the S1 of 100. The stock has 7.
printf '%s\n' color,$sizes C2,7,,,,, > stock.csv
awk -v heading=$heading 'BEGIN {
  print "sizes S1 S2 S3 S4 S5 S6" > "order"
  print heading > "packing.csv"
  for (c = 0; c < 4; c++) {
    printf "assortment A%d C%d S1=1 S2=2 S3=3 S4=3 S5=2 S6=1\n", c, c > "order"
    for (d = 0; d < 20; d++) {
      printf "ship D%d A%d=623\n", d, c > "order"
      row = "%d-%d,D%d,A%d,C%d,%d,2,3,3,2,1\n"
      printf row, last + 1, last + 598, d, c, c, 1 > "packing.csv"
      printf row, last + 599, last + 623, d, c, c, 0 > "packing.csv"
      last += 623
    }
  }
  print "limit short=3%\nlimit color short=4%\nlimit destination short=3% over=0" > "order"
  print "limit destination color short=5%\nlimit destination color size short=6%" > "order"
}'
expect_list 'a plain order' 30 '513 garments, and no fewer would do.'

# Ten mixes that each have every color and size, with a limit at each of the 16 levels. Of each
# line's 250 cartons, 10 lack the first color's S1.
printf '%s\n' color,$sizes C0,100,,,,, C1,,40,,,, > stock.csv
awk -v heading=$heading 'BEGIN {
  print "sizes S1 S2 S3 S4 S5 S6" > "order"
  print heading > "packing.csv"
  for (a = 0; a < 10; a++) {
    mix = ""
    for (c = 0; c < 4; c++) {
      mix = mix " C" c
      rest[c] = ""
      for (s = 1; s <= 6; s++) {
        seed = (seed * 75 + 74) % 65537
        mix = mix " S" s "=" 2 + seed % 4
        if (s == 1) first[c] = 2 + seed % 4; else rest[c] = rest[c] "," 2 + seed % 4
      }
    }
    print "assortment A" a mix > "order"
    for (d = 0; d < 20; d++) {
      printf "ship D%d A%d=250\n", d, a > "order"
      for (c = 0; c < 4; c++) {
        row = "%d-%d,D%d,A%d,C%d,%d%s\n"
        printf row, last + 1, last + 240, d, a, c, first[c], rest[c] > "packing.csv"
        printf row, last + 241, last + 250, d, a, c, c ? first[c] : 0, rest[c] > "packing.csv"
      }
      last += 250
    }
  }
  split("destination assortment color size", words)
  for (level = 0; level < 16; level++) {
    text = "limit"
    for (w = 1; w <= 4; w++) if (int(level / 2 ^ (w - 1)) % 2) text = text " " words[w]
    print text " short=" (level == 0 ? 0.5 : level % 4 > 1 ? 12 : 6) "%" > "order"
  }
}'
expect_list 'ten mixes of everything' 90 ''

# The most that the files may hold: a million cartons, and a billion garments in the next run's stock.
cat > order <<'END'
sizes S1 S2 S3 S4 S5 S6
assortment MIX Navy S1=400 S2=600
ship Leeds MIX=1000000
limit short=1%
END
printf '%s\n' $heading 1-900000,Leeds,,Navy,400,600,,,, 900001-1000000,Leeds,,Navy,300,600,,,, \
  > packing.csv
printf '%s\n' color,$sizes Red,994000000,,,,, > stock.csv
expect_list 'a million cartons' 120 '6,000,000 garments, and no fewer would do.'

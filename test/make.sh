#!/bin/sh
# Tops up short shipments at the largest sizes that README.md gives, with the built program,
# $PROGRAM. The times are tripled here, since other scripts run alongside.
set -eu
. "$(dirname "$0")/helpers/checks.sh"
. "$(dirname "$0")/helpers/shipments.sh"

# Runs the case named $1, which has $2 seconds to print a MAKE line that starts with $3. Then adds
# the list to the stock, and expects a plan whose saved list is acceptable.
expect_list() {
  echo "$1"
  expect_exit_within "$2" 5 order packing.csv --stock stock.csv --make --brief
  grep -q "^MAKE: $3" out || { echo "expected 'MAKE: $3', but got: $(tail -n 2 out)"; exit 1; }

  awk '/^Garments to make/ { getline; is_listed = 1; next }
    /^$/ { is_listed = 0 }
    is_listed { printf "%s", $1; for (s = 1; s <= 6; s++) printf ",%d", $2 == "S" s ? $3 : 0; print "" }
  ' out >> stock.csv
  expect_exit 1 order packing.csv --stock stock.csv --brief --out revised.csv
  expect_revised_is_acceptable
}

# Each destination may do without 74 cartons, and lacks the S1 of 100. The stock has 7.
printf '%s\n' color,$six_sizes C2,7,,,,, > stock.csv
write_plain 25 1 0
expect_list 'a plain order' 30 '513 garments, and no fewer would do.'

printf '%s\n' color,$six_sizes C0,100,,,,, C1,,40,,,, > stock.csv
write_ten_mixes
expect_list 'ten mixes of everything' 90 ''

# The most that the files may hold: a million cartons, and a billion garments in the next run's stock.
cat > order <<'END'
sizes S1 S2 S3 S4 S5 S6
assortment MIX Navy S1=400 S2=600
ship Leeds MIX=1000000
limit short=1%
END
printf '%s\n' $six_size_heading 1-900000,Leeds,,Navy,400,600,,,, \
  900001-1000000,Leeds,,Navy,300,600,,,, > packing.csv
printf '%s\n' color,$six_sizes Red,994000000,,,,, > stock.csv
expect_list 'a million cartons' 120 '6,000,000 garments, and no fewer would do.'

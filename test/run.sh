#!/bin/sh
# Tests the output and exit codes of the built program, $PROGRAM. It runs in an empty folder.
set -eu
. "$(dirname "$0")/helpers/checks.sh"

cat > order <<'END'
sizes S M
assortment MIX Navy S=1 M=2
ship Leeds MIX=2
limit size short=0 over=0
END
heading=carton,destination,assortment,color,S,M

printf '%s\n' $heading 1-2,Leeds,MIX,Navy,1,2 > exact.csv
expect_exit 0 order exact.csv
expect_text out 'every limit holds'

printf '%s\n' $heading 1,Leeds,MIX,Navy,2,1 2,Leeds,MIX,Navy,0,3 > swapped.csv
expect_exit 1 order swapped.csv
expect_text out 'NOT ACCEPTABLE: 2 faulty cartons'

expect_exit 2 order missing
expect_text err 'no such file or folder'

expect_exit 0 --help
expect_text out usage

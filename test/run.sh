#!/bin/sh
# Tests the output and exit codes of the built program, $PROGRAM. It runs in an empty folder.
set -eu

# Runs a command, saves what it prints in the files out and err, and checks its exit code.
expect_exit() {
  expected_code=$1
  shift
  code=0
  "$@" > out 2> err || code=$?
  if [ "$code" != "$expected_code" ]; then
    echo "$*: expected exit code $expected_code, but got $code: $(cat err)"
    exit 1
  fi
}

expect_text() {
  grep -qF -- "$2" "$1" || { echo "expected '$2' in $1, but got: $(cat "$1")"; exit 1; }
}

cat > order <<'END'
sizes S M
assortment MIX Navy S=1 M=2
ship Leeds MIX=2
limit size short=0 over=0
END
heading=carton,destination,assortment,color,S,M

printf '%s\n' $heading 1-2,Leeds,MIX,Navy,1,2 > exact.csv
expect_exit 0 "$PROGRAM" order exact.csv
expect_text out 'every limit holds'

printf '%s\n' $heading 1,Leeds,MIX,Navy,2,1 2,Leeds,MIX,Navy,0,3 > swapped.csv
expect_exit 1 "$PROGRAM" order swapped.csv
expect_text out 'NOT ACCEPTABLE: 2 faulty cartons'

expect_exit 2 "$PROGRAM" order missing
expect_text err 'no such file or folder'

expect_exit 0 "$PROGRAM" --help
expect_text out usage

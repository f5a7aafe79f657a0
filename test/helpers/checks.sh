# Checks on the built program, $PROGRAM, for the scripts in test/. Each runs in an empty folder.

# Runs the program with the arguments from $3 on, and saves what it prints in the files out and err.
# It has $1 seconds to exit with the code $2.
expect_exit_within() {
  seconds=$1
  expected_code=$2
  shift 2
  code=0
  timeout "$seconds" "$PROGRAM" "$@" > out 2> err || code=$?
  if [ "$code" != "$expected_code" ]; then
    echo "$*: expected exit code $expected_code within $seconds s, but got $code"
    tail -n 2 out err | cut -c 1-200
    exit 1
  fi
}

expect_exit() {
  expect_exit_within 120 "$@"
}

# The file $1 has to contain the text $2.
expect_text() {
  grep -qF -- "$2" "$1" || { echo "expected '$2' in $1, but it ends: $(tail -n 2 "$1")"; exit 1; }
}

expect_no_warning() {
  [ ! -s err ] || { echo "expected no warning, but got: $(cut -c 1-200 err)"; exit 1; }
}

expect_revised_is_acceptable() {
  expect_exit 0 order revised.csv --brief
}

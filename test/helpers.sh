# The checks that the scripts here share.

# Runs a command, saves what it prints in the files out and err, and checks its exit code.
expect_exit() {
  expected_code=$1
  shift
  code=0
  "$@" > out 2> err || code=$?
  if [ "$code" != "$expected_code" ]; then
    echo "$*: expected exit code $expected_code, but got $code: $(cat err)"
    exit 1
  fi
}

expect_text() {
  grep -qF -- "$2" "$1" || { echo "expected '$2' in $1, but got: $(cat "$1")"; exit 1; }
}

# Runs a command that has to exit with $1, print nothing, and give a message that contains $2.
expect_failure() {
  failure_code=$1
  message=$2
  shift 2
  expect_exit "$failure_code" "$@"
  test ! -s out || { echo "expected no output beside '$message'"; exit 1; }
  expect_text err "$message"
}

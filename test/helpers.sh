# Functions that the scripts in test/ and slow/ share. This has no #! line, so it isn't run as a test.

# Usage: expect_exit CODE COMMAND...
# Runs the command, saves what it prints in the files out and err, and checks its exit code.
expect_exit() {
  expected_code=$1
  shift
  actual_code=0
  "$@" > out 2> err || actual_code=$?
  if [ "$actual_code" != "$expected_code" ]; then
    echo "$*: expected exit code $expected_code, but got $actual_code: $(cat err)"
    exit 1
  fi
}

# Usage: expect_text FILE TEXT
expect_text() {
  grep -qF -- "$2" "$1" || { echo "expected '$2' in $1, but got: $(cat "$1")"; exit 1; }
}

# The checks that the scripts beside this file share. With no #! line, it isn't run as a test.

# Runs a command, saves what it prints in the files out and err, and checks its exit code.
expect_exit() {
  expected_code=$1
  shift
  code=0
  "$@" > out 2> err || code=$?
  if [ "$code" != "$expected_code" ]; then
    echo "$*: expected exit code $expected_code, but got $code: $(tail -n 1 out) $(cat err)"
    exit 1
  fi
}

# Checks that a file, out or err, has some text anywhere in it.
expect_text() {
  grep -qF -- "$2" "$1" || { echo "expected '$2' in $1, but got: $(cat "$1")"; exit 1; }
}

# Checks that the output has a whole line.
expect_line() {
  grep -qxF -- "$1" out || { echo "expected '$1', but got: $(head out)"; exit 1; }
}

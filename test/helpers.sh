# What the shell scripts here share. Each tests the built program, $PROGRAM.

# Runs each of the named functions in an empty folder of its own, so that none depends on another.
run_checks() {
  for check in "$@"; do
    echo "checking $check"
    mkdir "$check"
    (cd "$check"; "$check")
  done
}

# Runs a command, saves what it prints in the files out and err, and checks its exit code.
expect_exit() {
  expected_code=$1
  shift
  code=0
  "$@" > out 2> err || code=$?
  if [ "$code" != "$expected_code" ]; then
    echo "$*: expected exit code $expected_code, but got $code: $(cat err)"
    exit 1
  fi
}

expect_text() {
  grep -qF -- "$2" "$1" || { echo "expected '$2' in $1, but got: $(cat "$1")"; exit 1; }
}

# Checks that the file $1 has the text $2 just $3 times.
expect_count() {
  count=$(grep -oF -- "$2" "$1" | wc -l)
  [ "$count" -eq "$3" ] || { echo "expected '$2' $3 times in $1, but found $count"; exit 1; }
}

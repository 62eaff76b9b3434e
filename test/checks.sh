# What the scripts in this folder share. It has no #! line, so it isn't run as a test itself.
set -eu

project=$(cd "$(dirname "$0")/.." && pwd)
examples=$project/examples
scratch=$PWD
trial_name="setting up"

trap '[ $? = 0 ] || echo "failed: $trial_name"' EXIT

# Begins the trial named $1, in an empty folder. If the script fails, it gives that name.
trial() {
  trial_name=$1
  cd "$scratch"
  rm -rf trial
  mkdir trial
  cd trial
}

fail() {
  echo "$1"
  exit 1
}

# Runs a command, saves what it prints in the files out and err, and checks that it exits with $1.
expect_exit() {
  expected_code=$1
  shift
  code=0
  "$@" > out 2> err || code=$?
  [ "$code" = "$expected_code" ] \
    || fail "$*: expected exit code $expected_code, but got $code: $(tail -c 2000 out err)"
}

# Runs the built program in the same way. It exits with 124 if it takes over a minute.
expect_run() {
  expected_code=$1
  shift
  expect_exit "$expected_code" timeout 60 "$PROGRAM" "$@"
}

# The file $1 has the text $2, or for expect_line, that whole line.
expect_text() { grep -qF -- "$2" "$1" || fail "expected '$2' in $1, but got: $(head -c 2000 "$1")"; }
expect_line() { grep -qxF -- "$2" "$1" || fail "expected the line '$2' in $1, but got: $(head -c 2000 "$1")"; }

# The answers in out, for products whose names begin with p, have the codes in the file $1.
expect_codes() { awk '/^p/ { print $4 }' out | cmp - "$1" || fail "the codes aren't those in $1"; }

# Adds the library to a new project, as a user would, and goes there. It has a copy of the examples.
new_shop() {
  expect_exit 0 stet new shop tool empty
  cd shop
  expect_exit 0 stet add "$project" market/customs
  cp -R "$examples" .
}

# Grants src/main.stet what it needs, and runs it.
run_shop() {
  expect_exit 0 stet needs src/main.stet --fix
  expect_exit 0 stet run src/main.stet
}

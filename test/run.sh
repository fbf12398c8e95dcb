#!/bin/sh
# Tests the output and exit codes of the built program, $PROGRAM. It runs in an empty folder.
set -eu

# Runs a command, saves what it prints in the files out and err, and checks its exit code.
expect_exit() {
  expected_code=$1
  shift
  code=0
  "$@" > out 2> err || code=$?
  if [ "$code" != "$expected_code" ]; then
    echo "$*: expected exit code $expected_code, but got $code: $(cat err)"
    exit 1
  fi
}

expect_text() {
  grep -qF -- "$2" "$1" || { echo "expected '$2' in $1, but got: $(cat "$1")"; exit 1; }
}

cat > job <<'END'
height: 60
overhang: 500
plate deck: 6000 x 2000 x 12
plate rib: 5500 x 1800 x 10
stack west: deck rib
stack east:
cut: deck
END
expect_exit 0 "$PROGRAM" job
expect_text out '1  rib   west  -> east'
expect_text out '2  deck  west  -> cutter'

expect_exit 2 "$PROGRAM" missing
expect_text err 'no such file or folder'

expect_exit 3 sh -c '"$PROGRAM" job > /dev/full'
expect_text err 'the output is incomplete'

expect_exit 0 "$PROGRAM" --help
expect_text out usage

expect_exit 101 sh -c '"$PROGRAM" --help > /dev/full'

# This copy has no .foreign folder beside it.
cp "$PROGRAM" digout
expect_exit 2 ./digout job
expect_text err 'digout.foreign'

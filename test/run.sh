#!/bin/sh
# Runs the built program, $PROGRAM, with the guild's Rust code in its real sandbox.
set -eu
diamonds="$(dirname "$0")/../examples/diamonds.txt"

# Runs the program, saves what it prints in the files out and err, and checks its exit code.
expect_exit() {
  expected_code=$1
  shift
  code=0
  "$PROGRAM" "$@" > out 2> err || code=$?
  if [ "$code" != "$expected_code" ]; then
    echo "$*: expected exit code $expected_code, but got $code: $(cat err)"
    exit 1
  fi
}

expect_text() {
  grep -qF -- "$2" "$1" || { echo "expected '$2' in $1, but got: $(head "$1")"; exit 1; }
}

expect_exit 0 "$diamonds" --shafts 8
expect_text out 'It fits, on 6 shafts.'
expect_text out 'The original uses 12 shafts'

expect_exit 1 --shafts 4 < "$diamonds"
expect_text out "It won't fit: this cloth needs 6 shafts"

expect_exit 0 "$(dirname "$0")/../examples/summer_and_winter.txt" --shafts 8 --treadles 10
expect_text out 'Treadles used: 10 of 10. Picks that take two feet: 12 of 24.'

expect_exit 2 missing --shafts 8
expect_text err 'no such file or folder'

printf 'threading: \377\n' > latin1
expect_exit 2 latin1 --shafts 8
expect_text err "isn't UTF-8"

# A printout that can't be written isn't reported as a draft that fits.
if [ -c /dev/full ]; then
  code=0
  "$PROGRAM" "$diamonds" --shafts 8 > /dev/full 2> err || code=$?
  test "$code" -eq 3
  expect_text err 'the printout is incomplete'
fi

# Without the guild's module beside it, the program can't start.
cp "$PROGRAM" alone
(PROGRAM=./alone; expect_exit 2 "$diamonds" --shafts 8)

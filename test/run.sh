#!/bin/sh
# Runs the built program, $PROGRAM, on ordinary, huge and damaged input.
set -eu

expect_text() {
  grep -qF -- "$1" out || { echo "expected '$1', but got: $(tail -n 20 out)"; exit 1; }
}

printf 'ask marta\nquit\n' | "$PROGRAM" 7 > out
expect_text 'Marta leans on her mop.'

"$PROGRAM" 18446744073709551615 < /dev/null > out
expect_text 'evening 18446744073709551615'

printf '\377\376\000\033[2J\nask marta\n' | "$PROGRAM" 7 > out
expect_text 'Marta leans on her mop.'

"$PROGRAM" --help > out
expect_text usage

#!/bin/sh
# Plays the built program, $PROGRAM, through a pipe. It runs in an empty folder.
set -eu

expect_text() {
  grep -qF -- "$1" out || { echo "expected '$1', but got: $(tail -n 20 out)"; exit 1; }
}

"$PROGRAM" --help > out
expect_text usage

# Bytes that aren't UTF-8 and Windows line endings don't end the game.
printf '\377\376\r\ngood news\r\n' | "$PROGRAM" --seed 1 > out
expect_text "I don't follow"
expect_text '   1  good  '

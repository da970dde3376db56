#!/bin/sh
# Plays the built program, $PROGRAM, and takes back far more lines than anyone would type.
set -eu
. "$(dirname "$0")/helpers.sh"

# Each line of the file `changes` changes something. Taking them all back has to name each in turn,
# and leave the chart and the log as the file `start` did.
expect_undone() {
  { cat start; printf 'chart\nlog\n'; } | play
  sed -n '/^mood  *face /,$p' out > before
  [ -s before ]

  { cat start changes; sed 's/.*/undo/' changes; printf 'chart\nlog\n'; } | play
  sed -n '/^mood  *face /,$p' out | cmp - before
  awk '{ lines[NR] = $0 } END { for (i = NR; i > 0; i--) print lines[i] }' changes > reversed
  sed -n 's/^Took back: //p' out | cmp - reversed
}

# There's no limit to how far back it goes.
printf 'gbj\nmood a ---\n' > start
awk 'BEGIN { for (i = 0; i < 100000; i++) print "arrow a good m" i }' > changes
expect_undone

# A chart of 1,000 moods is erased out of order.
awk 'BEGIN { for (i = 0; i < 1000; i++) print "mood m" i, "---", "m" (i + 1), "m0", "m" int(i / 2) }' > start
awk 'BEGIN { for (i = 0; i < 1000; i++) print "erase m" (i * 7 % 1000) }' > changes
expect_undone

# A transcript of 1,000 lines is marked a line at a time, with a mood for each face, and rubbed out.
awk 'BEGIN { for (i = 0; i < 250; i++) print "good bad joke bad" }' > start
play < start
awk '$2 ~ /^(good|bad|joke)$/ && $1 ~ /^[0-9]+$/ { print "mark", $1, $3 }' out > marks
awk '!seen[$3]++ { print "mood", $3, $3 }' marks >> start
head -n 10 marks >> start
{ tail -n +11 marks; awk '{ print "mark", $2, "?" }' marks; } > changes
[ "$(wc -l < changes)" -eq 1990 ]
expect_undone

#!/bin/sh
# Plays the built program, $PROGRAM, through a pipe. It runs in an empty folder.
set -eu
. "$(dirname "$0")/helpers.sh"

"$PROGRAM" --help > out
expect_text usage

# Bytes that aren't UTF-8 and Windows line endings don't end the game.
printf '\377\376\r\ngood news\r\n' | "$PROGRAM" --seed 1 > out
expect_text "I don't follow"
expect_text '   1  good  '

# A folder is input that can't be read.
code=0
"$PROGRAM" --seed 1 < . > /dev/null 2> out || code=$?
[ "$code" = 2 ] || { echo "expected exit code 2, but got $code"; exit 1; }
expect_text 'eyebrows: '

# Prints the commands that draw a robot's chart, with this many copies of each mood. Every arrow
# leads on to the next copy, so the chart is large and still right.
draw_answer() {
  copies=$1
  shift
  reveal_robot "$@" | tail -n +2 | awk -v copies="$copies" '{
    for (i = 0; i < copies; i++) {
      n = (i + 1) % copies
      print "mood", $1 i, $2, $3 n, $4 n, $5 n
    }
  }'
}

# What one game reveals wins the next, for every size of robot.
for moods in 3 4 5 6 7 8; do
  { echo gbjjbg; draw_answer 1 --moods $moods --seed 5; echo test; } |
    "$PROGRAM" --moods $moods --seed 5 > out
  expect_text 'It took 6 remarks, 1 test and 0 hints.'
done

# The largest robot, with a far longer conversation than anyone would type.
{
  draw_answer 1 --moods 8 --seed 5
  awk 'BEGIN { for (i = 0; i < 20000; i++) print "good bad joke joke bad" }'
  printf 'log\nchart\nhint\ntest\n'
} | play
expect_text 'It took 100,000 remarks, 1 test and 1 hint.'

# And with a far larger chart, of 800 moods.
{ echo gbjjbg; draw_answer 100 --moods 8 --seed 5; printf 'log\nchart\ntest\n'; } | play
expect_text 'You win!'

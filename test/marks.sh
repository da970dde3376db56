#!/bin/sh
# Plays the built program, $PROGRAM, with long transcripts that are marked throughout.
set -eu
. "$(dirname "$0")/helpers.sh"

# Writes this many remarks to talk, the robot's chart to secret, and its mood and face at each line
# to path.
converse() {
  awk -v count="$1" 'BEGIN {
    for (i = 0; i < count; i++) { x = (75 * x + 74) % 65537; print substr("gbj", x % 3 + 1, 1) }
  }' > talk
  reveal_robot --moods 8 --seed 5 > robot
  tail -n +2 robot > secret
  awk -v mood="$(head -n 1 robot)" '
    NR == FNR { face[$1] = $2; to[$1 "g"] = $3; to[$1 "b"] = $4; to[$1 "j"] = $5; next }
    FNR == 1 { print 0, mood, face[mood] }
    { mood = to[mood $1]; print FNR, mood, face[mood] }' secret talk > path
}

draw_faces() { awk '{ print "mood", $1, $2 }' secret; }

mark_truly() {
  awk '{ lines[$2] = lines[$2] " " $1 } END { for (m in lines) print "mark" lines[m], m }' path
}

mark_last_wrongly() { awk 'END { print "mood odd", $3; print "mark", $1, "odd" }' path; }

# Times a whole game, which is longer than any one of its replies.
play_in_a_second() {
  cat > typed
  timeout 1 "$PROGRAM" --moods 8 --seed 5 < typed > out || { echo "exit code $?"; exit 1; }
}

converse 1000

# True marks never clash, and give the robot's own chart.
{ cat talk; draw_faces; mark_truly; printf 'deduce\nlog\nfill\nmark all ?\ntest\n'; } |
  play_in_a_second
expect_text 'Rubbed out 1,001 marks.'
expect_text 'You win!'

{ cat talk; draw_faces; mark_truly; mark_last_wrongly; printf 'log\ndeduce\nfill\n'; } |
  play_in_a_second
expect_text "By line 1000, these can't all be right:"
expect_text '  line 1000 is odd'

# Each line has a mood of its own, so this clash takes both marks and 1,000 arrows.
{
  paste path talk | awk '{
    print "mood m" $1, $3
    if (NF == 4) print "arrow m" $1, $4, "m" $1 + 1
  }'
  cat talk
  echo 'mark 0 m0'
  mark_last_wrongly
  echo deduce
} | play
listed=$(sed -n '/^By line 1000, /,$p' out | grep -c '^  ')
[ "$listed" = 1002 ] || { echo "expected 1002 guesses, but got $listed"; exit 1; }

# A far longer conversation than anyone would type, with a mark from the start.
converse 100000
{
  draw_faces
  head -n 1 path | awk '{ print "mark 0", $2 }'
  cat talk
  mark_truly
  printf 'log\nfill\n'
  mark_last_wrongly
  printf 'deduce\ntest\n'
} | play
expect_text "By line 100000, these can't all be right:"
expect_text 'It took 100,000 remarks, 1 test and 0 hints.'

# Shared by the scripts in this folder. It doesn't begin with #!, so it isn't run as one of them.

# Fails unless the file `out` has this text.
expect_text() {
  grep -qF -- "$1" out || { echo "expected '$1', but got: $(tail -n 20 out)"; exit 1; }
}

# Plays the largest kind of robot, always the same one, and writes what's printed to `out`.
play() { "$PROGRAM" --moods 8 --seed 5 > out; }

# Prints the robot that these options give: a line with its first mood, and then a line for each
# mood, with NAME FACE GOOD BAD JOKE.
reveal_robot() {
  echo reveal | "$PROGRAM" "$@" | awk '
    match($0, /began [a-z]+/) { print substr($0, RSTART + 6, RLENGTH - 6) }
    is_in_chart && NF == 5 { print $1, $2, $3, $4, $5 }
    $1 == "mood" && $2 == "face" { is_in_chart = 1 }'
}

#!/bin/sh
# Players pass seeds on, so each has to give the robot that it always has. If this fails, mend the
# factory and leave the checksums as they are.
set -eu
. "$(dirname "$0")/helpers.sh"

robots() {
  for seed in $(seq 0 99) 999999 1000000 4294967296 9223372036854775807 -1 -9223372036854775808; do
    reveal_robot --moods "$1" --seed "$seed"
  done
}

expect_robots() {
  found=$(robots "$1" | cksum)
  [ "$found" = "$2" ] || { echo "the robots with $1 moods have changed: $found"; exit 1; }
}

expect_robots 3 '64231401 11336'
expect_robots 4 '2607953430 14756'
expect_robots 5 '375387582 18360'
expect_robots 6 '865149210 21609'
expect_robots 7 '2825921125 25147'
expect_robots 8 '4147766382 28698'

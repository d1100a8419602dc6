#!/bin/sh
# Compiles histories that make one change 2,000 times. Each takes a second or two at most, and would
# take minutes if the work grew with the cube of its length.
set -e

check_repeated() {
  echo "repeating: $1"
  { echo 'version 0 field a text'; seq 2000 | sed "s|.*|version & $1|"; } > history
  timeout 30 "$PROGRAM" compile history 0:2000 --out out
}

# Either half of a split goes on, while the other is kept, merged or dropped. & is the version.
check_repeated 'rename a to b  move b to g.a  move g.a to a'
check_repeated 'map a "x&" => "y&"'
check_repeated 'delete a  add a text = "x"'
for other_half in 'delete b' 'rename b to b&' 'map b "x" => "y"  rename b to b&'; do
  check_repeated "split a at \"/\" into a, b  $other_half"
  check_repeated "split a at \"/\" into b, a  $other_half"
done

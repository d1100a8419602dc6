#!/bin/sh
# Compiles histories that make one change 2,000 times. Each takes a second or two at most, and would
# take minutes if the work grew with the cube of its length.
set -e

check_repeated() {
  echo "repeating: $1"
  { echo 'version 0 field a text'; seq 2000 | sed "s|.*|version & $1|"; } > history
  timeout 30 "$PROGRAM" compile history 0:2000 --out out
}

check_repeated 'split a at "/" into b, a  delete b'

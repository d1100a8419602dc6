#!/bin/sh
# Compiles histories that make one change 2,000 times. Each takes a second or two at most, and would
# take minutes if the work grew with the cube of its length.
set -e

check_repeated() {
  echo "repeating: $1"
  { echo 'version 0 field a text'; seq 2000 | sed "s|.*|version & $1|"; } > history
  timeout 30 "$PROGRAM" compile history 0:2000 --out out
}

# Either half of a split goes on, while the other is kept, merged or dropped. & is the version.
check_repeated 'rename a to b  move b to g.a  move g.a to a'
check_repeated 'map a "x&" => "y&"'
check_repeated 'delete a  add a text = "x"'
for other_half in 'delete b' 'rename b to b&' 'map b "x" => "y"  rename b to b&'; do
  check_repeated "split a at \"/\" into a, b  $other_half"
  check_repeated "split a at \"/\" into b, a  $other_half"
done

# A million events of three versions. Compiling all the other versions too would take many minutes.
echo "feeding a million events"
{ echo 'version 0 field a text'; seq 5000 | sed 's|.*|version & map a "x&" => "y&"|'; } > history
yes '{"v":0,"a":"x1"}
{"v":2500,"a":"x1"}
{"v":5000,"a":"x2"}
{"v":5001}' | head -n 1000000 > events
code=0
timeout 60 "$PROGRAM" feed history 5000 events --stamp v --rejects rejects --counts \
  > printed 2> errors || code=$?
[ "$code" = 1 ]
yes '{"a":"y1","v":"5000"}
{"a":"x1","v":"5000"}
{"a":"x2","v":"5000"}' | head -n 750000 | cmp - printed
grep 5001 events | cmp - rejects
[ "$(tail -n 1 errors)" = 'no version: 250000 refused' ]

# One event with 300,000 extras, in a group that stays, one that's left behind and at the top.
echo "keeping many extras"
echo 'version 1 field g.a text field h.a text  version 2 rename h to k' > history
members=$(seq -w 100000 | sed 's|.*|"x&":{}|' | paste -s -d , -)
printf '{"g":{"a":"",%s},"h":{"a":"",%s},"v":"1",%s}\n' "$members" "$members" "$members" > event
timeout 30 "$PROGRAM" feed history 2 event --stamp v --keep-extras > printed
timeout 30 "$PROGRAM" feed history 1 printed --stamp v --keep-extras | cmp - event

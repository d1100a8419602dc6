#!/bin/sh
# Tries the built program, $PROGRAM, on real files and pipes. It runs in an empty folder.
# files.py tries files that grow, and rejects that would replace a file.
set -e

cat > history <<'END'
version 1  field loc text
version 2  split loc at "/" into country, depot
END
echo '{"loc":"DE/HAM"}' > v1
echo '{"country":"DE","depot":"HAM"}' > v2

"$PROGRAM" replay history 1:2 < v1 > replayed
diff v2 replayed

code=0
"$PROGRAM" replay history 1:2 v2 2> errors || code=$?
[ "$code" = 1 ]
grep -q 'line 1: this version has no field "country"' errors

# Lines are still counted, and none is lost, when the input takes many reads.
"$PROGRAM" compile history 1:2 --out out > /dev/null
many() { yes "$(cat "$1")" | head -n 100000; }
check_long_input() {
  code=0
  { many "$2"; cat "$3"; many "$2"; } | "$PROGRAM" convert "$1" > converted 2> errors || code=$?
  [ "$code" = 1 ]
  grep -q 'line 100001: ' errors
  { many "$3"; many "$3"; } | cmp - converted
}
check_long_input out/1-to-2.json v1 v2
check_long_input out/2-to-1.json v2 v1

# An event that can't be written fails the run.
if [ -c /dev/full ] && "$PROGRAM" convert out/1-to-2.json v1 > /dev/full 2> errors; then
  echo "output was lost without a failing exit code"
  exit 1
fi

# `compile` writes all its files, even if nobody reads what it prints.
mkfifo closed
: < closed &
exec 3> closed
wait
code=0
"$PROGRAM" compile history 1:2 --out unread >&3 2> errors || code=$?
diff -r out unread
[ "$code" = 2 ]

# A feed's rejects may go to a pipe. If they or the events can't be written, the run fails.
feed() { "$PROGRAM" feed history 2 --stamp v --unstamped 1 "$@"; }
check_cannot_run() {
  code=0
  feed "$@" 2> errors || code=$?
  [ "$code" = 2 ]
}
cat v1 v2 > mixed
feed mixed --rejects /dev/fd/4 4>&1 > /dev/null 2> errors | cmp - v2
if [ -c /dev/full ]; then
  check_cannot_run mixed --rejects /dev/full > /dev/null
  check_cannot_run mixed --rejects v1 > /dev/full
  grep -q loc v1
fi

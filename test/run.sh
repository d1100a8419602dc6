#!/bin/sh
# Tries the built program, $PROGRAM, on real files and pipes. It runs in an empty folder.
set -e

cat > history <<'END'
version 1  field loc text
version 2  split loc at "/" into country, depot
END
echo '{"loc":"DE/HAM"}' > v1
echo '{"country":"DE","depot":"HAM"}' > v2

"$PROGRAM" replay history 1:2 < v1 > replayed
diff v2 replayed

code=0
"$PROGRAM" replay history 1:2 v2 2> errors || code=$?
[ "$code" = 1 ]
grep -q 'line 1: this version has no field "country"' errors

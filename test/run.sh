#!/bin/sh
# Tries the built program, $PROGRAM, in an empty folder.
set -eu

cat > hire.json <<'END'
{"reference": "H-1", "customer": "Ann",
 "terms": {"day_rate": 100, "double_shift_rate": 150, "included_hours": 8},
 "delivery": {"date": "2026-06-01", "machine": "A", "meter": 0}}
END

"$PROGRAM" hire.json --as-of 2026-06-03 > out
grep -q '^Total  *300\.00$' out

code=0
"$PROGRAM" missing.json 2> err || code=$?
test "$code" = 2
grep -q 'no such file or folder' err

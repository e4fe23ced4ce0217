#!/bin/sh
# Tries the built program, $PROGRAM, in an empty folder.
set -eu

cat > hire.json <<'END'
{"reference": "H-1", "customer": "Ann",
 "terms": {"day_rate": 100, "double_shift_rate": 150, "included_hours": 8},
 "delivery": {"date": "2026-06-01", "machine": "A", "meter": 0}}
END

"$PROGRAM" hire.json --as-of 2026-06-03 > out
grep -q '^Total  *300\.00$' out

code=0
"$PROGRAM" missing.json 2> err || code=$?
test "$code" = 2
grep -q 'no such file or folder' err

# A billing run's output can be appended to the file that it reads, and then nothing is due.
: > sent.jsonl
"$PROGRAM" hire.json --sent sent.jsonl --as-of 2026-08-01 --json >> sent.jsonl
test "$(wc -l < sent.jsonl)" -eq 2
"$PROGRAM" hire.json --sent sent.jsonl --as-of 2026-08-01 > out
test ! -s out

code=0
"$PROGRAM" hire.json --sent . --as-of 2026-08-01 2> err || code=$?
test "$code" = 2

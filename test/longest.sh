#!/bin/sh
# Bills the longest hire that the calendar allows, at the highest rate, with the engine never off.
set -eu

cat > hire.json <<'END'
{"reference": "H-1", "customer": "Ann",
 "terms": {"day_rate": 1, "double_shift_rate": 1000000000, "included_hours": 8,
           "free_weekends": true, "cycle_days": 3652425, "period_days": 7},
 "delivery": {"date": "0000-01-01", "machine": "A", "meter": 0},
 "collection": {"date": "9999-12-31", "meter": 87658200}}
END

"$PROGRAM" hire.json | tail -n 1 > out
grep -q '^Total  *3,652,425,000,000,000\.00$' out

# Then that invoice is sent, and every day of it is credited down to the lowest rate.
sed 's/1000000000/1/' hire.json > cheaper.json
"$PROGRAM" hire.json --sent /dev/null --as-of 9999-12-31 --json |
  "$PROGRAM" cheaper.json --sent /dev/stdin --as-of 9999-12-31 | tail -n 1 > out
grep -q '^Total  *-3,652,424,996,347,575\.00$' out

# With a period for each day, the first borrows an hour from the second, and none is double shift.
cat > borrowing.json <<'END'
{"reference": "H-1", "customer": "Ann",
 "terms": {"day_rate": 1, "double_shift_rate": 2, "included_hours": 8,
           "cycle_days": 3652425, "period_days": 1, "borrow_hours": true},
 "delivery": {"date": "0000-01-01", "machine": "A", "meter": 0},
 "readings": [{"date": "0000-01-01", "machine": "A", "meter": 9}],
 "collection": {"date": "9999-12-31", "meter": 25566977}}
END

"$PROGRAM" borrowing.json | tail -n 1 > out
grep -q '^Total  *3,652,425\.00$' out

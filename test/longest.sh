#!/bin/sh
# Bills the longest hire that the calendar allows, at the highest rate, with the engine never off.
set -eu

cat > hire.json <<'END'
{"reference": "H-1", "customer": "Ann",
 "terms": {"day_rate": 1, "double_shift_rate": 1000000000, "included_hours": 8,
           "free_weekends": true, "cycle_days": 3652425, "period_days": 7},
 "delivery": {"date": "0000-01-01", "machine": "A", "meter": 0},
 "collection": {"date": "9999-12-31", "meter": 87658200}}
END

"$PROGRAM" hire.json | tail -n 1 > out
grep -q '^Total  *3,652,425,000,000,000\.00$' out

# Then that invoice is sent, and every day of it is credited down to the lowest rate.
sed 's/1000000000/1/' hire.json > cheaper.json
"$PROGRAM" hire.json --sent /dev/null --as-of 9999-12-31 --json |
  "$PROGRAM" cheaper.json --sent /dev/stdin --as-of 9999-12-31 | tail -n 1 > out
grep -q '^Total  *-3,652,424,996,347,575\.00$' out

# With a period for each day, the first borrows an hour from the second, and none is double shift.
cat > borrowing.json <<'END'
{"reference": "H-1", "customer": "Ann",
 "terms": {"day_rate": 1, "double_shift_rate": 2, "included_hours": 8,
           "cycle_days": 3652425, "period_days": 1, "borrow_hours": true},
 "delivery": {"date": "0000-01-01", "machine": "A", "meter": 0},
 "readings": [{"date": "0000-01-01", "machine": "A", "meter": 9}],
 "collection": {"date": "9999-12-31", "meter": 25566977}}
END

"$PROGRAM" borrowing.json | tail -n 1 > out
grep -q '^Total  *3,652,425\.00$' out

# The machine is swapped for itself at the end of each of 200,000 days of 24 hours, so its runs meet
# in one chain, and every weekend has to be charged.
awk 'BEGIN {
  split("31 28 31 30 31 30 31 31 30 31 30 31", length_of)
  year = 2026; month = 6; day = 1
  printf "{\"reference\": \"H-1\", \"customer\": \"Ann\", \"terms\": {\"day_rate\": 1, "
  printf "\"double_shift_rate\": 2, \"included_hours\": 8, \"free_weekends\": true, "
  printf "\"cycle_days\": 200000}, "
  printf "\"delivery\": {\"date\": \"2026-06-01\", \"machine\": \"A\", \"meter\": 0}, \"swaps\": ["
  for (n = 1; n <= 200000; n++) {
    printf "%s{\"date\": \"%d-%02d-%02d\", ", (n > 1 ? ", " : ""), year, month, day
    printf "\"old_machine\": \"A\", \"old_meter\": %d, ", 24 * n
    printf "\"new_machine\": \"A\", \"new_meter\": %d}\n", 24 * n
    is_leap = year % 4 == 0 && (year % 100 != 0 || year % 400 == 0)
    if (++day > length_of[month] + (month == 2 && is_leap)) { day = 1; month++ }
    if (month > 12) { month = 1; year++ }
  }
  print "]}"
}' > returns.json

"$PROGRAM" returns.json > out
grep -q '^Total  *400,000\.00$' out
test "$(grep -c ' ~24\.0 ' out)" -eq 200000

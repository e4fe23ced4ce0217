import time
import ./diary { ShortCount }
import ./samples { billed_days, june, open_hire }

test "each day's place is the cycle and the period that it's cut into" (
  cycle_days: ShortCount,
  length: ShortCount?,
) {
  terms = Terms { ..open_hire().terms, cycle_days, period_days: length }
  for cycle, cycle_of_days in of_hire(terms, billed_days(open_hire(), as_of: 20)).list() {
    for period, days in periods_of(terms, cycle_of_days).list() {
      for day in days {
        expect place_of(terms, time.days_between(june(1), day.date)) == Place { cycle, period }
      }
    }
  }
}

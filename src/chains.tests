import ./billing
import ./explain
import ./record { Hire, Meter, Reading, Swap }
import ./samples {
  billed_days, broke, collected, evening, june, morning, open_hire, swapped, totals, weekly_hire,
}

// Returns a weekly hire whose machine is swapped for itself.
fn back_on(day: Int, meter: Meter, take readings: List<Reading>) -> Hire {
  Hire { ..weekly_hire(), readings, swaps: [swapped(day, "A", meter, "A", meter)] }
}

fn hours(hire: Hire, as_of: Int) -> List<Hours> { billed_days(hire, as_of).map(day => day.hours) }

test "what's over 24 hours goes to the nearest charged days, later ones first" {
  expect hours(back_on(3, 45, [evening(5, 90)]), as_of: 5) == [15, 15, 24, 21, 15]
  expect hours(back_on(3, 45, [evening(5, 114)]), as_of: 5) == [18, 24, 24, 24, 24]
}

test "a free day that's charged for a return gets the hours that prove it, and cites them all" {
  hire = back_on(8, 56, [evening(5, 36), evening(8, 76)])
  expect hours(hire, as_of: 8)[5..] == [0, 16, 24]
  expect explain.day(billed_days(hire, as_of: 8)[6])
    == "free weekend, but A ran 40.0 h from 2026-06-06 to 2026-06-08"

  expect hours(back_on(5, 56, [morning(5, 32), morning(8, 56.1)]), as_of: 8)[4..7] == [24, 0, 0.1]
}

test "hours that fit without another free day stay in their period, even if a day shows over 24" {
  hire = back_on(8, 48, [evening(8, 68)])
  expect hours(hire, as_of: 8) == [8, 8, 8, 8, 8, 0, 0, 28]
  expect totals(hire, as_of: 8) == [500, 150]
}

test "hours stay in their period if the only free day that they need is one that later hours prove" {
  swaps: List<Swap> = [swapped(5, "A", 20, "A", 20), swapped(6, "A", 40, "A", 40)]
  var hire = Hire { ..open_hire(), swaps, readings: [morning(5, 0), evening(6, 42)] }
  expect hours(hire, as_of: 6)[4..] == [24, 18]
  hire.terms.cycle_days = 1
  expect totals(hire, as_of: 6)[4..] == [150, 100]
}

test "a guess after a return is named in an earlier period whose free day it costs" {
  hire = Hire {
    ..back_on(8, 56, [evening(5, 36)]),
    breakdowns: [broke(8)],
    collection: collected(10, 76),
  }

  expect explain.period(billing.bill(hire, june(10))[0].periods[0])
    == "6 days at 150.00 for double shift, over the 48.0 h included (hours going by the breakdown report)"
}

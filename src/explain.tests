import ./billing
import ./record { Hire }
import ./samples { billed_days, broke, collected, evening, june, morning, open_hire, swapped }

fn explained(hire: Hire, as_of: Int) -> List<Text> { billed_days(hire, as_of).map(day) }

test "a free day that's charged cites the meter" {
  readings = [evening(3, 20), evening(4, 22.5), evening(5, 30), morning(8, 36)]
  expect explained(Hire { ..open_hire(), readings, rain_days: [june(2), june(4)] }, as_of: 8) == [
    "on hire",
    "rain day",
    "on hire",
    "rain day, but A ran 2.5 h that day",
    "on hire",
    "free weekend",
    "free weekend, but A ran 6.0 h from 2026-06-06 to 2026-06-07",
    "on hire",
  ]
}

test "the breakdown report is named, unless the machine left or was read on the day it broke" {
  hire = Hire { ..open_hire(), breakdowns: [broke(1)], collection: collected(2, meter: 3) }
  metered = "broken down, but A ran 3.0 h that day"
  expect explained(hire, as_of: 2) == ["{metered} (going by the breakdown report)", "broken down"]
  expect explained(Hire { ..hire, collection: collected(1, meter: 3) }, as_of: 2) == [metered]
  expect explained(Hire { ..hire, readings: [evening(1, 3)] }, as_of: 2) == [metered, "broken down"]
}

test "the day of a swap names both machines" {
  hire = Hire { ..open_hire(), swaps: [swapped(2, "A", 9, "B", 0)] }
  expect explained(hire, as_of: 3) == ["on hire", "on hire; replaces A", "on hire"]
}

test "after two swaps, a free day names the morning's machine and cites each that worked" {
  hire = Hire {
    ..open_hire(),
    rain_days: [june(1)],
    swaps: [swapped(1, "A", 2, "B", 50), swapped(1, "B", 50, "C", 70)],
    readings: [evening(1, 73, "C")],
  }

  expect explained(hire, as_of: 1)
    == ["rain day, but A ran 2.0 h that day and C ran 3.0 h that day; replaces A"]
}

test "a lifted period says what it went over" {
  invoices = billing.bill(Hire { ..open_hire(), readings: [evening(2, 20)] }, june(2))
  expect period(invoices[0].periods[0])
    == "2 days at 150.00 for double shift, over the 16.0 h included"
}

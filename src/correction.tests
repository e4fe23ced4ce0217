import ./billing
import ./record { Hire }
import ./samples { broke, collected, june, open_hire, swapped }

// Compares the first invoice of a finished hire with what was billed for some days of June.
fn changes(hire: Hire, billed: [(Int, Rate)]) -> List<Text> {
  periods = billing.bill(hire, june(30))[0].periods
  changed_days(Map.of(billed, ((day, amount)) => (june(day), amount)), periods)
    .map(day => "{day.date.day}: {day.billed} to {day.charge} is {day.change}, {day.why}")
}

test "a day that costs what was billed isn't listed, whatever its hours" {
  hire = Hire { ..open_hire(), collection: collected(2, meter: each(0, 7, 16)) }
  expect changes(hire, [(1, 100), (2, 100)]) == []
}

test "changes that cancel out are listed, and a new day was billed nothing" {
  hire = Hire { ..open_hire(), rain_days: [june(2), june(4)], collection: collected(4, meter: 15) }
  expect changes(hire, [(1, 100), (2, 100)]) == [
    "2: 100.00 to 0.00 is -100.00, rain day",
    "3: 0.00 to 100.00 is 100.00, on hire; day rate for 15.0 h, within the 16.0 h included",
  ]
}

test "days that were charged after the collection are credited, by date" {
  hire = Hire { ..open_hire(), collection: collected(1, meter: 9) }
  expect changes(hire, [(1, 100), (4, 150), (3, 0), (2, 100)]) == [
    "1: 100.00 to 150.00 is 50.00, on hire; double shift for 9.0 h, over the 8.0 h included",
    "2: 100.00 to 0.00 is -100.00, after the collection",
    "4: 150.00 to 0.00 is -150.00, after the collection",
  ]
}

test "a changed day still names the breakdown report, and a swap" {
  hire = Hire {
    ..open_hire(),
    breakdowns: [broke(1)],
    swaps: [swapped(2, "A", 3, "B", 0)],
    collection: collected(2, meter: 4),
  }

  figures = "day rate for 7.0 h, within the 16.0 h included (hours going by the breakdown report)"
  expect changes(hire, [(1, 0), (2, 0)]) == [
    "1: 0.00 to 100.00 is 100.00, broken down, but A ran 3.0 h that day "
      + "(going by the breakdown report); {figures}",
    "2: 0.00 to 100.00 is 100.00, on hire; replaces A; {figures}",
  ]
}

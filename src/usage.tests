import ./record { Hire, Meter, Reading }
import ./samples {
  billed_days, called_off, charges, collected, evening, june, morning, open_hire, swapped,
}

fn read_at(take readings: List<Reading>) -> Hire { Hire { ..open_hire(), readings } }

test "a rain day is charged if the meter moved on it" {
  hire = Hire { ..open_hire(), rain_days: [june(2)] }
  expect charges(Hire { ..hire, readings: [evening(1, 8), evening(2, 8)] }, as_of: 3) == "$.$"
  expect charges(Hire { ..hire, readings: [evening(1, 8), evening(2, 8.1)] }, as_of: 3) == "$$$"
}

test "a weekend is charged for the fewest days that explain the meter" {
  expect charges(read_at([evening(5, 40), morning(8, 40)]), as_of: 8) == "$$$$$..$"
  expect charges(read_at([evening(5, 40), morning(8, 64)]), as_of: 8) == "$$$$$.$$"
  expect charges(read_at([evening(5, 40), morning(8, 64.1)]), as_of: 8) == "$$$$$$$$"
  expect charges(read_at([evening(5, 40), evening(6, 44), morning(8, 44)]), as_of: 8) == "$$$$$$.$"
}

test "hours that a charged day could hold prove nothing" {
  expect charges(read_at([evening(5, 40), evening(8, 64)]), as_of: 8) == "$$$$$..$"
  expect charges(read_at([evening(5, 40), evening(8, 64.1)]), as_of: 8) == "$$$$$.$$"
}

test "work after the return call is charged" {
  hire = Hire { ..read_at([evening(2, 16)]), return_call: called_off(2, "17:00") }
  expect charges(Hire { ..hire, collection: collected(5, meter: 16) }, as_of: 5) == "$$..."
  expect charges(Hire { ..hire, collection: collected(5, meter: 19) }, as_of: 5) == "$$..$"
}

test "hours are shared evenly among the charged days, to the last tenth" {
  hire = Hire { ..read_at([evening(4, 20)]), rain_days: [june(2)] }
  expect billed_days(hire, as_of: 5).map(day => day.hours) == [6.7, 0, 6.7, 6.6, 0]
}

fn hours_around_swap(old_meter: Meter, new_meter: Meter) -> List<Hours> {
  hire = Hire {
    ..read_at([evening(5, new_meter, "B")]),
    swaps: [swapped(3, "A", old_meter, "B", 0)],
  }

  billed_days(hire, as_of: 5).map(day => day.hours)
}

test "two machines' shares don't take the day of a swap over its included hours, if they fit" {
  expect hours_around_swap(14, 21) == [7, 7, 7, 7, 7]
  expect hours_around_swap(21, 14) == [8, 8, 8, 5.5, 5.5]
  expect hours_around_swap(24, 16) == [8, 8, 8, 8, 8]
  expect hours_around_swap(30, 30) == [10, 10, 20, 10, 10]
}

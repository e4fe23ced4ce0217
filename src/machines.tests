import ./billing
import ./samples {
  billed_days, broke, charges, collected, evening, june, morning, open_hire, swapped,
}

const to_b = swapped(3, "A", 20, "B", 500)

test "the day of a swap is charged once, to the replacement" {
  hire = Hire { ..open_hire(), swaps: [to_b] }
  expect billed_days(hire, as_of: 4).map(day => day.machine) == ["A", "A", "B", "B"]
  expect billing.bill(hire, june(4))[0].total == 400
}

test "both machines' hours count on the day of a swap, against one day's allowance" {
  hire = Hire { ..open_hire(), swaps: [to_b], readings: [evening(2, 16), evening(3, 504.1, "B")] }
  expect billed_days(hire, as_of: 3).map(day => day.hours) == [8, 8, 8.1]
  expect billing.bill(hire, june(3))[0].total == 450
}

test "a replacement's work on Friday afternoon doesn't cost the weekend" {
  hire = Hire {
    ..open_hire(),
    swaps: [swapped(5, "A", 30, "B", 0)],
    readings: [morning(8, 4, "B")],
  }

  expect charges(hire, as_of: 8) == "$$$$$..$"
}

test "when both machines work over a weekend, the day of the swap can explain them both" {
  readings = [evening(5, 30), morning(8, 4, "B")]
  hire = Hire { ..open_hire(), swaps: [swapped(6, "A", 33, "B", 0)], readings }
  expect charges(hire, as_of: 8) == "$$$$$$.$"
}

test "a machine that's swapped while broken can't have worked on the day of the swap" {
  hire = Hire { ..open_hire(), readings: [evening(5, 30)], swaps: [swapped(8, "A", 36, "B", 0)] }
  expect charges(hire, as_of: 8) == "$$$$$..$"
  expect charges(Hire { ..hire, breakdowns: [broke(6)] }, as_of: 8) == "$$$$$$.$"
  expect charges(Hire { ..hire, breakdowns: [broke(6, repaired: 8)] }, as_of: 8) == "$$$$$..$"
}

test "of two breakdowns with no repair, the later one limits when the machine worked" {
  hire = Hire { ..open_hire(), readings: [evening(5, 30)], swaps: [swapped(8, "A", 36, "B", 0)] }
  expect charges(Hire { ..hire, breakdowns: [broke(7), broke(6)] }, as_of: 8) == "$$$$$.$$"
  expect charges(Hire { ..hire, breakdowns: [broke(6), broke(8)] }, as_of: 8) == "$$$$$..$"
}

test "a second note of a broken machine's closing meter changes nothing" {
  hire = Hire {
    ..open_hire(),
    readings: [evening(5, 30), evening(8, 36)],
    breakdowns: [broke(6)],
    swaps: [swapped(8, "A", 36, "B", 0)],
  }

  expect charges(hire, as_of: 8) == "$$$$$$.$"
}

test "the meter is believed over a report that the machine was still broken" {
  hire = Hire { ..open_hire(), breakdowns: [broke(1)], swaps: [swapped(3, "A", 30, "B", 0)] }
  expect charges(hire, as_of: 3) == ".$$"
  expect charges(Hire { ..hire, readings: [evening(1, 2), evening(2, 10)] }, as_of: 3) == "$$$"
}

test "hours on a machine that leaves broken are put down to before it broke, if they fit" {
  hire = Hire { ..open_hire(), breakdowns: [broke(1)] }
  expect charges(Hire { ..hire, swaps: [swapped(3, "A", 24, "B", 0)] }, as_of: 3) == "$.$"
  expect charges(Hire { ..hire, swaps: [swapped(3, "A", 24.1, "B", 0)] }, as_of: 3) == ".$$"
}

test "half an hour or less on a machine that leaves broken isn't put down to before it broke" {
  hire = Hire { ..open_hire(), readings: [evening(1, 7)], breakdowns: [broke(2)] }
  expect charges(Hire { ..hire, swaps: [swapped(4, "A", 7.5, "B", 0)] }, as_of: 4) == "$..$"
  expect charges(Hire { ..hire, swaps: [swapped(4, "A", 7.6, "B", 0)] }, as_of: 4) == "$$.$"
}

test "a machine may leave and come back within a day" {
  hire = Hire {
    ..open_hire(),
    swaps: [swapped(2, "A", 9, "B", 50), swapped(2, "B", 52, "A", 9.5)],
    readings: [evening(2, 13.5), morning(2, 8)],
  }

  expect billed_days(hire, as_of: 2).map(day => day.hours) == [8, 7]
  expect billing.bill(hire, june(2))[0].total == 200
}

test "an entry for a machine that isn't there is refused" {
  hire = Hire { ..open_hire(), swaps: [to_b] }
  expect charges(Hire { ..hire, swaps: [to_b, to_b] }, as_of: 9) fails NotOnHire {
    machine: "A",
    ..,
  }

  expect charges(Hire { ..hire, readings: [morning(4, 20)] }, as_of: 9) fails NotOnHire { .. }
  expect charges(Hire { ..hire, readings: [evening(2, 500, "B")] }, as_of: 9) fails NotOnHire { .. }
}

test "beside a repair, a breakdown with none is refused unless it's a fresh one" {
  day = each(1..=5)
  (repaired, first_fresh) = each((2, 3), (3, 3), (4, 4))
  var hire = Hire { ..open_hire(), breakdowns: [broke(5), broke(day), broke(2, repaired)] }
  if each(true, false) { hire.breakdowns.reverse() }
  if day < first_fresh {
    expect charges(hire, as_of: 5) fails MissingRepair {
      machine: "A",
      date: june(day),
      repaired: june(repaired),
    }
  } else {
    expect charges(hire, as_of: 5)[day - 1..] == ".".repeat(6 - day)
  }
}

test "a repair only counts against another breakdown until the machine leaves" {
  hire = Hire { ..open_hire(), breakdowns: [broke(2), broke(2, repaired: 4)] }
  expect charges(Hire { ..hire, collection: collected(3) }, as_of: 5) == "$.."
  expect charges(Hire { ..hire, collection: collected(4) }, as_of: 5) fails MissingRepair { .. }
  expect charges(Hire { ..hire, swaps: [to_b] }, as_of: 5) == "$.$$$"
  expect charges(
    Hire { ..hire, swaps: [swapped(4, "A", 8, "B", 0)] },
    as_of: 5,
  ) fails MissingRepair { .. }

  // The date of the bill isn't a day that it left.
  expect charges(hire, as_of: 3) fails MissingRepair { .. }
}

test "a repair doesn't count against a breakdown in another stint" {
  hire = Hire { ..open_hire(), swaps: [swapped(3, "A", 8, "A", 8)] }
  expect charges(Hire { ..hire, breakdowns: [broke(2), broke(4, repaired: 5)] }, as_of: 5)
    == "$.$.$"
  expect charges(Hire { ..hire, breakdowns: [broke(2, repaired: 5), broke(4)] }, as_of: 5)
    == "$.$.."
}

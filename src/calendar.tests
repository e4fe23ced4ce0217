import ./samples {
  billed_days, broke, called_off, charges, collected, evening, june, open_hire, swapped, time_of,
}

test "weekends are free only if the terms say so" {
  var hire = open_hire()
  expect charges(hire, as_of: 8) == "$$$$$..$"
  hire.terms.free_weekends = false
  expect charges(hire, as_of: 8) == "$$$$$$$$"
}

test "rain days are free, in whatever order and however often they're reported" {
  hire = Hire { ..open_hire(), rain_days: [june(4), june(2), june(4), june(6)] }
  expect charges(hire, as_of: 8) == "$.$.$..$"
  expect billed_days(hire, as_of: 8)[5].waiver == :weekend
}

test "charges stop at the return call, and not at the collection" {
  hire = Hire { ..open_hire(), collection: collected(5) }
  expect charges(Hire { ..hire, return_call: called_off(3, "09:00") }, as_of: 9) == "$$..."
  expect charges(Hire { ..hire, return_call: called_off(3, "09:01") }, as_of: 9) == "$$$.."
}

test "the terms set the cutoff for a return call" {
  var hire = Hire { ..open_hire(), return_call: called_off(3, "10:00") }
  hire.terms.return_cutoff = time_of("10:00")
  expect charges(hire, as_of: 4) == "$$.."
  hire.terms.return_cutoff = time_of("07:00")
  expect charges(Hire { ..hire, return_call: called_off(3, "07:01") }, as_of: 4) == "$$$."
}

test "a day with several reasons to be free shows the first" {
  hire = Hire {
    ..open_hire(),
    rain_days: june(5).through(june(14)),
    breakdowns: [broke(7)],
    return_call: called_off(13, "17:00"),
  }

  waivers = billed_days(hire, as_of: 14).map(day => day.waiver)
  expect waivers[4] == :rain
  expect waivers[5] == :weekend
  expect waivers[6] == :breakdown
  expect waivers[13] == :called_off
}

fn with_breakdowns(take breakdowns: List<Breakdown>) -> Hire { Hire { ..open_hire(), breakdowns } }

test "a breakdown is free until the day of its repair" {
  expect charges(with_breakdowns([broke(2, repaired: 4)]), as_of: 5) == "$..$$"
  expect charges(with_breakdowns([broke(2, repaired: 2)]), as_of: 5) == "$$$$$"
  expect charges(with_breakdowns([broke(2)]), as_of: 5) == "$...."
  expect charges(with_breakdowns([broke(2, repaired: 3), broke(1, repaired: 5)]), as_of: 5)
    == "....$"
}

test "a swap ends a breakdown, unless the replacement is broken too" {
  var hire = Hire {
    ..with_breakdowns([broke(2, repaired: 20)]),
    swaps: [swapped(4, "A", 8, "B", 0)],
  }

  expect charges(hire, as_of: 5) == "$..$$"
  hire.breakdowns.push(broke(4, repaired: 5, machine: "B"))
  expect charges(hire, as_of: 5) == "$...$"
}

test "the day of a breakdown is charged if the meter proves work on it" {
  hire = Hire { ..with_breakdowns([broke(2)]), readings: [evening(1, 8), evening(2, 11)] }
  expect charges(hire, as_of: 4) == "$$.."
}

test "a breakdown of another machine is refused" {
  expect charges(with_breakdowns([broke(2, machine: "B")]), as_of: 5) fails machines.NotOnHire {
    ..,
  }
}

import ./machines { NotOnHire }
import ./record { Hire, Meter, Swap }
import ./samples { broke, charges, collected, evening, june, morning, open_hire, swapped }

pub fn runs_of(hire: Hire, last: Int) -> List<Run> {
  stints = machines.stints_of(hire, june(last))
  measure(stints, logbook_of(stints, hire.readings)).runs
}

fn runs_for(take readings: List<Reading>) -> List<Run> {
  runs_of(Hire { ..open_hire(), readings }, last: 30)
}

fn run(first: Int, last: Int, hours: Hours) -> Run {
  Run { machine: "A", first: june(first), last: june(last), hours }
}

test "a morning reading comes before its day's work, and an evening one after it" {
  expect runs_for([evening(5, 40), morning(8, 46.5)]) == [run(1, 5, 40), run(6, 7, 6.5)]
  expect runs_for([morning(5, 40), evening(8, 46.5)]) == [run(1, 4, 40), run(5, 8, 6.5)]
}

test "readings may be out of order, or repeated" {
  expect runs_for([evening(2, 9), morning(2, 4), evening(1, 4), evening(2, 9), morning(1, 0)])
    == [run(1, 1, 4), run(2, 2, 5)]
}

test "the collection closes the last run" {
  hire = Hire { ..open_hire(), collection: collected(3, meter: 20) }
  expect runs_of(hire, last: 3) == [run(1, 3, 20)]
}

test "readings that no meter could give are refused" {
  expect runs_for([evening(1, 5), evening(2, 4.9)]) fails BadReadings { fault: :backward, .. }
  expect runs_for([evening(1, 5), morning(2, 6)]) fails BadReadings { fault: :no_day_between, .. }
  expect runs_for([evening(2, 48.1)]) fails BadReadings { fault: :too_fast, .. }
  expect runs_for([evening(2, 48)]) == [run(1, 2, 48)]
}

test "a reading from another machine is refused" {
  expect runs_for([evening(1, 5, "B")]) fails NotOnHire { machine: "B", .. }
}

test "a broken machine's bad closing meter is reported on the day that it was read" {
  hire = Hire {
    ..open_hire(),
    readings: [evening(1, 8), evening(4, 11)],
    breakdowns: [broke(2)],
    collection: collected(4, meter: 12),
  }

  expect charges(hire, as_of: 4) fails BadReadings {
    before: evening(4, 11),
    after: evening(4, 12),
    fault: :no_day_between,
  }
}

test "a refusal only cites readings that are in the record" {
  meters: List<Meter> = [8, 11, 90]
  readings: List<Reading> = [evening(each(1..=4), each(meters)), evening(4, each(meters))]
  closing = each(meters)
  var hire = Hire { ..open_hire(), readings, breakdowns: [broke(each(1..=4))] }
  if each(true, false) {
    hire.collection = collected(4, closing)
  } else {
    hire.swaps = [swapped(4, "A", closing, "B", 0)]
  }

  recorded = hire.readings + [morning(1, 0), evening(4, closing)]
  _ = charges(hire, as_of: 4) catch BadReadings(e) {
    expect recorded.has(e.before) and recorded.has(e.after)
  }
}

test "a machine that's swapped for itself can't lose hours" {
  expect charges(
    Hire { ..open_hire(), swaps: [swapped(2, "A", 12, "A", 11.9)] },
    as_of: 3,
  ) fails BadReadings { before: evening(2, 12), after: morning(2, 11.9), fault: :backward }

  // A replaced meter comes in under a new name.
  swap =
    each(swapped(2, "A", 12, "A", 12), swapped(2, "A", 12, "A", 900), swapped(2, "A", 12, "A2", 0))
  expect charges(Hire { ..open_hire(), swaps: [swap] }, as_of: 3) == "$$$"
}

test "a machine that comes back twice is held to the meter that it last left with" {
  var swaps: List<Swap> = [
    swapped(1, "A", 5, "B", 50),
    swapped(2, "B", 55, "A", 5),
    swapped(3, "A", 12, "C", 0),
    swapped(4, "C", 3, "A", 8),
  ]
  if each(true, false) { swaps.reverse() }
  expect charges(Hire { ..open_hire(), swaps }, as_of: 4) fails BadReadings {
    before: evening(3, 12),
    after: morning(4, 8),
    fault: :backward,
  }
}

test "a machine has 24 hours a day on site, however often it leaves and returns" {
  swaps = [
    swapped(2, "A", 30, "A", 100),
    swapped(2, "A", 110, "B", 0),
    swapped(2, "B", 24, "A", 110),
  ]
  hire = Hire { ..open_hire(), swaps }
  expect charges(Hire { ..hire, readings: [evening(3, 142)] }, as_of: 3) == "$$$"
  expect charges(Hire { ..hire, readings: [evening(3, 142.1)] }, as_of: 3) fails BadReadings {
    before: morning(1, 0),
    after: evening(3, 142.1),
    fault: :too_fast,
  }
}

test "hours aren't put down to the day of a breakdown if it's too full from before a return" {
  hire = Hire { ..open_hire(), swaps: [swapped(1, "A", 20, "A", 20)], breakdowns: [broke(1)] }
  (meter, is_guessed) = each((Hours.units(240), true), (Hours.units(241), false))
  runs = runs_of(Hire { ..hire, collection: collected(3, meter) }, last: 3)
  expect runs.any(run => run.is_guessed) == is_guessed
}

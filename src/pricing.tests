import ./billing
import ./record { Hire, Reading }
import ./samples { evening, june, morning, open_hire, swapped }

// Returns a hire that has four weekly periods on each invoice.
fn judged_weekly(take readings: List<Reading>) -> Hire {
  var hire = Hire { ..open_hire(), readings }
  hire.terms.period_days = 7
  hire
}

fn amounts(hire: Hire, as_of: Int) -> List<Money> {
  billing.bill(hire, june(as_of)).flat_map(invoice => invoice.periods.map(period => period.amount))
}

test "a period is lifted as soon as it goes over its included hours" {
  expect amounts(judged_weekly([evening(7, 40)]), as_of: 7) == [500]
  expect amounts(judged_weekly([evening(7, 40.1)]), as_of: 7) == [750]
}

test "the terms set the included hours" {
  var hire = judged_weekly([evening(7, 32.5)])
  hire.terms.included_hours = 6.5
  expect amounts(hire, as_of: 7) == [500]
  hire.terms.included_hours = 6.4
  expect amounts(hire, as_of: 7) == [750]
  hire.terms.included_hours = 0
  expect amounts(Hire { ..hire, readings: [evening(7, 0)] }, as_of: 7) == [500]
  expect amounts(Hire { ..hire, readings: [evening(7, 0.1)] }, as_of: 7) == [750]
}

test "a light day makes up for a heavy one in the same period" {
  expect amounts(judged_weekly([evening(1, 16), evening(7, 40)]), as_of: 7) == [500]
}

test "each period is judged alone, and by default a period is the whole cycle" {
  var hire = judged_weekly([evening(7, 60), evening(14, 80)])
  expect amounts(hire, as_of: 14) == [750, 500]
  hire.terms.period_days = none
  expect amounts(hire, as_of: 14) == [1000]
}

test "a period never crosses into the next cycle" {
  var hire = judged_weekly([])
  hire.terms.cycle_days = 10
  expect amounts(hire, as_of: 18) == [500, 300, 500, 100]
}

test "a worked weekend day brings its included hours, and a free rain day doesn't" {
  expect amounts(judged_weekly([evening(5, 40), morning(8, 48)]), as_of: 8) == [600, 100]
  expect amounts(Hire { ..judged_weekly([evening(7, 40)]), rain_days: [june(2)] }, as_of: 7)
    == [600]
}

test "a run that crosses periods is shared between them" {
  expect amounts(judged_weekly([evening(14, 80)]), as_of: 14) == [500, 500]
  expect amounts(judged_weekly([evening(14, 90)]), as_of: 14) == [750, 750]
}

test "a swap doesn't lift a builder who works seven hours every day" {
  // The swap is after Friday's work, or before Monday's.
  swaps = [swapped(each(5, 8), "A", 35, "B", 0)]
  expect amounts(Hire { ..judged_weekly([evening(14, 35, "B")]), swaps }, as_of: 14) == [500, 500]
}

test "with borrow_hours, a light week covers a heavy one, on the same invoice or another" {
  var hire = judged_weekly([evening(7, each(35, 45)), evening(14, 80)])
  hire.terms.borrow_hours = true
  hire.terms.cycle_days = each(7, 28)
  expect amounts(hire, as_of: 14) == [500, 500]
}

test "a free day has no hours to lend" {
  var hire = Hire { ..judged_weekly([evening(7, 41), evening(14, 73)]), rain_days: [june(9)] }
  hire.terms.borrow_hours = true
  expect amounts(hire, as_of: 14) == [750, 400]
}

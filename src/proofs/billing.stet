// Lemmas for the claims in billing.stet.
part of billing

proof fn chunks_are_full(days: [Day], full: Int) {
  require 0 < full <= Int.max_value()

  spec pieces = days.chunks(full).remaining()
  claim every at, piece in pieces { is_cut_to(full, piece.size, at, pieces.size) }

  if days.size > full { chunks_are_full(days[full..], full) }
}

spec fn is_all_paid_for(days: [Day], series: [Reading]) -> Bool {
  every before in series {
    every after in series { is_paid_for(days, before, after) }
  }
}

proof fn stints_are_paid_for(
  days: [Day],
  metering: meter.Metering,
  stints: [machines.Stint],
  readings: [Reading],
) {
  require metering.follows(stints, readings)
  require every series in metering.series { is_all_paid_for(days, series) }
  claim pays_for_each_stint(days, stints, readings)
}

spec fn are_consecutive(days: [Day], start: Date) -> Bool {
  every at, day in days { day.date.day_number() == start.day_number() + at }
}

// Each run is paid for, and the runs between two readings cover different days, so their sum is
// too.
proof fn series_is_paid_for(days: [Day], start: Date, runs: [meter.Run], series: [Reading]) {
  require are_consecutive(days, start), meter.is_rising(series), meter.has_runs_for(runs, series)
  require every run in runs { usage.is_explained(days, start, run) }
  claim is_all_paid_for(days, series)

  prove every run in runs {
    run.hours.units
      <= 240 * charged_between(days, run.first.day_number(), run.last.day_number() + 1)
  } by {
    run_is_paid_for(days, start, run)
  }

  prove every last in 0..series.size {
    every first in 0..=last { is_paid_for(days, series[first], series[last]) }
  } by {
    steps_add_up(days, series, last)
  }
}

proof fn run_is_paid_for(days: [Day], start: Date, run: meter.Run) {
  require are_consecutive(days, start)

  spec first = run.first.day_number()
  spec end = run.last.day_number() + 1
  claim usage.charged_count(usage.days_under(days, start, run)) <= charged_between(days, first, end)

  spec from = first - start.day_number()
  spec to = end - start.day_number()
  if 0 <= from <= to <= days.size { prove days == days[..from] + days[from..to] + days[to..] }
}

proof fn steps_add_up(days: [Day], series: [Reading], last: Int) {
  require meter.is_rising(series), 0 <= last < series.size
  require every at in 1..series.size { is_paid_for(days, series[at - 1], series[at]) }
  claim every first in 0..=last { is_paid_for(days, series[first], series[last]) }

  if last > 0 { steps_add_up(days, series, last - 1) }
}

// The balance of each of a cycle's periods, in tenths.
spec fn balances_due(terms: Terms, cycle: [Day]) -> [Int] {
  decreases cycle.size

  if cycle.size == 0 { return [] }
  end = min(opening_days(terms), cycle.size)
  [pricing.balance_due(terms, cycle[..end])] + balances_due(terms, cycle[end..])
}

spec fn all_balances_due(terms: Terms, all_cycles: [[Day]]) -> [Int] {
  all_cycles.flat_map(cycle => balances_due(terms, cycle))
}

spec fn all_waits_due(hire: Hire, all_cycles: [[Day]], first_unsettled: Int) -> [Bool] {
  all_cycles.flat_map(cycle => {
    waits_due(hire, cycle, balances_due(hire.terms, cycle).size, first_unsettled)
  })
}

proof fn chunks_give_balances(terms: Terms, cycle: [Day]) {
  spec full = opening_days(terms)
  claim cycle.chunks(full).remaining().map(days => pricing.balance_due(terms, days))
    == balances_due(terms, cycle)

  if cycle.size > full { chunks_give_balances(terms, cycle[full..]) }
}

proof fn loans_raise_no_rate(terms: Terms, invoices: [Invoice], waits: [Bool]) {
  require every invoice in invoices { adds_up(terms, invoice) }
  require pricing.borrow_as_agreed(terms, periods_on(invoices), waits)
  claim costs_no_more_than_alone(terms, invoices)
}

// Decides when an invoice is final, and what it waits for until then. A reading may yet prove work
// on a free day or lift a period, so the hours that it depends on have to be settled first.
import time { Date }
import ./calendar { Day }
import ./cycles
import ./machines { Stint }
import ./meter {
  Logbook, before_last_day, day_after, is_in_time_order, is_log_of, next_day, was_read,
}
import ./pricing { Period }
import ./record { Hire, Reading, Terms }

part finality_rules, proofs/finality

// What an invoice waits for before it's final.
pub type Wait =
  | nothing
  | cycle_end
  | reading            // The meter has to be read since its own last day.
  | next_period(Date)  // It may borrow from the period that ends on this day, once that's read.
  | collection         // That period would run past the calendar's last day, so it's never over.

// The next period's hours decide a cycle's price if its `closing` period still needs some of them.
fn needs_next_period(terms: Terms, closing: Period) -> Bool {
  terms.borrow_hours and closing.hours > closing.included_hours + closing.loan.from_before
}

// Returns true if no later entry could change the hours of the period that follows a cycle.
pub fn is_next_period_settled(hire: Hire, cycle: [Day], first_unsettled: Int) -> Bool {
  if hire.collection is not none { return true }
  cycle.size >= hire.terms.cycle_days
    and cycle[cycle.size - 1].date.day_number() + cycles.period_days(hire.terms) < first_unsettled
}

// Returns what a cycle's invoice waits for, given its `closing` period.
pub fn wait_for(hire: Hire, cycle: [Day], closing: Period, first_unsettled: Int) -> Wait {
  if hire.collection is not none { return :nothing }
  if cycle.size < hire.terms.cycle_days { return :cycle_end }
  last = cycle[cycle.size - 1].date
  if not needs_next_period(hire.terms, closing) {
    return if last.day_number() < first_unsettled { :nothing } else { :reading }
  }

  if is_next_period_settled(hire, cycle, first_unsettled) { return :nothing }
  next_last = last.plus_days(cycles.period_days(hire.terms)) else return :collection
  :next_period(next_last)
}

// An evening reading closes its day, unless the machine has been down since an earlier one. That
// one may still leave after the reading, which would move its hours to before it broke.
fn closes_last_day(reading: Reading, stint: Stint) -> Bool {
  is_still_down = stint.broken_since is some(date) and date < stint.last
  next_day(reading) > stint.last.day_number() and not is_still_down
}

// Returns the number of the first day after a stint's latest reading from before its last day.
fn first_unread(stints: [Stint], logbook: Logbook, at: Int) -> Int {
  proved require logbook.is_of(stints), 0 <= at < stints.size
  claim is_first_unread(result, stints, at, logbook.readings)

  log = logbook.by_stint[at]
  next_day(log[before_last_day(log, stints[at])])
}

// A machine that left and returned within a day may turn out to have filled that day afterward,
// which would push its earlier hours off it. So until it's read again, the meters at those swaps
// settle nothing. This goes back from the stint at a position to the one before any such returns.
fn before_unread_returns(stints: [Stint], logbook: Logbook, from: Int) -> Int {
  proved require machines.are_in_order(stints), logbook.is_of(stints), 0 <= from < stints.size
  claim 0 <= result < stints.size and result == settling_stint(stints, from, logbook.readings)

  var at = from
  loop {
    invariant settling_stint(stints, at, logbook.readings)
      == settling_stint(stints, from, logbook.readings)

    stint = stints[at]
    (earlier, _) = machines.range_on(stints, stint.first)
    prove stints.find_where(other => other.last >= stint.first) == earlier
    is_back = earlier < at and stints[earlier].machine == stint.machine
    if not is_back or first_unread(stints, logbook, at) > stint.first.day_number() { return at }
    at = earlier
  }
}

// Returns the number of the first day whose hours a later entry could change.
pub fn first_unsettled_day(stints: [Stint], logbook: Logbook) -> Int {
  proved require machines.are_in_order(stints), logbook.is_of(stints)
  claim if is_still_out(stints) { is_first_unsettled(result, stints, logbook.readings) }

  on_site = stints[stints.size - 1]
  log = logbook.by_stint[stints.size - 1]
  latest = log[log.size - 1]
  proof latest_is_last(log, stints, stints.size - 1, logbook.readings)
  if closes_last_day(latest, on_site) { return next_day(latest) }

  // The last day may get more entries. Rain, a breakdown or a repair would then move the hours of a
  // machine that was swapped that day, so only readings from before the day count.
  (began_today, _) = machines.range_on(stints, on_site.last)
  prove stints.find_where(stint => stint.last >= on_site.last) == began_today
    and stints[began_today].last == on_site.last
  first_unread(stints, logbook, before_unread_returns(stints, logbook, began_today))
}

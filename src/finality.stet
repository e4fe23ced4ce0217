// Decides when an invoice is final, and what it waits for until then. A reading may yet prove work
// on a free day or lift a period, so that turns on `first_unsettled`, which is the number of the
// first day whose hours a later entry could change.
import time { Date }
import ./calendar { Day }
import ./cycles
import ./pricing { Period }
import ./record { Hire, Terms }

// What an invoice waits for before it's final.
pub type Wait =
  | nothing
  | cycle_end
  | reading            // The meter has to be read since its own last day.
  | next_period(Date)  // It may borrow from the period that ends on this day, once that's read.
  | collection         // That period would run past the calendar's last day, so it's never over.

// The next period's hours decide a cycle's price if its `closing` period still needs some of them.
fn needs_next_period(terms: Terms, closing: Period) -> Bool {
  terms.borrow_hours and closing.hours > closing.included_hours + closing.loan.from_before
}

// Returns true if no later entry could change the hours of the period that follows a cycle.
pub fn is_next_period_settled(hire: Hire, cycle: [Day], first_unsettled: Int) -> Bool {
  if hire.collection is not none { return true }
  cycle.size >= hire.terms.cycle_days
    and cycle[cycle.size - 1].date.day_number() + cycles.period_days(hire.terms) < first_unsettled
}

// Returns what a cycle's invoice waits for, given its `closing` period.
pub fn wait_for(hire: Hire, cycle: [Day], closing: Period, first_unsettled: Int) -> Wait {
  if hire.collection is not none { return :nothing }
  if cycle.size < hire.terms.cycle_days { return :cycle_end }
  last = cycle[cycle.size - 1].date
  if not needs_next_period(hire.terms, closing) {
    return if last.day_number() < first_unsettled { :nothing } else { :reading }
  }

  if is_next_period_settled(hire, cycle, first_unsettled) { return :nothing }
  next_last = last.plus_days(cycles.period_days(hire.terms)) else return :collection
  :next_period(next_last)
}

// The terms in which claims say what a hire's invoices show.
part of billing

pub spec fn days_in(periods: [Period]) -> [Day] { periods.flat_map(period => period.days) }

pub spec fn days_on(invoices: [Invoice]) -> [Day] {
  invoices.flat_map(invoice => days_in(invoice.periods))
}

pub spec fn periods_on(invoices: [Invoice]) -> [Period] {
  invoices.flat_map(invoice => invoice.periods)
}

pub spec fn adds_up(terms: Terms, invoice: Invoice) -> Bool {
  invoice.total.units == invoice.periods.sum(period => period.amount.units)
    and every period in invoice.periods { pricing.is_priced_fairly(terms, period) }
}

// No period's rate is above what its own hours and included hours would make it.
pub spec fn costs_no_more_than_alone(terms: Terms, invoices: [Invoice]) -> Bool {
  every invoice in invoices {
    every period in invoice.periods {
      is_over = period.hours > period.included_hours
      period.rate <= if is_over { terms.double_shift_rate } else { terms.day_rate }
    }
  }
}

// Only an invoice's last period has a neighbor on a later one.
pub spec fn borrows_from_later(invoice: Invoice) -> Bool {
  invoice.periods.last() is some(period) and period.loan.from_after != 0
}

// Returns true if the piece at a position has `full` days, as all but the last one must.
pub spec fn is_cut_to(full: Int, size: Int, at: Int, pieces: Int) -> Bool {
  1 <= size <= full and (size == full or at == pieces - 1)
}

// The heading gives the dates of the first and last lines, and the periods have the agreed length.
pub spec fn is_laid_out(terms: Terms, invoice: Invoice) -> Bool {
  days = days_in(invoice.periods)
  days.size > 0
    and invoice.first == days[0].date
    and invoice.last == days[days.size - 1].date
    and every at, period in invoice.periods {
      is_cut_to(terms.period_days else terms.cycle_days, period.days.size, at, invoice.periods.size)
    }
}

// The invoices are numbered from 1, and there's one for each cycle.
pub spec fn follow_cycles(terms: Terms, invoices: [Invoice]) -> Bool {
  every at, invoice in invoices {
    invoice.number == at + 1
      and is_laid_out(terms, invoice)
      and is_cut_to(terms.cycle_days, days_in(invoice.periods).size, at, invoices.size)
  }
}

// Counts the charged days whose numbers are from `first` up to `end`, which is left out.
pub spec fn charged_between(days: [Day], first: Int, end: Int) -> Int {
  days.count(day => day.is_charged() and first <= day.date.day_number() < end)
}

// The charged days between two readings could hold what the meter gained, at 24 hours each.
pub spec fn is_paid_for(days: [Day], before: Reading, after: Reading) -> Bool {
  after.meter.units - before.meter.units
    <= 240 * charged_between(days, meter.day_after(before), meter.day_after(after))
}

pub spec fn pays_for_each_stint(
  days: [Day],
  stints: [machines.Stint],
  readings: [Reading],
) -> Bool {
  every at in 0..stints.size {
    every before: Reading {
      every after: Reading {
        if meter.was_read(before, stints, at, readings)
            and meter.was_read(after, stints, at, readings) {
          is_paid_for(days, before, after)
        }
      }
    }
  }
}

// Returns how long the first period of a cycle is.
pub spec fn opening_days(terms: Terms) -> Int {
  min(terms.period_days else terms.cycle_days, terms.cycle_days)
}

// Returns the number of the last day that an invoice depends on. That's its own last day, unless
// its last period needs hours that the one before didn't lend it. Then it's the next period's.
pub spec fn last_day_needed(terms: Terms, invoice: Invoice) -> Int {
  is_short = invoice.periods.last() is some(period)
    and period.hours.units > period.included_hours.units + period.loan.from_before.units
  invoice.last.day_number() + if terms.borrow_hours and is_short { opening_days(terms) } else { 0 }
}

// Says which of a cycle's periods can't yet borrow from the one after. That's just the last, until
// the machine is collected or the next cycle's first period is over and read.
pub spec fn waits_due(hire: Hire, cycle: [Day], periods: Int, first_unsettled: Int) -> [Bool] {
  is_next_read = cycle.size >= hire.terms.cycle_days
    and cycle.last() is some(day)
    and day.date.day_number() + opening_days(hire.terms) < first_unsettled
  range_list(0, periods)
    .map(at => at == periods - 1 and hire.collection is none and not is_next_read)
}

pub spec fn waits_on(hire: Hire, invoices: [Invoice], first_unsettled: Int) -> [Bool] {
  invoices.flat_map(invoice => {
    waits_due(hire, days_in(invoice.periods), invoice.periods.size, first_unsettled)
  })
}

// Says when an invoice is final, given whether the meter has been read since the last day it needs.
pub spec fn status_due(hire: Hire, invoice: Invoice, is_read_since: Bool) -> Status {
  is_over = days_in(invoice.periods).size >= hire.terms.cycle_days
  if hire.collection is not none or (is_over and is_read_since) { return :final }
  if is_over { :awaiting_reading } else { :in_progress }
}

// An invoice's wait agrees with its status, and with the last day that it depends on.
pub spec fn names_its_wait(terms: Terms, invoice: Invoice) -> Bool {
  (last, needed) = (invoice.last.day_number(), last_day_needed(terms, invoice))
  match invoice.wait {
    :nothing => invoice.status is :final
    :cycle_end => invoice.status is :in_progress
    :reading => invoice.status is :awaiting_reading and needed == last
    :next_period(date) => invoice.status is :awaiting_reading and last < needed == date.day_number()
    :collection => invoice.status is :awaiting_reading
      and every date: Date { date.day_number() < needed }
  }
}

// The library's entry point, which turns the record of a hire into invoices. It uses no ports.
import time { Date }
import ./calendar { Day }
import ./machines
import ./meter
import ./pricing { Period }
import ./record { Hire, Money, Terms }
import ./usage

pub data Invoice { number: Int, periods: List<Period>, total: Money }

pub fn Invoice.days(self) -> List<Day> { @periods.flat_map(period => copy period.days) }

fn invoice_for(terms: Terms, number: Int, cycle: [Day]) -> Invoice {
  periods =
    cycle.chunks(terms.period_days else terms.cycle_days).map(days => pricing.price(terms, days))
  total = periods.sum(period => period.amount)
  Invoice { number, periods, total }
}

// Returns an invoice for each billing cycle that has begun by `as_of`, in order. Fails if the
// record contradicts itself, or has an entry that's later than `as_of`.
pub fn bill(hire: Hire, as_of: Date) -> List<Invoice> {
  hire.check_dates(as_of)
  last = hire.last_day(as_of)
  stints = machines.stints_of(hire, last)
  var days = calendar.days_of(hire, stints, last)
  for run in meter.runs_of(stints, hire.readings) { usage.add_run(edit days, run) }

  var invoices = List<Invoice>()
  for cycle in days.chunks(hire.terms.cycle_days) {
    invoices.push(invoice_for(hire.terms, invoices.size + 1, cycle))
  }

  invoices
}

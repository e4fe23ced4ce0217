// The library's entry point, which turns the record of a hire into invoices. It uses no ports.
import time { Date }
import ./calendar { Day }
import ./meter
import ./record { Hire, Money }
import ./usage

pub data Invoice { number: Int, days: List<Day>, total: Money }

// Returns an invoice for each billing cycle that has begun by `as_of`, in order. Fails if the
// record contradicts itself, or has an entry that's later than `as_of`.
pub fn bill(hire: Hire, as_of: Date) -> List<Invoice> {
  hire.check_dates(as_of)
  var days = calendar.days_of(hire, hire.last_day(as_of))
  for run in meter.runs_of(hire) { usage.add_run(edit days, run) }

  var invoices = List<Invoice>()
  for cycle in days.chunks(hire.terms.cycle_days) {
    total = hire.terms.day_rate * cycle.count(day => day.is_charged())
    invoices.push(Invoice { number: invoices.size + 1, days: copy cycle, total })
  }

  invoices
}

// The library's entry point, which turns the record of a hire into invoices. It uses no ports.
import time { Date }
import ./calendar { Day }
import ./machines
import ./meter
import ./pricing { Period }
import ./record { Hire, Money }
import ./usage

// Only a final invoice is ready to send. The others may change as the hire goes on.
pub table Status   | phrase: Str {
  final            | "final"
  awaiting_reading | "provisional until the meter is next read"
  in_progress      | "provisional until the cycle ends"
}

pub data Invoice {
  number: Int,
  first: Date,
  last: Date,
  status: Status,
  periods: List<Period>,
  total: Money,
}

pub fn Invoice.days(self) -> List<Day> { @periods.flat_map(period => copy period.days) }

// A reading may yet prove work on a free day or lift a period, so an invoice has to wait for it. If
// it were sent sooner, that charge would never be on any invoice.
fn status_of(hire: Hire, cycle: [Day], first_unread: Int) -> Status {
  if hire.collection is not none { return :final }
  if cycle.size < hire.terms.cycle_days { return :in_progress }
  if cycle[cycle.size - 1].date.day_number() < first_unread { :final } else { :awaiting_reading }
}

fn invoice_for(hire: Hire, number: Int, cycle: [Day], first_unread: Int) -> Invoice {
  period_days = hire.terms.period_days else hire.terms.cycle_days
  periods = cycle.chunks(period_days).map(days => pricing.price(hire.terms, days))
  total = periods.sum(period => period.amount)
  Invoice {
    number,
    first: cycle[0].date,
    last: cycle[cycle.size - 1].date,
    status: status_of(hire, cycle, first_unread),
    periods,
    total,
  }
}

// Returns an invoice for each billing cycle that has begun by `as_of`, in order. Fails if the
// record contradicts itself, or has an entry that's later than `as_of`.
pub fn bill(hire: Hire, as_of: Date) -> List<Invoice> {
  hire.check_dates(as_of)
  last = hire.last_day(as_of)
  stints = machines.stints_of(hire, last)
  var days = calendar.days_of(hire, stints, last)
  metering = meter.measure(stints, hire.readings)
  usage.add_runs(edit days, hire.delivery.date, metering.runs)

  var invoices = List<Invoice>()
  for cycle in days.chunks(hire.terms.cycle_days) {
    invoices.push(invoice_for(hire, invoices.size + 1, cycle, metering.first_unread))
  }

  invoices
}

// Lemmas for the claims in due.stet.
part of due

spec fn are_well_formed(invoices: [Invoice]) -> Bool {
  every at, invoice in invoices {
    invoice.number == at + 1
      and every date: Date { correction.times_listed(invoice.periods, date) <= 1 }
  }
}

proof fn list_days_once(invoices: [Invoice], first: Date, last: Date) {
  require billing.days_on(invoices).map(day => day.date) == first.through(last)
  claim every invoice in invoices {
    every date: Date { correction.times_listed(invoice.periods, date) <= 1 }
  }

  spec days = billing.days_on(invoices)
  prove every at, day in days { day.date.day_number() == first.day_number() + at }
  prove every date: Date { days.count(day => day.date == date) <= 1 } by {
    comes_once(days, first, date)
  }

  prove every date: Date {
    every invoice in invoices { correction.times_listed(invoice.periods, date) <= 1 }
  } by {
    listed_within(invoices, date)
  }
}

proof fn comes_once(days: [Day], first: Date, date: Date) {
  require every at, day in days { day.date.day_number() == first.day_number() + at }
  claim days.count(day => day.date == date)
    <= if date.day_number() < first.day_number() + days.size { 1 } else { 0 }

  if days.size > 0 { comes_once(days[..days.size - 1], first, date) }
}

proof fn listed_within(invoices: [Invoice], date: Date) {
  claim every invoice in invoices {
    correction.times_listed(invoice.periods, date)
      <= billing.days_on(invoices).count(day => day.date == date)
  }

  if invoices.last() is some(invoice) {
    spec earlier = invoices[..invoices.size - 1]
    listed_within(earlier, date)
    listed_in(invoice.periods, date)
  }
}

proof fn listed_in(periods: [Period], date: Date) {
  claim correction.times_listed(periods, date)
    == billing.days_in(periods).count(day => day.date == date)

  if periods.size > 0 { listed_in(periods[..periods.size - 1], date) }
}

// The terms that the claims about a billing run use.
part of due

// Returns the cents that this document adds to a date, as part of the invoice with this number.
spec fn Due.adds(self, number: Int, date: Date) -> Int {
  match self {
    :invoice(invoice) => if invoice.number == number {
      correction.cost_on(invoice.periods, date)
    } else {
      0
    }
    :correction(change) => if change.corrects == number {
      correction.change_on(change.days, date)
    } else {
      0
    }
  }
}

spec fn Due.invoice_number(self) -> Int {
  match self {
    :invoice(invoice) => invoice.number
    :correction(change) => change.corrects
  }
}

// A cycle after the collection has no invoice, and its days cost nothing.
spec fn cost_now(invoices: [Invoice], number: Int, date: Date) -> Int {
  if 1 <= number <= invoices.size {
    correction.cost_on(invoices[number - 1].periods, date)
  } else {
    0
  }
}

spec fn is_running(invoices: [Invoice], number: Int) -> Bool {
  1 <= number <= invoices.size and invoices[number - 1].status is :in_progress
}

// The document is an unsent invoice, or a sent one's next correction, whose days have all changed.
spec fn Due.is_news(self, invoices: [Invoice], accounts: [Account]) -> Bool {
  match self {
    :invoice(invoice) => accounts.size < invoice.number <= invoices.size
      and identical(invoice, invoices[invoice.number - 1])
    :correction(change) => 1 <= change.corrects <= accounts.size
      and change.number == accounts[change.corrects - 1].corrections + 1
      and change.total.units == change.days.sum(day => day.change.units)
      and change.days.size > 0
      and every day in change.days {
        day.billed.units == ledger.billed_under(accounts, change.corrects, day.date)
          and day.charge.units == cost_now(invoices, change.corrects, day.date)
          and day.change.units == day.charge.units - day.billed.units
          and day.change != 0
      }
  }
}

// With these documents, the invoice with this number has been sent, and each day is billed in full.
spec fn settles(due: [Due], invoices: [Invoice], accounts: [Account], number: Int) -> Bool {
  (number <= accounts.size or due.any(document => document.invoice_number() == number))
    and every date: Date {
      ledger.billed_under(accounts, number, date) + due.sum(document => document.adds(number, date))
        == cost_now(invoices, number, date)
    }
}

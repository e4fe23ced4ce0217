// A billing run, which works out the documents to send, given those that were sent already.
import time { Date }
import ./billing { Invoice }
import ./calendar { Day }
import ./correction { Correction }
import ./export
import ./ledger { Account }
import ./pricing { Period }
import ./record { Hire }
import ./report

part due_rules, proofs/due

pub type Due = invoice(Invoice) | correction(Correction)

// Returns the correction that brings a sent invoice into line with its cycle's periods, if any.
fn correction_for(corrects: Int, account: Account, periods: [Period], as_of: Date) -> Due? {
  days = correction.changed_days(account.billed, periods)
  if days.is_empty() { return none }
  total = days.sum(day => day.change)
  :correction(Correction { corrects, number: account.corrections + 1, as_of, total, days })
}

// Returns what's due for the cycle at a position. It may have an invoice, an account or both.
fn due_for(at: Size, invoices: [Invoice], accounts: [Account], as_of: Date) -> Due? {
  proved require are_well_formed(invoices), at < max(invoices.size, accounts.size)
  claim if result is some(document) {
    document.invoice_number() == at + 1
      and document.is_news(invoices, accounts)
      and not is_running(invoices, at + 1)
  }

  claim if accounts.size <= at and not is_running(invoices, at + 1) { result is not none }
  claim is_running(invoices, at + 1) or every date: Date {
    ledger.billed_under(accounts, at + 1, date)
        + (if result is some(document) { document.adds(at + 1, date) } else { 0 })
      == cost_now(invoices, at + 1, date)
  }

  // A collection that's entered late can leave a sent invoice with no days at all.
  invoice = invoices.get(at) else return correction_for(at + 1, accounts[at], [], as_of)
  if invoice.status is :in_progress { return none }
  account = accounts.get(at) else return :invoice(invoice)
  correction_for(at + 1, account, invoice.periods, as_of)
}

// Returns the documents that are due on `as_of`, in order of invoice. `sent` has the JSON lines of
// those that were sent. Fails as `billing.bill` does, or at the first bad line.
pub fn documents(hire: Hire, as_of: Date, sent: [u8]) -> List<Due> {
  // Once these are sent, each ended cycle has an invoice, and adds up day by day to what it costs.
  claim if succeeds {
    now = billing.bill(hire, as_of)
    before = ledger.read(hire, as_of, sent)
    every number in 1..=max(now.size, before.size) {
      is_running(now, number) or settles(result, now, before, number)
    }
  }

  // Nothing is sent twice, or while its cycle is running.
  claim if succeeds {
    now = billing.bill(hire, as_of)
    before = ledger.read(hire, as_of, sent)
    every document in result {
      document.is_news(now, before) and not is_running(now, document.invoice_number())
    }
  }

  // They're in order of invoice, with at most one for each.
  claim if succeeds {
    every at in 1..result.size {
      result[at - 1].invoice_number() < result[at].invoice_number()
    }
  }

  invoices = billing.bill(hire, as_of)
  accounts = ledger.read(hire, as_of, sent)
  proof list_days_once(invoices, hire.delivery.date, hire.last_day(as_of))
  var due = List<Due>()
  for at in 0..max(invoices.size, accounts.size) {
    invariant every document in due { document.invoice_number() <= at }
    invariant every number: Int {
      every date: Date {
        if number > at { due.sum(document => document.adds(number, date)) == 0 }
      }
    }

    invariant every number in 1..=at {
      is_running(invoices, number) or settles(due, invoices, accounts, number)
    }

    if due_for(at, invoices, accounts, as_of) is some(document) { due.push(document) }
  }

  due
}

// Returns the document for people to read.
pub fn Due.text(self, hire: Hire) -> Text {
  match self {
    :invoice(invoice) => report.text_to_send(hire, invoice)
    :correction(correction) => report.correction_text(hire, correction)
  }
}

// Returns the line to append to those that were sent, once this has gone out.
pub fn Due.line(self, hire: Hire) -> Text {
  match self {
    :invoice(invoice) => export.line(hire, invoice)
    :correction(correction) => export.correction_line(hire, correction)
  }
}

// Reads the documents that were sent for a hire, and works out what they billed for each day.
import time { Date }
import ./correction { Billed }
import ./cycles
import ./export { CorrectionDocument, Document, Printed }
import ./record { Hire, Rate }

part proofs/ledger

// A sent invoice, with its corrections so far.
pub data Account { billed: Billed, corrections: Int }

// Returns the cents that the invoice with this number has billed for a date, which is 0 if it's
// unsent.
pub spec fn billed_under(accounts: [Account], number: Int, date: Date) -> Int {
  if 1 <= number <= accounts.size {
    correction.billed_on(accounts[number - 1].billed, date)
  } else {
    0
  }
}

spec fn charged_on(invoice: Document, date: Date) -> Int {
  invoice.periods.sum(period => period.days.sum(day => if day.date == date {
    day.charge.units
  } else {
    0
  }))
}

// Returns the cents that a sent document added to a date, as part of the invoice with this number.
spec fn added_by(document: Printed?, number: Int, date: Date) -> Int {
  match document {
    some(:invoice(invoice)) if invoice.number == number => charged_on(invoice, date)
    some(:correction(change)) if change.corrects == number =>
      correction.change_on(change.days, date)
    else => 0
  }
}

pub table Fault   | phrase: Str {
  not_a_document  | "isn't an invoice or a correction"
  other_reference | "has another reference"
  in_progress     | "is an invoice whose cycle hadn't ended"
  out_of_turn     | "is out of turn"
  repeated_day    | "lists a day twice"
  after_as_of     | "has a day after the date of the bill"
  outside_cycle   | "has a day outside its invoice's cycle"
  wrong_sum       | "has amounts that don't add up"
  wrong_billed    | "has a billed amount that isn't what the earlier lines left"
}

pub data BadLine { number: Int, fault: Fault }

pub BadLine is Shown {
  fn text(self) -> Text { "line {@number} of the sent file {@fault.phrase}" }
}

// This ignores the collection, which may have been entered since a day was billed.
fn is_in_cycle(hire: Hire, invoice: Int, date: Date) -> Bool {
  days_in = time.days_between(hire.delivery.date, date)
  days_in >= 0 and cycles.place_of(hire.terms, days_in).cycle + 1 == invoice
}

fn check_dates(hire: Hire, as_of: Date, invoice: Int, dates: [Date]) {
  claim if succeeds {
    every date: Date { dates.count(other => other == date) <= 1 }
  }

  if dates.is_empty() { fail Fault.not_a_document }
  var seen = Set<Date>()
  for at, date in dates {
    invariant every day: Date {
      dates[..at].count(other => other == day) == Int(seen.has(day))
    }

    if seen.has(date) { fail Fault.repeated_day }
    if date > as_of { fail Fault.after_as_of }
    if not is_in_cycle(hire, invoice, date) { fail Fault.outside_cycle }
    seen.add(date)
  }
}

fn charges_in(invoice: Document) -> List<(Date, Rate)> {
  claim every date: Date {
    result.sum(pair => if pair.0 == date { pair.1.units } else { 0 }) == charged_on(invoice, date)
  }

  invoice.periods.flat_map(period => period.days.map(day => (day.date, day.charge)))
}

fn add_invoice(edit accounts: List<Account>, hire: Hire, as_of: Date, invoice: Document) {
  claim if succeeds {
    every number: Int {
      every date: Date {
        billed_under(accounts, number, date)
          == billed_under(old accounts, number, date)
            + if invoice.number == number { charged_on(invoice, date) } else { 0 }
      }
    }
  }

  if invoice.reference != hire.reference { fail Fault.other_reference }
  if invoice.status is :in_progress { fail Fault.in_progress }
  if invoice.number != accounts.size + 1 { fail Fault.out_of_turn }
  charges = charges_in(invoice)
  check_dates(hire, as_of, invoice.number, charges.map(((date, _)) => date))

  // The subtotals are checked first, so that their sum can't overflow.
  if invoice.periods.any(period => period.amount != period.days.sum(day => day.charge))
      or invoice.total != invoice.periods.sum(period => period.amount) {
    fail Fault.wrong_sum
  }

  spec listed = charges
  billed = Map.of_pairs(charges)
  prove every date: Date {
    correction.billed_on(billed, date) == charged_on(invoice, date)
  } by {
    only_charge(listed, date)
  }

  accounts.push(Account { billed, corrections: 0 })
}

fn add_correction(edit accounts: List<Account>, hire: Hire, as_of: Date, sent: CorrectionDocument) {
  claim if succeeds {
    every number: Int {
      every date: Date {
        billed_under(accounts, number, date)
          == billed_under(old accounts, number, date)
            + if sent.corrects == number { correction.change_on(sent.days, date) } else { 0 }
      }
    }
  }

  if sent.reference != hire.reference { fail Fault.other_reference }
  if not (1 <= sent.corrects <= accounts.size) { fail Fault.out_of_turn }
  edit account = accounts[sent.corrects - 1]
  if sent.number != account.corrections + 1 { fail Fault.out_of_turn }
  check_dates(hire, as_of, sent.corrects, sent.days.map(day => day.date))
  spec before = account.billed
  for at, day in sent.days {
    invariant every date: Date {
      correction.billed_on(account.billed, date)
        == correction.billed_on(before, date) + correction.change_on(sent.days[..at], date)
    }

    if day.change != day.charge - day.billed { fail Fault.wrong_sum }
    if day.billed != (account.billed.get(day.date) else 0) { fail Fault.wrong_billed }
    account.billed[day.date] = day.charge
  }

  if sent.total != sent.days.sum(day => day.change) { fail Fault.wrong_sum }
  account.corrections += 1
}

fn add(edit accounts: List<Account>, hire: Hire, as_of: Date, document: Printed) {
  claim if succeeds {
    every number: Int {
      every date: Date {
        billed_under(accounts, number, date)
          == billed_under(old accounts, number, date) + added_by(document, number, date)
      }
    }
  }

  match document {
    :invoice(invoice) => add_invoice(edit accounts, hire, as_of, invoice)
    :correction(correction) => add_correction(edit accounts, hire, as_of, correction)
  }
}

// Returns an account for each invoice in `sent`, in order. Fails at the first bad line.
pub fn read(hire: Hire, as_of: Date, sent: [u8]) -> List<Account> {
  // What was billed for a day is what its invoice charged, plus each correction's change.
  claim if succeeds {
    every invoice: Int {
      every date: Date {
        billed_under(result, invoice, date)
          == sent.lines().sum(line => added_by(export.read_line(line), invoice, date))
      }
    }
  }

  var accounts = List<Account>()
  lines = sent.lines()
  for at, line in lines {
    invariant every invoice: Int {
      every date: Date {
        billed_under(accounts, invoice, date)
          == lines[..at].sum(done => added_by(export.read_line(done), invoice, date))
      }
    }

    number = at + 1
    document = export.read_line(line) else fail BadLine { number, fault: :not_a_document }
    add(edit accounts, hire, as_of, document) catch fault { fail BadLine { number, fault } }
  }

  accounts
}

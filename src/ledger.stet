// Reads the documents that were sent for a hire, and works out what they billed for each day.
import time { Date }
import ./correction { Billed }
import ./export { CorrectionDocument, Document, Printed }
import ./record { Hire }

// A sent invoice, with its corrections so far.
pub data Account { billed: Billed, corrections: Int }

// Returns the cents that the invoice with this number has billed for a date, which is 0 if it's
// unsent.
pub spec fn billed_under(accounts: [Account], number: Int, date: Date) -> Int {
  if 1 <= number <= accounts.size {
    correction.billed_on(accounts[number - 1].billed, date)
  } else {
    0
  }
}

pub table Fault   | phrase: Str {
  not_a_document  | "isn't an invoice or a correction"
  other_reference | "has another reference"
  in_progress     | "is an invoice whose cycle hadn't ended"
  out_of_turn     | "is out of turn"
  repeated_day    | "lists a day twice"
  after_as_of     | "has a day after the date of the bill"
  outside_cycle   | "has a day outside its invoice's cycle"
  wrong_sum       | "has amounts that don't add up"
  wrong_billed    | "has a billed amount that isn't what the earlier lines left"
}

pub data BadLine { number: Int, fault: Fault }

pub BadLine is Shown {
  fn text(self) -> Text { "line {@number} of the sent file {@fault.phrase}" }
}

// This ignores the collection, which may have been entered since a day was billed.
fn is_in_cycle(hire: Hire, invoice: Int, date: Date) -> Bool {
  days_in = time.days_between(hire.delivery.date, date)
  days_in >= 0 and days_in / hire.terms.cycle_days + 1 == invoice
}

fn check_dates(hire: Hire, as_of: Date, invoice: Int, dates: [Date]) {
  if dates.is_empty() { fail Fault.not_a_document }
  var seen = Set<Date>()
  for date in dates {
    if seen.has(date) { fail Fault.repeated_day }
    if date > as_of { fail Fault.after_as_of }
    if not is_in_cycle(hire, invoice, date) { fail Fault.outside_cycle }
    seen.add(date)
  }
}

fn add_invoice(edit accounts: List<Account>, hire: Hire, as_of: Date, invoice: Document) {
  if invoice.reference != hire.reference { fail Fault.other_reference }
  if invoice.status is :in_progress { fail Fault.in_progress }
  if invoice.number != accounts.size + 1 { fail Fault.out_of_turn }
  charges = invoice.periods.flat_map(period => period.days.map(day => (day.date, day.charge)))
  check_dates(hire, as_of, invoice.number, charges.map(((date, _)) => date))

  // The subtotals are checked first, so that their sum can't overflow.
  if invoice.periods.any(period => period.amount != period.days.sum(day => day.charge))
      or invoice.total != invoice.periods.sum(period => period.amount) {
    fail Fault.wrong_sum
  }

  accounts.push(Account { billed: Map.of_pairs(charges), corrections: 0 })
}

fn add_correction(
  edit accounts: List<Account>,
  hire: Hire,
  as_of: Date,
  correction: CorrectionDocument,
) {
  if correction.reference != hire.reference { fail Fault.other_reference }
  if not (1 <= correction.corrects <= accounts.size) { fail Fault.out_of_turn }
  edit account = accounts[correction.corrects - 1]
  if correction.number != account.corrections + 1 { fail Fault.out_of_turn }
  check_dates(hire, as_of, correction.corrects, correction.days.map(day => day.date))
  for day in correction.days {
    if day.change != day.charge - day.billed { fail Fault.wrong_sum }
    if day.billed != (account.billed.get(day.date) else 0) { fail Fault.wrong_billed }
    account.billed[day.date] = day.charge
  }

  if correction.total != correction.days.sum(day => day.change) { fail Fault.wrong_sum }
  account.corrections += 1
}

fn add(edit accounts: List<Account>, hire: Hire, as_of: Date, document: Printed) {
  match document {
    :invoice(invoice) => add_invoice(edit accounts, hire, as_of, invoice)
    :correction(correction) => add_correction(edit accounts, hire, as_of, correction)
  }
}

// Returns an account for each invoice in `sent`, in order. Fails at the first bad line.
pub fn read(hire: Hire, as_of: Date, sent: [u8]) -> List<Account> {
  var accounts = List<Account>()
  for at, line in sent.lines() {
    number = at + 1
    document = export.read_line(line) else fail BadLine { number, fault: :not_a_document }
    add(edit accounts, hire, as_of, document) catch fault { fail BadLine { number, fault } }
  }

  accounts
}

// Lends a light period's spare hours to the heavy ones beside it. A period's balance is its
// included hours less its hours, so it's negative if the period is over.
import ./record { Hours }

// The hours that a period borrows from the one just before it, and from the one just after.
pub data Loan { from_before: Hours = 0, from_after: Hours = 0 }

pub fn Loan.hours(self) -> Hours { @from_before + @from_after }

// The rules below take balances in tenths.
pub spec fn in_tenths(balances: [Hours]) -> [Int] { balances.map(balance => balance.units) }

// These three are in tenths, and give 0 for a position that has no period.
spec fn spare_at(balances: [Int], at: Int) -> Int {
  if 0 <= at < balances.size { max(balances[at], 0) } else { 0 }
}

spec fn lent_to_earlier(loans: [Loan], at: Int) -> Int {
  if 0 <= at - 1 < loans.size { loans[at - 1].from_after.units } else { 0 }
}

spec fn lent_to_later(loans: [Loan], at: Int) -> Int {
  if 0 <= at + 1 < loans.size { loans[at + 1].from_before.units } else { 0 }
}

// A period borrows just what it's over by, or nothing if its neighbors can't cover that. It starts
// with what the period before has left, and gets nothing from the one after while it waits for it.
spec fn is_loan_due(balances: [Int], waits: [Bool], loans: [Loan], at: Int) -> Bool {
  if not (0 <= at < min(balances.size, loans.size) and at < waits.size) { return false }
  over = max(-balances[at], 0)
  left_before = spare_at(balances, at - 1) - lent_to_earlier(loans, at - 1)
  left_after = if waits[at] { 0 } else { spare_at(balances, at + 1) }
  borrowed = if over <= left_before + left_after { over } else { 0 }
  loans[at].from_before.units == min(borrowed, left_before)
    and loans[at].from_before.units + loans[at].from_after.units == borrowed
}

pub spec fn are_loans_due(balances: [Int], waits: [Bool], loans: [Loan]) -> Bool {
  loans.size == balances.size
    and every at in 0..loans.size { is_loan_due(balances, waits, loans, at) }
}

// No period lends more in all than it has spare, and nothing comes from beyond the hire's ends.
pub spec fn lend_no_hour_twice(balances: [Int], loans: [Loan]) -> Bool {
  (every loan in loans { loan.from_before.units >= 0 and loan.from_after.units >= 0 })
    and every at in -1..=balances.size {
      lent_to_earlier(loans, at) + lent_to_later(loans, at) <= spare_at(balances, at)
    }
}

fn spare(balance: Hours) -> Hours { max(balance, 0) }

fn loan_for(over: Hours, spare_before: Hours, spare_after: Hours) -> Loan {
  if over <= 0 or over > spare_before + spare_after { return Loan {} }
  from_before = min(over, spare_before)
  Loan { from_before, from_after: over - from_before }
}

// Returns each period's loan, given the balances of all the hire's periods in date order. `waits`
// says which of them can't yet borrow from the period after.
pub fn loans(balances: [Hours], waits: [Bool]) -> List<Loan> {
  require waits.size == balances.size
  claim are_loans_due(in_tenths(balances), waits, result)
  claim lend_no_hour_twice(in_tenths(balances), result)

  spec tenths = in_tenths(balances)
  var loans = List<Loan>()
  var spare_before: Hours = 0, lent_already: Hours = 0
  for at, balance in balances {
    invariant loans.size == at and every done in 0..at { is_loan_due(tenths, waits, loans, done) }
    invariant spare_before.units == spare_at(tenths, at - 1) - lent_to_earlier(loans, at - 1)
    invariant lent_already.units == lent_to_earlier(loans, at)
    invariant spare_before.units >= 0 and 0 <= lent_already.units <= spare_at(tenths, at)

    spare_after = if balances.get(at + 1) is some(next) and not waits[at] { spare(next) } else { 0 }
    loan = loan_for(-balance, spare_before, spare_after)
    loans.push(loan)
    spare_before = spare(balance) - lent_already
    lent_already = loan.from_after
  }

  loans
}

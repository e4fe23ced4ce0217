// Prices a period, which is a stretch of days whose hours are judged together.
import ./borrowing { Loan }
import ./calendar { Day }
import ./record { Hours, Money, Rate, Terms }

pub type Shift = single | double

pub data Period {
  days: List<Day>,
  charged_days: Int,
  hours: Hours,
  is_guessed: Bool,       // It has a day between the real readings around one that nobody took.
  included_hours: Hours,  // These are its own, whatever it borrows or lends.
  loan: Loan,
  shift: Shift,
  rate: Rate,
  amount: Money,
}

// The double-shift rate is paid exactly when the hours are more than those paid for, which include
// any that it borrowed, and each of the period's other figures is what its days come to.
pub spec fn is_priced_fairly(terms: Terms, period: Period) -> Bool {
  hours = period.days.sum(day => day.hours.units)
  charged_days = period.days.count(day => day.is_charged())
  included = terms.included_hours.units * charged_days
  paid_for = included + period.loan.from_before.units + period.loan.from_after.units
  period.charged_days == charged_days
    and period.hours.units == hours
    and period.included_hours.units == included
    and (period.shift is :double) == (hours > paid_for)
    and period.rate == (if hours > paid_for { terms.double_shift_rate } else { terms.day_rate })
    and period.amount.units == period.days.sum(day => period.charge_for(day).units)
}

// These two are in tenths.
pub spec fn balance_due(terms: Terms, days: [Day]) -> Int {
  terms.included_hours.units * days.count(day => day.is_charged())
    - days.sum(day => day.hours.units)
}

pub spec fn balances_shown(periods: [Period]) -> [Int] {
  periods.map(period => period.included_hours.units - period.hours.units)
}

pub spec fn loans_shown(periods: [Period]) -> [Loan] { periods.map(period => period.loan) }

pub spec fn are_loans_agreed(terms: Terms, balances: [Int], waits: [Bool], loans: [Loan]) -> Bool {
  loans.size == balances.size
    and if terms.borrow_hours {
      borrowing.are_loans_due(balances, waits, loans)
        and borrowing.lend_no_hour_twice(balances, loans)
    } else {
      every loan in loans { loan.from_before == 0 and loan.from_after == 0 }
    }
}

// `periods` are all of a hire's, in date order.
pub spec fn borrow_as_agreed(terms: Terms, periods: [Period], waits: [Bool]) -> Bool {
  are_loans_agreed(terms, balances_shown(periods), waits, loans_shown(periods))
}

// Returns the hours that a period's days have spare, which is negative if they're over.
pub fn balance_of(terms: Terms, days: [Day]) -> Hours {
  claim result.units == balance_due(terms, days)

  terms.included_hours * days.count(day => day.is_charged()) - days.sum(day => day.hours)
}

// Each charged day brings its included hours, and a light day makes up for a heavy one.
pub fn price(terms: Terms, days: [Day], loan: Loan) -> Period {
  claim result.days == days and result.loan == loan and is_priced_fairly(terms, result)
  claim result.included_hours.units - result.hours.units == balance_due(terms, days)

  // Whatever happened, the builder pays for no more than one machine a day, and is never paid.
  claim 0 <= result.amount.units <= terms.double_shift_rate.units * days.size

  charged_days = days.count(day => day.is_charged())
  hours = days.sum(day => day.hours)
  included_hours = terms.included_hours * charged_days
  shift: Shift = if hours > included_hours + loan.hours() { :double } else { :single }
  rate = match shift {
    :single => terms.day_rate
    :double => terms.double_shift_rate
  }

  prove days.sum(day => if day.is_charged() { rate.units } else { 0 }) == rate.units * charged_days
  Period {
    days: copy days,
    charged_days,
    hours,
    is_guessed: days.any(day => day.runs.any(run => run.is_guessed)),
    included_hours,
    loan,
    shift,
    rate,
    amount: rate * charged_days,
  }
}

// Returns none unless the period borrowed.
pub fn Period.borrowed_hours(self) -> Hours? {
  if @loan.hours() > 0 { @loan.hours() } else { none }
}

// Returns what one of this period's days costs.
pub fn Period.charge_for(self, day: Day) -> Money {
  // A day costs the rate once or not at all, and is free only if it's waived and wasn't worked.
  claim result == if day.waiver is not none and not day.is_worked { 0 } else { @rate }

  if day.is_charged() { @rate } else { 0 }
}

// Helpers for writing hires in tests.
import time { Date, TimeOfDay }
import ./billing
import ./calendar { Day }
import ./correction { ChangedDay, Correction }
import ./record {
  Breakdown, Collection, Delivery, Hire, Hours, Machine, Meter, Money, Reading, ReturnCall, Swap,
  Terms,
}

// Returns a day of June 2026, which begins on a Monday, so 6 and 7 are a weekend. Numbers outside
// the month run on into its neighbors.
pub fn june(day: Int) -> Date {
  Date { year: 2026, month: 6, day: 1 }.plus_days(day - 1) else panic("tests use nearby dates")
}

pub const plain_terms = Terms { day_rate: 100, double_shift_rate: 150, included_hours: 8 }
pub const weekly_terms = Terms { ..plain_terms, free_weekends: true, cycle_days: 7 }

// Returns a hire of machine A at 100.00 a day with free weekends, delivered on Monday, June 1, and
// still out.
pub fn open_hire() -> Hire {
  Hire {
    reference: "H-1",
    customer: "Ann",
    terms: Terms { ..plain_terms, free_weekends: true },
    delivery: Delivery { date: june(1), machine: "A", meter: 0 },
  }
}

// Returns that hire with an invoice for each week.
pub fn weekly_hire() -> Hire { Hire { ..open_hire(), terms: weekly_terms } }

pub fn with_borrowing(take hire: Hire) -> Hire {
  hire.terms.borrow_hours = true
  hire
}

pub fn collected(day: Int, meter: Meter = 0) -> Collection { Collection { date: june(day), meter } }

pub fn morning(day: Int, meter: Meter, machine: Str = "A") -> Reading {
  Reading { date: june(day), machine, meter, taken: :morning }
}

pub fn evening(day: Int, meter: Meter, machine: Str = "A") -> Reading {
  Reading { date: june(day), machine, meter, taken: :evening }
}

pub fn broke(day: Int, repaired: Int? = none, machine: Str = "A") -> Breakdown {
  Breakdown { date: june(day), machine, repaired: repaired.map(june) }
}

pub fn swapped(
  day: Int,
  old_machine: Str,
  old_meter: Meter,
  new_machine: Str,
  new_meter: Meter,
) -> Swap {
  Swap { date: june(day), old_machine, old_meter, new_machine, new_meter }
}

// Enters a swap, and returns the replacement's meter. A new machine reads 500, and one that comes
// back has run an hour elsewhere for each day that it was away.
pub fn enter_swap(
  edit hire: Hire,
  day: Int,
  old_machine: Str,
  old_meter: Meter,
  new_machine: Str,
) -> Meter {
  hire.swaps.push(swapped(day, old_machine, old_meter, new_machine, 500))
  left = hire.swaps.last_where(swap => swap.old_machine == new_machine) else return 500
  meter = left.old_meter + Hours.units(10 * time.days_between(left.date, june(day)))
  hire.swaps[hire.swaps.size - 1].new_meter = meter
  meter
}

pub fn time_of(text: Str) -> TimeOfDay { TimeOfDay.parse(text) else panic("tests use real times") }

pub fn called_off(day: Int, at: Str) -> ReturnCall {
  ReturnCall { date: june(day), time: time_of(at) }
}

pub fn billed_days(hire: Hire, as_of: Int) -> List<Day> {
  billing.bill(hire, june(as_of)).flat_map(invoice => invoice.days())
}

pub fn totals(hire: Hire, as_of: Int) -> List<Money> {
  billing.bill(hire, june(as_of)).map(invoice => invoice.total)
}

// Returns a character for each day: $ if it's charged, and a dot if it's free.
pub fn charges(hire: Hire, as_of: Int) -> Text {
  billed_days(hire, as_of).map(day => if day.is_charged() { "$" } else { "." }).join("")
}

pub fn sample_correction() -> Correction {
  Correction {
    corrects: 1,
    number: 2,
    as_of: june(14),
    total: -200,
    days: [
      ChangedDay { date: june(2), billed: 1200, charge: 0, change: -1200, why: "rain day" },
      ChangedDay { date: june(3), billed: 0, charge: 1000, change: 1000, why: "on hire" },
    ],
  }
}

// Helpers for writing hires in tests.
import time { Date }
import ./record { Collection, Delivery, Hire, Terms }

// Returns a day of June 2026, which begins on a Monday, so 6 and 7 are a weekend. Numbers outside
// the month run on into its neighbors.
pub fn june(day: Int) -> Date {
  Date { year: 2026, month: 6, day: 1 }.plus_days(day - 1) else panic("tests use nearby dates")
}

// Returns a hire of machine A at 100.00 a day, delivered on Monday, June 1, and still out.
pub fn open_hire() -> Hire {
  Hire {
    reference: "H-1",
    customer: "Ann",
    terms: Terms { day_rate: 100 },
    delivery: Delivery { date: june(1), machine: "A" },
  }
}

pub fn collected(day: Int) -> Collection { Collection { date: june(day) } }

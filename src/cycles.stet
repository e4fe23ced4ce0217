// Cuts a hire into billing cycles, counted from its delivery, and each cycle into periods. The last
// cycle may be short, and so may the last period of any cycle.
import ./calendar { Day }
import ./record { DayCount, Terms }

// Returns the length of a whole period. One that the terms make longer still ends with its cycle.
pub fn period_days(terms: Terms) -> DayCount {
  min(terms.period_days else terms.cycle_days, terms.cycle_days)
}

// `days` are all of a hire's.
pub inline fn of_hire(terms: Terms, days: [Day]) -> ListParts<Day> { days.chunks(terms.cycle_days) }

pub inline fn periods_of(terms: Terms, cycle: [Day]) -> ListParts<Day> {
  cycle.chunks(period_days(terms))
}

// The position of a cycle in its hire, and of a period in that cycle.
pub data Place { cycle: Int, period: Int }

// Returns where those two functions put the day that's so many after the delivery.
pub fn place_of(terms: Terms, days_in: Size) -> Place {
  Place {
    cycle: days_in / terms.cycle_days,
    period: days_in % terms.cycle_days / period_days(terms),
  }
}

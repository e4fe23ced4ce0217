// Compares what a cycle's days cost now with what was billed for them.
import time { Date }
import ./explain
import ./pricing { Period }
import ./record { Money, Rate }

// What has been billed for each day of an invoice, counting its corrections.
pub type Billed = Map<Date, Rate>

pub data ChangedDay { date: Date, billed: Rate, charge: Rate, change: Money, why: Text }

pub data Correction {
  corrects: Int,  // The invoice's number.
  number: Int,    // Each invoice's corrections are numbered from 1.
  as_of: Date,
  total: Money,
  days: List<ChangedDay>,
}

data Cost { date: Date, charge: Rate, why: Text }

fn costs_in(period: Period) -> List<Cost> {
  period.days.map(day => Cost {
    date: day.date,
    charge: period.charge_for(day),
    why: explain.day_with_rate(period, day),
  })
}

fn changed_day(date: Date, billed: Rate, charge: Rate, why: Str) -> ChangedDay {
  ChangedDay { date, billed, charge, change: charge - billed, why }
}

// Returns the days whose cost isn't what was billed, by date. `periods` are all that the cycle has
// now, so a billed day that they don't have is after the collection.
pub fn changed_days(billed: Billed, periods: [Period]) -> List<ChangedDay> {
  costs = periods.flat_map(costs_in)
  var days = List<ChangedDay>(), unmatched = copy billed
  for cost in costs {
    was = unmatched.swap_remove(cost.date) else 0
    if was != cost.charge {
      days.push(changed_day(cost.date, was, cost.charge, cost.why))
    }
  }

  for date, was in unmatched {
    if was != 0 { days.push(changed_day(date, was, 0, "after the collection")) }
  }

  days.sort_by_int(day => day.date.day_number())
  days
}

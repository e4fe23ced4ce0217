// Compares what a cycle's days cost now with what was billed for them.
import time { Date }
import ./explain
import ./pricing { Period }
import ./record { Money, Rate }

// What has been billed for each day of an invoice, counting its corrections.
pub type Billed = Map<Date, Rate>

pub data ChangedDay { date: Date, billed: Rate, charge: Rate, change: Money, why: Text }

pub data Correction {
  corrects: Int,  // The invoice's number.
  number: Int,    // Each invoice's corrections are numbered from 1.
  as_of: Date,
  total: Money,
  days: List<ChangedDay>,
}

// These three are in cents, and give 0 for a date that isn't there.
pub spec fn billed_on(billed: Billed, date: Date) -> Int {
  if billed.get(date) is some(amount) { amount.units } else { 0 }
}

pub spec fn cost_on(periods: [Period], date: Date) -> Int {
  periods.sum(period => period.days.sum(day => if day.date == date {
    period.charge_for(day).units
  } else {
    0
  }))
}

pub spec fn change_on(days: [ChangedDay], date: Date) -> Int {
  days.sum(day => if day.date == date { day.change.units } else { 0 })
}

pub spec fn times_listed(periods: [Period], date: Date) -> Int {
  periods.sum(period => period.days.count(day => day.date == date))
}

data Cost { date: Date, charge: Rate, why: Text }

spec fn charged_on(costs: [Cost], date: Date) -> Int {
  costs.sum(cost => if cost.date == date { cost.charge.units } else { 0 })
}

proof fn only_cost(costs: [Cost], at: Int) {
  require 0 <= at < costs.size

  spec date = costs[at].date
  claim if costs.count(cost => cost.date == date) <= 1 {
    costs[..at].count(cost => cost.date == date) == 0
      and charged_on(costs, date) == costs[at].charge.units
  }
}

fn costs_in(period: Period) -> List<Cost> {
  period.days.map(day => Cost {
    date: day.date,
    charge: period.charge_for(day),
    why: explain.day_with_rate(period, day),
  })
}

fn changed_day(date: Date, billed: Rate, charge: Rate, why: Str) -> ChangedDay {
  ChangedDay { date, billed, charge, change: charge - billed, why }
}

// Returns the days whose cost isn't what was billed, by date. `periods` are all that the cycle has
// now, so a billed day that they don't have is after the collection.
pub fn changed_days(billed: Billed, periods: [Period]) -> List<ChangedDay> {
  // With these changes, each date has been billed just what it costs.
  claim every date: Date {
    billed_on(billed, date) + change_on(result, date) == cost_on(periods, date)
  }

  claim every day in result {
    day.change.units == day.charge.units - day.billed.units and day.change != 0
  }

  claim every at in 1..result.size {
    result[at - 1].date.day_number() <= result[at].date.day_number()
  }

  // A day that's listed shows what was really billed for it, and what it really costs.
  claim if every date: Date { times_listed(periods, date) <= 1 } {
    every day in result {
      day.billed.units == billed_on(billed, day.date)
        and day.charge.units == cost_on(periods, day.date)
    }
  }

  costs = periods.flat_map(costs_in)
  prove every date: Date {
    costs.count(cost => cost.date == date) == times_listed(periods, date)
  }

  spec is_once = every date: Date { times_listed(periods, date) <= 1 }
  prove every date: Date { charged_on(costs, date) == cost_on(periods, date) }
  var days = List<ChangedDay>(), unmatched = copy billed
  for at, cost in costs {
    invariant every date: Date {
      billed_on(billed, date) + change_on(days, date)
        == charged_on(costs[..at], date) + billed_on(unmatched, date)
    }

    invariant every date: Date {
      unmatched.get(date)
        == if costs[..at].count(done => done.date == date) > 0 { none } else { billed.get(date) }
    }

    invariant if is_once {
      every day in days {
        day.billed.units == billed_on(billed, day.date)
          and day.charge.units == charged_on(costs, day.date)
      }
    }

    proof only_cost(costs, at)
    was = unmatched.swap_remove(cost.date) else 0
    if was != cost.charge {
      days.push(changed_day(cost.date, was, cost.charge, cost.why))
    }
  }

  for date, was in unmatched {
    invariant every other: Date {
      billed_on(billed, other) + change_on(days, other)
        == charged_on(costs, other) + if _rest.has(other) { billed_on(unmatched, other) } else { 0 }
    }

    invariant if is_once {
      every day in days {
        day.billed.units == billed_on(billed, day.date)
          and day.charge.units == charged_on(costs, day.date)
      }
    }

    if was != 0 { days.push(changed_day(date, was, 0, "after the collection")) }
  }

  days.sort_by_int(day => day.date.day_number())
  days
}

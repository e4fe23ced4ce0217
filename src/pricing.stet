// Prices a period, which is a stretch of days whose hours are judged together.
import ./calendar { Day }
import ./record { Hours, Money, Rate, Terms }

pub type Shift = single | double

pub data Period {
  days: List<Day>,
  charged_days: Int,
  hours: Hours,
  included_hours: Hours,
  shift: Shift,
  rate: Rate,
  amount: Money,
}

// Each charged day brings its included hours, and a light day makes up for a heavy one.
pub fn price(terms: Terms, days: [Day]) -> Period {
  charged_days = days.count(day => day.is_charged())
  hours = days.sum(day => day.hours)
  included_hours = terms.included_hours * charged_days
  shift: Shift = if hours > included_hours { :double } else { :single }
  rate = match shift {
    :single => terms.day_rate
    :double => terms.double_shift_rate
  }

  Period {
    days: copy days,
    charged_days,
    hours,
    included_hours,
    shift,
    rate,
    amount: rate * charged_days,
  }
}

// Returns what one of this period's days costs.
pub fn Period.charge_for(self, day: Day) -> Money {
  if day.is_charged() { @rate } else { 0 }
}

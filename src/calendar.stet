// Lays a hire out as a list of days, and finds those that the terms make free.
import time { Date }
import ./machines { Stint }
import ./meter { Run }
import ./record { Hire, Hours, Machine }

// A reason not to charge for a day.
pub table Waiver | phrase: Str {
  called_off     | "called off hire"
  weekend        | "free weekend"
  rain           | "rain day"
}

pub data Day {
  date: Date,
  machine: Machine,    // The one that the builder had at the end of the day.
  replaced: Machine?,  // On the day of a swap, the one that they had at its start.
  waiver: Waiver?,
  hours: Hours = 0,      // This day's share of its runs.
  runs: List<Run> = [],  // The runs that cover it. There are none until the meter is next read.
}

// Work cancels any waiver.
pub fn Day.is_charged(self) -> Bool { @waiver is none or @hours > 0 }

// Returns true if `hours` is a share of what the meter gained over several days.
pub fn Day.is_estimated(self) -> Bool { @runs.any(run => run.hours > 0 and run.first != run.last) }

// The hire ends with the return call, however long the yard takes to collect the machine.
fn is_called_off(hire: Hire, date: Date) -> Bool {
  call = hire.return_call else return false
  date > call.date or (date == call.date and call.time <= hire.terms.return_cutoff)
}

fn waiver_on(hire: Hire, date: Date, has_rain: Bool) -> Waiver? {
  if is_called_off(hire, date) { return :called_off }
  if hire.terms.free_weekends and date.weekday() >= 6 { return :weekend }
  if has_rain { :rain } else { none }
}

// Lists each day from the delivery to `last`. Days belong to the hire and not to a machine, which
// is why a swap can't add one.
pub fn days_of(hire: Hire, stints: [Stint], last: Date) -> List<Day> {
  rain_days = Set.of(hire.rain_days)
  hire.delivery.date.through(last).map(date => {
    (start, end) = machines.range_on(stints, date)
    Day {
      date,
      machine: stints[end - 1].machine,
      replaced: if end - start > 1 { stints[start].machine } else { none },
      waiver: waiver_on(hire, date, rain_days.has(date)),
    }
  })
}

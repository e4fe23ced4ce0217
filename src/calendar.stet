// Lays a hire out as a list of days, and finds those that the terms make free.
import time { Date }
import ./machines { Stint }
import ./meter { Run }
import ./record { Breakdown, Hire, Machine, Worked }

// A reason not to charge for a day.
pub table Waiver | phrase: Str {
  called_off     | "called off hire"
  breakdown      | "broken down"
  weekend        | "free weekend"
  rain           | "rain day"
}

pub data Day {
  date: Date,
  machine: Machine,    // The one that the builder had at the end of the day.
  replaced: Machine?,  // On the day of a swap, the one that they had at its start.
  waiver: Waiver?,
  hours: Worked = 0,     // This day's share of its runs.
  runs: List<Run> = [],  // The runs that cover it. There are none until the meter is next read.
}

// Work cancels any waiver.
pub fn Day.is_charged(self) -> Bool { @waiver is none or @hours > 0 }

// Returns true if `hours` is a share of what the meter gained over several days.
pub fn Day.is_estimated(self) -> Bool { @runs.any(run => run.hours > 0 and run.first != run.last) }

// The hire ends with the return call, however long the yard takes to collect the machine.
fn is_called_off(hire: Hire, date: Date) -> Bool {
  call = hire.return_call else return false
  date > call.date or (date == call.date and call.time <= hire.terms.return_cutoff)
}

// Returns the days that ended with no working machine. The day of a repair or a swap isn't one.
fn down_days(breakdowns: [Breakdown], stints: [Stint]) -> Set<Date> {
  var days = Set<Date>()
  var marked_until = Int.min_value()  // This keeps overlapping reports from marking a day again.
  for breakdown in breakdowns.sorted_by(breakdown => breakdown.date) {
    at = machines.find(stints, breakdown.machine, breakdown.date, :latest)
    is_swapped = at + 1 < stints.size
    var end = stints[at].last.day_number() + if is_swapped { 0 } else { 1 }
    if breakdown.repaired is some(date) { end = min(end, date.day_number()) }
    for number in max(breakdown.date.day_number(), marked_until)..end {
      days.add(Date.from_day_number(number))
    }

    marked_until = max(marked_until, end)
  }

  days
}

fn waiver_on(hire: Hire, date: Date, is_down: Bool, has_rain: Bool) -> Waiver? {
  if is_called_off(hire, date) { return :called_off }
  if is_down { return :breakdown }
  if hire.terms.free_weekends and date.weekday() >= 6 { return :weekend }
  if has_rain { :rain } else { none }
}

// Lists each day from the delivery to `last`. Days belong to the hire and not to a machine, which
// is why a swap can't add one.
pub fn days_of(hire: Hire, stints: [Stint], last: Date) -> List<Day> {
  claim if succeeds {
    result.map(day => day.date) == hire.delivery.date.through(last)
  }

  claim if succeeds {
    every day in result { day.hours == 0 }
  }

  down = down_days(hire.breakdowns, stints)
  rain_days = Set.of(hire.rain_days)
  hire.delivery.date.through(last).map(date => {
    (start, end) = machines.range_on(stints, date)
    Day {
      date,
      machine: stints[end - 1].machine,
      replaced: if end - start > 1 { stints[start].machine } else { none },
      waiver: waiver_on(hire, date, down.has(date), rain_days.has(date)),
    }
  })
}

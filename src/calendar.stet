// Lays a hire out as a list of days, and finds those that the terms make free.
import time { Date }
import ./machines { Stint }
import ./meter { Run }
import ./record { Breakdown, Hire, Machine, Worked }

// A reason not to charge for a day.
pub table Waiver | phrase: Str {
  called_off     | "called off hire"
  breakdown      | "broken down"
  weekend        | "free weekend"
  rain           | "rain day"
}

pub data Day {
  date: Date,
  machine: Machine,    // The one that the builder had at the end of the day.
  replaced: Machine?,  // On the day of a swap, the one that they had at its start.
  waiver: Waiver?,
  is_worked: Bool = false,  // The meter proves work on it, in spite of its waiver.
  hours: Worked = 0,        // This day's share of its runs.

  // The runs that its line cites. They're those that cover it, so there are none until the meter is
  // next read. But where a return cost a free day, chains.cite_whole replaces that machine's runs
  // with one that joins them all.
  runs: List<Run> = [],
}

// Work cancels any waiver.
pub fn Day.is_charged(self) -> Bool { @waiver is none or @is_worked }

// Returns true if `hours` is a share of what the meter gained over several days.
pub fn Day.is_estimated(self) -> Bool { @runs.any(run => run.hours > 0 and run.first != run.last) }

// Returns true if a breakdown left the builder with no working machine at the end of a day.
pub spec fn keeps_down(hire: Hire, breakdown: Breakdown, date: Date) -> Bool {
  breakdown.date <= date
    and machines.machine_on(hire, breakdown.date) == breakdown.machine
    and not (breakdown.repaired is some(repaired) and repaired <= date)
    and not any swap in hire.swaps { breakdown.date < swap.date <= date }
}

// Returns the first reason that the record gives for a day to be free.
pub spec fn waiver_due(hire: Hire, date: Date) -> Waiver? {
  if hire.return_call is some(call) {
    cutoff = hire.terms.return_cutoff.ms_since_midnight()
    is_late = call.time.ms_since_midnight() > cutoff
    if time.days_between(call.date, date) >= (if is_late { 1 } else { 0 }) { return :called_off }
  }

  if any breakdown in hire.breakdowns { keeps_down(hire, breakdown, date) } { return :breakdown }
  if hire.terms.free_weekends and date.weekday() is 6 | 7 { return :weekend }
  if hire.rain_days.has(date) { :rain } else { none }
}

pub spec fn follows_record(day: Day, hire: Hire) -> Bool {
  day.waiver == waiver_due(hire, day.date) and day.machine == machines.machine_on(hire, day.date)
}

// The hire ends with the return call, however long the yard takes to collect the machine.
fn is_called_off(hire: Hire, date: Date) -> Bool {
  claim result == (waiver_due(hire, date) == :called_off)

  call = hire.return_call else return false
  date > call.date or (date == call.date and call.time <= hire.terms.return_cutoff)
}

// Returns the number of the day that a breakdown stops counting: that of the repair or the swap, or
// the one after the hire.
fn end_of(breakdown: Breakdown, hire: Hire, stints: [Stint], last: Date) -> Int {
  proved require machines.are_stints_of(stints, hire, last)
  claim if succeeds {
    every date: Date {
      (date <= last and keeps_down(hire, breakdown, date))
        == (breakdown.date.day_number() <= date.day_number() < result)
    }
  }

  at = machines.find(stints, breakdown.machine, breakdown.date, :latest)
  is_swapped = at + 1 < stints.size
  prove hire.delivery.date == stints[0].first <= breakdown.date
  prove stints[at].last <= stints[stints.size - 1].last == last
  proof machines.stint_at_end_of(stints, hire, last, breakdown.date)

  // Unless the machine left on the day it broke, the next swap is the one that ends its stint.
  prove if not is_swapped or breakdown.date < stints[at].last {
    machines.machine_on(hire, breakdown.date) == breakdown.machine
      and (every swap in hire.swaps {
        swap.date <= breakdown.date or (is_swapped and stints[at].last <= swap.date)
      })
      and (not is_swapped or any swap in hire.swaps { swap.date == stints[at].last })
  } by {
    machines.day_ends_in(stints, hire, last, at, breakdown.date)
  }

  end = stints[at].last.day_number() + if is_swapped { 0 } else { 1 }
  if breakdown.repaired is some(date) { min(end, date.day_number()) } else { end }
}

// Returns the days that ended with no working machine. The day of a repair or a swap isn't one.
fn down_days(hire: Hire, stints: [Stint], last: Date) -> Set<Date> {
  proved require machines.are_stints_of(stints, hire, last)
  claim if succeeds {
    every date: Date {
      result.has(date)
        == (date <= last and any breakdown in hire.breakdowns { keeps_down(hire, breakdown, date) })
    }
  }

  var days = Set<Date>()
  var marked_until = Int.min_value()  // This keeps overlapping reports from marking a day again.
  breakdowns = hire.breakdowns.sorted_by(breakdown => breakdown.date)
  for at, breakdown in breakdowns {
    invariant every date: Date {
      days.has(date) == (date <= last and any i in 0..at { keeps_down(hire, breakdowns[i], date) })
    }

    // The reports are in order, so the days that this one skips have all been marked.
    invariant if at == 0 {
      marked_until == Int.min_value()
    } else {
      every date: Date {
        if breakdowns[at - 1].date.day_number() <= date.day_number() < marked_until {
          days.has(date)
        }
      }
    }

    end = end_of(breakdown, hire, stints, last)
    start = max(breakdown.date.day_number(), marked_until)
    spec before = days
    prove at == 0 or breakdowns[at - 1].date.day_number() <= breakdown.date.day_number()
    for number in start..end {
      invariant every date: Date {
        days.has(date) == (before.has(date) or start <= date.day_number() < number)
      }

      days.add(Date.from_day_number(number))
    }

    marked_until = max(marked_until, end)
  }

  days
}

fn waiver_on(hire: Hire, date: Date, is_down: Bool, has_rain: Bool) -> Waiver? {
  if is_called_off(hire, date) { return :called_off }
  if is_down { return :breakdown }
  if hire.terms.free_weekends and date.weekday() >= 6 { return :weekend }
  if has_rain { :rain } else { none }
}

// Lists each day from the delivery to `last`. Days belong to the hire and not to a machine, which
// is why a swap can't add one.
pub fn days_of(hire: Hire, stints: [Stint], last: Date) -> List<Day> {
  proved require machines.are_stints_of(stints, hire, last)
  claim if succeeds {
    result.map(day => day.date) == hire.delivery.date.through(last)
  }

  claim if succeeds {
    every day in result {
      day.hours == 0 and not day.is_worked and follows_record(day, hire)
    }
  }

  down = down_days(hire, stints, last)
  rain_days = Set.of(hire.rain_days)
  hire.delivery.date.through(last).map(date => {
    (start, end) = machines.range_on(stints, date)
    proof machines.stint_at_end_of(stints, hire, last, date)
    Day {
      date,
      machine: stints[end - 1].machine,
      replaced: if end - start > 1 { stints[start].machine } else { none },
      waiver: waiver_on(hire, date, down.has(date), rain_days.has(date)),
    }
  })
}

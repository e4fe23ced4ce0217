// Decides which days the engine's hours fall on, and so which free days the meter proves were
// worked.
import time
import ./calendar { Day }
import ./meter { Run, full_day }
import ./record { Hours }

pub spec fn total_tenths(days: [Day]) -> Int { days.sum(day => day.hours.units) }

pub spec fn charged_count(days: [Day]) -> Int { days.count(day => day.is_charged()) }

spec fn has_gained_at_most_a_day(before: Day, after: Day) -> Bool {
  after == Day { ..before, hours: after.hours }
    and 0 <= after.hours.units - before.hours.units <= 240
}

// Shares `hours` evenly among the days that are charged. If those couldn't hold them even by
// working around the clock, then the machine must have worked on free days, and the fewest that can
// explain the hours get a share too.
fn share_hours(edit days: [Day], hours: Hours) {
  require 0 <= hours <= full_day * days.size

  // No hour is lost or made up, and no day is given more than it could hold.
  claim total_tenths(days) == total_tenths(old days) + hours.units
  claim every at, day in days { has_gained_at_most_a_day((old days)[at], day) }

  // Enough days are charged to hold the hours, and no free day is lost unless it takes that many.
  claim hours.units <= 240 * charged_count(days)
  claim charged_count(days) == charged_count(old days)
    or hours.units > 240 * (charged_count(days) - 1)

  charged = days.count(day => day.is_charged())
  var sharers = max(charged, hours.units.ceil_div(full_day.units))
  var free_days_needed = sharers - charged, tenths_left = hours.units

  // The latest free days are taken first, so that a day in doubt is billed as late as it can be.
  spec before = days
  spec all_sharers = sharers
  for at in reverse 0..days.size {
    invariant every i in 0..at { days[i] == before[i] }
    invariant every i in at..days.size { has_gained_at_most_a_day(before[i], days[i]) }
    invariant total_tenths(days) + tenths_left == total_tenths(before) + hours.units
    invariant charged_count(days) + free_days_needed == all_sharers
    invariant sharers == charged_count(before[..at]) + free_days_needed
    invariant 0 <= free_days_needed and sharers <= at
    invariant 0 <= tenths_left <= 240 * sharers
    invariant free_days_needed == 0 or tenths_left >= sharers

    if not days[at].is_charged() {
      if free_days_needed == 0 { continue }
      free_days_needed -= 1
    }

    share = tenths_left / sharers
    prove 0 <= share <= 240 and share <= tenths_left
    prove tenths_left - share <= 240 * (sharers - 1)
    prove if tenths_left >= sharers { share >= 1 and tenths_left - share >= sharers - 1 }
    days[at].hours += Hours.units(share)
    tenths_left -= share
    sharers -= 1
  }
}

// Adds a run to the days that it covers. `days` has to be consecutive, and include all of those.
pub fn add_run(edit days: [Day], run: Run) {
  first = time.days_between(days[0].date, run.first)
  last = time.days_between(days[0].date, run.last)
  share_hours(edit days[first..last + 1], run.hours)
  for at in first..last + 1 { days[at].runs.push(run) }
}

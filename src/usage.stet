// Decides which days the engine's hours fall on, and so which free days the meter proves were
// worked.
import time
import ./calendar { Day }
import ./meter { Run, full_day }
import ./record { Hours }

// Shares `hours` evenly among the days that are charged. If those couldn't hold them even by
// working around the clock, then the machine must have worked on free days, and the fewest that can
// explain the hours get a share too.
fn share_hours(edit days: [Day], hours: Hours) {
  require 0 <= hours <= full_day * days.size

  charged = days.count(day => day.is_charged())
  var sharers = max(charged, hours.units.ceil_div(full_day.units))
  var free_days_needed = sharers - charged, tenths_left = hours.units

  // The latest free days are taken first, so that a day in doubt is billed as late as it can be.
  for at in reverse 0..days.size {
    if not days[at].is_charged() {
      if free_days_needed == 0 { continue }
      free_days_needed -= 1
    }

    share = tenths_left / sharers
    days[at].hours += Hours.units(share)
    tenths_left -= share
    sharers -= 1
  }
}

// Adds a run to the days that it covers. `days` has to be consecutive, and include all of those.
pub fn add_run(edit days: [Day], run: Run) {
  first = time.days_between(days[0].date, run.first)
  last = time.days_between(days[0].date, run.last)
  share_hours(edit days[first..last + 1], run.hours)
  for at in first..last + 1 { days[at].runs.push(run) }
}

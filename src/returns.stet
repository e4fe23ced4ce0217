// A machine that leaves and returns within a day has several runs on that day, which share its 24
// hours. This works out how many of those each run has to leave for the others, in tenths.
import time { Date }
import ./calendar { Day }
import ./meter { Run, full_day }
import ./record { Machine }

// The least that a machine's other runs need of a run's first day, and of its last.
pub data Taken { before: Int, after: Int }

// The least that some runs need of a day, by machine.
pub type Needs = Map<(Machine, Date), Int>

pub fn need_of(needs: Needs, machine: Machine, date: Date) -> Int {
  needs.get((machine, date)) else 0
}

// Returns the tenths that are left over when so many days are worked around the clock.
pub fn left_over(tenths: Int, days: Int) -> Int { max(tenths - full_day.units * days, 0) }

// Returns what later runs need of each run's last day, even if all the days after it are charged.
pub fn taken_after(runs: [Run]) -> List<Int> {
  var taken = List.filled(runs.size, 0), needs = Needs()
  for at, run in reverse runs {
    taken[at] = need_of(needs, run.machine, run.last)
    later_days = time.days_between(run.first, run.last)
    needs[(run.machine, run.first)] = left_over(run.hours.units + taken[at], later_days)
  }

  taken
}

// Returns how many of a run's days have to be charged to hold it. If it can do without a free last
// day, that's left for a later run to charge.
pub fn days_needed(days: [Day], run: Run, taken: Taken) -> Int {
  charged = days.count(day => day.is_charged())
  own = run.hours.units + taken.before
  shared = if days[days.size - 1].is_charged() { taken.after } else { 0 }
  if left_over(own + shared, charged) == 0 { return charged }
  (own + taken.after).ceil_div(full_day.units)
}

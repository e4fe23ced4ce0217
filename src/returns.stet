// A machine that leaves and returns within a day has several runs on that day, which share its 24
// hours. This works out how many of those each run has to leave for the others, in tenths.
import time { Date }
import ./calendar { Day }
import ./meter { Run, full_day }
import ./record { Machine }

// What a machine's later runs need of the day that they begin on.
pub data Later {
  tenths: Int = 0,            // The least, even if all the days after it are charged.
  proves_work: Bool = false,  // One of them couldn't do without that day even by itself.
}

// The least that the runs so far need of the day that they end on, by machine.
pub type Needs = Map<(Machine, Date), Int>

pub fn need_of(needs: Needs, machine: Machine, date: Date) -> Int {
  needs.get((machine, date)) else 0
}

// Returns the tenths that are left over when so many days are worked around the clock.
pub fn left_over(tenths: Int, days: Int) -> Int { max(tenths - full_day.units * days, 0) }

// Returns what later runs need of each run's last day.
pub fn later_needs(runs: [Run]) -> List<Later> {
  var needs = List.filled(runs.size, Later {}), by_day = Map<(Machine, Date), Later>()
  for at, run in reverse runs {
    later = by_day.get((run.machine, run.last)) else Later {}
    needs[at] = later
    other_days = time.days_between(run.first, run.last)
    by_day[(run.machine, run.first)] = Later {
      tenths: left_over(run.hours.units + later.tenths, other_days),
      proves_work: left_over(run.hours.units, other_days) > 0
        or (other_days == 0 and later.proves_work),
    }
  }

  needs
}

// Returns how many of a run's days have to be charged to hold it, when earlier runs need `earlier`
// tenths of the first. If it can do without a free last day, that's left for a later run to charge.
pub fn days_needed(days: [Day], run: Run, earlier: Int, later: Later) -> Int {
  charged = days.count(day => day.is_charged())
  own = earlier + run.hours.units
  shared = if days[days.size - 1].is_charged() { later.tenths } else { 0 }
  if left_over(own + shared, charged) == 0 { return charged }
  (own + later.tenths).ceil_div(full_day.units)
}

// Returns how many of them would be charged if it were the machine's only run.
pub fn days_needed_alone(days: [Day], run: Run) -> Int {
  max(days.count(day => day.is_charged()), run.hours.units.ceil_div(full_day.units))
}

// Returns true if `needed` takes a free day that none of the machine's runs would by itself.
pub fn is_crowded(days: [Day], run: Run, needed: Int, later: Later) -> Bool {
  alone = days_needed_alone(days, run)
  is_last_left =
    alone == days.count(day => day.is_charged()) and not days[days.size - 1].is_charged()
  needed > alone + if is_last_left and later.proves_work { 1 } else { 0 }
}

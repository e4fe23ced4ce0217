// A machine that leaves and returns within a day has several runs on that day, which share its 24
// hours. This works out how many of those each run has to leave for the others, in tenths.
import time { Date }
import ./calendar { Day }
import ./meter { Run, full_day }
import ./record { Machine }

// meter.measure refuses a record whose runs would need more of a day than this.
pub type Need = Int where 0 <= it <= 240

// What a machine's later runs need of the day that they begin on.
pub data Later {
  tenths: Need = 0,           // The least, even if all the days after it are charged.
  proves_work: Bool = false,  // One of them couldn't do without that day even by itself.
}

// The least that the runs so far need of the day that they end on, by machine.
pub type Needs = Map<(Machine, Date), Need>

pub fn need_of(needs: Needs, machine: Machine, date: Date) -> Need {
  needs.get((machine, date)) else 0
}

// Returns the tenths that are left over when so many days are worked around the clock.
pub fn left_over(tenths: Int, days: Int) -> Int { max(tenths - full_day.units * days, 0) }

// Returns the tenths in a machine's runs that have any of the days from `first` to `last`.
pub spec fn tenths_over(runs: [Run], machine: Machine, first: Date, last: Date) -> Int {
  runs.sum(run => {
    is_over =
      run.first.day_number() <= last.day_number() and first.day_number() <= run.last.day_number()
    if run.machine == machine and is_over { run.hours.units } else { 0 }
  })
}

pub spec fn run_forward(runs: [Run]) -> Bool {
  every run in runs {
    run.hours.units >= 0 and run.first.day_number() <= run.last.day_number()
  }
}

// Returns what later runs need of each run's last day.
pub fn later_needs(runs: [Run]) -> List<Later> {
  proved require run_forward(runs)
  claim result.size == runs.size and every at, run in runs {
    result[at].tenths <= tenths_over(runs[at + 1..], run.machine, run.last, run.last)
  }

  var needs = List.filled(runs.size, Later {}), by_day = Map<(Machine, Date), Later>()
  for at, run in reverse runs {
    invariant needs.size == runs.size and every i in at..runs.size {
      needs[i].tenths <= tenths_over(runs[i + 1..], runs[i].machine, runs[i].last, runs[i].last)
    }

    invariant every machine: Machine {
      every date: Date {
        (by_day.get((machine, date))?.tenths else 0) <= tenths_over(runs[at..], machine, date, date)
      }
    }

    prove runs[at..] == [run] + runs[at + 1..]
    later = by_day.get((run.machine, run.last)) else Later {}
    needs[at] = later
    other_days = time.days_between(run.first, run.last)
    need = Later {
      tenths: left_over(run.hours.units + later.tenths, other_days),
      proves_work: left_over(run.hours.units, other_days) > 0
        or (other_days == 0 and later.proves_work),
    }

    if need.tenths > 0 { by_day[(run.machine, run.first)] = need }
  }

  needs
}

// How many of a run's days to charge.
pub data Plan {
  charged: Int,
  sharers: Int,      // This leaves out a last day that a later run would charge anyway.
  is_crowded: Bool,  // It takes a free day that none of the machine's runs would by itself.
}

// Plans the fewest days that hold a run, when earlier runs need `earlier` tenths of the first. If
// it can do without a free last day, that's left for a later run to charge.
pub fn plan(days: [Day], run: Run, earlier: Need, later: Later) -> Plan {
  already = days.count(day => day.is_charged())
  is_last_free = not days[days.size - 1].is_charged()
  own = earlier + run.hours.units
  fits = left_over(own + if is_last_free { 0 } else { later.tenths }, already) == 0
  charged = if fits { already } else { (own + later.tenths).ceil_div(full_day.units) }

  alone = max(already, run.hours.units.ceil_div(full_day.units))
  is_last_due = is_last_free and alone == already and later.proves_work
  is_crowded = charged > alone + if is_last_due { 1 } else { 0 }
  Plan { charged, sharers: if is_crowded { charged } else { alone }, is_crowded }
}

// The terms in which claims say which days are charged, and for what hours.
part of usage

pub spec fn total_tenths(days: [Day]) -> Int { days.sum(day => day.hours.units) }

pub spec fn charged_count(days: [Day]) -> Int { days.count(day => day.is_charged()) }

pub spec fn ordinary_count(days: [Day]) -> Int { days.count(day => day.waiver is none) }

// A free day has no hours.
pub spec fn charge_all_work(days: [Day]) -> Bool {
  every day in days { day.is_charged() or day.hours == 0 }
}

// Returns the days that a run covers, out of consecutive ones that begin on `start`.
pub spec fn days_under(days: [Day], start: Date, run: Run) -> [Day] {
  (first, end) = (time.days_between(start, run.first), time.days_between(start, run.last) + 1)
  if 0 <= first <= end <= days.size { days[first..end] } else { [] }
}

// Returns true if the charged days could hold the run's hours by working around the clock.
pub spec fn is_explained(days: [Day], start: Date, run: Run) -> Bool {
  run.hours.units <= 240 * charged_count(days_under(days, start, run))
}

// Returns the tenths in a machine's runs that lie within the days from one position up to another.
pub spec fn tenths_within(runs: [Run], start: Date, machine: Machine, first: Int, end: Int) -> Int {
  runs.sum(run => {
    is_within =
      first <= time.days_between(start, run.first) and time.days_between(start, run.last) < end
    if run.machine == machine and is_within { run.hours.units } else { 0 }
  })
}

// In any range of days, the charged ones could hold all that each machine ran there, at 24 hours
// each, however many runs and stints that's in.
pub spec fn hold_each_machine(days: [Day], start: Date, runs: [Run]) -> Bool {
  every machine: Machine {
    every end in 0..=days.size {
      every first in 0..=end {
        tenths_within(runs, start, machine, first, end) <= 240 * charged_count(days[first..end])
      }
    }
  }
}

pub spec fn covers(run: Run, start: Date, at: Int) -> Bool {
  time.days_between(start, run.first) <= at <= time.days_between(start, run.last)
}

// Returns how many of the free days under a run it takes to hold some tenths, when each of its
// ordinary days has been filled.
pub spec fn days_taken(days: [Day], start: Date, run: Run, tenths: Int) -> Int {
  max(0, tenths.ceil_div(240) - ordinary_count(days_under(days, start, run)))
}

// Returns the tenths in a machine's runs that have any of the days from `first` to `last`.
pub spec fn tenths_over(runs: [Run], machine: Machine, first: Date, last: Date) -> Int {
  runs.sum(run => {
    is_over =
      run.first.day_number() <= last.day_number() and first.day_number() <= run.last.day_number()
    if run.machine == machine and is_over { run.hours.units } else { 0 }
  })
}

// Returns the most free days that a run can prove were worked. Its hours count together with those
// of any other runs that its machine has on the same days, as it does if it's back within a day.
pub spec fn days_proved(days: [Day], start: Date, runs: [Run], run: Run) -> Int {
  days_taken(days, start, run, tenths_over(runs, run.machine, run.first, run.last))
}

// A free day is lost only to a run over it that proves work, and no more are lost than were proved.
pub spec fn keeps_free_days(days: [Day], start: Date, runs: [Run]) -> Bool {
  charged_count(days) <= ordinary_count(days) + runs.sum(run => days_proved(days, start, runs, run))
    and every at, day in days {
      if day.waiver is not none and day.is_charged() {
        any run in runs {
          covers(run, start, at) and days_proved(days, start, runs, run) > 0
        }
      }
    }
}

// The charged days are enough for the runs, and no more than they prove.
pub spec fn are_charged_for(days: [Day], start: Date, runs: [Run]) -> Bool {
  (every run in runs { is_explained(days, start, run) })
    and hold_each_machine(days, start, runs)
    and keeps_free_days(days, start, runs)
}

// The days are the same apart from their hours, and none that was charged has become free.
pub spec fn has_only_gained(before: [Day], after: [Day]) -> Bool {
  after.size == before.size and every at in 0..after.size {
    after[at].date == before[at].date
      and after[at].machine == before[at].machine
      and after[at].waiver == before[at].waiver
      and (after[at].is_worked or not before[at].is_worked)
  }
}

// The same days are charged, and if no free day had any hours, none has now.
pub spec fn keeps_charges(before: [Day], after: [Day]) -> Bool {
  has_only_gained(before, after)
    and has_only_gained(after, before)
    and (charge_all_work(after) or not charge_all_work(before))
}

// The same days are charged, for the same hours in all.
pub spec fn moves_only_hours(before: [Day], after: [Day]) -> Bool {
  keeps_charges(before, after) and total_tenths(after) == total_tenths(before)
}

// There's a share for each day. No hour is lost or made up, and no day gets more than it can hold.
pub spec fn are_shares_of(shares: [Hours], hours: Hours, days: [Day]) -> Bool {
  shares.size == days.size
    and shares.sum(share => share.units) == hours.units
    and every at, share in shares {
      0 <= share.units <= if days[at].is_charged() { 240 } else { 0 }
    }
}

// Lemmas for the claims in free_days.stet.
part of free_days

spec fn run_forward(runs: [Run]) -> Bool {
  every run in runs {
    run.hours.units >= 0 and run.first.day_number() <= run.last.day_number()
  }
}

// The first `done` runs have charged no more than they prove.
spec fn loses_only_proved(
  original: [Day],
  days: [Day],
  start: Date,
  runs: [Run],
  done: Int,
) -> Bool {
  0 <= done <= runs.size
    and days.size == original.size
    and charged_count(days)
      <= charged_count(original) + runs[..done].sum(run => days_proved(original, start, runs, run))
    and every at, day in days {
      if day.is_charged() and not original[at].is_charged() {
        any run in runs {
          covers(run, start, at) and days_proved(original, start, runs, run) > 0
        }
      }
    }
}

proof fn neighbors_add_up(runs: [Run], at: Int) {
  require run_forward(runs), 0 <= at < runs.size

  spec run = runs[at]
  claim tenths_over(runs[..at], run.machine, run.first, run.first)
      + run.hours.units
      + tenths_over(runs[at + 1..], run.machine, run.last, run.last)
    <= tenths_over(runs, run.machine, run.first, run.last)

  prove tenths_over(runs[at + 1..], run.machine, run.last, run.last)
    <= tenths_over(runs[at + 1..], run.machine, run.first, run.last)
}

proof fn losses_grow(
  original: [Day],
  before: [Day],
  after: [Day],
  start: Date,
  runs: [Run],
  at: Int,
  earlier: Int,
  later: Int,
) {
  require run_forward(runs), 0 <= at < runs.size
  require has_only_gained(original, before), after.size == before.size
  require loses_only_proved(original, before, start, runs, at)

  spec run = runs[at]
  spec taken = days_taken(before, start, run, earlier + run.hours.units + later)

  require earlier <= tenths_over(runs[..at], run.machine, run.first, run.first)
  require later <= tenths_over(runs[at + 1..], run.machine, run.last, run.last)
  require charged_count(after) <= charged_count(before) + taken
  require every i, day in after {
    if day.is_charged() and not before[i].is_charged() { covers(run, start, i) and taken > 0 }
  }

  claim loses_only_proved(original, after, start, runs, at + 1)

  neighbors_add_up(runs, at)
  usage.takes_the_same(original, before, start, run)
  prove taken <= days_proved(original, start, runs, run)
}

proof fn losses_add_up(original: [Day], days: [Day], start: Date, runs: [Run]) {
  require has_only_gained(original, days), loses_only_proved(original, days, start, runs, runs.size)
  claim if (every day in original { not day.is_worked }) { keeps_free_days(days, start, runs) }

  usage.proves_the_same(original, days, start, runs)
}

// What a machine needs of a day comes from its runs over that day, which is charged.
spec fn are_needs_real(needs: Needs, days: [Day], start: Date, done: [Run]) -> Bool {
  every machine: Machine {
    every date: Date {
      need = needs.get((machine, date)) else 0
      need <= tenths_over(done, machine, date, date)
        and (need == 0
          or (days.get(time.days_between(start, date)) is some(day) and day.is_charged()))
    }
  }
}

// No run goes past `date`, and whatever the charged days before it can't hold is needed of it.
spec fn are_needs_enough(needs: Needs, days: [Day], start: Date, done: [Run], date: Date) -> Bool {
  last = time.days_between(start, date)
  0 <= last < days.size
    and (every run in done { run.last.day_number() <= date.day_number() })
    and every machine: Machine {
      every first in 0..=last {
        tenths_within(done, start, machine, first, last + 1)
          <= 240 * charged_count(days[first..last]) + (needs.get((machine, date)) else 0)
      }
    }
}

spec fn are_needs_of(needs: Needs, days: [Day], start: Date, done: [Run]) -> Bool {
  hold_each_machine(days, start, done)
    and are_needs_real(needs, days, start, done)
    and (done.size == 0 or are_needs_enough(needs, days, start, done, done[done.size - 1].last))
}

proof fn ranges_stay_charged(before: [Day], after: [Day]) {
  require has_only_gained(before, after)
  claim every end in 0..=after.size {
    every first in 0..=end {
      charged_count(before[first..end]) <= charged_count(after[first..end])
    }
  }
}

proof fn needs_stay(needs: Needs, before: [Day], after: [Day], start: Date, done: [Run]) {
  require has_only_gained(before, after), are_needs_of(needs, before, start, done)
  claim are_needs_of(needs, after, start, done)

  ranges_stay_charged(before, after)
}

// A range that goes past the last run has no more hours in it than one that ends there.
proof fn no_more_after(
  done: [Run],
  start: Date,
  machine: Machine,
  first: Int,
  end: Int,
  further: Int,
) {
  require end <= further, every run in done { time.days_between(start, run.last) < end }
  claim tenths_within(done, start, machine, first, further)
    == tenths_within(done, start, machine, first, end)
}

proof fn needs_move_on(needs: Needs, days: [Day], start: Date, done: [Run], date: Date) {
  require are_needs_of(needs, days, start, done), 0 <= time.days_between(start, date) < days.size
  require done.size == 0 or done[done.size - 1].last.day_number() <= date.day_number()
  claim are_needs_enough(needs, days, start, done, date)

  spec last = time.days_between(start, date)
  if done.size > 0 and done[done.size - 1].last.day_number() < date.day_number() {
    prove every machine: Machine {
      every first in 0..=last {
        tenths_within(done, start, machine, first, last + 1)
          <= 240 * charged_count(days[first..last])
      }
    } by {
      no_more_after(done, start, machine, first, last, last + 1)
    }
  }
}

proof fn counts_join(days: [Day], first: Int, middle: Int, end: Int) {
  require 0 <= first <= middle <= end <= days.size
  claim charged_count(days[first..end])
    == charged_count(days[first..middle]) + charged_count(days[middle..end])
}

proof fn none_within(done: [Run], start: Date, machine: Machine, first: Int, end: Int) {
  require run_forward(done), every run in done { time.days_between(start, run.last) < first }
  claim tenths_within(done, start, machine, first, end) == 0
}

// Bounds a machine's hours in a range that includes a new run, by the charged days before that run.
proof fn hours_before_run(
  needs: Needs,
  days: [Day],
  start: Date,
  done: [Run],
  run: Run,
  first: Int,
  end: Int,
) {
  spec from = time.days_between(start, run.first)

  require are_needs_enough(needs, days, start, done, run.first)
  require 0 <= first <= from <= time.days_between(start, run.last) < end

  claim tenths_within(done + [run], start, run.machine, first, end)
    <= 240 * charged_count(days[first..from])
      + (needs.get((run.machine, run.first)) else 0)
      + run.hours.units

  no_more_after(done, start, run.machine, first, from + 1, end)
}

proof fn run_is_held(needs: Needs, days: [Day], start: Date, done: [Run], run: Run) {
  spec from = time.days_between(start, run.first)
  spec to = time.days_between(start, run.last) + 1

  require from < to <= days.size
  require hold_each_machine(days, start, done),
    are_needs_enough(needs, days, start, done, run.first)
  require (needs.get((run.machine, run.first)) else 0) + run.hours.units
    <= 240 * charged_count(days[from..to])

  claim hold_each_machine(days, start, done + [run])

  prove every end in to..=days.size {
    every first in 0..=from {
      tenths_within(done + [run], start, run.machine, first, end)
        <= 240 * charged_count(days[first..end])
    }
  } by {
    hours_before_run(needs, days, start, done, run, first, end)
    counts_join(days, first, from, to)
    counts_join(days, first, to, end)
  }
}

spec fn are_in_order(runs: [Run]) -> Bool {
  every at in 1..runs.size {
    runs[at - 1].last.day_number() <= runs[at].first.day_number()
  }
}

proof fn needs_grow(had: Needs, needs: Needs, days: [Day], start: Date, runs: [Run], at: Int) {
  require run_forward(runs), are_in_order(runs), 0 <= at < runs.size

  spec (done, run) = (runs[..at], runs[at])
  spec (from, last) = (time.days_between(start, run.first), time.days_between(start, run.last))
  spec own = (had.get((run.machine, run.first)) else 0) + run.hours.units

  require 0 <= from and last < days.size, are_needs_of(had, days, start, done)
  require own <= 240 * charged_count(days[from..last + 1])

  spec need = own - 240 * charged_count(days[from..last])

  require if need > 0 {
    needs.get((run.machine, run.last)) is some(now) and now == need
  } else {
    needs.get((run.machine, run.last)) == had.get((run.machine, run.last))
  }

  require every key: (Machine, Date) {
    key == (run.machine, run.last) or needs.get(key) == had.get(key)
  }

  claim are_needs_of(needs, days, start, runs[..at + 1])

  needs_move_on(had, days, start, done, run.first)
  needs_move_on(had, days, start, done, run.last)
  run_is_held(had, days, start, done, run)
  counts_join(days, from, last, last + 1)
  if from < last { counts_join(days, from, from + 1, last) }
  prove are_needs_real(needs, days, start, done + [run])
  prove every first in 0..=last {
    tenths_within(done + [run], start, run.machine, first, last + 1)
      <= 240 * charged_count(days[first..last]) + (needs.get((run.machine, run.last)) else 0)
  } by {
    if first <= from {
      hours_before_run(had, days, start, done, run, first, last + 1)
    } else {
      none_within(done, start, run.machine, first, last + 1)
    }
  }

  prove are_needs_enough(needs, days, start, done + [run], run.last)
}

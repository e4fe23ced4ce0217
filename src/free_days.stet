// The first step in usage.stet, which charges the free days that the meter proves were worked.
// They're the fewest that let each machine's hours fit at 24 a day, and of those the latest.
//
// Most runs are judged alone. But a machine that's back within a day has several runs over that
// day, which share its 24 hours. So a run has to leave room on its first day for what the machine's
// earlier runs need there, and on its last day for what the later ones do.
import time { Date }
import ./calendar { Day }
import ./meter { Run, full_day }
import ./record { Machine }
import ./usage {
  Span, are_charged_for, charge_all_work, charged_count, covers, days_proved, days_taken,
  days_under, has_only_gained, hold_each_machine, is_explained, keeps_free_days, ordinary_count,
  tenths_over, tenths_within, total_tenths,
}

part proofs/free_days

// The tenths that a machine's runs need of a day, because their other days can't hold them.
// meter.measure refuses a record that would need more than this.
type Need = Int where 0 <= it <= 240

// What each machine's runs so far need of the day that they end on.
type Needs = Map<(Machine, Date), Need>

// What a machine's later runs need of the day that they begin on.
data LaterNeed {
  tenths: Need = 0,           // The least, even if all the days after it are charged.
  proves_work: Bool = false,  // One of them couldn't do without that day even by itself.
}

// Returns the tenths that are left over when so many days are worked around the clock.
fn left_over(tenths: Int, days: Int) -> Int { max(tenths - full_day.units * days, 0) }

// Returns what its machine's later runs need of each run's last day, by working back from the end.
fn later_needs(runs: [Run]) -> List<LaterNeed> {
  proved require run_forward(runs)
  claim result.size == runs.size and every at, run in runs {
    result[at].tenths <= tenths_over(runs[at + 1..], run.machine, run.last, run.last)
  }

  var needs = List.filled(runs.size, LaterNeed {}), by_day = Map<(Machine, Date), LaterNeed>()
  for at, run in reverse runs {
    invariant needs.size == runs.size and every i in at..runs.size {
      needs[i].tenths <= tenths_over(runs[i + 1..], runs[i].machine, runs[i].last, runs[i].last)
    }

    invariant every machine: Machine {
      every date: Date {
        (by_day.get((machine, date))?.tenths else 0) <= tenths_over(runs[at..], machine, date, date)
      }
    }

    prove runs[at..] == [run] + runs[at + 1..]
    later = by_day.get((run.machine, run.last)) else LaterNeed {}
    needs[at] = later
    other_days = time.days_between(run.first, run.last)
    need = LaterNeed {
      tenths: left_over(run.hours.units + later.tenths, other_days),
      proves_work: left_over(run.hours.units, other_days) > 0
        or (other_days == 0 and later.proves_work),
    }

    is_day_shared = runs.get(at - 1)?.last == run.first
    if is_day_shared and need.tenths > 0 { by_day[(run.machine, run.first)] = need }
  }

  needs
}

// Returns how many of a run's days have to be charged to hold `tenths`, if `charged` are already.
// Later runs need `later` of its last day. If that's free and the run can do without it, they'll
// charge it for themselves.
fn days_needed(tenths: Int, later: Need, charged: Int, is_last_free: Bool) -> Int {
  fits = left_over(tenths + if is_last_free { 0 } else { later }, charged) == 0
  if fits { charged } else { (tenths + later).ceil_div(full_day.units) }
}

// Charges free days until `count` days are charged. The latest are taken first, so that a day in
// doubt is billed as late as it can be.
fn charge_latest(edit days: [Day], count: Int) {
  require count <= days.size
  claim charged_count(days) == max(charged_count(old days), count)
  claim total_tenths(days) == total_tenths(old days)
  claim every at, day in days {
    day == (old days)[at] or day == Day { ..(old days)[at], is_worked: true }
  }

  var missing = max(count - days.count(day => day.is_charged()), 0)
  spec before = days
  for at in reverse 0..days.size {
    invariant charged_count(days) + missing == max(charged_count(before), count)
    invariant 0 <= missing <= at - charged_count(before[..at])

    if missing == 0 { break }
    if not days[at].is_charged() {
      days[at].is_worked = true
      missing -= 1
    }
  }
}

// Charges enough of a run's days to hold its hours, beside what its machine needs of them `earlier`
// and `later`. With free weekends, for example:
// - A runs 6 hours on Friday before a swap, and 20 from its return until Sunday evening. Friday
//   could hold the 20 alone, but not beside the earlier 6. So the return costs Sunday.
// - A runs 20 hours from Saturday until a swap on Monday, and 20 more after its return that day.
//   Monday can't hold the first 20 beside the later 20. So again the return costs Sunday.
// - A runs 20 hours on Friday before a swap, 20 more until another on Saturday, and then 2 that
//   day. The second run needs Saturday, but the third proves it anyway. So the return costs
//   nothing, and Saturday is left out of the second run's span.
fn charge_for_run(
  edit days: [Day],
  start: Date,
  run: Run,
  earlier: Need,
  later: LaterNeed,
) -> Span {
  spec taken = days_taken(old days, start, run, earlier + run.hours.units + later.tenths)
  claim result.run == run
  claim has_only_gained(old days, days)
  claim total_tenths(days) == total_tenths(old days)
  claim if charge_all_work(old days) { charge_all_work(days) }
  claim 0 <= time.days_between(start, run.first) and time.days_between(start, run.last) < days.size
  claim earlier + run.hours.units <= 240 * charged_count(days_under(days, start, run))
  claim charged_count(days) <= charged_count(old days) + taken
  claim every at, day in days {
    if day.is_charged() and not (old days)[at].is_charged() { covers(run, start, at) and taken > 0 }
  }

  (first, end) = (time.days_between(start, run.first), time.days_between(start, run.last) + 1)
  charged = days[first..end].count(day => day.is_charged())
  is_last_free = not days[end - 1].is_charged()
  needed = days_needed(earlier + run.hours.units, later.tenths, charged, is_last_free)
  needed_alone = days_needed(run.hours.units, 0, charged, is_last_free)

  spec before = days
  if needed > charged { charge_latest(edit days[first..end], needed) }
  prove days == before[..first] + days[first..end] + before[end..]
  prove before == before[..first] + before[first..end] + before[end..]
  proof usage.charges_stay(before[first..end], days[first..end])
  prove ordinary_count(before[first..end]) <= charged_count(before[first..end])
  prove charged_count(days[first..end]) <= charged_count(before[first..end]) + taken
  prove charged_count(days) <= charged_count(before) + taken

  is_last_for_later =
    is_last_free and later.proves_work and needed_alone == charged and needed == charged + 1
  Span {
    run,
    first,
    end: if days[end - 1].is_charged() and not is_last_for_later { end } else { end - 1 },
    has_day_for_return: needed > needed_alone and not is_last_for_later,
  }
}

// Charges the free days that the runs prove were worked, and returns each run's span. `days` has to
// be consecutive from `start`, and include all that the runs cover.
pub fn charge_worked(edit days: [Day], start: Date, runs: [Run]) -> List<Span> {
  require runs.all(run => run.hours >= 0 and run.first <= run.last)
  require every at in 1..runs.size { runs[at - 1].last <= runs[at].first }
  claim result.map(span => span.run) == runs
  claim has_only_gained(old days, days) and total_tenths(days) == total_tenths(old days)
  claim if charge_all_work(old days) { charge_all_work(days) }

  // Work that the meter proves is always charged, and no other free day is lost.
  claim if (every day in old days { not day.is_worked }) { are_charged_for(days, start, runs) }

  spec original = days
  later = later_needs(runs)
  var needs = Needs(), spans = List<Span>()
  spans.reserve(runs.size)
  for at, run in runs {
    invariant spans.map(span => span.run) == runs[..at]
    invariant has_only_gained(original, days) and total_tenths(days) == total_tenths(original)
    invariant every i in 0..at { is_explained(days, start, runs[i]) }
    invariant are_needs_of(needs, days, start, runs[..at])
    invariant loses_only_proved(original, days, start, runs, at)

    spec before = days
    spec had = needs
    earlier = needs.get((run.machine, run.first)) else 0
    spans.push(charge_for_run(edit days, start, run, earlier, later[at]))

    // Whatever the run's other charged days can't hold, it needs of its last.
    (first, last) = (time.days_between(start, run.first), time.days_between(start, run.last))
    need = left_over(earlier + run.hours.units, days[first..last].count(day => day.is_charged()))
    if need > 0 { needs[(run.machine, run.last)] = need }

    proof needs_stay(had, before, days, start, runs[..at])
    proof needs_grow(had, needs, days, start, runs, at)
    proof losses_grow(original, before, days, start, runs, at, earlier, later[at].tenths)
    prove every i in 0..at { is_explained(days, start, runs[i]) } by {
      usage.stays_explained(before, days, start, runs[i])
    }
  }

  proof losses_add_up(original, days, start, runs)
  spans
}

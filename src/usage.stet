// Decides which days the engine's hours fall on, and so which free days the meter proves were
// worked.
import time { Date }
import ./calendar { Day }
import ./free_days
import ./meter { Run, full_day }
import ./record { DailyHours, Hours, Machine }

part usage_rules, proofs/usage

spec fn has_gained_at_most_a_day(before: Day, after: Day) -> Bool {
  after == Day { ..before, hours: after.hours }
    and 0 <= after.hours.units - before.hours.units <= if before.is_charged() { 240 } else { 0 }
}

// Shares `hours` evenly among the days that are charged.
fn share_evenly(edit days: [Day], hours: Hours) {
  require 0 <= hours <= full_day * days.count(day => day.is_charged())

  // No hour is lost or made up, and no day is given more than it could hold.
  claim total_tenths(days) == total_tenths(old days) + hours.units
  claim every at, day in days { has_gained_at_most_a_day((old days)[at], day) }

  var sharers = days.count(day => day.is_charged()), tenths_left = hours.units
  spec before = days
  for at in reverse 0..days.size {
    invariant total_tenths(days) + tenths_left == total_tenths(before) + hours.units

    // `sharers` counts the days still to get a share, and they can hold what's left.
    invariant sharers == charged_count(before[..at])
    invariant 0 <= tenths_left <= 240 * sharers

    if not days[at].is_charged() { continue }
    share = tenths_left / sharers
    prove 0 <= share <= 240 and share <= tenths_left
    days[at].hours += Hours.units(share)
    tenths_left -= share
    sharers -= 1
  }
}

// Returns how many more tenths a day could take before it goes over its included hours.
fn room_in(day: Day, included: DailyHours) -> Int {
  if day.is_charged() { max(0, included.units - day.hours.units) } else { 0 }
}

fn room_in_all(days: [Day], included: DailyHours) -> Int { days.sum(day => room_in(day, included)) }

// Shares `hours` as evenly as it can without taking a day over its included hours. That matters on
// the day of a swap, which has a share from each machine. If it's the last of these days, it gets
// only what the others can't hold, so as to leave room for the replacement's.
fn share_within_included(edit days: [Day], hours: Hours, included: DailyHours, spares_last: Bool) {
  require 0 <= hours.units <= room_in_all(days, included)

  // No hour is lost or made up, and each day is given only what it had room for.
  claim total_tenths(days) == total_tenths(old days) + hours.units
  claim every at, day in days {
    has_gained_at_most_a_day((old days)[at], day)
      and day.hours.units - (old days)[at].hours.units <= room_in((old days)[at], included)
  }

  var sharers = days.count(day => day.is_charged())
  if spares_last { sharers -= 1 }
  var tenths_left = hours.units, room_after = room_in_all(days, included)
  spec before = days
  for at in 0..days.size {
    invariant every i in at..days.size { days[i] == before[i] }

    // Each day so far has kept within its room.
    invariant every i in 0..at {
      has_gained_at_most_a_day(before[i], days[i])
        and days[i].hours.units - before[i].hours.units <= room_in(before[i], included)
    }

    invariant total_tenths(days) + tenths_left == total_tenths(before) + hours.units

    // The days still to come have room for what's left.
    invariant room_after == room_in_all(before[at..], included)
    invariant 0 <= tenths_left <= room_after

    if not days[at].is_charged() { continue }
    room = room_in(days[at], included)
    room_after -= room
    even_share = if sharers > 0 { tenths_left.ceil_div(sharers) } else { 0 }
    share = max(min(even_share, room), tenths_left - room_after)
    days[at].hours += Hours.units(share)
    tenths_left -= share
    sharers -= 1
  }
}

// Shares a run's hours among the days of its span.
fn share(edit days: [Day], run: Run, included: DailyHours) {
  claim has_only_gained(old days, days) and has_only_gained(days, old days)
  claim total_tenths(days) == total_tenths(old days) + run.hours.units
  claim if charge_all_work(old days) { charge_all_work(days) }

  // A free day that's been charged but has no hours yet is this run's to prove, so it isn't room.
  room =
    days.sum(day => if day.waiver is none or day.hours > 0 { room_in(day, included) } else { 0 })
  if run.hours.units <= room {
    ends_in_swap = days.last() is some(day) and day.date == run.last and day.replaced is not none
    share_within_included(edit days, run.hours, included, ends_in_swap)
  } else {
    share_evenly(edit days, run.hours)
  }
}

// How a run was added to the days that it covers.
pub data Sharing {
  run: Run,
  shares: List<Hours?>,  // Its hours on each of them, or none if the day was left free.
  is_crowded: Bool,      // It took a free day only because of the machine's other runs.
}

// `days` are those of a run that was just added. Earlier runs reach only the first, with `had`.
fn shares_in(days: [Day], had: Hours) -> List<Hours?> {
  List.filled_by(days.size, at => {
    if not days[at].is_charged() { return none }
    if at == 0 { days[at].hours - had } else { days[at].hours }
  })
}

// Adds each run to the days that it covers. `days` has to be consecutive from `start`, and include
// all of those. Returns how it added the runs that have a day in common with another.
pub fn add_runs(edit days: [Day], start: Date, runs: [Run], included: DailyHours) -> List<Sharing> {
  // No hour is lost, made up or counted twice.
  claim has_only_gained(old days, days)
  claim total_tenths(days) == total_tenths(old days) + runs.sum(run => run.hours.units)
  claim if charge_all_work(old days) { charge_all_work(days) }

  // Work that the meter proves is always charged, and no other free day is lost.
  claim if (every day in old days { not day.is_worked }) { are_charged_for(days, start, runs) }

  spans = free_days.charge_worked(edit days, start, runs)
  spec charged = days
  var sharings = List<Sharing>()
  for at, run in runs {
    span = spans[at]
    first_had = days[span.first].hours
    share(edit days[span.first..span.end], run, included)
    for i in span.first..=time.days_between(start, run.last) { days[i].runs.push(run) }
    if runs.get(at - 1)?.last == run.first or runs.get(at + 1)?.first == run.last {
      shares = shares_in(days[span.first..span.end], first_had)
      sharings.push(Sharing { run, shares, is_crowded: span.has_day_for_return })
    }
  }

  sharings
}

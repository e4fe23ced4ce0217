// Decides which days the engine's hours fall on, and so which free days the meter proves were
// worked.
import time { Date }
import ./calendar { Day }
import ./meter { Run, full_day }
import ./record { DailyHours, Hours, Machine }
import ./returns { Later, Need, Needs, Plan }

part usage_rules, proofs/usage

spec fn has_gained_at_most_a_day(before: Day, after: Day) -> Bool {
  after == Day { ..before, hours: after.hours }
    and 0 <= after.hours.units - before.hours.units <= if before.is_charged() { 240 } else { 0 }
}

// Charges free days until `count` days are charged. The latest are taken first, so that a day in
// doubt is billed as late as it can be.
fn charge_free_days(edit days: [Day], count: Int) {
  require count <= days.size
  claim charged_count(days) == max(charged_count(old days), count)
  claim total_tenths(days) == total_tenths(old days)
  claim every at, day in days {
    day == (old days)[at] or day == Day { ..(old days)[at], is_worked: true }
  }

  var missing = max(count - days.count(day => day.is_charged()), 0)
  spec before = days
  for at in reverse 0..days.size {
    invariant charged_count(days) + missing == max(charged_count(before), count)
    invariant 0 <= missing <= at - charged_count(before[..at])

    if missing == 0 { break }
    if not days[at].is_charged() {
      days[at].is_worked = true
      missing -= 1
    }
  }
}

// Shares `hours` evenly among the days that are charged.
fn share_evenly(edit days: [Day], hours: Hours) {
  require 0 <= hours <= full_day * days.count(day => day.is_charged())

  // No hour is lost or made up, and no day is given more than it could hold.
  claim total_tenths(days) == total_tenths(old days) + hours.units
  claim every at, day in days { has_gained_at_most_a_day((old days)[at], day) }

  var sharers = days.count(day => day.is_charged()), tenths_left = hours.units
  spec before = days
  for at in reverse 0..days.size {
    invariant total_tenths(days) + tenths_left == total_tenths(before) + hours.units

    // `sharers` counts the days still to get a share, and they can hold what's left.
    invariant sharers == charged_count(before[..at])
    invariant 0 <= tenths_left <= 240 * sharers

    if not days[at].is_charged() { continue }
    share = tenths_left / sharers
    prove 0 <= share <= 240 and share <= tenths_left
    days[at].hours += Hours.units(share)
    tenths_left -= share
    sharers -= 1
  }
}

// Returns how many more tenths a day could take before it goes over its included hours.
fn room_in(day: Day, included: DailyHours) -> Int {
  if day.is_charged() { max(0, included.units - day.hours.units) } else { 0 }
}

fn room_in_all(days: [Day], included: DailyHours) -> Int { days.sum(day => room_in(day, included)) }

// Shares `hours` as evenly as it can without taking a day over its included hours. That matters on
// the day of a swap, which has a share from each machine. If it's the last of these days, it gets
// only what the others can't hold, so as to leave room for the replacement's.
fn share_within_included(edit days: [Day], hours: Hours, included: DailyHours) {
  require 0 <= hours.units <= room_in_all(days, included)

  // No hour is lost or made up, and each day is given only what it had room for.
  claim total_tenths(days) == total_tenths(old days) + hours.units
  claim every at, day in days {
    has_gained_at_most_a_day((old days)[at], day)
      and day.hours.units - (old days)[at].hours.units <= room_in((old days)[at], included)
  }

  var sharers = days.count(day => day.is_charged())
  if days.last() is some(day) and day.is_charged() and day.replaced is not none { sharers -= 1 }
  var tenths_left = hours.units, room_after = room_in_all(days, included)
  spec before = days
  for at in 0..days.size {
    invariant every i in at..days.size { days[i] == before[i] }

    // Each day so far has kept within its room.
    invariant every i in 0..at {
      has_gained_at_most_a_day(before[i], days[i])
        and days[i].hours.units - before[i].hours.units <= room_in(before[i], included)
    }

    invariant total_tenths(days) + tenths_left == total_tenths(before) + hours.units

    // The days still to come have room for what's left.
    invariant room_after == room_in_all(before[at..], included)
    invariant 0 <= tenths_left <= room_after

    if not days[at].is_charged() { continue }
    room = room_in(days[at], included)
    room_after -= room
    even_share = if sharers > 0 { tenths_left.ceil_div(sharers) } else { 0 }
    share = max(min(even_share, room), tenths_left - room_after)
    days[at].hours += Hours.units(share)
    tenths_left -= share
    sharers -= 1
  }
}

// Adds a run to the days that it covers, and charges as many of them as the plan says.
fn cover(edit days: [Day], run: Run, plan: Plan, included: DailyHours) {
  claim has_only_gained(old days, days)
  claim total_tenths(days) == total_tenths(old days) + run.hours.units
  claim charged_count(days) == max(charged_count(old days), max(plan.sharers, plan.charged))
  claim if charge_all_work(old days) { charge_all_work(days) }

  // A free day that's been charged but has no hours yet is this run's to prove, so it isn't room.
  room =
    days.sum(day => if day.waiver is none or day.hours > 0 { room_in(day, included) } else { 0 })
  charge_free_days(edit days, plan.sharers)
  spec charged = days
  if run.hours.units <= room {
    share_within_included(edit days, run.hours, included)
  } else {
    share_evenly(edit days, run.hours)
  }

  proof charges_stay(charged, days)
  proof charges_stay(days, charged)
  if plan.charged > plan.sharers { charge_free_days(edit days, plan.charged) }
  for at in 0..days.size { days[at].runs.push(run) }
}

// If the charged days couldn't hold a run even by working around the clock, beside what its
// machine's other runs need of them, then it must have worked on free days, and the fewest that can
// explain the hours are charged too.
fn add_run(
  edit days: [Day],
  start: Date,
  run: Run,
  earlier: Need,
  later: Later,
  included: DailyHours,
) -> Plan {
  spec taken = days_taken(old days, start, run, earlier + run.hours.units + later.tenths)
  claim has_only_gained(old days, days)
  claim total_tenths(days) == total_tenths(old days) + run.hours.units
  claim if charge_all_work(old days) { charge_all_work(days) }
  claim 0 <= time.days_between(start, run.first) and time.days_between(start, run.last) < days.size
  claim earlier + run.hours.units <= 240 * charged_count(days_under(days, start, run))
  claim charged_count(days) <= charged_count(old days) + taken
  claim every at, day in days {
    if day.is_charged() and not (old days)[at].is_charged() { covers(run, start, at) and taken > 0 }
  }

  (first, end) = (time.days_between(start, run.first), time.days_between(start, run.last) + 1)
  spec before = days
  plan = returns.plan(days[first..end], run, earlier, later)
  cover(edit days[first..end], run, plan, included)
  prove days == before[..first] + days[first..end] + before[end..]
  prove before == before[..first] + before[first..end] + before[end..]
  prove total_tenths(days) == total_tenths(before) + run.hours.units
  proof charges_stay(before[first..end], days[first..end])
  prove ordinary_count(before[first..end]) <= charged_count(before[first..end])
  prove charged_count(days[first..end]) <= charged_count(before[first..end]) + taken
  prove charged_count(days) <= charged_count(before) + taken
  plan
}

// How a run was added to the days that it covers.
pub data Sharing {
  run: Run,
  shares: List<Hours?>,  // Its hours on each of them, or none if the day was left free.
  is_crowded: Bool,      // It took a free day only because of the machine's other runs.
}

// `days` are those of a run that was just added. Earlier runs reach only the first, with `had`.
fn shares_in(days: [Day], had: Hours) -> List<Hours?> {
  List.filled_by(days.size, at => {
    if not days[at].is_charged() { return none }
    if at == 0 { days[at].hours - had } else { days[at].hours }
  })
}

// Adds each run to the days that it covers. `days` has to be consecutive from `start`, and include
// all of those. Returns how it added the runs that have a day in common with another.
pub fn add_runs(edit days: [Day], start: Date, runs: [Run], included: DailyHours) -> List<Sharing> {
  require runs.all(run => run.hours >= 0 and run.first <= run.last)
  require every at in 1..runs.size { runs[at - 1].last <= runs[at].first }

  // No hour is lost, made up or counted twice.
  claim has_only_gained(old days, days)
  claim total_tenths(days) == total_tenths(old days) + runs.sum(run => run.hours.units)
  claim if charge_all_work(old days) { charge_all_work(days) }

  // Work that the meter proves is always charged, and no other free day is lost.
  claim if (every day in old days { not day.is_worked }) { are_charged_for(days, start, runs) }

  spec original = days
  later = returns.later_needs(runs)
  var needs = Needs(), sharings = List<Sharing>()
  for at, run in runs {
    invariant has_only_gained(original, days)
    invariant total_tenths(days)
      == total_tenths(original) + runs[..at].sum(done => done.hours.units)
    invariant every i in 0..at { is_explained(days, start, runs[i]) }
    invariant are_needs_of(needs, days, start, runs[..at])
    invariant loses_only_proved(original, days, start, runs, at)

    spec before = days
    spec had = needs
    earlier = returns.need_of(needs, run.machine, run.first)
    (first, last) = (time.days_between(start, run.first), time.days_between(start, run.last))
    first_had = days[first].hours
    plan = add_run(edit days, start, run, earlier, later[at], included)
    need =
      returns.left_over(earlier + run.hours.units, days[first..last].count(day => day.is_charged()))
    if need > 0 { needs[(run.machine, run.last)] = need }
    if runs.get(at - 1)?.last == run.first or runs.get(at + 1)?.first == run.last {
      shares = shares_in(days[first..last + 1], first_had)
      sharings.push(Sharing { run, shares, is_crowded: plan.is_crowded })
    }

    proof needs_stay(had, before, days, start, runs[..at])
    proof needs_grow(had, needs, days, start, runs, at)
    proof losses_grow(original, before, days, start, runs, at, earlier, later[at].tenths)
    prove every i in 0..at { is_explained(days, start, runs[i]) } by {
      stays_explained(before, days, start, runs[i])
    }
  }

  proof losses_add_up(original, days, start, runs)
  sharings
}

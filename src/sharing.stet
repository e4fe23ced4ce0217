// The second step in usage.stet, which shares each run's hours among its charged days.
import time
import ./calendar { Day }
import ./meter { Run, full_day }
import ./record { DailyHours, Hours }
import ./usage { Span, are_shares_of, charged_count, keeps_charges, total_tenths }

// Shares `hours` evenly among the days that are charged. The earlier ones get the odd tenths.
fn even_shares(days: [Day], hours: Hours, charged: Int) -> List<Hours> {
  proved require charged == charged_count(days)
  require 0 <= hours <= full_day * charged
  claim are_shares_of(result, hours, days)

  var shares: List<Hours> = List.filled(days.size, 0)
  var sharers = charged, tenths_left = hours.units
  for at in reverse 0..days.size {
    invariant shares.sum(share => share.units) + tenths_left == hours.units

    // `sharers` counts the days still to get a share, and they can hold what's left.
    invariant sharers == charged_count(days[..at])
    invariant 0 <= tenths_left <= 240 * sharers

    if not days[at].is_charged() { continue }
    share = tenths_left / sharers
    prove 0 <= share <= 240 and share <= tenths_left
    shares[at] = Hours.units(share)
    tenths_left -= share
    sharers -= 1
  }

  shares
}

// Returns how many more tenths a day could take before it goes over its included hours.
fn room_in(day: Day, included: DailyHours) -> Int {
  if day.is_charged() { max(0, included.units - day.hours.units) } else { 0 }
}

fn room_in_all(days: [Day], included: DailyHours) -> Int { days.sum(day => room_in(day, included)) }

// Returns true if `hours` fit in the `room` that the days have. A free day that's charged but has
// no hours yet is one that these hours prove, so they have to fit without its part of that.
fn fit_in_included(days: [Day], hours: Hours, included: DailyHours, room: Int) -> Bool {
  hours.units <= room
    and hours.units <= room - included.units * days.count(day => day.is_worked and day.hours == 0)
}

// Shares `hours` as evenly as it can without taking a day over its included hours. That matters on
// the day of a swap, which has a share from each machine. If the run ends in one, that day gets
// only what the others can't hold, so as to leave room for the replacement's.
fn shares_within_included(
  days: [Day],
  hours: Hours,
  included: DailyHours,
  total_room: Int,
  ends_in_swap: Bool,
) -> List<Hours> {
  proved require total_room == room_in_all(days, included)
  require 0 <= hours.units <= total_room
  claim are_shares_of(result, hours, days)
  claim every at, share in result { share.units <= room_in(days[at], included) }

  var shares: List<Hours> = List.filled(days.size, 0)
  var sharers = days.count(day => day.is_charged()) - if ends_in_swap { 1 } else { 0 }
  var tenths_left = hours.units, room_after = total_room
  for at, day in days {
    invariant shares.sum(share => share.units) + tenths_left == hours.units

    // The days still to come have room for what's left.
    invariant room_after == room_in_all(days[at..], included)
    invariant 0 <= tenths_left <= room_after

    if not day.is_charged() { continue }
    room = room_in(day, included)
    room_after -= room
    even_share = if sharers > 0 { tenths_left.ceil_div(sharers) } else { 0 }
    share = max(min(even_share, room), tenths_left - room_after)
    shares[at] = Hours.units(share)
    tenths_left -= share
    sharers -= 1
  }

  shares
}

// Returns a run's share for each of `days`, which are those of its span.
fn shares_of(days: [Day], run: Run, included: DailyHours) -> List<Hours> {
  claim are_shares_of(result, run.hours, days)

  room = room_in_all(days, included)
  if not fit_in_included(days, run.hours, included, room) {
    return even_shares(days, run.hours, days.count(day => day.is_charged()))
  }

  ends_in_swap = days.last() is some(day) and day.date == run.last and day.replaced is not none
  shares_within_included(days, run.hours, included, room, ends_in_swap)
}

// Gives each of a span's days its share, and has every day that the run covers cite it.
fn add_shares(edit days: [Day], span: Span) {
  proved require 0 <= span.first <= span.end <= days.size
  proved require are_shares_of(span.shares, span.run.hours, days[span.first..span.end])
  claim keeps_charges(old days, days)
  claim total_tenths(days) == total_tenths(old days) + span.run.hours.units

  spec before = days
  for offset, share in span.shares {
    invariant keeps_charges(before, days)
    invariant total_tenths(days)
      == total_tenths(before) + span.shares[..offset].sum(done => done.units)

    edit day = days[span.first + offset]
    day.hours += share
    day.runs.push(span.run)
  }

  is_last_left_out = span.shares.size == time.days_between(span.run.first, span.run.last)
  if is_last_left_out { days[span.end].runs.push(span.run) }
}

// Works out each span's shares, and adds them to the days. The spans are taken in order, since the
// room on the day of a swap depends on the shares that it has already.
pub fn share_out(edit days: [Day], edit spans: [Span], included: DailyHours) {
  claim keeps_charges(old days, days)
  claim total_tenths(days) == total_tenths(old days) + (old spans).sum(span => span.run.hours.units)

  for edit span in spans {
    span.shares = shares_of(days[span.first..span.end], span.run, included)
    add_shares(edit days, span)
  }
}

// Works out which machine the builder had on each day.
import time { Date }
import ./record { Breakdown, Delivery, Hire, Machine, Meter, Swap }

// One machine's unbroken stay on the hire. The day of a swap is in two stints.
pub data Stint {
  machine: Machine,
  first: Date,
  last: Date,
  opening_meter: Meter,
  closing_meter: Meter?,       // This is none while the machine is still out.
  broken_since: Date? = none,  // The day of a breakdown that wasn't repaired within the stint.
}

// An entry that names a machine which the builder didn't have that day.
pub data NotOnHire { machine: Machine, date: Date }

pub NotOnHire is Shown {
  fn text(self) -> Text { "{@machine} wasn't on hire on {@date}" }
}

// The sort is stable, so swaps on the same day stay in the order that the yard gave them.
pub fn swaps_in_order(hire: Hire) -> List<Swap> {
  claim is_permutation(result, hire.swaps)
  claim every at, swap in result {
    every earlier in 0..at { result[earlier].date <= swap.date }
  }

  hire.swaps.sorted_by(swap => swap.date)
}

// Returns the machine that the builder had at the end of a day.
pub spec fn machine_on(hire: Hire, date: Date) -> Machine {
  swaps = swaps_in_order(hire)
  if swaps.find_last_where(swap => swap.date <= date) is some(at) {
    swaps[at].new_machine
  } else {
    hire.delivery.machine
  }
}

// Returns true if a machine came on this date with this meter, after `at` swaps.
pub spec fn is_begun(hire: Hire, at: Int, date: Date, machine: Machine, meter: Meter) -> Bool {
  if at == 0 { return hire.delivery == Delivery { date, machine, meter } }
  swaps_in_order(hire).get(at - 1) is some(swap)
    and swap.date == date
    and swap.new_machine == machine
    and swap.new_meter == meter
}

pub spec fn Stint.is_ended_by(self, swap: Swap) -> Bool {
  @last == swap.date and @machine == swap.old_machine and @closing_meter == swap.old_meter
}

// The delivery begins the first stint, and each swap ends one and begins the next.
pub spec fn follow_swaps(stints: [Stint], hire: Hire, last: Date) -> Bool {
  swaps = swaps_in_order(hire)
  stints.size == swaps.size + 1
    and (every at, stint in stints {
      is_begun(hire, at, stint.first, stint.machine, stint.opening_meter)
    })
    and (every at, swap in swaps { stints[at].is_ended_by(swap) })
    and stints[swaps.size].last == last
    and stints[swaps.size].closing_meter == hire.collection?.meter
}

pub spec fn are_in_order(stints: [Stint]) -> Bool {
  every at, stint in stints {
    stint.first <= stint.last and every earlier in 0..at { stints[earlier].last <= stint.first }
  }
}

pub spec fn are_stints_of(stints: [Stint], hire: Hire, last: Date) -> Bool {
  follow_swaps(stints, hire, last) and are_in_order(stints)
}

fn split_at_swaps(hire: Hire, last: Date) -> List<Stint> {
  claim if succeeds { follow_swaps(result, hire, last) }
  claim if succeeds {
    every stint in result { stint.broken_since is none }
  }

  var stints = List<Stint>()
  var machine = hire.delivery.machine
  var first = hire.delivery.date
  var opening_meter = hire.delivery.meter
  swaps = swaps_in_order(hire)
  for at, swap in swaps {
    // Each earlier swap has ended a stint.
    invariant stints.size == at

    // The variables describe the one that's open.
    invariant is_begun(hire, at, first, machine, opening_meter)

    if swap.old_machine != machine {
      fail NotOnHire { machine: swap.old_machine, date: swap.date }
    }

    stints.push(Stint {
      machine,
      first,
      last: swap.date,
      opening_meter,
      closing_meter: swap.old_meter,
    })

    machine = swap.new_machine
    first = swap.date
    opening_meter = swap.new_meter
  }

  stints.push(Stint { machine, first, last, opening_meter, closing_meter: hire.collection?.meter })
  stints
}

// Returns true if a breakdown was in the stint at a position, and wasn't repaired within it.
pub spec fn outlasts(breakdown: Breakdown, stints: [Stint], at: Int) -> Bool {
  is_meant(stints, at, breakdown.machine, breakdown.date, :latest)
    and not (breakdown.repaired is some(date) and date <= stints[at].last)
}

// A stint is marked as broken just if a breakdown in the record outlasted it, and by the latest.
pub spec fn follow_breakdowns(stints: [Stint], breakdowns: [Breakdown]) -> Bool {
  every at, stint in stints {
    (stint.broken_since is none or any breakdown in breakdowns {
      stint.broken_since == breakdown.date and outlasts(breakdown, stints, at)
    })
      and every breakdown in breakdowns {
        if outlasts(breakdown, stints, at) {
          stint.broken_since is some(date) and breakdown.date <= date
        }
      }
  }
}

// Returns the stints from the delivery to `last`, in order.
pub fn stints_of(hire: Hire, last: Date) -> List<Stint> {
  claim if succeeds { follow_swaps(result, hire, last) }
  claim if succeeds and hire.has_swaps_by(last) {
    are_in_order(result) and follow_breakdowns(result, hire.breakdowns)
  }

  var stints = split_at_swaps(hire, last)
  spec unmarked = stints
  proof swaps_keep_order(stints, hire, last)
  breakdowns = hire.breakdowns.sorted_by(breakdown => breakdown.date)
  for done, breakdown in breakdowns {
    // Marking a stint changes nothing else about it.
    invariant every i, stint in stints {
      stint == Stint { ..unmarked[i], broken_since: stint.broken_since }
    }

    invariant if hire.has_swaps_by(last) {
      every i, stint in stints {
        stint.broken_since is none or any report in hire.breakdowns {
          stint.broken_since == report.date and outlasts(report, unmarked, i)
        }
      }
    }

    // The reports are in order, so a later one only moves a mark forward.
    invariant if hire.has_swaps_by(last) {
      every i, stint in stints {
        every earlier in 0..done {
          if outlasts(breakdowns[earlier], unmarked, i) {
            stint.broken_since is some(date) and breakdowns[earlier].date <= date
          }
        }
      }
    }

    at = find(stints, breakdown.machine, breakdown.date, :latest)
    is_repaired = breakdown.repaired is some(date) and date <= stints[at].last
    if not is_repaired { stints[at].broken_since = breakdown.date }
  }

  proof swaps_keep_order(stints, hire, last)
  stints
}

// Returns the range of positions of the stints that include a date, with its end left out.
pub fn range_on(stints: [Stint], date: Date) -> (Int, Int) {
  claim 0 <= result.0 <= stints.size and 0 <= result.1 <= stints.size
  claim if are_in_order(stints) {
    every at, stint in stints {
      (at < result.0) == (stint.last < date) and (at < result.1) == (stint.first <= date)
    }
  }

  (
    stints.partition_point(stint => stint.last < date),
    stints.partition_point(stint => stint.first <= date),
  )
}

// A machine can leave and come back within a day. This says which of its stints is meant then.
pub type Which = earliest | latest

pub spec fn Stint.has(self, machine: Machine, date: Date) -> Bool {
  @machine == machine and @first <= date <= @last
}

// Returns true if an entry about a machine on a date belongs to the stint at a position.
pub spec fn is_meant(stints: [Stint], at: Int, machine: Machine, date: Date, which: Which) -> Bool {
  0 <= at < stints.size and stints[at].has(machine, date) and every other, stint in stints {
    if stint.has(machine, date) {
      if which is :earliest { at <= other } else { other <= at }
    }
  }
}

// Returns the position of a machine's stint on a date.
pub fn find(stints: [Stint], machine: Machine, date: Date, which: Which) -> Int {
  claim if succeeds and are_in_order(stints) { is_meant(stints, result, machine, date, which) }

  (start, end) = range_on(stints, date)
  found = match which {
    :earliest => stints[start..end].find_where(stint => stint.machine == machine)
    :latest => stints[start..end].find_last_where(stint => stint.machine == machine)
  }

  start + (found else fail NotOnHire { machine, date })
}

// A breakdown with no repair, which would keep a machine down after another entry's repair.
pub data MissingRepair { machine: Machine, date: Date, repaired: Date }

pub MissingRepair is Shown {
  fn text(self) -> Text {
    "{@machine} has a breakdown on {@date} with no repair, but was repaired on {@repaired}"
  }
}

pub spec fn is_open_in(breakdown: Breakdown, stints: [Stint], at: Int) -> Bool {
  breakdown.repaired is none and is_meant(stints, at, breakdown.machine, breakdown.date, :latest)
}

// Returns true if, in the stint at a position, `open` has no repair though `other` has one, and it
// isn't a fresh breakdown that came after that.
pub spec fn misses_repair(open: Breakdown, other: Breakdown, stints: [Stint], at: Int) -> Bool {
  is_open_in(open, stints, at)
    and is_meant(stints, at, other.machine, other.date, :latest)
    and other.repaired is some(repaired)
    and (stints[at].closing_meter is none or repaired <= stints[at].last)
    and (open.date <= other.date or open.date < repaired)
}

pub spec fn repairs_agree(stints: [Stint], breakdowns: [Breakdown]) -> Bool {
  every at in 0..stints.size {
    every open in breakdowns {
      every other in breakdowns { not misses_repair(open, other, stints, at) }
    }
  }
}

pub fn check_repairs(stints: [Stint], breakdowns: [Breakdown]) {
  proved require are_in_order(stints)
  claim if succeeds { repairs_agree(stints, breakdowns) }
  claim if fails MissingRepair(_) { not repairs_agree(stints, breakdowns) }

  // If a stint's first breakdown with no repair is a fresh one, so are the rest.
  var first_open: List<Date?> = List.filled(stints.size, none)
  for done, open in breakdowns {
    // Each date is that of such a breakdown in its stint, and none so far was earlier.
    invariant every i, first in first_open {
      first is none
        or any report in breakdowns { first == report.date and is_open_in(report, stints, i) }
    }

    invariant every i, first in first_open {
      every earlier in 0..done {
        if is_open_in(breakdowns[earlier], stints, i) {
          first is some(date) and date <= breakdowns[earlier].date
        }
      }
    }

    if open.repaired is not none { continue }
    at = find(stints, open.machine, open.date, :latest)
    if open.date <= (first_open[at] else open.date) { first_open[at] = open.date }
  }

  for done, other in breakdowns {
    invariant every i in 0..stints.size {
      every open in breakdowns {
        every earlier in 0..done { not misses_repair(open, breakdowns[earlier], stints, i) }
      }
    }

    repaired = other.repaired else continue
    at = find(stints, other.machine, other.date, :latest)
    date = first_open[at] else continue
    had_left = stints[at].closing_meter is not none and repaired > stints[at].last
    is_fresh = date > other.date and date >= repaired
    if not (had_left or is_fresh) {
      fail MissingRepair { machine: other.machine, date, repaired }
    }
  }
}

proof fn swaps_keep_order(stints: [Stint], hire: Hire, last: Date) {
  require follow_swaps(stints, hire, last)
  claim if hire.has_swaps_by(last) { are_in_order(stints) }
}

// The stint that a day ends in has that day's machine, and lasts until the next swap.
pub proof fn day_ends_in(stints: [Stint], hire: Hire, last: Date, at: Int, date: Date) {
  require are_stints_of(stints, hire, last), 0 <= at < stints.size, stints[at].first <= date
  require at + 1 == stints.size or date < stints[at].last
  claim machine_on(hire, date) == stints[at].machine
  claim every swap in hire.swaps {
    swap.date <= date or (at + 1 < stints.size and stints[at].last <= swap.date)
  }

  claim at + 1 == stints.size or any swap in hire.swaps { swap.date == stints[at].last }

  spec swaps = swaps_in_order(hire)
  prove every i in 0..swaps.size { stints[i].last == swaps[i].date }
}

// Each day of the hire ends in some stint.
pub proof fn stint_at_end_of(stints: [Stint], hire: Hire, last: Date, date: Date) {
  require are_stints_of(stints, hire, last), hire.delivery.date <= date <= last
  claim stints.find_last_where(stint => stint.first <= date) is some(at)
    and stints[at].has(machine_on(hire, date), date)
    and (at + 1 == stints.size or date < stints[at].last)

  prove stints[0].first == hire.delivery.date
}

// Works out which machine the builder had on each day.
import time { Date }
import ./record { Hire, Machine, Meter }

// One machine's unbroken time on the hire. The day of a swap is in two stints.
pub data Stint {
  machine: Machine,
  first: Date,
  last: Date,
  opening_meter: Meter,
  closing_meter: Meter?,       // This is none while the machine is still out.
  broken_since: Date? = none,  // The day of a breakdown that wasn't repaired within the stint.
}

// An entry that names a machine which the builder didn't have that day.
pub data NotOnHire { machine: Machine, date: Date }

pub NotOnHire is Shown {
  fn text(self) -> Text { "{@machine} wasn't on hire on {@date}" }
}

// Returns the stints from the delivery to `last`, in order. The hire's dates must have been
// checked.
pub fn stints_of(hire: Hire, last: Date) -> List<Stint> {
  var stints = List<Stint>()
  var machine = hire.delivery.machine
  var first = hire.delivery.date
  var opening_meter = hire.delivery.meter

  // The sort is stable, so swaps on the same day stay in the order that the yard gave them.
  for swap in hire.swaps.sorted_by(swap => swap.date) {
    if swap.old_machine != machine {
      fail NotOnHire { machine: swap.old_machine, date: swap.date }
    }

    stints.push(Stint {
      machine,
      first,
      last: swap.date,
      opening_meter,
      closing_meter: swap.old_meter,
    })

    machine = swap.new_machine
    first = swap.date
    opening_meter = swap.new_meter
  }

  stints.push(Stint { machine, first, last, opening_meter, closing_meter: hire.collection?.meter })
  for breakdown in hire.breakdowns.sorted_by(breakdown => breakdown.date) {
    at = find(stints, breakdown.machine, breakdown.date, :latest)
    is_repaired = breakdown.repaired is some(date) and date <= stints[at].last
    if not is_repaired { stints[at].broken_since = breakdown.date }
  }

  stints
}

// Returns the range of positions of the stints that include a date, with its end left out.
pub fn range_on(stints: [Stint], date: Date) -> (Int, Int) {
  (
    stints.partition_point(stint => stint.last < date),
    stints.partition_point(stint => stint.first <= date),
  )
}

// A machine can leave and come back within a day. This says which of its stints is meant then.
pub type Which = earliest | latest

// Returns the position of a machine's stint on a date.
pub fn find(stints: [Stint], machine: Machine, date: Date, which: Which) -> Int {
  (start, end) = range_on(stints, date)
  found = match which {
    :earliest => stints[start..end].find_where(stint => stint.machine == machine)
    :latest => stints[start..end].find_last_where(stint => stint.machine == machine)
  }

  start + (found else fail NotOnHire { machine, date })
}

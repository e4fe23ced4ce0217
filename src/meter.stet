// Turns hour meter readings into runs, which say how long an engine ran over a range of days.
import time { Date }
import ./machines { Stint }
import ./record { Hours, Machine, Reading }

pub const full_day: Hours = 24

// What a meter gained between two readings. It can't tell on which of the days that happened.
pub data Run { machine: Machine, first: Date, last: Date, hours: Hours }

// Two readings in a row that no meter could have given.
pub data BadReadings { before: Reading, after: Reading, fault: Fault }

pub table Fault  | phrase: Str {
  backward       | "a meter can't run backward"
  no_day_between | "there's no working time between them"
  too_fast       | "that's more than 24 hours a day"
}

pub BadReadings is Shown {
  fn text(self) -> Text {
    readings = "{@before.meter} on {@before.date} and then {@after.meter} on {@after.date}"
    "{@after.machine} read {readings}, but {@fault.phrase}"
  }
}

// Returns the number of the first day whose work comes after the reading. So one evening is the
// same as the next morning.
fn next_day(reading: Reading) -> Int {
  reading.date.day_number() + match reading.taken {
    :morning => 0
    :evening => 1
  }
}

// Returns none if no day lies between the readings.
fn run_between(before: Reading, after: Reading) -> Run? {
  hours = after.meter - before.meter
  (first, end) = (next_day(before), next_day(after))
  if hours < 0 { fail BadReadings { before, after, fault: :backward } }
  if first == end {
    if hours > 0 { fail BadReadings { before, after, fault: :no_day_between } }
    return none
  }

  if hours > full_day * (end - first) { fail BadReadings { before, after, fault: :too_fast } }
  Run {
    machine: after.machine,
    first: Date.from_day_number(first),
    last: Date.from_day_number(end - 1),
    hours,
  }
}

// A machine that leaves broken did its last work on the day it broke, so its closing meter also
// stands for that evening. Otherwise the day of the swap would hide a weekend's work before it.
// Returns none if the meter itself shows that the machine ran later.
fn reading_at_breakdown(stint: Stint, latest: Reading) -> Reading? {
  reading = Reading {
    date: try stint.broken_since,
    machine: stint.machine,
    meter: try stint.closing_meter,
    taken: :evening,
  }

  days = next_day(reading) - next_day(latest)
  if days > 0 and 0 <= reading.meter - latest.meter <= full_day * days { reading } else { none }
}

// Returns the readings of each stint in order, beginning with the one taken as its machine came.
fn readings_by_stint(stints: [Stint], readings: [Reading]) -> List<List<Reading>> {
  var by_stint: List<List<Reading>> = stints.map(stint => [
    Reading {
      date: stint.first,
      machine: stint.machine,
      meter: stint.opening_meter,
      taken: :morning,
    },
  ])
  for reading in readings.sorted_by(reading => (reading.date, Int(reading.taken))) {
    which: machines.Which = if reading.taken is :morning { :earliest } else { :latest }
    by_stint[machines.find(stints, reading.machine, reading.date, which)].push(reading)
  }

  by_stint
}

// Returns the position of the last reading that was taken before the stint's last day of work.
fn before_last_day(series: [Reading], stint: Stint) -> Int {
  series.partition_point(reading => next_day(reading) <= stint.last.day_number()) - 1
}

// Adds the readings that a stint's closing meter stands for, if its machine has left.
fn close(edit series: List<Reading>, stint: Stint) {
  meter = stint.closing_meter else return

  // A reading from the stint's last evening only repeats the closing meter.
  at = before_last_day(series, stint)
  if reading_at_breakdown(stint, series[at]) is some(reading) { series.insert(at + 1, reading) }
  series.push(Reading { date: stint.last, machine: stint.machine, meter, taken: :evening })
}

// The last day may get more entries, until an evening reading closes it. Rain, a breakdown or a
// repair would then move the hours of a machine that was swapped that day, so they aren't settled.
fn first_unsettled(stints: [Stint], by_stint: [List<Reading>]) -> Int {
  today = stints[stints.size - 1].last
  latest = by_stint.last()?.last() else panic("a hire has at least the reading at its delivery")
  if next_day(latest) > today.day_number() { return next_day(latest) }
  (at, _) = machines.range_on(stints, today)
  next_day(by_stint[at][before_last_day(by_stint[at], stints[at])])
}

pub data Metering {
  // These are in order of time. Only the day of a swap is in more than one, since either machine
  // may have worked on it.
  runs: List<Run>,
  first_unsettled: Int,  // The number of the first day whose hours a later entry could change.
}

pub fn measure(stints: [Stint], readings: [Reading]) -> Metering {
  var runs = List<Run>()
  var by_stint = readings_by_stint(stints, readings)
  unsettled = first_unsettled(stints, by_stint)
  for number, stint in stints {
    edit series = by_stint[number]
    close(edit series, stint)
    for at in 1..series.size {
      if run_between(series[at - 1], series[at]) is some(run) { runs.push(run) }
    }
  }

  Metering { runs, first_unsettled: unsettled }
}

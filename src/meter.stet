// Turns hour meter readings into runs, which say how long an engine ran over a range of days.
import time { Date }
import ./record { Hire, Hours, Machine, Reading }

pub const full_day: Hours = 24

// What a meter gained between two readings. It can't tell on which of the days that happened.
pub data Run { machine: Machine, first: Date, last: Date, hours: Hours }

// Two readings in a row that no meter could have given.
pub data BadReadings { before: Reading, after: Reading, fault: Fault }

pub table Fault  | phrase: Str {
  backward       | "a meter can't run backward"
  no_day_between | "there's no working time between them"
  too_fast       | "that's more than 24 hours a day"
}

pub BadReadings is Shown {
  fn text(self) -> Text {
    readings = "{@before.meter} on {@before.date} and then {@after.meter} on {@after.date}"
    "{@after.machine} read {readings}, but {@fault.phrase}"
  }
}

// Returns the number of the first day whose work comes after the reading. So one evening is the
// same as the next morning.
fn next_day(reading: Reading) -> Int {
  reading.date.day_number() + match reading.taken {
    :morning => 0
    :evening => 1
  }
}

// Returns none if no day lies between the readings.
fn run_between(before: Reading, after: Reading) -> Run? {
  hours = after.meter - before.meter
  (first, end) = (next_day(before), next_day(after))
  if hours < 0 { fail BadReadings { before, after, fault: :backward } }
  if first == end {
    if hours > 0 { fail BadReadings { before, after, fault: :no_day_between } }
    return none
  }

  if hours > full_day * (end - first) { fail BadReadings { before, after, fault: :too_fast } }
  Run {
    machine: after.machine,
    first: Date.from_day_number(first),
    last: Date.from_day_number(end - 1),
    hours,
  }
}

// An entry that names a machine which the builder didn't have that day.
pub data NotOnHire { machine: Machine, date: Date }

pub NotOnHire is Shown {
  fn text(self) -> Text { "{@machine} wasn't on hire on {@date}" }
}

// Returns the runs in order of time. The hire's dates must have been checked.
pub fn runs_of(hire: Hire) -> List<Run> {
  machine = hire.delivery.machine
  var readings: List<Reading> = [
    Reading { date: hire.delivery.date, machine, meter: hire.delivery.meter, taken: :morning },
  ]
  for reading in hire.readings.sorted_by(reading => (reading.date, Int(reading.taken))) {
    if reading.machine != machine {
      fail NotOnHire { machine: reading.machine, date: reading.date }
    }

    readings.push(reading)
  }

  if hire.collection is some(collection) {
    readings.push(Reading {
      date: collection.date,
      machine,
      meter: collection.meter,
      taken: :evening,
    })
  }

  var runs = List<Run>()
  for at in 1..readings.size {
    if run_between(readings[at - 1], readings[at]) is some(run) { runs.push(run) }
  }

  runs
}

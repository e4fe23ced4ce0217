// Turns hour meter readings into runs, which say how long an engine ran over a range of days. First
// `logbook_of` sorts the readings by stint, and then `measure` goes from each one to the next.
import time { Date }
import ./machines { Stint }
import ./record { Hire, Hours, Machine, Reading }

part meter_rules, proofs/meter

pub const full_day: Hours = 24
const max_loading: Hours = 0.5  // A broken machine may run this long just to get onto the truck.

// What a meter gained between two readings. It can't tell on which of the days that happened.
pub data Run {
  machine: Machine,
  first: Date,
  last: Date,
  hours: Hours,
  is_guessed: Bool = false,  // Nobody took one of its readings, which goes by a breakdown report.
}

// Two readings that no meter could have given.
pub data BadReadings { before: Reading, after: Reading, fault: Fault }

pub table Fault  | phrase: Str {
  backward       | "a meter can't run backward"
  no_day_between | "there's no working time between them"
  too_fast       | "that's more than 24 hours a day"
}

pub BadReadings is Shown {
  fn text(self) -> Text {
    readings = "{@before.meter} on {@before.date} and then {@after.meter} on {@after.date}"
    "{@after.machine} read {readings}, but {@fault.phrase}"
  }
}

// Returns the number of the first day whose work comes after the reading. So one evening is the
// same as the next morning.
pub fn next_day(reading: Reading) -> Int {
  reading.date.day_number() + match reading.taken {
    :morning => 0
    :evening => 1
  }
}

// Returns none if no day lies between the readings.
fn run_between(before: Reading, after: Reading) -> Run? {
  claim if succeeds {
    before.meter <= after.meter and day_after(before) <= day_after(after)
  }

  claim if succeeds {
    if result is some(run) { lies_between(run, before, after) } else { before.meter == after.meter }
  }

  hours = after.meter - before.meter
  (first, end) = (next_day(before), next_day(after))
  if hours < 0 { fail BadReadings { before, after, fault: :backward } }
  if first == end {
    if hours > 0 { fail BadReadings { before, after, fault: :no_day_between } }
    return none
  }

  if hours > full_day * (end - first) { fail BadReadings { before, after, fault: :too_fast } }
  Run {
    machine: after.machine,
    first: Date.from_day_number(first),
    last: Date.from_day_number(end - 1),
    hours,
  }
}

fn opening_reading(stint: Stint) -> Reading {
  Reading { date: stint.first, machine: stint.machine, meter: stint.opening_meter, taken: :morning }
}

// Returns none while the machine is still out.
fn closing_reading(stint: Stint) -> Reading? {
  meter = try stint.closing_meter
  Reading { date: stint.last, machine: stint.machine, meter, taken: :evening }
}

// A machine may run elsewhere while it's away, but it can't come back with a lower meter.
pub fn check_returns(stints: [Stint]) {
  claim if fails { not share_no_hours(stints) }
  claim if succeeds and each_runs_forward(stints) { share_no_hours(stints) }

  var left_with = Map<Machine, Reading>()
  for at, stint in stints {
    // Each reading here is one that its machine left with, and it never left with a higher one.
    invariant every machine, reading in left_with {
      any i in 0..at {
        stints[i].machine == machine and stints[i].closing_meter == reading.meter
      }
    }

    invariant if each_runs_forward(stints) {
      share_no_hours(stints[..at]) and every i in 0..at {
        if stints[i].closing_meter is some(meter) {
          left_with.get(stints[i].machine) is some(reading) and meter <= reading.meter
        }
      }
    }

    after = opening_reading(stint)
    if left_with.get(stint.machine) is some(before) and after.meter < before.meter {
      fail BadReadings { before, after, fault: :backward }
    }

    if closing_reading(stint) is some(reading) { left_with[stint.machine] = reading }
  }
}

// Returns when a reading was taken, in hours from the start of day number 0.
fn hour_of(reading: Reading) -> Hours { full_day * next_day(reading) }

// The soonest that a machine could have done its work so far, by never stopping after a reading.
// The meters at a swap count as read in the morning as a machine comes and in the evening as it
// leaves, so without this, each return within a day would give it another 24 hours.
data Pace { since: Reading, done_at: Hours }

fn Pace.new(since: Reading) -> Pace { Pace { since, done_at: hour_of(since) } }

// Adds the work in one of the machine's stints. Fails if it couldn't have been done in time.
fn Pace.keep_up(edit self, series: [Reading]) {
  for at in 1..series.size {
    (before, after) = (series[at - 1], series[at])
    if @done_at <= hour_of(before) { self = Pace(before) }
    @done_at += after.meter - before.meter
    if @done_at > hour_of(after) { fail BadReadings { before: @since, after, fault: :too_fast } }
  }
}

// A machine that leaves broken did its last work on the day it broke, so its closing meter also
// stands for that evening. Otherwise the day of the swap would hide a weekend's work before it.
// Returns none if the meter itself shows that the machine ran later, or if loading it could explain
// the hours.
fn reading_at_breakdown(stint: Stint, latest: Reading, pace: Pace) -> Reading? {
  reading = Reading {
    date: try stint.broken_since,
    machine: stint.machine,
    meter: try stint.closing_meter,
    taken: :evening,
  }

  if reading.date == stint.last { return none }  // Its meter was really read that day.
  room = hour_of(reading) - max(hour_of(latest), pace.done_at)
  if max_loading < reading.meter - latest.meter <= room { reading } else { none }
}

pub data Logbook {
  // Each stint's readings in order, beginning with the one taken as its machine came.
  by_stint: List<List<Reading>>,
  readings: ProofOnly<List<Reading>>,  // As the record has them.
}

pub fn logbook_of(stints: [Stint], readings: [Reading]) -> Logbook {
  proved require machines.are_in_order(stints)
  claim if succeeds { result.readings == readings and result.is_of(stints) }

  var by_stint: List<List<Reading>> = stints.map(stint => [opening_reading(stint)])
  in_order = readings.sorted_by(reading => (reading.date, Int(reading.taken)))
  for done, reading in in_order {
    // Each series stays in order, and has just the readings so far that belong to its stint.
    invariant every series in by_stint { is_in_time_order(series) }
    invariant done == in_order.size or every series in by_stint {
      every i in 1..series.size { day_after(series[i]) <= day_after(in_order[done]) }
    }

    invariant every at, series in by_stint {
      every i in 1..series.size {
        readings.has(series[i]) and belongs_to(series[i], stints, at)
      }
    }

    invariant every at, series in by_stint {
      every i in 0..done {
        if belongs_to(in_order[i], stints, at) { series.has(in_order[i]) }
      }
    }

    which: machines.Which = if reading.taken is :morning { :earliest } else { :latest }
    by_stint[machines.find(stints, reading.machine, reading.date, which)].push(reading)
  }

  Logbook { by_stint, readings: proof_only(readings) }
}

// Returns the position of the last reading that was taken before the stint's last day of work.
pub fn before_last_day(series: [Reading], stint: Stint) -> Int {
  claim if is_in_time_order(series) {
    every at, reading in series {
      (at <= result) == (day_after(reading) <= stint.last.day_number())
    }
  }

  series.partition_point(reading => next_day(reading) <= stint.last.day_number()) - 1
}

// Adds the readings that a stint's closing meter stands for, if its machine has left. Returns the
// one that nobody took, if there is one.
fn close(edit series: List<Reading>, stint: Stint, pace: Pace) -> Reading? {
  claim is_closed(old series, series, stint)
  claim every reading in series {
    (old series).has(reading) or is_closing_on(reading, stint, stint.last) or result == reading
  }

  closing = closing_reading(stint) else return none

  // A reading from the stint's last evening only repeats the closing meter. If it differs, the
  // record will be refused, and the reason mustn't cite a reading that nobody took.
  at = before_last_day(series, stint)
  is_consistent = series[at + 1..].all(reading => reading.meter == closing.meter)
  guess = if is_consistent { reading_at_breakdown(stint, series[at], pace) } else { none }
  if guess is some(reading) { series.insert(at + 1, reading) }
  series.push(closing)
  guess
}

// Adds a run for each two readings in a row that have a day between them.
fn cut_into_runs(edit runs: List<Run>, series: [Reading], guess: Reading?) {
  claim if succeeds { is_rising(series) and has_runs_for(runs, series) }
  claim if succeeds {
    (old runs).is_prefix_of(runs)
      and every at in (old runs).size..runs.size { is_run_of(runs[at], series) }
  }

  claim if succeeds {
    every at in (old runs).size..runs.size {
      runs[at].is_guessed or any i in 1..series.size {
        lies_between(runs[at], series[i - 1], series[i])
          and guess != series[i - 1]
          and guess != series[i]
      }
    }
  }

  claim if succeeds and series.size > 0 {
    runs.sum(run => run.hours.units)
      == (old runs).sum(run => run.hours.units)
        + series[series.size - 1].meter.units
        - series[0].meter.units
  }

  for at in 1..series.size {
    if run_between(series[at - 1], series[at]) is some(run) {
      runs.push(Run { ..run, is_guessed: guess == series[at - 1] or guess == series[at] })
    }
  }
}

pub data Metering {
  // These are in order of time. Only the day of a swap is in more than one, since either machine
  // may have worked on it.
  runs: List<Run>,
  series: ProofOnly<List<List<Reading>>>,  // Each stint's readings.
}

pub fn measure(stints: [Stint], take logbook: Logbook) -> Metering {
  spec readings = (old logbook).readings
  proved require machines.are_in_order(stints) and logbook.is_of(stints)

  // No hour is lost, made up or counted twice.
  claim if succeeds {
    result.runs.sum(run => run.hours.units) == total_gain(stints, readings)
  }

  claim if succeeds { each_runs_forward(stints) }
  claim if succeeds { result.follows(stints, readings) }
  claim if succeeds {
    every run in result.runs { run.is_guessed or was_metered(run, stints, readings) }
  }

  var runs = List<Run>(), paces = Map<Machine, Pace>()
  var by_stint = take logbook.by_stint
  for number, stint in stints {
    // The runs so far are those of the earlier stints, and add up to what their meters gained.
    invariant runs.sum(run => run.hours.units)
      == range_list(0, number).sum(at => gain(stints, at, readings))
    invariant every at in 0..number { is_series_of(by_stint[at], stints, at, readings) }
    invariant every at in 0..number { has_runs_for(runs, by_stint[at]) }
    invariant every run in runs {
      any at in 0..number { is_run_of(run, by_stint[at]) }
    }

    invariant each_runs_forward(stints[..number])
    invariant every run in runs { run.is_guessed or was_metered(run, stints, readings) }

    spec log = by_stint[number]
    edit pace = paces.get_or_insert(stint.machine, Pace(opening_reading(stint)))
    guess = close(edit by_stint[number], stint, pace)
    cut_into_runs(edit runs, by_stint[number], guess)
    pace.keep_up(by_stint[number])
    proof ends_give_gain(log, by_stint[number], stints, number, readings)
    proof closing_completes(log, by_stint[number], stints, number, readings)
  }

  Metering { runs, series: proof_only(by_stint) }
}

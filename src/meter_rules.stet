// The terms in which claims say what the readings in a record mean.
part of meter

// Returns true if a reading in the record was taken during the stint at a position.
pub spec fn belongs_to(reading: Reading, stints: [Stint], at: Int) -> Bool {
  which: machines.Which = if reading.taken is :evening { :latest } else { :earliest }
  machines.is_meant(stints, at, reading.machine, reading.date, which)
}

pub spec fn opening_of(stint: Stint) -> Reading {
  Reading { date: stint.first, machine: stint.machine, meter: stint.opening_meter, taken: :morning }
}

pub spec fn is_closing_on(reading: Reading, stint: Stint, date: Date?) -> Bool {
  date == reading.date
    and reading.taken is :evening
    and reading.machine == stint.machine
    and stint.closing_meter == reading.meter
}

// Returns true if a stint's meter was read so: as its machine came, on site, or as it left.
pub spec fn was_read(reading: Reading, stints: [Stint], at: Int, readings: [Reading]) -> Bool {
  stint = stints.get(at) else return false
  reading == opening_of(stint)
    or (readings.has(reading) and belongs_to(reading, stints, at))
    or is_closing_on(reading, stint, stint.last)
}

// The code has its own version, next_day.
pub spec fn day_after(reading: Reading) -> Int {
  reading.date.day_number() + if reading.taken is :evening { 1 } else { 0 }
}

pub spec fn lies_between(run: Run, before: Reading, after: Reading) -> Bool {
  run.first.day_number() == day_after(before)
    and run.last.day_number() + 1 == day_after(after)
    and run.hours.units == after.meter.units - before.meter.units
    and run.machine == after.machine
}

// Returns true if a run lies between two readings that somebody took.
pub spec fn was_metered(run: Run, stints: [Stint], readings: [Reading]) -> Bool {
  any at in 0..stints.size {
    any before: Reading {
      any after: Reading {
        was_read(before, stints, at, readings)
          and was_read(after, stints, at, readings)
          and lies_between(run, before, after)
      }
    }
  }
}

// The series has all of a stint's readings, in order. Its only other one may be the closing meter
// of a machine that left broken, on the evening that it broke, if that's over half an hour more
// than the reading before.
pub spec fn is_series_of(series: [Reading], stints: [Stint], at: Int, readings: [Reading]) -> Bool {
  stint = stints.get(at) else return false
  is_rising(series)
    and (every reading: Reading {
      if was_read(reading, stints, at, readings) { series.has(reading) }
    })
    and every i, reading in series {
      was_read(reading, stints, at, readings) or may_be_guessed(series, i, stint)
    }
}

pub spec fn may_be_guessed(series: [Reading], at: Int, stint: Stint) -> Bool {
  0 < at < series.size
    and is_closing_on(series[at], stint, stint.broken_since)
    and series[at].meter.units - series[at - 1].meter.units > 5
}

pub spec fn is_rising(series: [Reading]) -> Bool {
  every at, reading in series {
    every earlier in 0..at {
      series[earlier].meter <= reading.meter and day_after(series[earlier]) <= day_after(reading)
    }
  }
}

// Whatever the meter gained between two readings in a row is one of the runs.
pub spec fn has_runs_for(runs: [Run], series: [Reading]) -> Bool {
  every at in 1..series.size {
    series[at].meter == series[at - 1].meter
      or any run in runs { lies_between(run, series[at - 1], series[at]) }
  }
}

pub spec fn is_run_of(run: Run, series: [Reading]) -> Bool {
  any at in 1..series.size { lies_between(run, series[at - 1], series[at]) }
}

// The runs are just what the meters gained from each reading to the next.
pub spec fn Metering.follows(self, stints: [Stint], readings: [Reading]) -> Bool {
  @series.size == stints.size
    and (every at, series in @series {
      is_series_of(series, stints, at, readings) and has_runs_for(@runs, series)
    })
    and every run in @runs {
      any series in @series { is_run_of(run, series) }
    }
}

// Returns the highest that a stint's meter has read while its machine was on site, in tenths.
pub spec fn highest_logged(stints: [Stint], at: Int, readings: [Reading]) -> Int {
  claim every reading in readings {
    if belongs_to(reading, stints, at) { reading.meter.units <= result }
  }

  claim if 0 <= at < stints.size {
    result >= stints[at].opening_meter.units
      and (result == stints[at].opening_meter.units or any reading in readings {
        belongs_to(reading, stints, at) and reading.meter.units == result
      })
  }

  reading = readings.last() else return stints.get(at)?.opening_meter.units else 0
  rest = highest_logged(stints, at, readings[..readings.size - 1])
  if belongs_to(reading, stints, at) { max(rest, reading.meter.units) } else { rest }
}

// Returns what a stint's meter gained, in tenths, until its machine left or was last read.
pub spec fn gain(stints: [Stint], at: Int, readings: [Reading]) -> Int {
  stint = stints.get(at) else return 0
  (stint.closing_meter?.units else highest_logged(stints, at, readings)) - stint.opening_meter.units
}

pub spec fn total_gain(stints: [Stint], readings: [Reading]) -> Int {
  range_list(0, stints.size).sum(at => gain(stints, at, readings))
}

// Each of a machine's stints begins at or above the meter that all its earlier ones ended with, so
// no two of them gain the same hour.
pub spec fn share_no_hours(stints: [Stint]) -> Bool {
  every at, stint in stints {
    every earlier in 0..at {
      if stints[earlier].machine == stint.machine and stints[earlier].closing_meter is some(meter) {
        meter <= stint.opening_meter
      }
    }
  }
}

// The series has the stint's opening meter, and then just the readings that belong to it.
pub spec fn is_log_of(series: [Reading], stints: [Stint], at: Int, readings: [Reading]) -> Bool {
  0 <= at < stints.size
    and series.size > 0
    and series[0] == opening_of(stints[at])
    and (every i in 1..series.size {
      readings.has(series[i]) and belongs_to(series[i], stints, at)
    })
    and every reading in readings {
      if belongs_to(reading, stints, at) { series.has(reading) }
    }
}

pub spec fn is_in_time_order(series: [Reading]) -> Bool {
  every at, reading in series {
    every earlier in 0..at { day_after(series[earlier]) <= day_after(reading) }
  }
}

pub spec fn each_runs_forward(stints: [Stint]) -> Bool {
  every stint in stints {
    if stint.closing_meter is some(meter) { stint.opening_meter <= meter }
  }
}

pub spec fn Logbook.is_of(self, stints: [Stint]) -> Bool {
  @by_stint.size == stints.size and every at, series in @by_stint {
    is_log_of(series, stints, at, @readings) and is_in_time_order(series)
  }
}

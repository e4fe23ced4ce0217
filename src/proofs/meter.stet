// What the proofs in meter.stet need to know about a stint's series of readings.
part of meter

// The series has the stint's opening meter, and then just the readings that belong to it.
spec fn is_log_of(series: [Reading], stints: [Stint], at: Int, readings: [Reading]) -> Bool {
  0 <= at < stints.size
    and series.size > 0
    and series[0] == opening_of(stints[at])
    and (every i in 1..series.size {
      readings.has(series[i]) and belongs_to(series[i], stints, at)
    })
    and every reading in readings {
      if belongs_to(reading, stints, at) { series.has(reading) }
    }
}

// The series is the log, with the closing meter if there is one.
spec fn is_closed(log: [Reading], series: [Reading], stint: Stint) -> Bool {
  meter = stint.closing_meter else return series == log
  log.size > 0
    and series.size > 0
    and series[0] == log[0]
    and (every reading in log { series.has(reading) })
    and (every at, reading in series {
      log.has(reading)
        or is_closing_on(reading, stint, stint.last)
        or may_be_guessed(series, at, stint)
    })
    and series[series.size - 1]
      == Reading { date: stint.last, machine: stint.machine, meter, taken: :evening }
}

spec fn each_runs_forward(stints: [Stint]) -> Bool {
  every stint in stints {
    if stint.closing_meter is some(meter) { stint.opening_meter <= meter }
  }
}

spec fn is_in_time_order(series: [Reading]) -> Bool {
  every at, reading in series {
    every earlier in 0..at { day_after(series[earlier]) <= day_after(reading) }
  }
}

proof fn latest_is_last(series: [Reading], stints: [Stint], at: Int, readings: [Reading]) {
  require machines.are_in_order(stints),
    is_log_of(series, stints, at, readings),
    is_in_time_order(series)

  spec latest = series[series.size - 1]
  claim was_read(latest, stints, at, readings)
  claim every reading: Reading {
    if was_read(reading, stints, at, readings) {
      day_after(reading) <= stints[at].last.day_number() + 1
        and (stints[at].closing_meter is not none or day_after(reading) <= day_after(latest))
    }
  }
}

proof fn latest_before_last_day(
  series: [Reading],
  stints: [Stint],
  at: Int,
  readings: [Reading],
  position: Int,
) {
  require is_log_of(series, stints, at, readings), is_in_time_order(series)
  require 0 <= position < series.size
  require every i, reading in series {
    (i <= position) == (day_after(reading) <= stints[at].last.day_number())
  }

  claim was_read(series[position], stints, at, readings)
  claim every other: Reading {
    if was_read(other, stints, at, readings) and day_after(other) <= stints[at].last.day_number() {
      day_after(other) <= day_after(series[position])
    }
  }
}

proof fn ends_give_gain(
  log: [Reading],
  series: [Reading],
  stints: [Stint],
  at: Int,
  readings: [Reading],
) {
  require is_log_of(log, stints, at, readings),
    is_closed(log, series, stints[at]),
    is_rising(series)
  claim series.size > 0
    and series[series.size - 1].meter.units - series[0].meter.units == gain(stints, at, readings)
}

proof fn closing_completes(
  log: [Reading],
  series: [Reading],
  stints: [Stint],
  at: Int,
  readings: [Reading],
) {
  require is_log_of(log, stints, at, readings),
    is_closed(log, series, stints[at]),
    is_rising(series)
  claim is_series_of(series, stints, at, readings)
}

pub proof fn gain_of_finished_hire(stints: [Stint], hire: Hire, last: Date) {
  require machines.follow_swaps(stints, hire, last)
  claim if hire.collection is some(collection) {
    left = hire.swaps.sum(swap => swap.old_meter.units) + collection.meter.units
    came = hire.delivery.meter.units + hire.swaps.sum(swap => swap.new_meter.units)
    total_gain(stints, hire.readings) == left - came
  }

  spec swaps = machines.swaps_in_order(hire)
  gain_before(stints, hire, last, swaps.size)
}

// The first `count` stints were each ended by a swap, and all but the first begun by one.
proof fn gain_before(stints: [Stint], hire: Hire, last: Date, count: Int) {
  require machines.follow_swaps(stints, hire, last), 0 <= count < stints.size

  spec swaps = machines.swaps_in_order(hire)[..count]
  claim range_list(0, count).sum(at => gain(stints, at, hire.readings))
    == swaps.sum(swap => swap.old_meter.units)
      - swaps.sum(swap => swap.new_meter.units)
      + stints[count].opening_meter.units
      - hire.delivery.meter.units

  if count > 0 { gain_before(stints, hire, last, count - 1) }
}

pub proof fn settled_before(first: Int, stints: [Stint], readings: [Reading]) {
  claim if is_first_unsettled(first, stints, readings) {
    every day: Int { is_settled(day, stints, readings) == (day < first) }
  }
}

// What the proofs in meter.stet need to know about a stint's series of readings.
part of meter

// The series is the log, with the closing meter if there is one.
spec fn is_closed(log: [Reading], series: [Reading], stint: Stint) -> Bool {
  meter = stint.closing_meter else return series == log
  log.size > 0
    and series.size > 0
    and series[0] == log[0]
    and (every reading in log { series.has(reading) })
    and (every at, reading in series {
      log.has(reading)
        or is_closing_on(reading, stint, stint.last)
        or may_be_guessed(series, at, stint)
    })
    and series[series.size - 1]
      == Reading { date: stint.last, machine: stint.machine, meter, taken: :evening }
}

proof fn ends_give_gain(
  log: [Reading],
  series: [Reading],
  stints: [Stint],
  at: Int,
  readings: [Reading],
) {
  require is_log_of(log, stints, at, readings),
    is_closed(log, series, stints[at]),
    is_rising(series)
  claim series.size > 0
    and series[series.size - 1].meter.units - series[0].meter.units == gain(stints, at, readings)
}

proof fn closing_completes(
  log: [Reading],
  series: [Reading],
  stints: [Stint],
  at: Int,
  readings: [Reading],
) {
  require is_log_of(log, stints, at, readings),
    is_closed(log, series, stints[at]),
    is_rising(series)
  claim is_series_of(series, stints, at, readings)
}

pub proof fn gain_of_finished_hire(stints: [Stint], hire: Hire, last: Date) {
  require machines.follow_swaps(stints, hire, last)
  claim if hire.collection is some(collection) {
    left = hire.swaps.sum(swap => swap.old_meter.units) + collection.meter.units
    came = hire.delivery.meter.units + hire.swaps.sum(swap => swap.new_meter.units)
    total_gain(stints, hire.readings) == left - came
  }

  spec swaps = machines.swaps_in_order(hire)
  gain_before(stints, hire, last, swaps.size)
}

// The first `count` stints were each ended by a swap, and all but the first begun by one.
proof fn gain_before(stints: [Stint], hire: Hire, last: Date, count: Int) {
  require machines.follow_swaps(stints, hire, last), 0 <= count < stints.size

  spec swaps = machines.swaps_in_order(hire)[..count]
  claim range_list(0, count).sum(at => gain(stints, at, hire.readings))
    == swaps.sum(swap => swap.old_meter.units)
      - swaps.sum(swap => swap.new_meter.units)
      + stints[count].opening_meter.units
      - hire.delivery.meter.units

  if count > 0 { gain_before(stints, hire, last, count - 1) }
}

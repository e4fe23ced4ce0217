// Lemmas for the claims in finality.stet.
part of finality

// The day is the one after a stint's latest reading from before its last day.
spec fn is_first_unread(day: Int, stints: [Stint], at: Int, readings: [Reading]) -> Bool {
  stint = stints.get(at) else return false
  day <= stint.last.day_number()
    and (any reading: Reading {
      was_read(reading, stints, at, readings) and day_after(reading) == day
    })
    and every other: Reading {
      if was_read(other, stints, at, readings) and day_after(other) <= stint.last.day_number() {
        day_after(other) <= day
      }
    }
}

proof fn latest_is_last(series: [Reading], stints: [Stint], at: Int, readings: [Reading]) {
  require machines.are_in_order(stints),
    is_log_of(series, stints, at, readings),
    is_in_time_order(series)

  spec latest = series[series.size - 1]
  claim was_read(latest, stints, at, readings)
  claim every reading: Reading {
    if was_read(reading, stints, at, readings) {
      day_after(reading) <= stints[at].last.day_number() + 1
        and (stints[at].closing_meter is not none or day_after(reading) <= day_after(latest))
    }
  }
}

pub proof fn settled_before(first: Int, stints: [Stint], readings: [Reading]) {
  claim if is_first_unsettled(first, stints, readings) {
    every day: Int { is_settled(day, stints, readings) == (day < first) }
  }
}

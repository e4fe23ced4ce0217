// The terms in which claims say which days' hours are settled.
part of finality

// Returns `at`, unless that stint's machine began its first day on site, left, came back, and
// hasn't been read since, before its last day. Then the stint that began that day takes its place.
pub spec fn settling_stint(stints: [Stint], at: Int, readings: [Reading]) -> Int {
  decreases at

  stint = stints.get(at) else return at
  earlier = stints.find_where(other => other.last >= stint.first) else return at
  is_read = any reading: Reading {
    was_read(reading, stints, at, readings)
      and stint.first.day_number() < day_after(reading) <= stint.last.day_number()
  }

  is_back = earlier < at and stints[earlier].machine == stint.machine
  if is_back and not is_read { settling_stint(stints, earlier, readings) } else { at }
}

// Returns true if a reading settles the days before it. It's either of the machine that began the
// last day, from before that day's work and any unread return, or of the one that ended it, from
// that evening, unless that one has been down since an earlier day.
pub spec fn settles(reading: Reading, stints: [Stint], at: Int, readings: [Reading]) -> Bool {
  today = stints.last()?.last else return false
  was_read(reading, stints, at, readings)
    and if day_after(reading) > today.day_number() {
      at == stints.size - 1 and not (stints[at].broken_since is some(date) and date < today)
    } else {
      stints.find_where(stint => stint.last >= today) is some(began_today)
        and at == settling_stint(stints, began_today, readings)
        and day_after(reading) <= stints[at].last.day_number()
    }
}

// Returns true if the meter has been read since the day with this number, for good.
pub spec fn is_settled(day: Int, stints: [Stint], readings: [Reading]) -> Bool {
  any at in 0..stints.size {
    any reading: Reading {
      settles(reading, stints, at, readings) and day < day_after(reading)
    }
  }
}

pub spec fn is_still_out(stints: [Stint]) -> Bool {
  stints.last() is some(stint) and stint.closing_meter is none
}

pub spec fn is_first_unsettled(day: Int, stints: [Stint], readings: [Reading]) -> Bool {
  is_settled(day - 1, stints, readings) and not is_settled(day, stints, readings)
}

import ./samples {
  broke, called_off, collected, evening, june, morning, open_hire, swapped, time_of,
}

// Writes out a record, for values that a Hire couldn't hold. Each of `terms` and `entries` is one
// more field. By default, it's the shortest record there can be.
pub fn record_text(
  day_rate: Str = "100",
  double_shift_rate: Str = "150",
  included_hours: Str = "8",
  date: Str = "2026-06-01",
  machine: Str = "A",
  meter: Str = "0",
  terms: [Str] = [],
  entries: [Str] = [],
) -> Text {
  """
    \{"reference": "H-1", "customer": "Ann",
    "terms": \{"day_rate": {day_rate}, "double_shift_rate": {double_shift_rate},
      "included_hours": {included_hours}{more_fields(terms)}},
    "delivery": \{"date": "{date}", "machine": "{machine}", "meter": {meter}}{more_fields(entries)}}
    """
}

fn more_fields(fields: [Str]) -> Text { fields.map(field => ", {field}").join("") }

test "a record needs only its terms and a delivery" {
  terms = Terms {
    day_rate: 100,
    double_shift_rate: 150,
    included_hours: 8,
    cycle_days: 28,
    period_days: none,
    free_weekends: false,
    borrow_hours: false,
    return_cutoff: time_of("09:00"),
  }

  expect read(record_text()) == Hire { ..open_hire(), terms }
}

test "every optional field is read by the name that README.md gives it" {
  terms = [
    `"cycle_days": 14, "period_days": 7, "return_cutoff": "10:00"`,
    `"free_weekends": true, "borrow_hours": true`,
  ]
  entries = [
    `"readings": [{"date": "2026-06-01", "machine": "A", "meter": 7.5}`,
    `{"date": "2026-06-02", "machine": "A", "meter": 7.5, "taken": "morning"}]`,
    `"rain_days": ["2026-06-02"]`,
    `"breakdowns": [{"date": "2026-06-03", "machine": "A", "repaired": "2026-06-04"}`,
    `{"date": "2026-06-05", "machine": "A"}]`,
    `"swaps": [{"date": "2026-06-08", "old_machine": "A", "old_meter": 20`,
    `"new_machine": "B", "new_meter": 50}]`,
    `"return_call": {"date": "2026-06-09", "time": "08:30"}`,
    `"collection": {"date": "2026-06-10", "meter": 57}`,
  ]
  expect read(record_text(terms: terms, entries: entries)) == Hire {
    ..open_hire(),
    terms: Terms {
      ..open_hire().terms,
      cycle_days: 14,
      period_days: 7,
      return_cutoff: time_of("10:00"),
      borrow_hours: true,
    },
    readings: [evening(1, 7.5), morning(2, 7.5)],
    rain_days: [june(2)],
    breakdowns: [broke(3, repaired: 4), broke(5)],
    swaps: [swapped(8, "A", 20, "B", 50)],
    return_call: called_off(9, "08:30"),
    collection: collected(10, 57),
  }
}

test "a bad value is refused, with its place" {
  expect read(record_text(day_rate: "-1")) fails json.Error { path: "terms.day_rate", .. }
  expect read(record_text(day_rate: "1.005")) fails json.Error { path: "terms.day_rate", .. }
  expect read(record_text(double_shift_rate: "99")) fails json.Error { path: "terms", .. }
  expect read(record_text(included_hours: "24.1")) fails json.Error {
    path: "terms.included_hours",
    ..,
  }

  expect read(record_text(terms: [`"cycle_days": 0`])) fails json.Error {
    path: "terms.cycle_days",
    ..,
  }

  expect read(record_text(meter: "-0.1")) fails json.Error { path: "delivery.meter", .. }
  expect read(record_text(date: "2026-06-31")) fails json.Error { path: "delivery.date", .. }
  expect read(record_text(machine: " ")) fails json.Error { path: "delivery.machine", .. }
}

test "a misspelled field is refused" {
  expect read(record_text(terms: [`"cycle": 7`])) fails json.Error { .. }
}

test "a repair can't come before its breakdown" {
  breakdowns = `"breakdowns": [{"date": "2026-06-03", "machine": "A", "repaired": "2026-06-02"}]`
  expect read(record_text(entries: [breakdowns])) fails json.Error { path: "breakdowns[0]", .. }
}

test "the latest date may be that of a repair" {
  hire = Hire { ..open_hire(), rain_days: [june(3), june(2)] }
  expect hire.latest_date() == june(3)
  expect Hire { ..hire, breakdowns: [broke(2, repaired: 5)] }.latest_date() == june(5)
}

import ./samples { broke, june, open_hire, time_of }

const shortest = """
  \{"reference": "H-1", "customer": "Ann",
  "terms": \{"day_rate": 100, "double_shift_rate": 150, "included_hours": 8},
  "delivery": \{"date": "2026-06-01", "machine": "A", "meter": 0}}
  """

test "a record needs only its terms and a delivery" {
  terms = Terms {
    day_rate: 100,
    double_shift_rate: 150,
    included_hours: 8,
    cycle_days: 28,
    period_days: none,
    free_weekends: false,
    borrow_hours: false,
    return_cutoff: time_of("09:00"),
  }

  expect read(shortest) == Hire { ..open_hire(), terms }
}

test "a bad value is refused, with its place" {
  expect read(shortest.replace("100", "-1")) fails json.Error { path: "terms.day_rate", .. }
  expect read(shortest.replace("100", "1.005")) fails json.Error { path: "terms.day_rate", .. }
  expect read(shortest.replace("150", "99")) fails json.Error { path: "terms", .. }
  expect read(shortest.replace(": 8", ": 24.1")) fails json.Error {
    path: "terms.included_hours",
    ..,
  }

  expect read(shortest.replace(": 8", `: 8, "cycle_days": 0`)) fails json.Error {
    path: "terms.cycle_days",
    ..,
  }

  expect read(shortest.replace(": 0", ": -0.1")) fails json.Error { path: "delivery.meter", .. }
  expect read(shortest.replace("06-01", "06-31")) fails json.Error { path: "delivery.date", .. }
  expect read(shortest.replace(`"A"`, `" "`)) fails json.Error { path: "delivery.machine", .. }
}

test "a misspelled field is refused" {
  expect read(shortest.replace("100", `100, "cycle": 7`)) fails json.Error { .. }
}

test "a repair can't come before its breakdown" {
  breakdowns = `"breakdowns": [{"date": "2026-06-03", "machine": "A", "repaired": "2026-06-02"}]`
  expect read(shortest.replace(`"terms"`, breakdowns + `, "terms"`)) fails json.Error {
    path: "breakdowns[0]",
    ..,
  }
}

test "the latest date may be that of a repair" {
  hire = Hire { ..open_hire(), rain_days: [june(3), june(2)] }
  expect hire.latest_date() == june(3)
  expect Hire { ..hire, breakdowns: [broke(2, repaired: 5)] }.latest_date() == june(5)
}

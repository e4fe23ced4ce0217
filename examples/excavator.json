{
  "reference": "H-1042",
  "customer": "Okafor Groundworks",
  "terms": {
    "day_rate": 180.00,
    "double_shift_rate": 270.00,
    "included_hours": 8,
    "free_weekends": true,
    "cycle_days": 14,
    "period_days": 7,
    "return_cutoff": "10:00"
  },
  "delivery": {"date": "2026-06-01", "machine": "EX-14", "meter": 1200.0},
  "readings": [
    {"date": "2026-06-03", "machine": "EX-14", "meter": 1214.0},
    {"date": "2026-06-04", "machine": "EX-14", "meter": 1217.5},
    {"date": "2026-06-05", "machine": "EX-14", "meter": 1225.0},
    {"date": "2026-06-08", "machine": "EX-14", "meter": 1231.0, "taken": "morning"},
    {"date": "2026-06-15", "machine": "EX-22", "meter": 442.0, "taken": "morning"}
  ],
  "rain_days": ["2026-06-02", "2026-06-04"],
  "breakdowns": [{"date": "2026-06-09", "machine": "EX-14"}],
  "swaps": [
    {
      "date": "2026-06-10",
      "old_machine": "EX-14",
      "old_meter": 1241.0,
      "new_machine": "EX-22",
      "new_meter": 410.0
    }
  ],
  "return_call": {"date": "2026-06-17", "time": "08:30"},
  "collection": {"date": "2026-06-18", "meter": 455.0}
}

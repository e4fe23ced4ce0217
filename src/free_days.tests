import ./machines
import ./record { Hire, Swap }
import ./samples { evening, june, morning, open_hire, swapped }

// Returns the span of each run that has hours, as the days of June that it goes from and to, and
// whether it took a free day for a return.
fn spans_by(hire: Hire, as_of: Int) -> List<(Int, Int, Bool)> {
  stints = machines.stints_of(hire, june(as_of))
  var days = calendar.days_of(hire, stints, june(as_of))
  runs = meter.runs_of(hire, last: as_of).filter(run => run.hours > 0)
  charge_worked(edit days, june(1), runs)
    .map(span => (span.first + 1, span.end, span.has_day_for_return))
}

test "a return costs a free day if a run doesn't fit beside its machine's earlier hours" {
  swaps: List<Swap> = [swapped(5, "A", 6, "A", 6)]
  hire = Hire { ..open_hire(), swaps, readings: [morning(5, 0), evening(7, 26)] }
  expect spans_by(hire, as_of: 7) == [(5, 5, false), (5, 7, true)]
}

test "a return costs a free day if a run doesn't fit beside its machine's later hours" {
  swaps: List<Swap> = [swapped(8, "A", 20, "A", 20)]
  hire = Hire { ..open_hire(), swaps, readings: [evening(5, 0), evening(8, 40)] }
  expect spans_by(hire, as_of: 8) == [(6, 8, true), (8, 8, false)]
}

test "a return costs nothing if a later run proves the free day anyway" {
  swaps: List<Swap> = [swapped(5, "A", 20, "A", 20), swapped(6, "A", 40, "A", 40)]
  hire = Hire { ..open_hire(), swaps, readings: [morning(5, 0), evening(6, 42)] }
  expect spans_by(hire, as_of: 6) == [(5, 5, false), (5, 5, false), (6, 6, false)]
}

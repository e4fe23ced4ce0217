// Says in words why a day costs what it does.
import ./calendar { Day }
import ./meter { Run }

fn run_text(run: Run) -> Text {
  days = if run.first == run.last { "that day" } else { "from {run.first} to {run.last}" }
  "{run.machine} ran {run.hours} h {days}"
}

pub fn day(day: Day) -> Text {
  waiver = day.waiver else return "on hire"
  if not day.is_charged() { return waiver.phrase }
  evidence = day.runs.filter(run => run.hours > 0).map(run_text).join(" and ")
  "{waiver.phrase}, but {evidence}"
}

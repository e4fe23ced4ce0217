// Says in words why a day or a period costs what it does.
import ./calendar { Day }
import ./meter { Run }
import ./pricing { Period }

fn run_text(run: Run) -> Text {
  days = if run.first == run.last { "that day" } else { "from {run.first} to {run.last}" }
  source = if run.is_guessed { " (going by the breakdown report)" } else { "" }
  "{run.machine} ran {run.hours} h {days}{source}"
}

fn charge_reason(day: Day) -> Text {
  waiver = day.waiver else return "on hire"
  if not day.is_charged() { return waiver.phrase }
  evidence = day.runs.filter(run => run.hours > 0).map(run_text).join(" and ")
  "{waiver.phrase}, but {evidence}"
}

pub fn day(day: Day) -> Text {
  reason = charge_reason(day)
  if day.replaced is some(machine) { "{reason}; replaces {machine}" } else { reason }
}

// Says how a period's hours compare with those paid for, and whether they rest on a guess.
fn hours_verdict(period: Period) -> Text {
  comparison = if period.shift is :double { "over" } else { "within" }
  borrowed = if period.borrowed_hours() is some(hours) { " and {hours} h borrowed" } else { "" }
  source = if period.is_guessed { " (hours going by the breakdown report)" } else { "" }
  "{comparison} the {period.included_hours} h included{borrowed}{source}"
}

pub fn period(period: Period) -> Text {
  days = "{period.charged_days.with_noun("day", "days")} at {period.rate.text().with_commas()}"
  match period.shift {
    :single => "{days}, {hours_verdict(period)}"
    :double => "{days} for double shift, {hours_verdict(period)}"
  }
}

// Explains a day that's shown apart from its period, whose figures set a charged day's rate.
pub fn day_with_rate(period: Period, shown: Day) -> Text {
  reason = day(shown)
  if not shown.is_charged() { return reason }
  match period.shift {
    :single => "{reason}; day rate for {period.hours} h, {hours_verdict(period)}"
    :double => "{reason}; double shift for {period.hours} h, {hours_verdict(period)}"
  }
}

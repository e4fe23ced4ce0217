// Puts the engine's hours on the days of a hire, in three steps:
// 1. free_days.stet charges the free days that the meter proves were worked. No later step changes
//    which days are charged.
// 2. sharing.stet shares each run's hours among its charged days, a run at a time.
// 3. chains.stet holds a machine to 24 hours a day where several of its runs meet. That only
//    happens if it's back within a day, so most hires have nothing to do here.
import time { Date }
import ./calendar { Day }
import ./chains
import ./free_days
import ./meter { Run }
import ./record { Hours, Machine, Terms }
import ./sharing

part usage_rules, proofs/usage

// The days that a run's hours may go on, which are the charged ones from position `first` up to
// `end`. That leaves out the run's last day if step 1 left it free, or charged it for a later run.
pub data Span {
  run: read Run,
  first: Int,
  end: Int,
  has_day_for_return: Bool,  // It took a free day that none of its machine's runs would alone.
  shares: List<Hours> = [],  // The hours that step 2 gave each day from `first` up to `end`.
}

// Adds the runs to the days that they cover. `days` are all of a hire's, from `start`.
pub fn add_runs(edit days: [Day], start: Date, runs: [Run], terms: Terms) {
  // No hour is lost, made up or counted twice.
  claim has_only_gained(old days, days)
  claim total_tenths(days) == total_tenths(old days) + runs.sum(run => run.hours.units)
  claim if charge_all_work(old days) { charge_all_work(days) }

  // Work that the meter proves is always charged, and no other free day is lost.
  claim if (every day in old days { not day.is_worked }) { are_charged_for(days, start, runs) }

  var spans = free_days.charge_worked(edit days, start, runs)
  spec charged = days
  sharing.share_out(edit days, edit spans, terms.included_hours)
  chains.level_all(edit days, spans, terms)
  proof stay_charged_for(charged, days, start, runs)
}

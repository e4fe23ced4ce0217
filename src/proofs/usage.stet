// Lemmas for the claims in usage.stet and its steps.
part of usage

// Adding a run never frees a day, so an unchanged count means that the same days are charged.
pub proof fn charges_stay(before: [Day], after: [Day]) {
  require has_only_gained(before, after)
  claim charged_count(before) <= charged_count(after)
  claim if charged_count(before) == charged_count(after) {
    every at in 0..after.size { after[at].is_charged() == before[at].is_charged() }
  }

  if before.size > 0 {
    charges_stay(before[..before.size - 1], after[..after.size - 1])
  }
}

// A later run can't undo what an earlier one proved.
pub proof fn stays_explained(before: [Day], after: [Day], start: Date, run: Run) {
  require has_only_gained(before, after)
  claim if is_explained(before, start, run) { is_explained(after, start, run) }
}

// What a run proves depends on the waivers alone, and not on the runs that came before it.
pub proof fn takes_the_same(before: [Day], after: [Day], start: Date, run: Run) {
  require has_only_gained(before, after)
  claim ordinary_count(days_under(before, start, run))
    == ordinary_count(days_under(after, start, run))
}

pub proof fn proves_the_same(before: [Day], after: [Day], start: Date, runs: [Run]) {
  require has_only_gained(before, after)
  claim every run in runs {
    days_proved(before, start, runs, run) == days_proved(after, start, runs, run)
  }

  claim runs.sum(run => days_proved(before, start, runs, run))
    == runs.sum(run => days_proved(after, start, runs, run))

  prove every run in runs {
    days_proved(before, start, runs, run) == days_proved(after, start, runs, run)
  } by {
    takes_the_same(before, after, start, run)
  }
}

// Moving hours among the charged days undoes nothing that was proved of them.
proof fn stay_charged_for(before: [Day], after: [Day], start: Date, runs: [Run]) {
  require has_only_gained(before, after), has_only_gained(after, before)
  claim if are_charged_for(before, start, runs) { are_charged_for(after, start, runs) }

  if are_charged_for(before, start, runs) {
    prove every run in runs { is_explained(after, start, run) } by {
      stays_explained(before, after, start, run)
    }

    proves_the_same(before, after, start, runs)
  }
}

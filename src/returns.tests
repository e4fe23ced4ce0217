// Bills hires whose machines keep leaving and coming back, and checks the charged days against a
// search of every choice of free days. Unlike a diary's, these hours needn't be possible.
import ./billing
import ./diary { AOrB, Stretch, fit }
import ./meter { BadReadings }
import ./record { Hire, Hours }
import ./samples { billed_days, collected, enter_swap, evening, june, open_hire, totals }

// A diary's amounts of work seldom fill a day between them, as these do.
table LongWork | tenths: Int {
  idle         | 0
  started      | 1
  half         | 120
  long         | 200
  nonstop      | 240
}

// The machine that's on site does some work, and is then swapped.
data Turn { work: LongWork, replacement: AOrB }

data Sheet { rain: Bool, turns: List<Turn>, work: LongWork, is_read: Bool } where turns.size <= 3
type Sheets = List<Sheet> where 1 <= it.size <= 7

// Returns a finished hire with an invoice for each day, and the work between its readings.
fn hire_from(sheets: [Sheet]) -> (Hire, List<Stretch>) {
  var hire = open_hire(), stretches = List<Stretch>(), meter: Hours = 0
  var open = Stretch { machine: "A", start: 0, end: 0, tenths: 0, was_read: true }
  hire.terms.free_weekends = false
  hire.terms.cycle_days = 1
  for at, sheet in sheets {
    day = at + 1
    if sheet.rain { hire.rain_days.push(june(day)) }
    for turn in sheet.turns {
      stretches.push(Stretch { ..open, end: day, tenths: open.tenths + turn.work.tenths })
      machine = turn.replacement.name.upper_ascii()
      meter =
        enter_swap(edit hire, day, open.machine, meter + Hours.units(turn.work.tenths), machine)
      open = Stretch { ..open, machine, start: at, tenths: 0 }
    }

    meter += Hours.units(sheet.work.tenths)
    open.tenths += sheet.work.tenths
    if sheet.is_read or day == sheets.size {
      hire.readings.push(evening(day, meter, open.machine))
      stretches.push(Stretch { ..open, end: day })
      open = Stretch { ..open, start: day, tenths: 0 }
    }
  }

  hire.collection = collected(sheets.size, meter)
  (hire, stretches)
}

// Returns which days to charge, or none if no choice will do. Of the fewest, it takes the latest.
fn best_choice(sheets: [Sheet], stretches: [Stretch]) -> List<Bool>? {
  var choices: List<List<Bool>> = [[]]
  for sheet in sheets {
    charged = choices.map(choice => choice + [true])
    choices = if sheet.rain { choices.map(choice => choice + [false]) + charged } else { charged }
  }

  choices
    .filter(choice => fit(stretches, choice))
    .min_by(choice => (choice.count(is_charged => is_charged), choice))
}

// With one period, nothing stops an estimate from moving to a day that has room.
fn expect_possible_days(take hire: Hire, size: Int) {
  hire.terms.cycle_days = size
  for day in billed_days(hire, as_of: size) {
    machines = Set.of(day.runs.filter(run => run.hours > 0).map(run => run.machine))
    expect day.hours.units <= 240 * machines.size
    expect day.is_charged() == (day.waiver is none or day.hours > 0)
  }
}

// Gives the machine a new name at every swap, so that each stint has its own 24 hours a day.
fn without_returns(take hire: Hire) -> Hire {
  var machine = hire.delivery.machine
  for at, edit swap in hire.swaps {
    swap.old_machine = machine
    machine = "M{at}"
    swap.new_machine = machine
  }

  for edit reading in hire.readings {
    reading.machine = hire.swaps.last_where(swap => swap.date <= reading.date)?.new_machine else "A"
  }

  hire
}

// A free day that two machines may have worked is left out, since the old one's hours don't count
// as fitting there if only the replacement proves it (see NOTES.md).
fn expect_charges_kept(sheets: [Sheet], hire: Hire, stretches: [Stretch]) {
  apart = without_returns(hire)
  days = billed_days(apart, as_of: sheets.size)
  was_open = List.filled_by(days.size, at => {
    worked = stretches.filter(stretch => stretch.start <= at < stretch.end and stretch.tenths > 0)
    days[at].waiver is none
      or (days[at].is_charged() and worked.all(stretch => stretch.machine == worked[0].machine))
  })

  if fit(stretches, was_open) {
    expect totals(hire, sheets.size) == totals(apart, sheets.size)
  }
}

fn expect_best_choice(sheets: [Sheet]) {
  (hire, stretches) = hire_from(sheets)
  if best_choice(sheets, stretches) is some(choice) {
    expect billed_days(hire, as_of: sheets.size).map(day => day.is_charged()) == choice
    expect_possible_days(hire, sheets.size)
    expect_charges_kept(sheets, hire, stretches)
  } else {
    expect billing.bill(hire, june(sheets.size)) fails BadReadings { fault: :too_fast, .. }
  }
}

test "the fewest and latest free days are charged that give no machine over 24 hours a day" (
  sheets: Sheets,
) {
  expect_best_choice(sheets)
}

// Generated sheets seldom come close to filling their days without going over.
test "the fewest and latest free days are charged on any four days of long work, rain and returns" {
  set_time_limit(120s)
  dry = Sheet { rain: false, turns: [], work: :long, is_read: false }
  back = Turn { work: :idle, replacement: :a }
  sheets = [
    dry,
    Sheet { ..dry, turns: [back] },
    Sheet { ..dry, turns: [Turn { ..back, work: :nonstop }], work: :started },
    Sheet { ..dry, turns: [Turn { work: :half, replacement: :b }, back], work: :half },
    Sheet { ..dry, rain: true, work: :idle },
    Sheet { ..dry, rain: true, work: :started },
    Sheet { ..dry, rain: true, turns: [Turn { ..back, work: :long }], work: :idle },
    Sheet { ..dry, rain: true, turns: [Turn { work: :idle, replacement: :b }], work: :started },
  ]
  for first in sheets {
    for second in sheets {
      for third in sheets {
        for fourth in sheets { expect_best_choice([first, second, third, fourth]) }
      }
    }
  }
}

// Each run is shared out by itself, so a machine that's back within a day can be given over 24
// hours of that day. This moves the excess to its nearest charged days that the readings allow.
import time { Date }
import ./calendar { Day }
import ./meter { Run, full_day }
import ./record { Hours, Machine, Terms }
import ./usage { Sharing }

// The same days are charged, for the same hours in all.
pub spec fn moves_only_hours(before: [Day], after: [Day]) -> Bool {
  usage.has_only_gained(before, after)
    and usage.has_only_gained(after, before)
    and usage.total_tenths(after) == usage.total_tenths(before)
    and (usage.charge_all_work(after) or not usage.charge_all_work(before))
}

// Returns the positions of each spell: two or more runs of a machine that meet on charged days.
fn spells_in(sharings: [Sharing]) -> List<List<Int>> {
  var spells = List<List<Int>>(), ending = Map<(Machine, Date), Int>()
  for at, sharing in sharings {
    run = sharing.run
    if run.hours == 0 { continue }
    joined = if sharing.shares[0] is none { none } else { ending.get((run.machine, run.first)) }
    number = joined else spells.size
    if joined is none { spells.push([]) }
    spells[number].push(at)
    ending[(run.machine, run.last)] = number
  }

  spells.filter(spell => spell.size > 1)
}

// One of a spell's charged days.
data Slot {
  at: Int,           // The day's position in the hire.
  hours: Hours = 0,  // The machine's own.

  // Only one run covers both this day and the next slot's, so only its hours can move between them.
  // These are its hours up to this day's end, and after that.
  run_so_far: Hours = 0,
  run_to_come: Hours = 0,
}

fn slots_of(spell: [Sharing], start: Date) -> List<Slot> {
  var slots = List<Slot>()
  for sharing in spell {
    first = time.days_between(start, sharing.run.first)
    var so_far: Hours = 0
    for offset, share in sharing.shares {
      hours = share else continue
      if slots.last()?.at != first + offset { slots.push(Slot { at: first + offset }) }
      so_far += hours
      edit slot = slots[slots.size - 1]
      slot.hours += hours
      slot.run_so_far = so_far
      slot.run_to_come = sharing.run.hours - so_far
    }
  }

  slots
}

// Moves hours from the slot at a position to the next, or back if they're negative.
fn pass_on(edit slots: [Slot], at: Int, hours: Hours) {
  claim slots.sum(slot => slot.hours.units) == (old slots).sum(slot => slot.hours.units)

  slots[at].hours -= hours
  slots[at].run_so_far -= hours
  slots[at].run_to_come += hours
  slots[at + 1].hours += hours
}

fn Slot.excess(self) -> Hours { max(@hours - full_day, 0) }

// Moves what's over 24 hours to later days, and then what's still over to earlier ones. If that
// leaves a day over, nothing can help, and the days stay as they are.
fn level(edit days: [Day], slots: [Slot]) {
  require slots.all(slot => days.get(slot.at) is some(day) and day.is_charged())
  claim moves_only_hours(old days, days)

  var leveled = copy slots
  for at in 0..slots.size - 1 {
    pass_on(edit leveled, at, min(leveled[at].excess(), leveled[at].run_so_far))
  }

  for at in reverse 0..slots.size - 1 {
    pass_on(edit leveled, at, -min(leveled[at + 1].excess(), leveled[at].run_to_come))
  }

  if leveled.any(slot => slot.excess() > 0) { return }
  spec before = days
  for at, slot in slots {
    invariant usage.total_tenths(days) + slots[..at].sum(done => done.hours.units)
      == usage.total_tenths(before) + leveled[..at].sum(done => done.hours.units)
    invariant every i, day in days {
      day == if before[i].is_charged() { Day { ..before[i], hours: day.hours } } else { before[i] }
    }

    days[slot.at].hours += leveled[at].hours - slot.hours
  }
}

// Has a spell's days cite it as one run, since none of its runs proves the work by itself.
fn cite_whole(edit days: [Day], start: Date, spell: [Sharing]) {
  claim moves_only_hours(old days, days)

  whole = Run {
    ..spell[0].run,
    last: spell[spell.size - 1].run.last,
    hours: spell.sum(sharing => sharing.run.hours),
    is_guessed: spell.any(sharing => sharing.run.is_guessed),
  }

  for at in time.days_between(start, whole.first)..time.days_between(start, whole.last) + 1 {
    edit runs = days[at].runs
    position = runs.find_where(run => is_part_of(run, whole)) else panic("a spell has no gap")
    runs.retain(run => not is_part_of(run, whole))
    runs.insert(position, whole)
  }
}

fn is_part_of(run: Run, whole: Run) -> Bool {
  run.machine == whole.machine
    and run.hours > 0
    and whole.first <= run.first
    and run.last <= whole.last
}

// `days` are all of a hire's, from `start`, and `sharings` says how its runs were added to them.
pub fn spread(edit days: [Day], start: Date, sharings: [Sharing], terms: Terms) {
  claim moves_only_hours(old days, days)

  period_days = terms.period_days else terms.cycle_days
  for positions in spells_in(sharings) {
    spell = positions.map(at => sharings[at])
    slots = slots_of(spell, start)
    if spell.any(sharing => sharing.is_crowded) {
      level(edit days, slots)
      cite_whole(edit days, start, spell)
      continue
    }

    // These hours fit as the days were charged anyway, so no period's price may change.
    periods = slots.chunks_by(
      slot => (slot.at / terms.cycle_days, slot.at % terms.cycle_days / period_days)
    )
    for period in periods { level(edit days, period) }
  }
}

// The last step in usage.stet. A chain is two or more runs of one machine that meet on charged
// days, as they do when it's back within a day. Each run was shared out by itself, so together they
// can give the machine over 24 hours of such a day. This moves the excess to its nearest charged
// days.
//
// For example, A runs 45 hours from Monday to Wednesday, is swapped for itself, and runs 45 more by
// Friday. Its shares are 15, 15, 30, 15 and 15, which become 15, 15, 24, 21 and 15.
import time { Date }
import ./calendar { Day }
import ./cycles
import ./meter { Run, full_day }
import ./record { Hours, Machine, Terms }
import ./usage { Span, moves_only_hours, total_tenths }

// Only the day of a swap is in more than one run.
fn meets_another(spans: [Span], at: Int) -> Bool {
  run = spans[at].run
  spans.get(at - 1)?.run.last == run.first or spans.get(at + 1)?.run.first == run.last
}

// Returns the positions of each chain's spans. A run with no hours is in none.
fn find_chains(days: [Day], spans: [Span]) -> List<List<Int>> {
  var chains = List<List<Int>>(), chain_ending = Map<(Machine, Date), Int>()
  for at, span in spans {
    run = span.run
    if run.hours == 0 or not meets_another(spans, at) { continue }
    joined = if days[span.first].is_charged() {
      chain_ending.get((run.machine, run.first))
    } else {
      none
    }

    number = joined else chains.size
    if joined is none { chains.push([]) }
    chains[number].push(at)
    chain_ending[(run.machine, run.last)] = number
  }

  chains.filter(chain => chain.size > 1)
}

// One of a chain's charged days.
data ChainDay {
  at: Int,           // The day's position in the hire.
  hours: Hours = 0,  // The machine's own.

  // Only one run covers both this day and the chain's next, so only its hours can move between
  // them. These are its hours up to this day's end, and after that.
  run_so_far: Hours = 0,
  run_to_come: Hours = 0,
}

fn ChainDay.excess(self) -> Hours { max(@hours - full_day, 0) }

fn days_of(chain: [Span], days: [Day]) -> List<ChainDay> {
  var chain_days = List<ChainDay>()
  for span in chain {
    var so_far: Hours = 0
    for offset, share in span.shares {
      at = span.first + offset
      if not days[at].is_charged() { continue }
      if chain_days.last()?.at != at { chain_days.push(ChainDay { at }) }
      so_far += share
      edit day = chain_days[chain_days.size - 1]
      day.hours += share
      day.run_so_far = so_far
      day.run_to_come = span.run.hours - so_far
    }
  }

  chain_days
}

// Moves hours from the day at a position to the next, or back if they're negative.
fn pass_on(edit chain_days: [ChainDay], at: Int, hours: Hours) {
  claim chain_days.sum(day => day.hours.units) == (old chain_days).sum(day => day.hours.units)

  chain_days[at].hours -= hours
  chain_days[at].run_so_far -= hours
  chain_days[at].run_to_come += hours
  chain_days[at + 1].hours += hours
}

// Moves what's over 24 hours to later days, and then what's still over to earlier ones. If that
// leaves a day over, nothing can help, and the days stay as they are.
fn level(edit days: [Day], chain_days: [ChainDay]) {
  require chain_days.all(shared => days.get(shared.at) is some(day) and day.is_charged())
  claim moves_only_hours(old days, days)

  var leveled = copy chain_days
  for at in 0..leveled.size - 1 {
    pass_on(edit leveled, at, min(leveled[at].excess(), leveled[at].run_so_far))
  }

  for at in reverse 0..leveled.size - 1 {
    pass_on(edit leveled, at, -min(leveled[at + 1].excess(), leveled[at].run_to_come))
  }

  if leveled.any(day => day.excess() > 0) { return }
  spec before = days
  for at, shared in chain_days {
    invariant total_tenths(days) + chain_days[..at].sum(done => done.hours.units)
      == total_tenths(before) + leveled[..at].sum(done => done.hours.units)
    invariant every i, day in days {
      day == if before[i].is_charged() { Day { ..before[i], hours: day.hours } } else { before[i] }
    }

    days[shared.at].hours += leveled[at].hours - shared.hours
  }
}

fn is_part_of(run: Run, whole: Run) -> Bool {
  run.machine == whole.machine
    and run.hours > 0
    and whole.first <= run.first
    and run.last <= whole.last
}

// Has a chain's days cite it as one run, since none of its runs proves the work by itself.
fn cite_whole(edit days: [Day], chain: [Span]) {
  claim moves_only_hours(old days, days)

  whole = Run {
    ..chain[0].run,
    last: chain[chain.size - 1].run.last,
    hours: chain.sum(span => span.run.hours),
    is_guessed: chain.any(span => span.run.is_guessed),
  }

  for offset in 0..time.days_between(whole.first, whole.last) + 1 {
    edit runs = days[chain[0].first + offset].runs
    position = runs.find_where(run => is_part_of(run, whole)) else panic("a chain has no gap")
    runs.retain(run => not is_part_of(run, whole))
    runs.insert(position, whole)
  }
}

// `days` are all of a hire's, and already have the shares in `spans`.
pub fn level_all(edit days: [Day], spans: [Span], terms: Terms) {
  claim moves_only_hours(old days, days)

  for positions in find_chains(days, spans) {
    chain = positions.map(at => spans[at])
    chain_days = days_of(chain, days)
    if chain.any(span => span.has_day_for_return) {
      level(edit days, chain_days)
      cite_whole(edit days, chain)
    } else {
      // These hours fit as the days were charged anyway, so no period's price may change.
      periods = chain_days.chunks_by(day => cycles.place_of(terms, day.at))
      for period in periods { level(edit days, period) }
    }
  }
}

// A slow model of the charges, which works from what a diary says really happened. It calls none of
// the billing code, and has to stay apart from it, so that one slip can't change both.
import time { Date }
import ./calendar { Waiver }
import ./diary { Diary, Site, Stretch, fit }
import ./pricing { Shift }
import ./samples { june }

pub data Line {
  invoice: Int,
  period: Int,  // Its position in the invoice.
  date: Date,
  machine: Text,
  waiver: Waiver?,
  is_read: Bool,
  is_estimated: Bool,
  tenths: Int,
  is_charged: Bool,
  shift: Shift,
  borrowed: Int,  // By its period, in tenths.
  cents: Int,
}

// Returns the tenths that each period borrows, given how far each is over, or under if that's
// negative. A period takes a tenth at a time, and gives them all back if it doesn't get enough.
fn modeled_borrowing(excesses: [Int], may_lend_back: [Bool]) -> List<Int> {
  var spare = excesses.map(excess => max(-excess, 0)), borrowed = List.filled(excesses.size, 0)
  for at, excess in excesses {
    var left = copy spare, taken = 0
    for lender in [at - 1, at + 1] {
      if lender > at and may_lend_back.get(lender) == false { continue }
      while 0 <= lender < left.size and left[lender] > 0 and taken < excess {
        left[lender] -= 1
        taken += 1
      }
    }

    if taken == excess {
      spare = left
      borrowed[at] = taken
    }
  }

  borrowed
}

// Returns true if the charged days could hold the machine's hours up to the end of a stretch, and
// leave room for its later ones, which may yet have every day from that stretch's last.
fn has_room(stretches: [Stretch], number: Int, is_charged: [Bool]) -> Bool {
  stretch = stretches[number]
  could_be = List.filled_by(is_charged.size, at => is_charged[at] or at >= stretch.end - 1)
  fit(stretches[..number + 1], is_charged)
    and fit(stretches.filter(other => other.machine == stretch.machine), could_be)
}

// Returns true if one of the machine's later stretches needs a day even by itself.
fn is_proved_later(site: Site, number: Int, at: Int) -> Bool {
  other_days = List.filled_by(site.days.size, day => day != at)
  site.stretches[number + 1..].any(later => {
    later.machine == site.stretches[number].machine and not fit([later], other_days)
  })
}

// A stretch, with the tenths that it gave each day.
data Hand {
  stretch: Stretch,
  dealt: List<Int>,
  was_charged: List<Bool>,
  has_day_for_return: Bool,  // It took a free day that no stretch of its machine would alone.
}

fn modeled_hands(diary: Diary, site: Site) -> List<Hand> {
  size = site.days.size
  var is_charged = site.days.map(day => day.waiver is none), tenths = List.filled(size, 0)
  var hands = List<Hand>()
  included = diary.included.tenths
  for number, stretch in site.stretches {
    var spare = 0
    for at in stretch.start..stretch.end {
      if (site.days[at].waiver is none or tenths[at] > 0) and tenths[at] < included {
        spare += included - tenths[at]
      }
    }

    fits = stretch.tenths <= spare
    var has_day_for_return = false, charged_for_later: Int? = none
    for at in reverse stretch.start..stretch.end {
      if is_charged[at] or has_room(site.stretches, number, is_charged) { continue }
      if fit([stretch], is_charged) {
        if is_proved_later(site, number, at) {
          charged_for_later = at
        } else {
          has_day_for_return = true
        }
      }

      is_charged[at] = true
    }

    var sharers = List<Int>()
    for at in stretch.start..stretch.end {
      if is_charged[at] and (has_day_for_return or charged_for_later != at) { sharers.push(at) }
    }

    // The hours are dealt out like cards, a tenth at a time. If they fit in the included hours, a
    // full day is passed over, and so is the day that the machine left while another has room.
    is_swapped = site.hire.swaps.any(swap => swap.date == june(stretch.end))
    var dealt = List.filled(size, 0)
    for _ in 0..stretch.tenths {
      next = sharers.min_by(
        at => (
          fits and tenths[at] >= included,
          fits and is_swapped and at == stretch.end - 1,
          dealt[at],
        )
      ) else panic("some day was charged")

      dealt[next] += 1
      tenths[next] += 1
    }

    hands.push(Hand { stretch, dealt, was_charged: is_charged, has_day_for_return })
  }

  hands
}

// Groups the hands with any work. A machine's are together if they meet on a charged day.
fn chains_of(hands: [Hand]) -> List<List<Hand>> {
  var chains = List<List<Hand>>()
  for hand in hands.filter(hand => hand.stretch.tenths > 0) {
    met = chains.find_where(chain => chain.any(other => {
      other.stretch.machine == hand.stretch.machine
        and other.stretch.end == hand.stretch.start + 1
        and hand.was_charged[hand.stretch.start]
    }))

    if met is some(at) { chains[at].push(hand) } else { chains.push([hand]) }
  }

  chains
}

fn tenths_on(hands: [Hand], at: Int) -> Int { hands.sum(hand => hand.dealt[at]) }

// Moves a tenth at a time off a day that has over 24 hours, while a stretch over both days has one.
fn shift(edit chain: [Hand], from: Int, to: Int) {
  while tenths_on(chain, from) > 240
      and chain.find_where(
        hand => hand.dealt[from] > 0 and hand.stretch.start <= to < hand.stretch.end
      ) is some(at) {
    chain[at].dealt[from] -= 1
    chain[at].dealt[to] += 1
  }
}

// Keeps a chain to 24 hours a day if it can. Hours stay in their periods, unless a return cost it
// a free day.
fn leveled(take chain: List<Hand>, periods: [(Int, Int)]) -> List<Hand> {
  has_day_for_return = chain.any(hand => hand.has_day_for_return)
  open = List.filled_by(periods.size, at => at).filter(at => {
    chain.any(hand => hand.stretch.start <= at < hand.stretch.end and hand.was_charged[at])
  })

  for days in open.chunks_by(at => if has_day_for_return { (0, 0) } else { periods[at] }) {
    var tried = copy chain
    for i in 1..days.size { shift(edit tried, days[i - 1], days[i]) }
    for i in reverse 1..days.size { shift(edit tried, days[i], days[i - 1]) }
    if days.all(at => tenths_on(tried, at) <= 240) { chain = tried }
  }

  chain
}

// Returns the work that the invoices cite, in which a chain is one stretch if a return cost it a
// free day.
pub fn modeled_evidence(diary: Diary, site: Site) -> List<Stretch> {
  var evidence = site.stretches.filter(stretch => stretch.tenths > 0)
  for chain in chains_of(modeled_hands(diary, site)) {
    if not chain.any(hand => hand.has_day_for_return) { continue }
    parts = chain.map(hand => hand.stretch)
    at = evidence.find(parts[0]) else panic("it has work")
    evidence.retain(stretch => not parts.has(stretch))
    evidence.insert(at, Stretch {
      ..parts[0],
      end: parts[parts.size - 1].end,
      tenths: parts.sum(stretch => stretch.tenths),
      was_read: parts.all(stretch => stretch.was_read),
    })
  }

  evidence
}

pub fn modeled_lines(diary: Diary, site: Site) -> List<Line> {
  size = site.days.size
  terms = site.hire.terms
  included = diary.included.tenths
  period_days = diary.period_days else diary.cycle_days
  periods = List.filled_by(size, at => (at / diary.cycle_days, at % diary.cycle_days / period_days))
  hands = chains_of(modeled_hands(diary, site)).flat_map(chain => leveled(chain, periods))
  tenths = List.filled_by(size, at => tenths_on(hands, at))
  is_charged = List.filled_by(size, at => site.days[at].waiver is none or tenths[at] > 0)
  var in_order = copy periods
  in_order.dedup()
  excesses = in_order.map(period => {
    var excess = 0
    for at in 0..size {
      if periods[at] == period and is_charged[at] { excess += tenths[at] - included }
    }

    excess
  })

  // A cycle's first period lends to the invoice before only once it's over and read.
  may_lend_back = in_order.map(((cycle, period)) => {
    end = cycle * diary.cycle_days + min(period_days, diary.cycle_days)
    period > 0 or diary.is_collected or end <= site.settled
  })

  loans = modeled_borrowing(excesses, may_lend_back)
  List.filled_by(size, at => {
    position = in_order.find(periods[at]) else panic("every period is listed")
    borrowed = if diary.borrow_hours { loans[position] } else { 0 }
    excess = excesses[position] - borrowed
    rate = if excess > 0 { terms.double_shift_rate } else { terms.day_rate }
    stretches = site.stretches.filter(stretch => stretch.start <= at < stretch.end)
    Line {
      invoice: periods[at].0 + 1,
      period: periods[at].1,
      date: june(at + 1),
      machine: site.days[at].machine,
      waiver: site.days[at].waiver,
      is_read: not stretches.is_empty(),
      is_estimated: stretches.any(
        stretch => stretch.tenths > 0 and stretch.end - stretch.start > 1
      ),
      tenths: tenths[at],
      is_charged: is_charged[at],
      shift: if excess > 0 { :double } else { :single },
      borrowed,
      cents: if is_charged[at] { rate.units } else { 0 },
    }
  })
}

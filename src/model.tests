// Checks the bills for generated diaries against a slow model, and against what really happened.
import time { Date }
import ./billing { Invoice }
import ./calendar { Waiver }
import ./diary {
  Diary, Event, Events, Handover, Page, Reads, ShortCount, Site, Stretch, Work, fit, play,
}
import ./explain
import ./pricing { Period, Shift }
import ./record { Breakdown, Hire, Hours, Meter }
import ./samples {
  billed_days, broke, called_off, collected, evening, june, morning, open_hire, swapped,
}

pub data Line {
  invoice: Int,
  period: Int,  // Its position in the invoice.
  date: Date,
  machine: Text,
  waiver: Waiver?,
  is_read: Bool,
  is_estimated: Bool,
  tenths: Int,
  is_charged: Bool,
  shift: Shift,
  borrowed: Int,  // By its period, in tenths.
  cents: Int,
}

// Returns the tenths that each period borrows, given how far each is over, or under if that's
// negative. A period takes a tenth at a time, and gives them all back if it doesn't get enough.
fn modeled_borrowing(excesses: [Int], may_lend_back: [Bool]) -> List<Int> {
  var spare = excesses.map(excess => max(-excess, 0)), borrowed = List.filled(excesses.size, 0)
  for at, excess in excesses {
    var left = copy spare, taken = 0
    for lender in [at - 1, at + 1] {
      if lender > at and may_lend_back.get(lender) == false { continue }
      while 0 <= lender < left.size and left[lender] > 0 and taken < excess {
        left[lender] -= 1
        taken += 1
      }
    }

    if taken == excess {
      spare = left
      borrowed[at] = taken
    }
  }

  borrowed
}

// Returns true if the charged days could hold the machine's hours up to the end of a stretch, and
// leave room for its later ones, which may yet have every day from that stretch's last.
fn has_room(stretches: [Stretch], number: Int, is_charged: [Bool]) -> Bool {
  stretch = stretches[number]
  could_be = List.filled_by(is_charged.size, at => is_charged[at] or at >= stretch.end - 1)
  fit(stretches[..number + 1], is_charged)
    and fit(stretches.filter(other => other.machine == stretch.machine), could_be)
}

// Returns true if one of the machine's later stretches needs a day even by itself.
fn is_proved_later(site: Site, number: Int, at: Int) -> Bool {
  other_days = List.filled_by(site.days.size, day => day != at)
  site.stretches[number + 1..].any(later => {
    later.machine == site.stretches[number].machine and not fit([later], other_days)
  })
}

// A stretch, with the tenths that it gave each day.
data Hand {
  stretch: Stretch,
  dealt: List<Int>,
  was_charged: List<Bool>,
  is_crowded: Bool,  // It took a free day that no stretch of its machine would alone.
}

fn modeled_hands(diary: Diary, site: Site) -> List<Hand> {
  size = site.days.size
  var is_charged = site.days.map(day => day.waiver is none), tenths = List.filled(size, 0)
  var hands = List<Hand>()
  included = diary.included.tenths
  for number, stretch in site.stretches {
    var spare = 0
    for at in stretch.start..stretch.end {
      if (site.days[at].waiver is none or tenths[at] > 0) and tenths[at] < included {
        spare += included - tenths[at]
      }
    }

    fits = stretch.tenths <= spare
    var is_crowded = false, charged_for_later: Int? = none
    for at in reverse stretch.start..stretch.end {
      if is_charged[at] or has_room(site.stretches, number, is_charged) { continue }
      if fit([stretch], is_charged) {
        if is_proved_later(site, number, at) { charged_for_later = at } else { is_crowded = true }
      }

      is_charged[at] = true
    }

    var sharers = List<Int>()
    for at in stretch.start..stretch.end {
      if is_charged[at] and (is_crowded or charged_for_later != at) { sharers.push(at) }
    }

    // The hours are dealt out like cards, a tenth at a time. If they fit in the included hours, a
    // full day is passed over, and so is the day that the machine left while another has room.
    is_swapped = site.hire.swaps.any(swap => swap.date == june(stretch.end))
    var dealt = List.filled(size, 0)
    for _ in 0..stretch.tenths {
      next = sharers.min_by(
        at => (
          fits and tenths[at] >= included,
          fits and is_swapped and at == stretch.end - 1,
          dealt[at],
        )
      ) else panic("some day was charged")

      dealt[next] += 1
      tenths[next] += 1
    }

    hands.push(Hand { stretch, dealt, was_charged: is_charged, is_crowded })
  }

  hands
}

// Groups the hands with any work. A machine's are together if they meet on a charged day.
fn spells_of(hands: [Hand]) -> List<List<Hand>> {
  var spells = List<List<Hand>>()
  for hand in hands.filter(hand => hand.stretch.tenths > 0) {
    met = spells.find_where(spell => spell.any(other => {
      other.stretch.machine == hand.stretch.machine
        and other.stretch.end == hand.stretch.start + 1
        and hand.was_charged[hand.stretch.start]
    }))

    if met is some(at) { spells[at].push(hand) } else { spells.push([hand]) }
  }

  spells
}

fn tenths_on(hands: [Hand], at: Int) -> Int { hands.sum(hand => hand.dealt[at]) }

// Moves a tenth at a time off a day that has over 24 hours, while a stretch over both days has one.
fn shift(edit spell: [Hand], from: Int, to: Int) {
  while tenths_on(spell, from) > 240
      and spell.find_where(
        hand => hand.dealt[from] > 0 and hand.stretch.start <= to < hand.stretch.end
      ) is some(at) {
    spell[at].dealt[from] -= 1
    spell[at].dealt[to] += 1
  }
}

// Keeps a spell to 24 hours a day if it can. Unless it's crowded, hours stay in their periods.
fn leveled(take spell: List<Hand>, periods: [(Int, Int)]) -> List<Hand> {
  is_crowded = spell.any(hand => hand.is_crowded)
  open = List.filled_by(periods.size, at => at).filter(at => {
    spell.any(hand => hand.stretch.start <= at < hand.stretch.end and hand.was_charged[at])
  })

  for days in open.chunks_by(at => if is_crowded { (0, 0) } else { periods[at] }) {
    var tried = copy spell
    for i in 1..days.size { shift(edit tried, days[i - 1], days[i]) }
    for i in reverse 1..days.size { shift(edit tried, days[i], days[i - 1]) }
    if days.all(at => tenths_on(tried, at) <= 240) { spell = tried }
  }

  spell
}

// Returns the work that the invoices cite, in which a crowded spell is one stretch.
fn modeled_evidence(diary: Diary, site: Site) -> List<Stretch> {
  var evidence = site.stretches.filter(stretch => stretch.tenths > 0)
  for spell in spells_of(modeled_hands(diary, site)) {
    if not spell.any(hand => hand.is_crowded) { continue }
    parts = spell.map(hand => hand.stretch)
    at = evidence.find(parts[0]) else panic("it has work")
    evidence.retain(stretch => not parts.has(stretch))
    evidence.insert(at, Stretch {
      ..parts[0],
      end: parts[parts.size - 1].end,
      tenths: parts.sum(stretch => stretch.tenths),
      was_read: parts.all(stretch => stretch.was_read),
    })
  }

  evidence
}

pub fn modeled_lines(diary: Diary, site: Site) -> List<Line> {
  size = site.days.size
  terms = site.hire.terms
  included = diary.included.tenths
  period_days = diary.period_days else diary.cycle_days
  periods = List.filled_by(size, at => (at / diary.cycle_days, at % diary.cycle_days / period_days))
  hands = spells_of(modeled_hands(diary, site)).flat_map(spell => leveled(spell, periods))
  tenths = List.filled_by(size, at => tenths_on(hands, at))
  is_charged = List.filled_by(size, at => site.days[at].waiver is none or tenths[at] > 0)
  var in_order = copy periods
  in_order.dedup()
  excesses = in_order.map(period => {
    var excess = 0
    for at in 0..size {
      if periods[at] == period and is_charged[at] { excess += tenths[at] - included }
    }

    excess
  })

  // A cycle's first period lends to the invoice before only once it's over and read.
  may_lend_back = in_order.map(((cycle, period)) => {
    end = cycle * diary.cycle_days + min(period_days, diary.cycle_days)
    period > 0 or diary.is_collected or end <= site.settled
  })

  loans = modeled_borrowing(excesses, may_lend_back)
  List.filled_by(size, at => {
    position = in_order.find(periods[at]) else panic("every period is listed")
    borrowed = if diary.borrow_hours { loans[position] } else { 0 }
    excess = excesses[position] - borrowed
    rate = if excess > 0 { terms.double_shift_rate } else { terms.day_rate }
    stretches = site.stretches.filter(stretch => stretch.start <= at < stretch.end)
    Line {
      invoice: periods[at].0 + 1,
      period: periods[at].1,
      date: june(at + 1),
      machine: site.days[at].machine,
      waiver: site.days[at].waiver,
      is_read: not stretches.is_empty(),
      is_estimated: stretches.any(
        stretch => stretch.tenths > 0 and stretch.end - stretch.start > 1
      ),
      tenths: tenths[at],
      is_charged: is_charged[at],
      shift: if excess > 0 { :double } else { :single },
      borrowed,
      cents: if is_charged[at] { rate.units } else { 0 },
    }
  })
}

fn lines_of(invoice: Invoice) -> List<Line> {
  var lines = List<Line>()
  for at, period in invoice.periods {
    lines.append(period.days.map(day => Line {
      invoice: invoice.number,
      period: at,
      date: day.date,
      machine: day.machine,
      waiver: day.waiver,
      is_read: not day.runs.is_empty(),
      is_estimated: day.is_estimated(),
      tenths: day.hours.units,
      is_charged: day.is_charged(),
      shift: period.shift,
      borrowed: period.loan.hours().units,
      cents: period.charge_for(day).units,
    }))
  }

  lines
}

pub fn invoices_for(site: Site) -> List<Invoice> { billing.bill(site.hire, june(site.days.size)) }

// Each piece of evidence names the breakdown report just if nobody read the meter for it.
fn expect_honest_evidence(site: Site, evidence: [Stretch]) {
  for at, day in billed_days(site.hire, site.days.size) {
    if day.waiver is none or not day.is_charged() { continue }
    cited = explain.day(day).cut(';').0.split_text(" and ").list()
    worked = evidence.filter(stretch => stretch.start <= at < stretch.end)
    expect cited.size == worked.size
    for i, stretch in worked {
      expect cited[i].contains("{stretch.machine} ran {Hours.units(stretch.tenths)} h")
      expect cited[i].ends_with(" (going by the breakdown report)") != stretch.was_read
    }
  }
}

// Returns true if a date is between the two real readings around one that nobody took, or its hours
// are cited together with those.
fn is_beside_guess(site: Site, evidence: [Stretch], date: Date) -> Bool {
  for at, stretch in site.stretches {
    if not stretch.was_read
        and june(stretch.start + 1) <= date <= june(site.stretches[at + 1].end) {
      return true
    }
  }

  evidence.any(
    stretch => not stretch.was_read and june(stretch.start + 1) <= date <= june(stretch.end)
  )
}

// Wherever a period's hours are given, they name the breakdown report just if they rest on it.
fn expect_honest_hours(site: Site, evidence: [Stretch], period: Period) {
  note = " (hours going by the breakdown report)"
  is_guessed = period.days.any(day => is_beside_guess(site, evidence, day.date))
  expect explain.period(period).ends_with(note) == is_guessed
  for day in period.days {
    expect explain.day_with_rate(period, day).ends_with(note) == (is_guessed and day.is_charged())
  }
}

fn expect_model(diary: Diary) {
  site = play(diary)
  evidence = modeled_evidence(diary, site)
  expect_honest_evidence(site, evidence)
  invoices = invoices_for(site)
  expect invoices.flat_map(lines_of) == modeled_lines(diary, site)
  for invoice in invoices {
    expect invoice.total.units == lines_of(invoice).sum(line => line.cents)
    for period in invoice.periods { expect_honest_hours(site, evidence, period) }
  }
}

test "every line and total matches the model" (diary: Diary) { expect_model(diary) }

fn expect_free_days_kept(diary: Diary) {
  site = play(diary)
  lost =
    billed_days(site.hire, site.days.size).count(day => day.waiver is not none and day.is_charged())
  worked = site.days.count(day => day.waiver is not none and day.tenths > 0)

  // NOTES.md gives the one exception, which needs a machine that ran after it broke.
  expect lost <= worked or site.has_misdated_work
}

test "the builder never loses more free days than they really worked" (diary: Diary) {
  expect_free_days_kept(diary)
}

// Generated diaries seldom have so little work between a reading and a broken machine's swap.
test "moving a broken machine a little, on any day until it leaves, costs no unworked free day" {
  idle = Page { work: :idle, limps: true, rain: false, events: [], reads: :unread }
  little: List<Work> = [:idle, :started, :loading]
  swap: Event = :swap(Handover { work: each(little), breaks: false, replacement: :b })
  diary = daily_diary([
    Page { ..idle, work: each(little), reads: each(Reads.all) },
    Page { ..idle, work: each(little), events: [:breaks] },
    Page { ..idle, work: each(little) },
    Page { ..idle, rain: each(true, false), events: [swap] },
  ])
  expect_free_days_kept(diary)
  expect_model(diary)
}

// Returns the diary of a finished hire that has an invoice for each day.
fn daily_diary(take pages: List<Page>) -> Diary {
  Diary {
    pages,
    free_weekends: false,
    borrow_hours: false,
    cycle_days: 1,
    period_days: none,
    included: :light,
    cutoff: :nine,
    rates: (100, 150),
    is_collected: true,
  }
}

fn without_work(page: Page) -> Page {
  events = page.events.map(event => match event {
    :swap(handover) => Event.swap(Handover { ..handover, work: :idle })
    else => event
  })

  Page { ..page, work: :idle, events }
}

fn expect_single_shift(diary: Diary) {
  // A free day includes no hours, and the others include just enough for the busiest.
  var pages = diary.pages
  for at, day in play(diary).days {
    if day.waiver is not none { pages[at] = without_work(pages[at]) }
  }

  // Borrowing could hide a period that went over.
  var site = play(Diary { ..diary, pages, borrow_hours: false })
  busiest = site.days.map(day => day.tenths).max() else panic("a diary has a page")

  // No terms include over 24 hours, and NOTES.md excepts a machine that ran after it broke.
  if busiest > 240 or site.has_misdated_work { return }
  site.hire.terms.included_hours = Hours.units(busiest)
  for invoice in invoices_for(site) {
    expect invoice.periods.all(period => period.shift is :single)
  }
}

test "a builder who keeps to each day's included hours never pays double shift" (diary: Diary) {
  expect_single_shift(diary)
}

// Generated diaries seldom have a stretch of full days with no reading.
test "no four days of work, rain and swaps within the included hours are double shift" {
  set_time_limit(120s)
  full = Page { work: :included, limps: false, rain: false, events: [], reads: :unread }
  handover = Handover { work: :idle, breaks: false, replacement: :b }
  pages = [
    full,
    Page { ..full, work: :light },
    Page { ..full, rain: true },
    Page { ..full, reads: :in_evening },
    Page { ..full, events: [:swap(handover)] },
    Page { ..full, events: [:swap(Handover { ..handover, work: :light })], work: :light },
    Page { ..full, events: [:swap(Handover { ..handover, work: :included })], work: :idle },
  ]
  expect_single_shift(daily_diary([each(pages), each(pages), each(pages), each(pages)]))
}

test "with a reading every evening, the bill is the exact truth" (diary: Diary) {
  site =
    play(Diary { ..diary, pages: diary.pages.map(page => Page { ..page, reads: :in_evening }) })
  for at, day in billed_days(site.hire, site.days.size) {
    truth = site.days[at]
    expect day.hours.units == truth.tenths
    expect day.is_charged() == (truth.tenths > 0 or truth.waiver is none)
  }
}

test "a finished hire shows every hour that was worked" (diary: Diary) {
  site = play(Diary { ..diary, is_collected: true })
  shown = invoices_for(site).sum(invoice => invoice.periods.sum(period => period.hours.units))
  expect shown == site.days.sum(day => day.tenths)
}

fn expect_finals_stay(diary: Diary) {
  at_end = invoices_for(play(diary))
  for size in 1..diary.pages.size {
    earlier = play(Diary { ..diary, pages: copy diary.pages[..size], is_collected: false })
    for at, invoice in invoices_for(earlier) {
      if invoice.status is :final { expect invoice == at_end[at] }
    }
  }
}

test "an invoice that was final on any day is the same at the end" (diary: Diary) {
  expect_finals_stay(diary)
}

// Generated diaries seldom have a breakdown, work and a swap in just the right order.
test "every three days of breakdowns and swaps match the model, and keep final invoices" {
  set_time_limit(120s)
  to_b: Event = :swap(Handover { work: :light, breaks: false, replacement: :b })
  to_a: Event = :swap(Handover { work: :light, breaks: true, replacement: :a })
  choices: List<Events> = [[], [:breaks], [:repair], [to_b], [to_b, :breaks], [to_b, to_a], [to_a]]
  pages = choices.flat_map(events => [Reads.unread, :in_evening].map(reads => Page {
    work: :light,
    limps: true,
    rain: false,
    events,
    reads,
  }))

  for first in pages {
    for second in pages {
      for third in pages {
        diary = daily_diary([first, second, third])
        expect_model(diary)
        expect_finals_stay(diary)
      }
    }
  }
}

// Nor do they often fill a day that a machine comes back on.
test "every four days of long work, rain and returns match the model, and keep final invoices" {
  set_time_limit(120s)
  heavy = Page { work: :heavy, limps: true, rain: false, events: [], reads: :unread }
  back = Handover { work: :heavy, breaks: false, replacement: :a }
  pages = [
    heavy,
    Page { ..heavy, rain: true },
    Page { ..heavy, work: :nonstop, reads: :in_evening },
    Page { ..heavy, work: :nonstop, events: [:swap(back)] },
    Page { ..heavy, work: :nonstop, events: [:swap(back), :breaks] },
    Page { ..heavy, rain: true, events: [:swap(Handover { ..back, replacement: :b })] },
  ]
  (cycle_days, borrow_hours) = each((1, false), (2, true))
  diary = Diary {
    ..daily_diary([each(pages), each(pages), each(pages), each(pages)]),
    cycle_days,
    borrow_hours,
    included: :heavy,
  }

  expect_model(diary)
  expect_finals_stay(diary)
  expect_free_days_kept(diary)
}

test "borrowing never makes a day cost more, and changes nothing but its rate" (diary: Diary) {
  alone = invoices_for(play(Diary { ..diary, borrow_hours: false })).flat_map(lines_of)
  lines = invoices_for(play(Diary { ..diary, borrow_hours: true })).flat_map(lines_of)
  expect lines.size == alone.size
  for at, line in lines {
    expect line.cents <= alone[at].cents
    expect Line { ..line, shift: alone[at].shift, borrowed: 0, cents: alone[at].cents } == alone[at]
  }
}

// A cycle's own days are settled when its invoice would be final without borrowing.
fn expect_no_credit_taken_back(diary: Diary) {
  var settled = List<Invoice>()
  for size in 1..=diary.pages.size {
    so_far = Diary { ..diary, pages: copy diary.pages[..size], is_collected: false }
    invoices = invoices_for(play(Diary { ..so_far, borrow_hours: true }))
    for at, was in settled {
      now = invoices[at]
      expect if now.status is :final { now.total <= was.total } else { now.total == was.total }
    }

    alone = invoices_for(play(Diary { ..so_far, borrow_hours: false }))
    settled = copy invoices[..alone.count(invoice => invoice.status is :final)]
  }
}

test "once a cycle is read, its price can only fall, as its invoice becomes final" (diary: Diary) {
  expect_no_credit_taken_back(diary)
}

// Generated diaries seldom have heavy and light periods side by side, with a reading between them.
test "every five light, heavy and unread days match the model, and keep final invoices" {
  set_time_limit(120s)
  light = Page { work: :light, limps: false, rain: false, events: [], reads: :in_evening }
  pages = [light, Page { ..light, work: :heavy }, Page { ..light, work: :nonstop, reads: :unread }]
  lengths: List<(ShortCount, ShortCount)> = [(1, 1), (2, 1), (2, 9), (3, 2)]
  (cycle_days, period_days) = each(lengths)
  diary = Diary {
    ..daily_diary([each(pages), each(pages), each(pages), each(pages), each(pages)]),
    borrow_hours: true,
    cycle_days,
    period_days,
    included: :included,
  }

  expect_model(diary)
  expect_finals_stay(diary)
  expect_no_credit_taken_back(diary)
}

test "the order of the entries doesn't matter, apart from one day's swaps" (diary: Diary) {
  site = play(diary)
  backward = Hire {
    ..site.hire,
    readings: site.hire.readings.reversed(),
    rain_days: site.hire.rain_days.reversed(),
    breakdowns: site.hire.breakdowns.reversed(),
    swaps: site.hire.swaps.sorted_by(swap => -swap.date.day_number()),
  }

  expect billing.bill(backward, june(site.days.size)) == invoices_for(site)
}

test "a second entry of a breakdown, with no repair, never changes a bill" (diary: Diary) {
  site = play(diary)
  expected = invoices_for(site)
  for report in site.hire.breakdowns {
    var twice = copy site
    twice.hire.breakdowns.push(Breakdown { ..report, repaired: none })
    invoices = invoices_for(twice) catch _ {
      expect report.repaired is not none
      continue
    }

    expect invoices == expected
  }
}

test "a late repair is the latest date just if its machine is still down on site" (diary: Diary) {
  site = play(Diary { ..diary, is_collected: false })
  later = june(site.days.size + 30)
  for at, report in site.hire.breakdowns {
    if report.repaired is not none { continue }
    var hire = copy site.hire
    hire.breakdowns[at].repaired = later
    is_on_site = site.broke_at is some(day) and report == broke(day + 1, machine: site.machine)
    expect hire.latest_date() == if is_on_site { later } else { site.hire.latest_date() }
  }
}

// Unlike a diary's, these entries may contradict each other.
type NearDay = Int where 0 <= it <= 9
type Plate = a | b

type Jotting =
  | read_morning(NearDay, Plate, Meter)
  | read_evening(NearDay, Plate, Meter)
  | rain(NearDay)
  | breakdown(NearDay, Plate, NearDay?)
  | swap(NearDay, Plate, Meter, Plate, Meter)
  | call(NearDay)
  | collect(NearDay, Meter)

fn Hire.jot(edit self, jotting: Jotting) {
  match jotting {
    :read_morning(day, plate, meter) => @readings.push(morning(day, meter, plate.name))
    :read_evening(day, plate, meter) => @readings.push(evening(day, meter, plate.name))
    :rain(day) => @rain_days.push(june(day))
    :breakdown(day, plate, wait) =>
      @breakdowns.push(broke(day, wait.map(days => day + days), plate.name))
    :swap(day, from, out, to, back) => @swaps.push(swapped(day, from.name, out, to.name, back))
    :call(day) => @return_call = called_off(day, "08:00")
    :collect(day, meter) => @collection = collected(day, meter)
  }
}

test "any record is either refused or billed with each day once" (jottings: List<Jotting>) {
  var hire = open_hire()
  hire.delivery.machine = "a"
  for jotting in jottings {
    // An entry that's refused is dropped, so that the record can keep growing.
    var tried = copy hire
    tried.jot(jotting)
    days = billed_days(tried, as_of: 8) catch _ { continue }
    expect days.map(day => day.date) == june(1).through(tried.collection?.date else june(8))
    hire = tried
  }
}

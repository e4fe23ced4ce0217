// Checks the bills for generated diaries against the slow model, and against what really happened.
import time { Date }
import ./billing { Invoice }
import ./diary {
  Diary, Event, Events, Handover, Page, Reads, ShortCount, Site, Stretch, Work, daily_diary, play,
}
import ./explain
import ./model { Line, modeled_evidence, modeled_lines }
import ./pricing { Period }
import ./record { Breakdown, Hire, Hours }
import ./samples { billed_days, broke, june }

fn lines_of(invoice: Invoice) -> List<Line> {
  var lines = List<Line>()
  for at, period in invoice.periods {
    lines.append(period.days.map(day => Line {
      invoice: invoice.number,
      period: at,
      date: day.date,
      machine: day.machine,
      waiver: day.waiver,
      is_read: not day.runs.is_empty(),
      is_estimated: day.is_estimated(),
      tenths: day.hours.units,
      is_charged: day.is_charged(),
      shift: period.shift,
      borrowed: period.loan.hours().units,
      cents: period.charge_for(day).units,
    }))
  }

  lines
}

pub fn invoices_for(site: Site) -> List<Invoice> { billing.bill(site.hire, june(site.days.size)) }

// Each piece of evidence names the breakdown report just if nobody read the meter for it.
fn expect_honest_evidence(site: Site, evidence: [Stretch]) {
  for at, day in billed_days(site.hire, site.days.size) {
    if day.waiver is none or not day.is_charged() { continue }
    cited = explain.day(day).cut(';').0.split_text(" and ").list()
    worked = evidence.filter(stretch => stretch.start <= at < stretch.end)
    expect cited.size == worked.size
    for i, stretch in worked {
      expect cited[i].contains("{stretch.machine} ran {Hours.units(stretch.tenths)} h")
      expect cited[i].ends_with(" (going by the breakdown report)") != stretch.was_read
    }
  }
}

// Returns true if a date is between the two real readings around one that nobody took, or its hours
// are cited together with those.
fn is_beside_guess(site: Site, evidence: [Stretch], date: Date) -> Bool {
  for at, stretch in site.stretches {
    if not stretch.was_read
        and june(stretch.start + 1) <= date <= june(site.stretches[at + 1].end) {
      return true
    }
  }

  evidence.any(
    stretch => not stretch.was_read and june(stretch.start + 1) <= date <= june(stretch.end)
  )
}

// Wherever a period's hours are given, they name the breakdown report just if they rest on it.
fn expect_honest_hours(site: Site, evidence: [Stretch], period: Period) {
  note = " (hours going by the breakdown report)"
  is_guessed = period.days.any(day => is_beside_guess(site, evidence, day.date))
  expect explain.period(period).ends_with(note) == is_guessed
  for day in period.days {
    expect explain.day_with_rate(period, day).ends_with(note) == (is_guessed and day.is_charged())
  }
}

fn expect_model(diary: Diary) {
  site = play(diary)
  evidence = modeled_evidence(diary, site)
  expect_honest_evidence(site, evidence)
  invoices = invoices_for(site)
  expect invoices.flat_map(lines_of) == modeled_lines(diary, site)
  for invoice in invoices {
    expect invoice.total.units == lines_of(invoice).sum(line => line.cents)
    for period in invoice.periods { expect_honest_hours(site, evidence, period) }
  }
}

test "every line and total matches the model" (diary: Diary) { expect_model(diary) }

fn expect_free_days_kept(diary: Diary) {
  site = play(diary)
  lost =
    billed_days(site.hire, site.days.size).count(day => day.waiver is not none and day.is_charged())
  worked = site.days.count(day => day.waiver is not none and day.tenths > 0)

  // NOTES.md gives the one exception, which needs a machine that ran after it broke.
  expect lost <= worked or site.has_misdated_work
}

test "the builder never loses more free days than they really worked" (diary: Diary) {
  expect_free_days_kept(diary)
}

// Generated diaries seldom have so little work between a reading and a broken machine's swap.
test "moving a broken machine a little, on any day until it leaves, costs no unworked free day" {
  idle = Page { work: :idle, limps: true, rain: false, events: [], reads: :unread }
  little: List<Work> = [:idle, :started, :loading]
  swap: Event = :swap(Handover { work: each(little), breaks: false, replacement: :b })
  diary = daily_diary([
    Page { ..idle, work: each(little), reads: each(Reads.all) },
    Page { ..idle, work: each(little), events: [:breaks] },
    Page { ..idle, work: each(little) },
    Page { ..idle, rain: each(true, false), events: [swap] },
  ])
  expect_free_days_kept(diary)
  expect_model(diary)
}

fn without_work(page: Page) -> Page {
  events = page.events.map(event => match event {
    :swap(handover) => Event.swap(Handover { ..handover, work: :idle })
    else => event
  })

  Page { ..page, work: :idle, events }
}

fn expect_single_shift(diary: Diary) {
  // A free day includes no hours, and the others include just enough for the busiest.
  var pages = diary.pages
  for at, day in play(diary).days {
    if day.waiver is not none { pages[at] = without_work(pages[at]) }
  }

  // Borrowing could hide a period that went over.
  var site = play(Diary { ..diary, pages, borrow_hours: false })
  busiest = site.days.map(day => day.tenths).max() else panic("a diary has a page")

  // No terms include over 24 hours, and NOTES.md excepts a machine that ran after it broke.
  if busiest > 240 or site.has_misdated_work { return }
  site.hire.terms.included_hours = Hours.units(busiest)
  for invoice in invoices_for(site) {
    expect invoice.periods.all(period => period.shift is :single)
  }
}

test "a builder who keeps to each day's included hours never pays double shift" (diary: Diary) {
  expect_single_shift(diary)
}

// Generated diaries seldom have a stretch of full days with no reading.
test "no four days of work, rain and swaps within the included hours are double shift" {
  set_time_limit(120s)
  full = Page { work: :included, limps: false, rain: false, events: [], reads: :unread }
  handover = Handover { work: :idle, breaks: false, replacement: :b }
  pages = [
    full,
    Page { ..full, work: :light },
    Page { ..full, rain: true },
    Page { ..full, reads: :in_evening },
    Page { ..full, events: [:swap(handover)] },
    Page { ..full, events: [:swap(Handover { ..handover, work: :light })], work: :light },
    Page { ..full, events: [:swap(Handover { ..handover, work: :included })], work: :idle },
  ]
  expect_single_shift(daily_diary([each(pages), each(pages), each(pages), each(pages)]))
}

test "with a reading every evening, the bill is the exact truth" (diary: Diary) {
  site =
    play(Diary { ..diary, pages: diary.pages.map(page => Page { ..page, reads: :in_evening }) })
  for at, day in billed_days(site.hire, site.days.size) {
    truth = site.days[at]
    expect day.hours.units == truth.tenths
    expect day.is_charged() == (truth.tenths > 0 or truth.waiver is none)
  }
}

test "a finished hire shows every hour that was worked" (diary: Diary) {
  site = play(Diary { ..diary, is_collected: true })
  shown = invoices_for(site).sum(invoice => invoice.periods.sum(period => period.hours.units))
  expect shown == site.days.sum(day => day.tenths)
}

fn expect_finals_survive_days(diary: Diary) {
  at_end = invoices_for(play(diary))
  for size in 1..diary.pages.size {
    earlier = play(Diary { ..diary, pages: copy diary.pages[..size], is_collected: false })
    for at, invoice in invoices_for(earlier) {
      if invoice.status is :final { expect invoice == at_end[at] }
    }
  }
}

test "an invoice that was final on any day is the same at the end" (diary: Diary) {
  expect_finals_survive_days(diary)
}

// Generated diaries seldom have a breakdown, work and a swap in just the right order.
test "every three days of breakdowns and swaps match the model, and keep final invoices" {
  set_time_limit(120s)
  to_b: Event = :swap(Handover { work: :light, breaks: false, replacement: :b })
  to_a: Event = :swap(Handover { work: :light, breaks: true, replacement: :a })
  choices: List<Events> = [[], [:breaks], [:repair], [to_b], [to_b, :breaks], [to_b, to_a], [to_a]]
  pages = choices.flat_map(events => [Reads.unread, :in_evening].map(reads => Page {
    work: :light,
    limps: true,
    rain: false,
    events,
    reads,
  }))

  for first in pages {
    for second in pages {
      for third in pages {
        diary = daily_diary([first, second, third])
        expect_model(diary)
        expect_finals_survive_days(diary)
      }
    }
  }
}

// Nor do they often fill a day that a machine comes back on.
test "every four days of long work, rain and returns match the model, and keep final invoices" {
  set_time_limit(120s)
  heavy = Page { work: :heavy, limps: true, rain: false, events: [], reads: :unread }
  back = Handover { work: :heavy, breaks: false, replacement: :a }
  pages = [
    heavy,
    Page { ..heavy, rain: true },
    Page { ..heavy, work: :nonstop, reads: :in_evening },
    Page { ..heavy, work: :nonstop, events: [:swap(back)] },
    Page { ..heavy, work: :nonstop, events: [:swap(back), :breaks] },
    Page { ..heavy, rain: true, events: [:swap(Handover { ..back, replacement: :b })] },
  ]
  (cycle_days, borrow_hours) = each((1, false), (2, true))
  diary = Diary {
    ..daily_diary([each(pages), each(pages), each(pages), each(pages)]),
    cycle_days,
    borrow_hours,
    included: :heavy,
  }

  expect_model(diary)
  expect_finals_survive_days(diary)
  expect_free_days_kept(diary)
}

test "borrowing never makes a day cost more, and changes nothing but its rate" (diary: Diary) {
  alone = invoices_for(play(Diary { ..diary, borrow_hours: false })).flat_map(lines_of)
  lines = invoices_for(play(Diary { ..diary, borrow_hours: true })).flat_map(lines_of)
  expect lines.size == alone.size
  for at, line in lines {
    expect line.cents <= alone[at].cents
    expect Line { ..line, shift: alone[at].shift, borrowed: 0, cents: alone[at].cents } == alone[at]
  }
}

// A cycle's own days are settled when its invoice would be final without borrowing.
fn expect_no_credit_taken_back(diary: Diary) {
  var settled = List<Invoice>()
  for size in 1..=diary.pages.size {
    so_far = Diary { ..diary, pages: copy diary.pages[..size], is_collected: false }
    invoices = invoices_for(play(Diary { ..so_far, borrow_hours: true }))
    for at, was in settled {
      now = invoices[at]
      expect if now.status is :final { now.total <= was.total } else { now.total == was.total }
    }

    alone = invoices_for(play(Diary { ..so_far, borrow_hours: false }))
    settled = copy invoices[..alone.count(invoice => invoice.status is :final)]
  }
}

test "once a cycle is read, its price can only fall, as its invoice becomes final" (diary: Diary) {
  expect_no_credit_taken_back(diary)
}

// Generated diaries seldom have heavy and light periods side by side, with a reading between them.
test "every five light, heavy and unread days match the model, and keep final invoices" {
  set_time_limit(120s)
  light = Page { work: :light, limps: false, rain: false, events: [], reads: :in_evening }
  pages = [light, Page { ..light, work: :heavy }, Page { ..light, work: :nonstop, reads: :unread }]
  lengths: List<(ShortCount, ShortCount)> = [(1, 1), (2, 1), (2, 9), (3, 2)]
  (cycle_days, period_days) = each(lengths)
  diary = Diary {
    ..daily_diary([each(pages), each(pages), each(pages), each(pages), each(pages)]),
    borrow_hours: true,
    cycle_days,
    period_days,
    included: :included,
  }

  expect_model(diary)
  expect_finals_survive_days(diary)
  expect_no_credit_taken_back(diary)
}

test "the order of the entries doesn't matter, apart from one day's swaps" (diary: Diary) {
  site = play(diary)
  backward = Hire {
    ..site.hire,
    readings: site.hire.readings.reversed(),
    rain_days: site.hire.rain_days.reversed(),
    breakdowns: site.hire.breakdowns.reversed(),
    swaps: site.hire.swaps.sorted_by(swap => -swap.date.day_number()),
  }

  expect billing.bill(backward, june(site.days.size)) == invoices_for(site)
}

test "a second entry of a breakdown, with no repair, never changes a bill" (diary: Diary) {
  site = play(diary)
  expected = invoices_for(site)
  for report in site.hire.breakdowns {
    var twice = copy site
    twice.hire.breakdowns.push(Breakdown { ..report, repaired: none })
    invoices = invoices_for(twice) catch _ {
      expect report.repaired is not none
      continue
    }

    expect invoices == expected
  }
}

test "a late repair is the latest date just if its machine is still down on site" (diary: Diary) {
  site = play(Diary { ..diary, is_collected: false })
  later = june(site.days.size + 30)
  for at, report in site.hire.breakdowns {
    if report.repaired is not none { continue }
    var hire = copy site.hire
    hire.breakdowns[at].repaired = later
    is_on_site = site.broke_at is some(day) and report == broke(day + 1, machine: site.machine)
    expect hire.latest_date() == if is_on_site { later } else { site.hire.latest_date() }
  }
}

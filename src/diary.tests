// Plays out a generated diary of what really happened on a site, and writes the record that the
// yard would have kept. It calls none of the billing code.
import ./calendar { Waiver }
import ./record { Hire, Hours, Rate, Terms }
import ./samples {
  broke, called_off, collected, enter_swap, evening, morning, june, open_hire, time_of,
}

pub table Work | tenths: Int {
  idle         | 0
  started      | 1
  loading      | 5
  light        | 35
  included     | 80
  heavy        | 125
  nonstop      | 240
}

// These are in order.
pub table Hour | clock: Str {
  early        | "08:00"
  nine         | "09:00"
  past_nine    | "09:01"
  late         | "15:00"
}

pub type Plate = a | b | c            // With only three, a machine often comes back.
pub type AOrB = Plate where it != :c  // With two, it does more often still.

// The old machine may do some work first, and may then be reported broken.
pub data Handover { work: Work, breaks: Bool, replacement: Plate }

// Swaps come first, then a repair, then the day's work, and then a breakdown.
pub type Event = breaks | repair | swap(Handover) | call(Hour)
pub type Events = List<Event> where it.size <= 4
pub type Reads = unread | in_morning | in_evening

pub data Page {
  work: Work,
  limps: Bool,  // Without this, a machine that's reported broken does no work.
  rain: Bool,
  events: Events,
  reads: Reads,
}

pub data Diary {
  pages: List<Page>,  // There's one for each day from June 1.
  free_weekends: Bool,
  borrow_hours: Bool,
  cycle_days: ShortCount,
  period_days: ShortCount?,
  included: Work,  // Each day includes this much, so a period often has just what it paid for.
  cutoff: Hour,
  rates: (Rate, Rate),  // The lower is the day rate.
  is_collected: Bool,
} where pages.size >= 1

pub type ShortCount = Int where 1 <= it <= 9

// Returns the diary of a finished hire that has an invoice for each day.
pub fn daily_diary(take pages: List<Page>) -> Diary {
  Diary {
    pages,
    free_weekends: false,
    borrow_hours: false,
    cycle_days: 1,
    period_days: none,
    included: :light,
    cutoff: :nine,
    rates: (100, 150),
    is_collected: true,
  }
}

pub data TrueDay { machine: Text, waiver: Waiver?, tenths: Int }

// The work that two readings enclose. `end` is the position after its last day.
pub data Stretch {
  machine: Text,
  start: Int,
  end: Int,
  tenths: Int,
  was_read: Bool,  // This is false if nobody looked at the meter at its end.
}

// Returns true if the stretches could all have been worked on the open days, at 24 hours a day for
// each machine. Each is poured into the earliest of its days that have room.
pub fn fit(stretches: [Stretch], is_open: [Bool]) -> Bool {
  var used = Map<Text, List<Int>>()
  for stretch in stretches {
    edit days = used.get_or_insert_by(stretch.machine, () => List.filled(is_open.size, 0))
    var left = stretch.tenths
    for at in stretch.start..stretch.end {
      poured = if is_open[at] { min(left, 240 - days[at]) } else { 0 }
      days[at] += poured
      left -= poured
    }

    if left > 0 { return false }
  }

  true
}

pub data Site {
  hire: Hire,
  days: List<TrueDay> = [],
  stretches: List<Stretch> = [],
  machine: Text = "A",
  meter: Int = 0,
  unread_tenths: Int = 0,
  unread_from: Int = 0,
  doubt_from: Int = 0,  // This is `unread_from`, but passes over swaps on a day that it came back.
  ran_today: Map<Text, Int> = Map(),  // Each machine's tenths.
  broke_at: Int? = none,
  settled: Int = 0,  // How many days are over and read, as a final invoice needs them to be.

  // This is set if hours that a machine ran while broken were put down to the days before it broke.
  has_misdated_work: Bool = false,
  has_limped: Bool = false,  // Since the last reading.
}

fn Site.shown(self) -> Hours { Hours.units(@meter) }

fn Site.work(edit self, work: Work, limps: Bool) {
  if @broke_at is not none and not limps { return }

  // A machine that's back within a day has only what's left of its 24 hours.
  edit ran = @ran_today.get_or_insert(@machine, 0)
  tenths = min(work.tenths, 240 - ran)
  ran += tenths
  if @broke_at is not none and tenths > 0 { @has_limped = true }
  @meter += tenths
  @unread_tenths += tenths
  @days[@days.size - 1].tenths += tenths
}

// Returns true if the unread hours could all have been worked before the day at a position.
fn Site.could_be_done(self, end: Int) -> Bool {
  unread = Stretch {
    machine: @machine,
    start: @unread_from,
    end,
    tenths: @unread_tenths,
    was_read: false,
  }

  fit(@stretches + [unread], List.filled(@days.size, true))
}

fn Site.close_stretch(edit self, end: Int, was_read: Bool = true) {
  if end <= @unread_from { return }
  @stretches.push(Stretch {
    machine: @machine,
    start: @unread_from,
    end,
    tenths: @unread_tenths,
    was_read,
  })

  @unread_from = end
  @unread_tenths = 0
  @has_limped = false
}

fn Site.report_breakdown(edit self, at: Int) {
  if @broke_at is not none { return }

  // If it broke and was repaired earlier today, the yard keeps one entry, with no repair.
  @hire.breakdowns.retain(report => report != broke(at + 1, repaired: at + 1, machine: @machine))
  @hire.breakdowns.push(broke(at + 1, machine: @machine))
  @broke_at = at
}

fn Site.send_back(edit self, at: Int) {
  // The yard takes a broken machine to have done its last work by the day it broke, if that's
  // over half an hour, and fits.
  if @broke_at is some(broke_at)
      and @unread_from <= broke_at < at
      and @unread_tenths > 5
      and @could_be_done(broke_at + 1) {
    if @has_limped { @has_misdated_work = true }
    @close_stretch(broke_at + 1, was_read: false)
  }

  @close_stretch(at + 1)
}

fn Site.swap(edit self, at: Int, handover: Handover, limps: Bool) {
  @work(handover.work, limps)
  if handover.breaks { @report_breakdown(at) }
  @send_back(at)
  replacement = handover.replacement.name.upper_ascii()
  @meter = enter_swap(edit @hire, at + 1, @machine, @shown(), replacement).units
  @machine = replacement
  @unread_from = at

  // A machine that comes back on the day that it broke is still broken.
  is_broken = @hire.breakdowns.has(broke(at + 1, machine: replacement))
  @broke_at = if is_broken { at } else { none }
}

fn Site.live(edit self, page: Page, cutoff: Hour, is_collected: Bool) {
  (at, day) = (@days.size, @days.size + 1)
  @days.push(TrueDay { machine: @machine, waiver: none, tenths: 0 })
  @ran_today = Map()
  if page.rain { @hire.rain_days.push(june(day)) }
  if page.reads is :in_morning {
    @hire.readings.push(morning(day, @shown(), @machine))
    @close_stretch(at)
    @doubt_from = at
  }

  // Yesterday's swaps and readings all count by now.
  @settled = @doubt_from
  for event in page.events {
    if event is :swap(handover) { @swap(at, handover, page.limps) }
  }

  if @machine != @days[at].machine { @doubt_from = at }

  if page.events.has(:repair) and @broke_at is some(broke_at) {
    report =
      @hire.breakdowns.find(broke(broke_at + 1, machine: @machine)) else panic("it was reported")
    @hire.breakdowns[report].repaired = june(day)
    @broke_at = none
  }

  @work(page.work, page.limps)
  if page.events.has(:breaks) { @report_breakdown(at) }
  var is_called_off = @hire.return_call is not none
  for event in page.events {
    if event is :call(hour) and @hire.return_call is none {
      @hire.return_call = called_off(day, hour.clock)
      is_called_off = Int(hour) <= Int(cutoff)
    }
  }

  if is_collected {
    @send_back(at)
    @hire.collection = collected(day, @shown())
  }

  if page.reads is :in_evening {
    @hire.readings.push(evening(day, @shown(), @machine))
    @close_stretch(at + 1)
    @doubt_from = at + 1
    if not (@broke_at is some(broke_at) and broke_at < at) { @settled = at + 1 }
  }

  @days[at].machine = @machine

  // A later reason takes the place of an earlier one.
  if page.rain { @days[at].waiver = :rain }
  if @hire.terms.free_weekends and at % 7 >= 5 { @days[at].waiver = :weekend }
  if @broke_at is not none { @days[at].waiver = :breakdown }
  if is_called_off { @days[at].waiver = :called_off }
}

pub fn play(diary: Diary) -> Site {
  var site = Site { hire: open_hire() }
  site.hire.terms = Terms {
    day_rate: min(diary.rates.0, diary.rates.1),
    double_shift_rate: max(diary.rates.0, diary.rates.1),
    included_hours: Hours.units(diary.included.tenths),
    cycle_days: diary.cycle_days,
    period_days: diary.period_days,
    free_weekends: diary.free_weekends,
    borrow_hours: diary.borrow_hours,
    return_cutoff: time_of(diary.cutoff.clock),
  }

  for at, page in diary.pages {
    site.live(page, diary.cutoff, is_collected: diary.is_collected and at == diary.pages.size - 1)
  }

  site
}

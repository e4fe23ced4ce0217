// Plays out a generated diary of what really happened on a site, and writes the record that the
// yard would have kept. It calls none of the billing code.
import ./calendar { Waiver }
import ./record { Hire, Hours, Rate, Terms }
import ./samples {
  broke, called_off, collected, evening, morning, june, open_hire, swapped, time_of,
}

pub table Work | tenths: Int {
  idle         | 0
  started      | 1
  light        | 35
  included     | 80
  heavy        | 125
  nonstop      | 240
}

// These are in order.
pub table Hour | clock: Str {
  early        | "08:00"
  nine         | "09:00"
  past_nine    | "09:01"
  late         | "15:00"
}

// A breakdown comes after the day's work, and a repair or a swap before it. On the day of a swap,
// the old machine may do some work first.
pub type Event = nothing | breaks | repair | swap(Work) | call(Hour)
pub type Reads = unread | in_morning | in_evening
pub data Page { work: Work, rain: Bool, event: Event, reads: Reads }

pub data Diary {
  pages: List<Page>,  // There's one for each day from June 1.
  free_weekends: Bool,
  cycle_days: ShortCount,
  period_days: ShortCount?,
  included: Work,  // Each day includes this much, so a period often has just what it paid for.
  cutoff: Hour,
  rates: (Rate, Rate),  // The lower is the day rate.
  is_collected: Bool,
} where pages.size >= 1

pub type ShortCount = Int where 1 <= it <= 9

pub data TrueDay { machine: Text, waiver: Waiver?, tenths: Int }

// The work that two readings enclose. `end` is the position after its last day.
pub data Stretch { start: Int, end: Int, tenths: Int }

pub data Site {
  hire: Hire,
  days: List<TrueDay> = [],
  stretches: List<Stretch> = [],
  machine: Text = "A",
  meter: Int = 0,
  unread_tenths: Int = 0,
  unread_from: Int = 0,
  broke_at: Int? = none,
}

fn Site.shown(self) -> Hours { Hours.units(@meter) }

fn Site.work(edit self, work: Work) {
  if @broke_at is not none { return }
  @meter += work.tenths
  @unread_tenths += work.tenths
  @days[@days.size - 1].tenths += work.tenths
}

fn Site.close_stretch(edit self, end: Int) {
  if end <= @unread_from { return }
  @stretches.push(Stretch { start: @unread_from, end, tenths: @unread_tenths })
  @unread_from = end
  @unread_tenths = 0
}

fn Site.send_back(edit self, at: Int) {
  if @broke_at is some(broke_at) { @close_stretch(broke_at + 1) }
  @close_stretch(at + 1)
}

fn Site.swap(edit self, at: Int) {
  @send_back(at)
  replacement = if @machine == "A" { "B" } else { "A" }
  @hire.swaps.push(swapped(at + 1, @machine, @shown(), replacement, 500))
  @machine = replacement
  @meter = 5000
  @unread_from = at
  @broke_at = none
}

fn Site.live(edit self, page: Page, cutoff: Hour, is_collected: Bool) {
  (at, day) = (@days.size, @days.size + 1)
  was_called_off = @hire.return_call is not none
  @days.push(TrueDay { machine: @machine, waiver: none, tenths: 0 })
  if page.rain { @hire.rain_days.push(june(day)) }
  if page.reads is :in_morning {
    @hire.readings.push(morning(day, @shown(), @machine))
    @close_stretch(at)
  }

  if page.event is :swap(work_before) {
    @work(work_before)
    @swap(at)
  }

  if page.event is :repair and @broke_at is not none {
    @hire.breakdowns[@hire.breakdowns.size - 1].repaired = june(day)
    @broke_at = none
  }

  @work(page.work)
  if page.event is :breaks and @broke_at is none {
    @hire.breakdowns.push(broke(day, machine: @machine))
    @broke_at = at
  }

  var is_called_off = was_called_off
  if page.event is :call(hour) and not was_called_off {
    @hire.return_call = called_off(day, hour.clock)
    is_called_off = Int(hour) <= Int(cutoff)
  }

  if is_collected {
    @send_back(at)
    @hire.collection = collected(day, @shown())
  }

  if page.reads is :in_evening {
    @hire.readings.push(evening(day, @shown(), @machine))
    @close_stretch(at + 1)
  }

  @days[at].machine = @machine

  // A later reason takes the place of an earlier one.
  if page.rain { @days[at].waiver = :rain }
  if @hire.terms.free_weekends and at % 7 >= 5 { @days[at].waiver = :weekend }
  if @broke_at is not none { @days[at].waiver = :breakdown }
  if is_called_off { @days[at].waiver = :called_off }
}

pub fn play(diary: Diary) -> Site {
  var site = Site { hire: open_hire() }
  site.hire.terms = Terms {
    day_rate: min(diary.rates.0, diary.rates.1),
    double_shift_rate: max(diary.rates.0, diary.rates.1),
    included_hours: Hours.units(diary.included.tenths),
    cycle_days: diary.cycle_days,
    period_days: diary.period_days,
    free_weekends: diary.free_weekends,
    return_cutoff: time_of(diary.cutoff.clock),
  }

  for at, page in diary.pages {
    site.live(page, diary.cutoff, is_collected: diary.is_collected and at == diary.pages.size - 1)
  }

  site
}

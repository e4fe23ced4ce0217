// What the rental yard knows about one hire: its terms, and what has happened so far.
import json { Json }
import time { Date, TimeOfDay }

pub type Money = Decimal(2)

// With this limit, the total of a hire fits in Money even if it runs through the whole calendar.
pub type Rate = Money where 0 <= it <= 1_000_000_000

pub type Hours = Decimal(1)  // Hour meters count in tenths.
pub type Meter = Hours where it >= 0
pub type Worked = Hours where it >= 0
pub type DailyHours = Hours where 0 <= it <= 24
pub type DayCount = Int where it >= 1
pub type Machine = Text where not it.is_blank(), "can't be blank"

pub data Terms {
  day_rate: Rate,
  double_shift_rate: Rate,  // This takes the place of the day rate in a period of heavy use.
  included_hours: DailyHours,
  cycle_days: DayCount = 28,      // Billing cycles are counted from the day of delivery.
  period_days: DayCount? = none,  // How often use is judged within a cycle. By default, once.
  free_weekends: Bool = false,
  borrow_hours: Bool = false,  // A heavy period may use the spare hours of those beside it.

  // A return call at or before this time makes its own day free.
  return_cutoff: TimeOfDay = TimeOfDay { hour: 9, minute: 0, second: 0, ms: 0 },
} where double_shift_rate >= day_rate, "the double-shift rate can't be below the day rate"

pub data Delivery { date: Date, machine: Machine, meter: Meter }
pub data ReturnCall { date: Date, time: TimeOfDay }
pub data Collection { date: Date, meter: Meter }

// A morning reading is taken before any of its day's work, and an evening one after all of it.
pub type Taken = morning | evening
pub data Reading { date: Date, machine: Machine, meter: Meter, taken: Taken = :evening }

// A machine is down from the day it breaks until the day it's repaired or swapped.
pub data Breakdown { date: Date, machine: Machine, repaired: Date? = none }
  where (repaired else date) >= date, "can't be repaired before it broke down"

// The meters are read as one machine leaves and the other arrives.
pub data Swap {
  date: Date,
  old_machine: Machine,
  old_meter: Meter,
  new_machine: Machine,
  new_meter: Meter,
}

pub data Hire {
  reference: Text,
  customer: Text,
  terms: Terms,
  delivery: Delivery,
  readings: List<Reading> = [],
  rain_days: List<Date> = [],
  breakdowns: List<Breakdown> = [],
  swaps: List<Swap> = [],
  return_call: ReturnCall? = none,
  collection: Collection? = none,
}

pub Hire is Json

// Reads a hire from JSON. An unknown field is refused, since a misspelled one would change the
// bill.
pub fn read(source: [u8]) -> Hire { json.decode_strict<Hire>(source) }

// The kinds of dated entry in a record.
pub table Entry | noun: Str {
  delivery      | "delivery"
  reading       | "reading"
  rain_day      | "rain day"
  breakdown     | "breakdown"
  swap          | "swap"
  return_call   | "return call"
  collection    | "collection"
}

// Repairs are left out, since one may be made after the machine has gone back.
fn Hire.entries(self) -> List<(Entry, Date)> {
  claim result.has((:delivery, @delivery.date))
  claim every swap in @swaps { result.has((:swap, swap.date)) }

  var entries: List<(Entry, Date)> = [(:delivery, @delivery.date)]
  for reading in @readings { entries.push((:reading, reading.date)) }
  for date in @rain_days { entries.push((:rain_day, date)) }
  for breakdown in @breakdowns { entries.push((:breakdown, breakdown.date)) }
  for swap in @swaps { entries.push((:swap, swap.date)) }
  if @return_call is some(call) { entries.push((:return_call, call.date)) }
  if @collection is some(collection) { entries.push((:collection, collection.date)) }
  entries
}

// Returns the date of the last thing that the record says has happened on site.
pub fn Hire.latest_date(self) -> Date {
  var latest = @delivery.date
  for (_, date) in @entries() {
    if date > latest { latest = date }
  }

  // A repair from before the last stint was made by the day of a swap, or else in the workshop.
  last_swap = @swaps.sorted_by(swap => swap.date).last()
  for breakdown in @breakdowns {
    is_in_last_stint = if last_swap is some(swap) {
      breakdown.machine == swap.new_machine and breakdown.date >= swap.date
    } else {
      true
    }

    if is_in_last_stint and breakdown.repaired is some(date) and date > latest { latest = date }
  }

  latest
}

// Returns the last day to bill, which is `as_of` while the machine is still out.
pub fn Hire.last_day(self, as_of: Date) -> Date { @collection?.date else as_of }

// An entry whose date doesn't fit the hire.
pub data Misdated { entry: Entry, date: Date, reason: MisdatedReason }

pub table MisdatedReason | phrase: Str {
  before_delivery        | "before the delivery"
  after_collection       | "after the collection"
  after_as_of            | "after the date of the bill"
}

pub Misdated is Shown {
  fn text(self) -> Text { "the {@entry.noun} on {@date} is {@reason.phrase}" }
}

// Returns true if the delivery and each swap are within a hire that ends on `last`.
pub spec fn Hire.has_swaps_by(self, last: Date) -> Bool {
  @delivery.date <= last and every swap in @swaps { @delivery.date <= swap.date <= last }
}

pub fn Hire.check_dates(self, as_of: Date) {
  claim if succeeds { @has_swaps_by(@last_day(as_of)) }

  entries = @entries()

  // This comes first, so that a collection that's too early doesn't get the delivery blamed.
  for (entry, date) in entries {
    if date < @delivery.date { fail Misdated { entry, date, reason: :before_delivery } }
  }

  for (entry, date) in entries {
    if date > as_of { fail Misdated { entry, date, reason: :after_as_of } }
    if date > @last_day(as_of) { fail Misdated { entry, date, reason: :after_collection } }
  }
}

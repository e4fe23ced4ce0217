import ./record { Entry, Misdated, MisdatedReason, Swap }
import ./samples {
  broke, called_off, collected, evening, june, morning, open_hire, swapped, totals, weekly_hire,
}

test "the days of delivery and collection are both charged" {
  expect totals(Hire { ..open_hire(), collection: collected(3) }, as_of: 30) == [300]
  expect totals(Hire { ..open_hire(), collection: collected(1) }, as_of: 30) == [100]
}

test "each cycle has an invoice, and the last may be short" {
  var hire = open_hire()
  hire.terms.cycle_days = 2
  expect totals(hire, as_of: 4) == [200, 200]
  expect totals(hire, as_of: 5) == [200, 200, 100]
  expect bill(hire, june(5)).map(invoice => invoice.number) == [1, 2, 3]

  hire.terms.cycle_days = Int.max_value()
  expect totals(hire, as_of: 5) == [500]
}

test "by default, a cycle is four weeks" {
  expect bill(open_hire(), june(57)).map(invoice => (invoice.first, invoice.last))
    == [(june(1), june(28)), (june(29), june(56)), (june(57), june(57))]
}

test "dates outside the hire are refused" {
  expect bill(open_hire(), june(0)) fails Misdated { entry: :delivery, reason: :after_as_of, .. }
  expect bill(Hire { ..open_hire(), collection: collected(0) }, june(9)) fails Misdated {
    entry: :collection,
    reason: :before_delivery,
    ..,
  }

  expect bill(
    Hire { ..open_hire(), rain_days: [june(4)], collection: collected(3) },
    june(9),
  ) fails Misdated { entry: :rain_day, reason: :after_collection, .. }
}

fn with_entry(entry: Entry, day: Int) -> Hire {
  var hire = open_hire()
  match entry {
    :delivery => hire.delivery.date = june(day)
    :reading => hire.readings.push(evening(day, 0))
    :rain_day => hire.rain_days.push(june(day))
    :breakdown => hire.breakdowns.push(broke(day))
    :swap => hire.swaps.push(swapped(day, "A", 0, "B", 0))
    :return_call => hire.return_call = called_off(day, "08:00")
    :collection => hire.collection = collected(day)
  }

  hire
}

fn misdating(hire: Hire, as_of: Int) -> (Entry, MisdatedReason)? {
  _ = bill(hire, june(as_of)) catch Misdated(e) { return (e.entry, e.reason) }
  none
}

test "every kind of entry has its date checked, and counts toward the latest date" {
  entry = each(Entry.all)
  hire = with_entry(entry, day: 5)
  expect hire.latest_date() == june(5)
  expect misdating(hire, as_of: 5) is none
  expect misdating(hire, as_of: 4) == (entry, :after_as_of)
  if entry is :delivery { return }
  expect misdating(with_entry(entry, day: 0), as_of: 5) == (entry, :before_delivery)
  if entry is :collection { return }
  expect misdating(Hire { ..hire, collection: collected(4) }, as_of: 5)
    == (entry, :after_collection)
}

test "free days add nothing to the total" {
  expect totals(Hire { ..open_hire(), rain_days: [june(2)] }, as_of: 8) == [500]
}

fn statuses(hire: Hire, as_of: Int) -> List<Status> {
  bill(hire, june(as_of)).map(invoice => invoice.status)
}

test "an invoice is final once its cycle is over and the meter has been read" {
  hire = Hire { ..weekly_hire(), readings: [evening(5, 40)] }
  expect statuses(hire, as_of: 5) == [:in_progress]
  expect statuses(hire, as_of: 8) == [:awaiting_reading, :in_progress]
  expect statuses(Hire { ..hire, readings: [morning(7, 40)] }, as_of: 7) == [:awaiting_reading]
  expect statuses(Hire { ..hire, readings: [morning(8, 40)] }, as_of: 8) == [:final, :in_progress]
  expect statuses(Hire { ..hire, collection: collected(8, 40) }, as_of: 8) == [:final, :final]
}

test "a swap on a cycle's last day waits for the replacement's meter" {
  hire = Hire { ..weekly_hire(), swaps: [swapped(7, "A", 40, "B", 0)] }
  expect statuses(hire, as_of: 7) == [:awaiting_reading]
  expect statuses(Hire { ..hire, readings: [evening(7, 2, "B")] }, as_of: 7) == [:final]
}

test "a swap doesn't make an earlier cycle final until its own day is over" {
  hire = Hire { ..weekly_hire(), swaps: [swapped(8, "A", 48, "B", 0)] }
  expect totals(hire, as_of: 8) == [500, 100]
  expect statuses(hire, as_of: 8) == [:awaiting_reading, :in_progress]

  // The replacement breaks that afternoon, so Monday's share of the hours goes to the week before.
  expect totals(Hire { ..hire, breakdowns: [broke(8, machine: "B")] }, as_of: 8) == [750, 0]

  expect statuses(hire, as_of: 9) == [:final, :in_progress]
  expect statuses(Hire { ..hire, readings: [evening(8, 0, "B")] }, as_of: 8)
    == [:final, :in_progress]
  expect statuses(Hire { ..hire, readings: [morning(8, 48)] }, as_of: 8) == [:final, :in_progress]
}

test "after a same-day return, an earlier cycle isn't final until the machine is read or replaced" {
  stand_in = each("A", "B")
  swaps: List<Swap> = [swapped(8, "A", 48, stand_in, 48), swapped(8, stand_in, 48, "A", 48)]
  hire = Hire { ..weekly_hire(), swaps }
  expect statuses(hire, as_of: 10) == [:awaiting_reading, :in_progress]
  expect statuses(Hire { ..hire, swaps: swaps + [swapped(9, "A", 50, "A", 50)] }, as_of: 10)
    == [:awaiting_reading, :in_progress]

  expect statuses(Hire { ..hire, readings: [morning(9, 50)] }, as_of: 9) == [:final, :in_progress]
  expect statuses(Hire { ..hire, readings: [morning(8, 48)] }, as_of: 9) == [:final, :in_progress]
  expect statuses(Hire { ..hire, swaps: swaps + [swapped(9, "A", 50, "C", 0)] }, as_of: 10)
    == [:final, :in_progress]
}

test "reading a broken machine doesn't make an invoice final while it may yet leave that day" {
  hire = Hire {
    ..weekly_hire(),
    readings: [evening(5, 30), evening(8, 36)],
    breakdowns: [broke(6)],
  }

  // If it leaves that evening, its last six hours are put down to Saturday, in the week before.
  expect totals(hire, as_of: 8) == [500, 100]
  expect totals(Hire { ..hire, collection: collected(8, 36) }, as_of: 8) == [600, 0]
  expect totals(Hire { ..hire, swaps: [swapped(8, "A", 36, "B", 0)] }, as_of: 8) == [600, 100]
  expect statuses(hire, as_of: 8) == [:awaiting_reading, :in_progress]

  expect statuses(hire, as_of: 9) == [:final, :in_progress]
  expect statuses(Hire { ..hire, breakdowns: [broke(8)] }, as_of: 8) == [:final, :in_progress]
  expect statuses(Hire { ..hire, breakdowns: [broke(6, repaired: 8)] }, as_of: 8)
    == [:final, :in_progress]
}

test "sparing a Monday swap can lift the week before" {
  hire = Hire { ..weekly_hire(), readings: [evening(4, 36)] }
  expect totals(Hire { ..hire, collection: collected(8, 44) }, as_of: 8) == [500, 100]
  expect totals(Hire { ..hire, swaps: [swapped(8, "A", 44, "B", 0)] }, as_of: 8) == [750, 100]
}

test "loading a broken machine counts toward double shift, like any other hours" {
  hire = Hire {
    ..open_hire(),
    readings: [evening(1, 8)],
    breakdowns: [broke(2)],
    collection: collected(5, 16),
  }

  expect totals(Hire { ..hire, swaps: [swapped(4, "A", 8.5, "B", 0)] }, as_of: 5) == [450]
  expect totals(Hire { ..hire, swaps: [swapped(4, "A", 8.6, "B", 0)] }, as_of: 5) == [400]
}

fn borrowing_hire(take readings: List<Reading>, cycle_days: Int, period_days: Int? = none) -> Hire {
  var hire = Hire { ..open_hire(), readings }
  hire.terms = Terms { ..hire.terms, borrow_hours: true, cycle_days, period_days }
  hire
}

fn first_invoice(hire: Hire, as_of: Int) -> (Money, Status) {
  invoice = bill(hire, june(as_of))[0]
  (invoice.total, invoice.status)
}

test "an invoice that needs the next period's hours waits until that's over and read" {
  hire =
    borrowing_hire([evening(7, 41)], cycle_days: 7, period_days: each(none, 7, Int.max_value()))
  expect first_invoice(hire, as_of: 7) == (750, :awaiting_reading)
  expect first_invoice(hire, as_of: 8) == (750, :awaiting_reading)
  expect first_invoice(hire, as_of: 30) == (750, :awaiting_reading)

  read_on = [evening(7, 41), evening(13, 76)]
  expect first_invoice(Hire { ..hire, readings: read_on }, as_of: 14) == (750, :awaiting_reading)
  expect first_invoice(Hire { ..hire, readings: read_on + [evening(14, 76)] }, as_of: 14)
    == (500, :final)
  expect first_invoice(Hire { ..hire, readings: [evening(7, 41), evening(14, 80.1)] }, as_of: 14)
    == (750, :final)
  expect first_invoice(Hire { ..hire, collection: collected(8, 48) }, as_of: 8) == (500, :final)
}

test "an invoice waits for the next period, and not for the rest of that period's cycle" {
  readings = [evening(7, 40), evening(14, 81), evening(21, 116)]
  expect first_invoice(borrowing_hire(readings, cycle_days: 14, period_days: 7), as_of: 21)
    == (1000, :final)
}

test "a period that's still running lends within its own invoice" {
  hire = borrowing_hire([evening(7, 41)], cycle_days: 14, period_days: 7)
  expect first_invoice(hire, as_of: 8) == (600, :in_progress)
}

test "an invoice doesn't wait if its last period is within its hours, or the one before covers it" {
  readings = [evening(7, each(39, 40, 41)), evening(14, 80)]
  expect first_invoice(borrowing_hire(readings, cycle_days: 14, period_days: 7), as_of: 14)
    == (1000, :final)
}

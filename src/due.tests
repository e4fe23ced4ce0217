import ./ledger { BadLine }
import ./record { Misdated }
import ./samples { collected, evening, june, morning, weekly_hire }

fn summary(document: Due) -> Text {
  match document {
    :invoice(invoice) => "invoice {invoice.number}: {invoice.total}"
    :correction(correction) => {
      days = correction.days.map(day => day.date.day)
      "correction {correction.number} to {correction.corrects}: {correction.total} for {days}"
    }
  }
}

// Makes a billing run on a day of June and sends what's due, after which nothing is.
fn send_due(edit sent: Text, hire: Hire, day: Int) -> List<Text> {
  due = documents(hire, june(day), sent)
  for document in due { sent.add(document.line(hire)) }
  expect documents(hire, june(day), sent) == []
  due.map(summary)
}

test "an invoice is due when its cycle ends, even if the meter hasn't been read" {
  var sent = ""
  expect send_due(edit sent, weekly_hire(), day: 6) == []
  expect send_due(edit sent, weekly_hire(), day: 7) == ["invoice 1: 500.00"]
  expect send_due(edit sent, weekly_hire(), day: 22) == ["invoice 2: 500.00", "invoice 3: 500.00"]
}

test "a change of hours, wording or status alone needs no correction" {
  var sent = "", hire = weekly_hire()
  expect send_due(edit sent, hire, day: 7) == ["invoice 1: 500.00"]
  hire.customer = "Bo"
  hire.readings.push(morning(8, 30))
  expect send_due(edit sent, hire, day: 8) == []
}

test "each invoice's corrections are numbered from 1, and count as part of it" {
  var sent = "", hire = weekly_hire()
  _ = send_due(edit sent, hire, day: 7)
  hire.rain_days = [june(2)]
  expect send_due(edit sent, hire, day: 14)
    == ["correction 1 to 1: -100.00 for [2]", "invoice 2: 500.00"]
  hire.rain_days = [june(3), june(9)]
  expect send_due(edit sent, hire, day: 14)
    == ["correction 2 to 1: 0.00 for [2, 3]", "correction 1 to 2: -100.00 for [9]"]
}

test "changed rates correct every sent invoice" {
  var sent = "", hire = Hire { ..weekly_hire(), readings: [evening(5, 41)] }
  expect send_due(edit sent, hire, day: 14) == ["invoice 1: 750.00", "invoice 2: 500.00"]
  hire.terms.double_shift_rate = 160
  hire.terms.day_rate = 99
  expect send_due(edit sent, hire, day: 14) == [
    "correction 1 to 1: 50.00 for [1, 2, 3, 4, 5]",
    "correction 1 to 2: -5.00 for [8, 9, 10, 11, 12]",
  ]
}

test "a late collection credits whole invoices, and moving it later bills their days again" {
  var sent = "", hire = weekly_hire()
  _ = send_due(edit sent, hire, day: 14)
  hire.collection = collected(4)
  expect send_due(edit sent, hire, day: 15)
    == ["correction 1 to 1: -100.00 for [5]", "correction 1 to 2: -500.00 for [8, 9, 10, 11, 12]"]

  hire.collection = collected(15)
  expect send_due(edit sent, hire, day: 15) == [
    "correction 2 to 1: 100.00 for [5]",
    "correction 2 to 2: 500.00 for [8, 9, 10, 11, 12]",
    "invoice 3: 100.00",
  ]
}

test "a sent invoice whose cycle is running again waits until it ends" {
  var sent = "", hire = Hire { ..weekly_hire(), collection: collected(2) }
  expect send_due(edit sent, hire, day: 2) == ["invoice 1: 200.00"]
  hire.collection = none
  expect send_due(edit sent, hire, day: 6) == []
  expect send_due(edit sent, hire, day: 7) == ["correction 1 to 1: 300.00 for [3, 4, 5]"]
  hire.terms.cycle_days = 9
  expect send_due(edit sent, hire, day: 8) == []
  expect send_due(edit sent, hire, day: 9) == ["correction 2 to 1: 200.00 for [8, 9]"]
}

test "a bad record is refused before a bad line" {
  expect documents(weekly_hire(), june(0), "junk") fails Misdated { .. }
  expect documents(weekly_hire(), june(1), "junk") fails BadLine { number: 1, .. }
}

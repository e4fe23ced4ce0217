import ./billing
import ./correction { ChangedDay, Correction }
import ./record { Rate }
import ./samples { collected, june, open_hire }

fn two_day_cycles() -> Hire {
  var hire = open_hire()
  hire.terms.cycle_days = 2
  hire
}

// The first two are for 200.00 each, and the third is in progress.
fn invoice(number: Int) -> Text {
  export.line(two_day_cycles(), billing.bill(two_day_cycles(), june(5))[number - 1])
}

fn corrected(corrects: Int, number: Int, changes: [(Int, Rate, Rate)]) -> Text {
  days = changes.map(((day, billed, charge)) => {
    ChangedDay { date: june(day), billed, charge, change: charge - billed, why: "" }
  })

  total = days.sum(day => day.change)
  export.correction_line(open_hire(), Correction { corrects, number, as_of: june(9), total, days })
}

fn read_lines(lines: [Text]) -> List<Account> { read(two_day_cycles(), june(5), lines.join("")) }

// The last line has the fault, and is the one that's named even if a bad one follows it.
fn expect_fault(fault: Fault, lines: [Text]) {
  expected = BadLine { number: lines.size, fault }
  _ = read_lines(lines + ["junk\n"]) catch e {
    expect e == expected
    return
  }

  panic("the file was accepted")
}

test "an empty file means that nothing was sent" { expect read_lines([]) == [] }

test "corrections count as part of their invoice" {
  expect read_lines([
    invoice(1),
    corrected(1, 1, [(2, 100, 150), (1, 100, 150)]),
    invoice(2),
    corrected(1, 2, [(2, 150, 0)]),
  ])
    == [
      Account { billed: Map.of_pairs([(june(1), 150), (june(2), 0)]), corrections: 2 },
      Account { billed: Map.of_pairs([(june(3), 100), (june(4), 100)]), corrections: 0 },
    ]
}

test "line endings, the customer's name and the collection don't matter" {
  sent = invoice(1) + invoice(2)
  changed = each(sent.replace("\n", "\r\n"), "{sent.trim()}", sent.replace("Ann", "Bo"))
  hire = Hire { ..two_day_cycles(), collection: collected(1) }
  expect read(hire, june(4), changed) == read_lines([sent])
}

test "a line that isn't a document is refused" {
  second = invoice(2)
  lines: List<Text> = [
    "\n",
    "\{}\n",
    "[]\n",
    "{second.first_bytes(90)}\n",
    "{second.trim()}{second}",
    "{second.cut('[').0}[]}\n",
    second.replace(`"total"`, `"tax":0,"total"`),
    second.replace(":100.00", ":-100.00").replace(":200.00", ":-200.00"),
    second.replace(":100.00", ":92233720368547758.07"),
    corrected(1, 1, []),
  ]
  expect_fault(:not_a_document, [invoice(1), each(lines)])
}

test "another hire's document is refused" {
  line = each(invoice(2), corrected(1, 1, [(1, 100, 0)]))
  expect_fault(:other_reference, [invoice(1), line.replace("H-1", "H-2")])
}

test "an invoice that's in progress is refused" {
  expect_fault(:in_progress, [invoice(1), invoice(2), invoice(3)])
}

test "a document that's out of turn is refused" {
  credit = corrected(1, 1, [(1, 100, 0)])
  expect_fault(:out_of_turn, [invoice(2)])
  expect_fault(:out_of_turn, [credit])
  expect_fault(:out_of_turn, [invoice(1), invoice(1)])
  expect_fault(:out_of_turn, [invoice(1), credit, credit])
  wrong = each(Int.min_value(), 0, 2, Int.max_value())
  expect_fault(:out_of_turn, [invoice(1), corrected(wrong, 1, [(1, 100, 0)])])
  expect_fault(:out_of_turn, [invoice(1), corrected(1, wrong, [(1, 100, 0)])])
}

test "a day that's listed twice is refused" {
  expect_fault(:repeated_day, [invoice(1).replace("06-02", "06-01")])
  expect_fault(:repeated_day, [invoice(1), corrected(1, 1, [(1, 100, 0), (1, 0, 100)])])
}

test "amounts that don't add up are refused, however large" {
  wrong = each("200.01", "92233720368547758.07", "-92233720368547758.07")
  credit = corrected(1, 1, [(1, 100, 0)])
  for field in [`"total":`, `"amount":`, ":"] {
    expect_fault(:wrong_sum, [invoice(1).replace("{field}200.00", "{field}{wrong}")])
  }

  for field in [`"total":`, `"change":`, ":"] {
    expect_fault(:wrong_sum, [invoice(1), credit.replace("{field}-100.00", "{field}{wrong}")])
  }
}

test "a correction has to start from what the earlier lines left" {
  credit = corrected(1, 1, [(1, 100, 0)])
  expect_fault(:wrong_billed, [invoice(1), corrected(1, 1, [(1, 0, 150)])])
  expect_fault(:wrong_billed, [invoice(1), credit, corrected(1, 2, [(1, 100, 150)])])
}

test "a day after the date of the bill is refused" {
  expect read(two_day_cycles(), june(1), invoice(1)) fails BadLine {
    number: 1,
    fault: :after_as_of,
  }

  expect_fault(:after_as_of, [invoice(1), corrected(1, 1, [(6, 0, 100)])])
}

test "a correction's day outside its invoice's cycle is refused" {
  expect_fault(:outside_cycle, [invoice(1), invoice(2), corrected(2, 1, [(each(0, 2, 5), 0, 100)])])
}

test "cycles go by the present delivery date and terms" {
  var hire = two_day_cycles()
  (delivery, cycle_days, line) =
    each((0, 2, 1), (2, 2, 1), (1, 1, 1), (1, 3, 2), (1, Int.max_value(), 2))
  hire.delivery.date = june(delivery)
  hire.terms.cycle_days = cycle_days
  sent = invoice(1) + invoice(2)
  _ = read(hire, june(5), sent) catch e {
    expect e == BadLine { number: line, fault: :outside_cycle }
    return
  }

  panic("the file was accepted")
}

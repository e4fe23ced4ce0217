import ./diary { Diary, Page, play }
import ./diary_bills { invoices_for }
import ./model { Line, modeled_lines }
import ./record { Hours, Reading }
import ./samples { june, open_hire, sample_correction, weekly_hire, with_borrowing }

fn amount_of(lines: [Line]) -> Money { Money.units(lines.sum(line => line.cents)) }

// Returns the figures that each row should show, as words.
fn modeled_rows(lines: [Line]) -> List<Text> {
  var rows = List<Text>()
  for period in lines.chunks_by(line => line.period) {
    for line in period {
      mark = if line.is_estimated { "~" } else { "" }
      hours = if line.is_read { "{mark}{Hours.units(line.tenths)}" } else { "?" }
      rows.push("{line.date} {line.machine} {hours} {Money.units(line.cents)}")
    }

    rows.push("Subtotal {Hours.units(period.sum(line => line.tenths))} {amount_of(period)}")
  }

  rows.push("Total {amount_of(lines)}")
  rows
}

// Leaves out a row's weekday, its reason and the commas in its amount.
fn figures_in(row: Str) -> Text {
  words = row.words().map(word => word.replace(",", ""))
  if words[0] == "Subtotal" or words[0] == "Total" { return words.first_items(3).join(" ") }
  words[1..5].join(" ")
}

test "every figure in the text matches the model" (diary: Diary) {
  site = play(diary)
  lines = modeled_lines(diary, site)
  for at, invoice in invoices_for(site) {
    modeled = lines.filter(line => line.invoice == at + 1)
    printed = text(site.hire, invoice)
    rows = printed.lines()
    expect rows[0] == "Invoice H-1/{at + 1} for Ann"
    expect rows[1].starts_with("{modeled[0].date} to {modeled[modeled.size - 1].date}, ")
    expect rows[3..].map(row => figures_in(row)) == modeled_rows(modeled)
  }
}

// Returns what each heading says of its invoice, if the machine stands idle after the diary ends,
// and is read each morning up to a later day.
fn statuses_on(diary: Diary, day: Int) -> List<Text> {
  idle = Page { work: :idle, limps: false, rain: false, events: [], reads: :in_morning }
  waiting = List.filled(day - diary.pages.size, idle)
  site = play(Diary { ..diary, pages: diary.pages + waiting, is_collected: false })
  invoices_for(site).map(invoice => {
    text(site.hire, invoice).lines()[1].trim_prefix("{invoice.first} to {invoice.last}, ")
  })
}

test "a heading asks for just the reading that will make its invoice final" (diary: Diary) {
  set_time_limit(120s)
  tomorrow = diary.pages.size + 1
  ended = diary.pages.size / diary.cycle_days
  for at, status in statuses_on(diary, tomorrow)[..ended] {
    if status == "final" { continue }
    last =
      (at + 1) * diary.cycle_days + min(diary.period_days else diary.cycle_days, diary.cycle_days)
    expect status == "provisional until the hours to {june(last)} are read"
    expect statuses_on(diary, last)[at] == status
    expect statuses_on(diary, last + 1)[at] == "final"
  }
}

test "a period that would end after the year 9999 has no last day to give" {
  var hire = with_borrowing(weekly_hire())
  last = Date { year: 9999, month: 12, day: 27 }
  hire.delivery.date = last.with_day(21)
  hire.readings = [Reading { date: last, machine: "A", meter: 46 }]
  expect text(hire, billing.bill(hire, last)[0]).lines()[1]
    == "9999-12-21 to 9999-12-27, provisional until the machine is collected"
}

test "a correction shows credits with a minus sign" {
  expect correction_text(open_hire(), sample_correction()) == """
    Correction 2 to invoice H-1/1 for Ann
    As of 2026-06-14
    Day               Billed       Now     Change  Why
    Tue 2026-06-02  1,200.00      0.00  -1,200.00  rain day
    Wed 2026-06-03      0.00  1,000.00   1,000.00  on hire
    Total                                 -200.00

    """
}

test "a name can't add lines to a correction" {
  var forged = sample_correction()
  forged.days[0].why = "replaces A\nTotal 0"
  expect correction_text(Hire { ..open_hire(), customer: "Ann\nTotal 0" }, forged).count("\nTotal")
    == 1
}

import ./diary { Diary, play }
import ./model { Line, invoices_for, modeled_lines }
import ./record { Hours }
import ./samples { open_hire, sample_correction }

fn amount_of(lines: [Line]) -> Money { Money.units(lines.sum(line => line.cents)) }

// Returns the figures that each row should show, as words.
fn modeled_rows(lines: [Line]) -> List<Text> {
  var rows = List<Text>()
  for period in lines.chunks_by(line => line.period) {
    for line in period {
      mark = if line.is_estimated { "~" } else { "" }
      hours = if line.is_read { "{mark}{Hours.units(line.tenths)}" } else { "?" }
      rows.push("{line.date} {line.machine} {hours} {Money.units(line.cents)}")
    }

    rows.push("Subtotal {Hours.units(period.sum(line => line.tenths))} {amount_of(period)}")
  }

  rows.push("Total {amount_of(lines)}")
  rows
}

// Leaves out a row's weekday, its reason and the commas in its amount.
fn figures_in(row: Str) -> Text {
  words = row.words().map(word => word.replace(",", ""))
  if words[0] == "Subtotal" or words[0] == "Total" { return words.first_items(3).join(" ") }
  words[1..5].join(" ")
}

test "every figure in the text matches the model" (diary: Diary) {
  site = play(diary)
  lines = modeled_lines(diary, site)
  for at, invoice in invoices_for(site) {
    modeled = lines.filter(line => line.invoice == at + 1)
    printed = text(site.hire, invoice)
    rows = printed.lines()
    expect rows[0] == "Invoice H-1/{at + 1} for Ann"
    expect rows[1].starts_with("{modeled[0].date} to {modeled[modeled.size - 1].date}, ")
    expect rows[3..].map(row => figures_in(row)) == modeled_rows(modeled)
  }
}

test "a correction shows credits with a minus sign" {
  expect correction_text(open_hire(), sample_correction()) == """
    Correction 2 to invoice H-1/1 for Ann
    As of 2026-06-14
    Day               Billed       Now     Change  Why
    Tue 2026-06-02  1,200.00      0.00  -1,200.00  rain day
    Wed 2026-06-03      0.00  1,000.00   1,000.00  on hire
    Total                                 -200.00

    """
}

test "a name can't add lines to a correction" {
  var forged = sample_correction()
  forged.days[0].why = "replaces A\nTotal 0"
  expect correction_text(Hire { ..open_hire(), customer: "Ann\nTotal 0" }, forged).count("\nTotal")
    == 1
}

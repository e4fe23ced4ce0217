// Writes an invoice or a correction for people to read.
import printf
import time { Date }
import unicode
import zone
import ./billing { Invoice }
import ./calendar { Day }
import ./correction { Correction }
import ./explain
import ./finality { Wait }
import ./pricing { Period }
import ./record { Hire, Money }

fn date_text(date: Date) -> Text { zone.format("%a %F", date.start_of_day()) }

fn money_text(amount: Money) -> Text { amount.text().with_commas() }

fn hours_text(day: Day) -> Text {
  if day.runs.is_empty() { return "?" }
  if day.is_estimated() { "~{day.hours}" } else { "{day.hours}" }
}

fn day_row(period: Period, day: Day) -> List<Text> {
  charge = money_text(period.charge_for(day))
  [date_text(day.date), day.machine, hours_text(day), charge, explain.day(day)]
}

fn subtotal_row(period: Period) -> List<Text> {
  ["  Subtotal", "", "{period.hours}", money_text(period.amount), explain.period(period)]
}

fn invoice_text(hire: Hire, invoice: Invoice, status: Str) -> Text {
  title = "Invoice {hire.reference}/{invoice.number} for {hire.customer}"
  cycle = "{invoice.first} to {invoice.last}, {status}"
  var rows: List<List<Text>> = [["Day", "Machine", "Hours", "Charge", "Why"]]
  for period in invoice.periods {
    for day in period.days { rows.push(day_row(period, day)) }
    rows.push(subtotal_row(period))
  }

  rows.push(["Total", "", "", money_text(invoice.total)])
  lines = unicode.format_table(rows, [:left, :left, :right, :right])
  "{printf.replace_control_chars(title)}\n{cycle}\n{lines}"
}

fn status_text(wait: Wait) -> Text {
  match wait {
    :nothing => "final"
    :cycle_end => "provisional until the cycle ends"
    :reading => "provisional until the meter is next read"
    :next_period(last) => "provisional until the hours to {last} are read"
    :collection => "provisional until the machine is collected"
  }
}

// Returns the invoice as text, with a line for each day.
pub fn text(hire: Hire, invoice: Invoice) -> Text {
  invoice_text(hire, invoice, status_text(invoice.wait))
}

// Returns the invoice as a billing run sends it, which doesn't wait for a reading.
pub fn text_to_send(hire: Hire, invoice: Invoice) -> Text {
  if invoice.status is not :awaiting_reading { return text(hire, invoice) }
  invoice_text(hire, invoice, "on account")
}

// Returns the correction as text, with a line for each day that changed.
pub fn correction_text(hire: Hire, correction: Correction) -> Text {
  invoice = "{hire.reference}/{correction.corrects}"
  title = "Correction {correction.number} to invoice {invoice} for {hire.customer}"
  var rows: List<List<Text>> = [["Day", "Billed", "Now", "Change", "Why"]]
  for day in correction.days {
    rows.push([
      date_text(day.date),
      money_text(day.billed),
      money_text(day.charge),
      money_text(day.change),
      day.why,
    ])
  }

  rows.push(["Total", "", "", money_text(correction.total)])
  lines = unicode.format_table(rows, [:left, :right, :right, :right])
  "{printf.replace_control_chars(title)}\nAs of {correction.as_of}\n{lines}"
}

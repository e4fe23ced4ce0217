// Writes an invoice for people to read.
import printf
import time { Date }
import unicode
import zone
import ./billing { Invoice }
import ./calendar { Day }
import ./explain
import ./record { Hire, Money }

fn date_text(date: Date) -> Text { zone.format("%a %F", date.start_of_day()) }

fn money_text(amount: Money) -> Text { amount.text().with_commas() }

fn hours_text(day: Day) -> Text {
  if day.runs.is_empty() { return "?" }
  if day.is_estimated() { "~{day.hours}" } else { "{day.hours}" }
}

// Returns the invoice as text, with a line for each day.
pub fn text(hire: Hire, invoice: Invoice) -> Text {
  title = "Invoice {hire.reference}/{invoice.number} for {hire.customer}"
  var rows: List<List<Text>> = [["Day", "Machine", "Hours", "Charge", "Why"]]
  for day in invoice.days {
    charge: Money = if day.is_charged() { hire.terms.day_rate } else { 0 }
    rows.push([
      date_text(day.date),
      day.machine,
      hours_text(day),
      money_text(charge),
      explain.day(day),
    ])
  }

  rows.push(["Total", "", "", money_text(invoice.total)])
  "{printf.replace_control_chars(title)}\n{unicode.format_table(rows, [:left, :left, :right, :right])}"
}

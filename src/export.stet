// Writes an invoice or a correction as JSON, for an accounting system, and reads it back.
import json { Json }
import time { Date }
import ./billing { Invoice, Status }
import ./calendar { Day, Waiver }
import ./correction { ChangedDay, Correction }
import ./explain
import ./pricing { Period, Shift }
import ./record { Hire, Hours, Money, Rate }

pub data DayLine {
  date: Date,
  machine: Text,
  hours: Hours?,  // This is left out until the meter has been read.
  is_estimated: Bool,
  waiver: Waiver?,
  is_charged: Bool,
  charge: Rate,
  why: Text,
}

pub data PeriodLines {
  shift: Shift,
  rate: Money,
  hours: Hours,
  included_hours: Hours,
  borrowed_hours: Hours?,  // This is left out unless the period borrowed.
  amount: Money,
  why: Text,
  days: List<DayLine>,
}

pub data Document {
  reference: Text,
  customer: Text,
  number: Int,
  first: Date,
  last: Date,
  status: Status,
  total: Money,
  periods: List<PeriodLines>,
}

Document is Json

pub data CorrectionDocument {
  reference: Text,
  customer: Text,
  corrects: Int,
  number: Int,
  as_of: Date,
  total: Money,
  days: List<ChangedDay>,
}

CorrectionDocument is Json

fn day_line(period: Period, day: Day) -> DayLine {
  DayLine {
    date: day.date,
    machine: day.machine,
    hours: if day.runs.is_empty() { none } else { day.hours },
    is_estimated: day.is_estimated(),
    waiver: day.waiver,
    is_charged: day.is_charged(),
    charge: period.charge_for(day),
    why: explain.day(day),
  }
}

fn period_lines(period: Period) -> PeriodLines {
  PeriodLines {
    shift: period.shift,
    rate: period.rate,
    hours: period.hours,
    included_hours: period.included_hours,
    borrowed_hours: period.borrowed_hours(),
    amount: period.amount,
    why: explain.period(period),
    days: period.days.map(day => day_line(period, day)),
  }
}

fn document_for(hire: Hire, invoice: Invoice) -> Document {
  // An accounting system that adds up the days gets each subtotal, and the total.
  claim if billing.adds_up(hire.terms, invoice) {
    result.total.units == result.periods.sum(period => period.amount.units)
      and every period in result.periods {
        period.amount.units == period.days.sum(day => day.charge.units)
      }
  }

  // No day is left out or listed twice.
  claim result.periods.size == invoice.periods.size and every at, period in result.periods {
    period.days.map(day => day.date) == invoice.periods[at].days.map(day => day.date)
  }

  Document {
    reference: hire.reference,
    customer: hire.customer,
    number: invoice.number,
    first: invoice.first,
    last: invoice.last,
    status: invoice.status,
    total: invoice.total,
    periods: invoice.periods.map(period_lines),
  }
}

// Returns the invoice as one line of JSON, with its newline.
pub fn line(hire: Hire, invoice: Invoice) -> Text { "{json.encode(document_for(hire, invoice))}\n" }

// Returns the correction as one line of JSON, with its newline.
pub fn correction_line(hire: Hire, correction: Correction) -> Text {
  document = CorrectionDocument {
    reference: hire.reference,
    customer: hire.customer,
    corrects: correction.corrects,
    number: correction.number,
    as_of: correction.as_of,
    total: correction.total,
    days: correction.days,
  }

  "{json.encode(document)}\n"
}

pub type Printed = invoice(Document) | correction(CorrectionDocument)

// Returns none unless the line has the form that `line` or `correction_line` gives it.
pub fn read_line(source: [u8]) -> Printed? {
  Printed.invoice(json.decode_strict<Document>(source)) catch _ {
    Printed.correction(json.decode_strict<CorrectionDocument>(source)) catch _ { return none }
  }
}

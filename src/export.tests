import ./diary { Diary, play }
import ./diary_bills { invoices_for }
import ./model { Line, modeled_lines }
import ./record { Terms }
import ./samples { open_hire, sample_correction }

fn expect_day(day: DayLine, modeled: Line) {
  expect day == DayLine {
    date: modeled.date,
    machine: modeled.machine,
    hours: if modeled.is_read { Hours.units(modeled.tenths) } else { none },
    is_estimated: modeled.is_estimated,
    waiver: modeled.waiver,
    is_charged: modeled.is_charged,
    charge: Money.units(modeled.cents),
    why: day.why,
  }
}

fn expect_period(period: PeriodLines, terms: Terms, modeled: [Line]) {
  expect period.shift == modeled[0].shift
  expect period.rate
    == if period.shift is :double { terms.double_shift_rate } else { terms.day_rate }
  expect period.hours.units == modeled.sum(day => day.tenths)
  expect period.included_hours == terms.included_hours * modeled.count(day => day.is_charged)
  expect period.borrowed_hours
    == if modeled[0].borrowed > 0 { Hours.units(modeled[0].borrowed) } else { none }
  expect period.amount.units == modeled.sum(day => day.cents)
  expect period.days.size == modeled.size
  for at, day in period.days { expect_day(day, modeled[at]) }
}

test "every figure in the JSON matches the model" (diary: Diary) {
  site = play(diary)
  lines = modeled_lines(diary, site)
  for number, invoice in invoices_for(site) {
    document = json.decode_strict<Document>(line(site.hire, invoice))
    modeled = lines.filter(day => day.invoice == number + 1)
    expect document.number == number + 1
    expect document.first == modeled[0].date and document.last == modeled[modeled.size - 1].date
    expect document.status == invoice.status
    expect document.total.units == modeled.sum(day => day.cents)
    expect document.periods.size == modeled[modeled.size - 1].period + 1
    for at, period in document.periods {
      expect_period(period, site.hire.terms, modeled.filter(day => day.period == at))
    }
  }
}

test "a correction is one line" {
  expect correction_line(open_hire(), sample_correction())
    == `{"reference":"H-1","customer":"Ann","corrects":1,"number":2,"as_of":"2026-06-14",`
      + `"total":-200.00,"days":[`
      + `{"date":"2026-06-02","billed":1200.00,"charge":0.00,"change":-1200.00,"why":"rain day"},`
      + `{"date":"2026-06-03","billed":0.00,"charge":1000.00,"change":1000.00,"why":"on hire"}]}`
      + "\n"
}

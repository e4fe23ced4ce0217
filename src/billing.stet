// The library's entry point, which turns the record of a hire into invoices. It uses no ports.
import time { Date }
import ./borrowing { Loan }
import ./calendar { Day }
import ./cycles
import ./finality { Wait }
import ./machines
import ./meter
import ./pricing { Period }
import ./record { Hire, Hours, Money, Reading, Terms }
import ./usage

part billing_rules, proofs/billing

// An invoice that isn't final may change as the hire goes on.
pub type Status = final | awaiting_reading | in_progress

pub data Invoice {
  number: Int,
  first: Date,
  last: Date,
  status: Status,
  wait: Wait,  // The reason for its status.
  periods: List<Period>,
  total: Money,
}

pub fn Invoice.days(self) -> List<Day> { @periods.flat_map(period => copy period.days) }

table status_of(wait: Wait) -> Status {
  :nothing                                   => :final
  :cycle_end                                 => :in_progress
  :reading or :next_period(_) or :collection => :awaiting_reading
}

fn balances_in(terms: Terms, cycle: [Day]) -> List<Hours> {
  claim borrowing.in_tenths(result) == balances_due(terms, cycle)

  cycles.periods_of(terms, cycle).map(days => pricing.balance_of(terms, days))
}

// Says which of a cycle's periods can't yet borrow from the one after. An unread day looks spare,
// so a period lends to an earlier invoice only once its hours are settled. Otherwise a credit could
// be sent, and then taken back.
fn waits_in(hire: Hire, cycle: [Day], periods: Size, first_unsettled: Int) -> List<Bool> {
  claim result == waits_due(hire, cycle, periods, first_unsettled)

  is_next_settled = finality.is_next_period_settled(hire, cycle, first_unsettled)
  List.filled_by(periods, at => at == periods - 1 and not is_next_settled)
}

// Returns a loan for each period of the hire, since a neighbor may be on another invoice.
fn loans_for(hire: Hire, days: [Day], first_unsettled: Int) -> List<Loan> {
  spec all_cycles = days.chunks(hire.terms.cycle_days).remaining()
  claim pricing.are_loans_agreed(
    hire.terms,
    all_balances_due(hire.terms, all_cycles),
    all_waits_due(hire, all_cycles, first_unsettled),
    result,
  )

  var balances = List<Hours>(), waits = List<Bool>()
  for cycle in cycles.of_hire(hire.terms, days) {
    invariant borrowing.in_tenths(balances) + all_balances_due(hire.terms, _rest.remaining())
      == all_balances_due(hire.terms, all_cycles)
    invariant waits + all_waits_due(hire, _rest.remaining(), first_unsettled)
      == all_waits_due(hire, all_cycles, first_unsettled)

    own = balances_in(hire.terms, cycle)
    waits.append(waits_in(hire, cycle, own.size, first_unsettled))
    balances.append(own)
  }

  if not hire.terms.borrow_hours { return List.filled(balances.size, Loan {}) }
  borrowing.loans(balances, waits)
}

// `loans` begins with that of the cycle's first period.
fn invoice_for(
  hire: Hire,
  number: Int,
  cycle: [Day],
  loans: [Loan],
  first_unsettled: Int,
) -> Invoice {
  proved require cycle.size <= hire.terms.cycle_days
  claim days_in(result.periods) == cycle and adds_up(hire.terms, result) and result.number == number
  claim is_laid_out(hire.terms, result)
  claim pricing.balances_shown(result.periods) == balances_due(hire.terms, cycle)
  claim result.periods.size <= loans.size
    and pricing.loans_shown(result.periods) == loans[..result.periods.size]
  claim names_its_wait(hire.terms, result)
  claim result.status
    == status_due(hire, result, last_day_needed(hire.terms, result) < first_unsettled)

  pieces = cycles.periods_of(hire.terms, cycle).list()
  periods = List.filled_by(pieces.size, at => pricing.price(hire.terms, pieces[at], loans[at]))
  proof flat_map_same(periods, period => period.days, pieces, piece => piece)
  proof chunks_are_full(cycle, cycles.period_days(hire.terms))
  proof chunks_give_balances(hire.terms, cycle)
  total = periods.sum(period => period.amount)
  wait = finality.wait_for(hire, cycle, periods[periods.size - 1], first_unsettled)
  prove days_in(periods) == cycle
  Invoice {
    number,
    first: cycle[0].date,
    last: cycle[cycle.size - 1].date,
    status: status_of(wait),
    wait,
    periods,
    total,
  }
}

fn invoices_for(hire: Hire, days: [Day], first_unsettled: Int) -> List<Invoice> {
  claim days_on(result) == days
  claim every invoice in result { adds_up(hire.terms, invoice) }
  claim follow_cycles(hire.terms, result)
  claim pricing.borrow_as_agreed(
    hire.terms,
    periods_on(result),
    waits_on(hire, result, first_unsettled),
  )
  claim costs_no_more_than_alone(hire.terms, result) by {
    loans_raise_no_rate(hire.terms, result, waits_on(hire, result, first_unsettled))
  }

  claim every invoice in result { invoice.status is :final or not borrows_from_later(invoice) }
  claim every invoice in result {
    invoice.status
      == status_due(hire, invoice, last_day_needed(hire.terms, invoice) < first_unsettled)
  }

  spec balances = all_balances_due(hire.terms, days.chunks(hire.terms.cycle_days).remaining())
  spec waits = all_waits_due(hire, days.chunks(hire.terms.cycle_days).remaining(), first_unsettled)
  loans = loans_for(hire, days, first_unsettled)
  var invoices = List<Invoice>(), periods_done = 0
  for cycle in cycles.of_hire(hire.terms, days) {
    invariant days_on(invoices) + _rest.remaining().flat_map(part => part) == days

    // Each period so far has the loan that was worked out from its own balance.
    invariant 0 <= periods_done <= loans.size
      and pricing.loans_shown(periods_on(invoices)) == loans[..periods_done]
    invariant pricing.balances_shown(periods_on(invoices))
        + all_balances_due(hire.terms, _rest.remaining())
      == balances
    invariant waits_on(hire, invoices, first_unsettled).size == periods_done
      and waits_on(hire, invoices, first_unsettled)
          + all_waits_due(hire, _rest.remaining(), first_unsettled)
        == waits

    // Only the last cycle can be short.
    invariant _rest.remaining().size == 0
      or every invoice in invoices { days_in(invoice.periods).size == hire.terms.cycle_days }

    invoice = invoice_for(hire, invoices.size + 1, cycle, loans[periods_done..], first_unsettled)
    prove periods_on(invoices + [invoice]) == periods_on(invoices) + invoice.periods
    prove pricing.balances_shown(periods_on(invoices) + invoice.periods)
      == pricing.balances_shown(periods_on(invoices)) + balances_due(hire.terms, cycle)
    prove invoice.status is :final or waits[periods_done + invoice.periods.size - 1]
    prove invoice.status is :final or not borrows_from_later(invoice)
    periods_done += invoice.periods.size
    invoices.push(invoice)
  }

  invoices
}

// Returns an invoice for each billing cycle that has begun by `as_of`, in order. Fails if the
// record contradicts itself, or has an entry that's later than `as_of`.
pub fn bill(hire: Hire, as_of: Date) -> List<Invoice> {
  spec days_shown = days_on(result)
  spec all_stints = machines.stints_of(hire, hire.last_day(as_of))
  spec logged = meter.logbook_of(all_stints, hire.readings)
  spec metered = meter.measure(all_stints, logged)

  // The record. The claims further down speak of stints and runs, and these say that those are what
  // the record gives.
  claim if succeeds {
    machines.are_stints_of(all_stints, hire, hire.last_day(as_of))
      and machines.follow_breakdowns(all_stints, hire.breakdowns)
      and metered.follows(all_stints, hire.readings)
  }

  // Hours are marked as a guess unless two readings in the record show them.
  claim if succeeds {
    every run in metered.runs {
      run.is_guessed or meter.was_metered(run, all_stints, hire.readings)
    }
  }

  // A breakdown with no repair never keeps a machine down that the record says was repaired.
  claim if succeeds { machines.repairs_agree(all_stints, hire.breakdowns) }

  // The days. Each date of the hire is on exactly one line of one invoice, however many machines
  // were there.
  claim if succeeds {
    end = if hire.collection is some(collection) { collection.date } else { as_of }
    days_shown.map(day => day.date) == hire.delivery.date.through(end)
  }

  // Each day has the waiver that the record gives it, and the machine that it ended with.
  claim if succeeds {
    every day in days_shown { calendar.follows_record(day, hire) }
  }

  // The charges. A day that shows any hours is charged.
  claim if succeeds { usage.charge_all_work(days_shown) }

  // The charged days could hold each run.
  claim if succeeds {
    every run in metered.runs { usage.is_explained(days_shown, hire.delivery.date, run) }
  }

  // No two readings of a machine's meter, however far apart, show work that isn't charged.
  claim if succeeds { pays_for_each_stint(days_shown, all_stints, hire.readings) }

  // Nor do a machine's stints together, even if it leaves and returns within a day.
  claim if succeeds {
    usage.hold_each_machine(days_shown, hire.delivery.date, metered.runs)
  }

  // A free day stays free unless the runs prove work.
  claim if succeeds {
    usage.keeps_free_days(days_shown, hire.delivery.date, metered.runs)
  }

  // The hours. The invoices show all of the runs', which are what each machine's meter gained while
  // the builder had it.
  claim if succeeds {
    usage.total_tenths(days_shown) == metered.runs.sum(run => run.hours.units)
      and usage.total_tenths(days_shown) == meter.total_gain(all_stints, hire.readings)
  }

  // For a finished hire, they're the meters as the machines left, less the meters as they came.
  claim if succeeds and hire.collection is some(collection) {
    left = hire.swaps.sum(swap => swap.old_meter.units) + collection.meter.units
    came = hire.delivery.meter.units + hire.swaps.sum(swap => swap.new_meter.units)
    usage.total_tenths(days_shown) == left - came
  }

  // None of them is billed twice, even if a machine comes back.
  claim if succeeds { meter.share_no_hours(all_stints) }

  // The prices. There's an invoice for each cycle, which is what its periods and days come to.
  claim if succeeds {
    follow_cycles(hire.terms, result) and every invoice in result { adds_up(hire.terms, invoice) }
  }

  // Each period borrows just what the terms allow, from neighbors on any invoice, and no spare hour
  // is lent twice.
  claim if succeeds {
    waits = waits_on(hire, result, finality.first_unsettled_day(all_stints, logged))
    pricing.borrow_as_agreed(hire.terms, periods_on(result), waits)
  }

  // No day costs more than it would if its period were judged alone.
  claim if succeeds { costs_no_more_than_alone(hire.terms, result) }

  // The status. An invoice is final just when the hire is over, or its cycle is and the meter has
  // been read since. If it may borrow from the next period, that has to be over and read too.
  claim if succeeds {
    every invoice in result {
      is_read = finality.is_settled(last_day_needed(hire.terms, invoice), all_stints, hire.readings)
      invoice.status == status_due(hire, invoice, is_read)
    }
  }

  // An invoice that isn't final has borrowed nothing from a later one, which could want it back.
  claim if succeeds {
    every invoice in result { invoice.status is :final or not borrows_from_later(invoice) }
  }

  hire.check_dates(as_of)
  last = hire.last_day(as_of)
  stints = machines.stints_of(hire, last)
  machines.check_repairs(stints, hire.breakdowns)
  var days = calendar.days_of(hire, stints, last)
  meter.check_returns(stints)
  logbook = meter.logbook_of(stints, hire.readings)
  first_unsettled = finality.first_unsettled_day(stints, logbook)
  metering = meter.measure(stints, logbook)
  usage.add_runs(edit days, hire.delivery.date, metering.runs, hire.terms)

  prove every series in metering.series { is_all_paid_for(days, series) } by {
    series_is_paid_for(days, hire.delivery.date, metering.runs, series)
  }

  proof stints_are_paid_for(days, metering, stints, hire.readings)
  proof meter.gain_of_finished_hire(stints, hire, last)

  // The settled days are just those before the first unsettled one.
  proof finality.settled_before(first_unsettled, stints, hire.readings)
  invoices_for(hire, days, first_unsettled)
}

// Runs the command on hires whose periods may borrow hours.
import server/scenarios { CommandResult, run_command }
import /src/main { billing_run, hire_on, run_on, send, with_tool }
import /src/record { Hire, Meter, Terms, record_text }
import /src/samples { collected, evening, plain_terms, weekly_terms, with_borrowing }

const two_day_periods = Terms { ..plain_terms, borrow_hours: true, period_days: 2 }
const weekly_borrowing = Terms { ..weekly_terms, borrow_hours: true }

// Returns a hire whose machine is read on these evenings, each of them a day of June and a meter.
fn read_on(terms: Terms, evenings: [(Int, Meter)]) -> Hire {
  Hire { ..hire_on(terms), readings: evenings.map(((day, meter)) => evening(day, meter)) }
}

fn heavy_then_light() -> Hire {
  terms = Terms { ..plain_terms, free_weekends: true, period_days: 7 }
  Hire { ..read_on(terms, [(5, 1041)]), collection: collected(12, 1076) }
}

fn light_then_heavy() -> Hire {
  terms = Terms { ..plain_terms, cycle_days: 2 }
  Hire { ..read_on(terms, [(2, 1012)]), collection: collected(4, 1031) }
}

test "a light week covers a heavy one" with scenarios {
  expected = """
    Invoice H/1 for C
    2026-06-01 to 2026-06-12, final
    Day             Machine  Hours    Charge  Why
    Mon 2026-06-01  A         ~8.2    100.00  on hire
    Tue 2026-06-02  A         ~8.2    100.00  on hire
    Wed 2026-06-03  A         ~8.2    100.00  on hire
    Thu 2026-06-04  A         ~8.2    100.00  on hire
    Fri 2026-06-05  A         ~8.2    100.00  on hire
    Sat 2026-06-06  A         ~0.0      0.00  free weekend
    Sun 2026-06-07  A         ~0.0      0.00  free weekend
      Subtotal                41.0    500.00  5 days at 100.00, within the 40.0 h included and 1.0 h borrowed
    Mon 2026-06-08  A         ~7.0    100.00  on hire
    Tue 2026-06-09  A         ~7.0    100.00  on hire
    Wed 2026-06-10  A         ~7.0    100.00  on hire
    Thu 2026-06-11  A         ~7.0    100.00  on hire
    Fri 2026-06-12  A         ~7.0    100.00  on hire
      Subtotal                35.0    500.00  5 days at 100.00, within the 40.0 h included
    Total                           1,000.00

    """
  with_tool(() => {
    expect run_on(with_borrowing(heavy_then_light())) == CommandResult { stdout: expected }
  })
}

test "a period lends to both neighbors, but not a tenth more than it has spare" with scenarios {
  hire = read_on(two_day_periods, [(2, 1015), (4, 1034), (6, 1046)])
  covered = Hire { ..hire, collection: collected(8, 1064) }
  short = Hire { ..hire, collection: collected(8, 1064.1) }
  expected = """
    Invoice H/1 for C
    2026-06-01 to 2026-06-08, final
    Day             Machine  Hours  Charge  Why
    Mon 2026-06-01  A         ~7.5  100.00  on hire
    Tue 2026-06-02  A         ~7.5  100.00  on hire
      Subtotal                15.0  200.00  2 days at 100.00, within the 16.0 h included
    Wed 2026-06-03  A         ~9.5  100.00  on hire
    Thu 2026-06-04  A         ~9.5  100.00  on hire
      Subtotal                19.0  200.00  2 days at 100.00, within the 16.0 h included and 3.0 h borrowed
    Fri 2026-06-05  A         ~6.0  100.00  on hire
    Sat 2026-06-06  A         ~6.0  100.00  on hire
      Subtotal                12.0  200.00  2 days at 100.00, within the 16.0 h included
    Sun 2026-06-07  A         ~9.0  100.00  on hire
    Mon 2026-06-08  A         ~9.0  100.00  on hire
      Subtotal                18.0  200.00  2 days at 100.00, within the 16.0 h included and 2.0 h borrowed
    Total                           800.00

    """
  lifted = """
    Sun 2026-06-07  A         ~9.1  150.00  on hire
    Mon 2026-06-08  A         ~9.0  150.00  on hire
      Subtotal                18.1  300.00  2 days at 150.00 for double shift, over the 16.0 h included
    Total                           900.00

    """
  with_tool(() => {
    expect run_on(covered) == CommandResult { stdout: expected }
    expect run_on(short) == CommandResult { stdout: expected.cut_text("Sun 2026-06-07").0 + lifted }
  })
}

test "a period that its neighbors can't cover borrows nothing" with scenarios {
  hire = Hire {
    ..read_on(two_day_periods, [(2, 1021), (4, 1033), (6, 1053), (8, 1069.2), (10, 1085.2)]),
    collection: collected(12, 1087.2),
  }

  expected = """
    Invoice H/1 for C
    2026-06-01 to 2026-06-12, final
    Day             Machine  Hours    Charge  Why
    Mon 2026-06-01  A        ~10.5    150.00  on hire
    Tue 2026-06-02  A        ~10.5    150.00  on hire
      Subtotal                21.0    300.00  2 days at 150.00 for double shift, over the 16.0 h included
    Wed 2026-06-03  A         ~6.0    100.00  on hire
    Thu 2026-06-04  A         ~6.0    100.00  on hire
      Subtotal                12.0    200.00  2 days at 100.00, within the 16.0 h included
    Fri 2026-06-05  A        ~10.0    100.00  on hire
    Sat 2026-06-06  A        ~10.0    100.00  on hire
      Subtotal                20.0    200.00  2 days at 100.00, within the 16.0 h included and 4.0 h borrowed
    Sun 2026-06-07  A         ~8.1    150.00  on hire
    Mon 2026-06-08  A         ~8.1    150.00  on hire
      Subtotal                16.2    300.00  2 days at 150.00 for double shift, over the 16.0 h included
    Tue 2026-06-09  A         ~8.0    100.00  on hire
    Wed 2026-06-10  A         ~8.0    100.00  on hire
      Subtotal                16.0    200.00  2 days at 100.00, within the 16.0 h included
    Thu 2026-06-11  A         ~1.0    100.00  on hire
    Fri 2026-06-12  A         ~1.0    100.00  on hire
      Subtotal                 2.0    200.00  2 days at 100.00, within the 16.0 h included
    Total                           1,400.00

    """
  with_tool(() => { expect run_on(hire) == CommandResult { stdout: expected } })
}

test "in JSON, only a period that borrows has borrowed_hours" with scenarios {
  lender = `{"reference":"H","customer":"C","number":1,"first":"2026-06-01","last":"2026-06-02",`
    + `"status":"final","total":200.00,"periods":[{"shift":"single","rate":100.00,"hours":12.0,`
    + `"included_hours":16.0,"amount":200.00,`
    + `"why":"2 days at 100.00, within the 16.0 h included","days":[`
    + `{"date":"2026-06-01","machine":"A","hours":6.0,"is_estimated":true,"is_charged":true,`
    + `"charge":100.00,"why":"on hire"},`
    + `{"date":"2026-06-02","machine":"A","hours":6.0,"is_estimated":true,"is_charged":true,`
    + `"charge":100.00,"why":"on hire"}]}]}`
  borrower = `{"reference":"H","customer":"C","number":2,"first":"2026-06-03","last":"2026-06-04",`
    + `"status":"final","total":200.00,"periods":[{"shift":"single","rate":100.00,"hours":19.0,`
    + `"included_hours":16.0,"borrowed_hours":3.0,"amount":200.00,`
    + `"why":"2 days at 100.00, within the 16.0 h included and 3.0 h borrowed","days":[`
    + `{"date":"2026-06-03","machine":"A","hours":9.5,"is_estimated":true,"is_charged":true,`
    + `"charge":100.00,"why":"on hire"},`
    + `{"date":"2026-06-04","machine":"A","hours":9.5,"is_estimated":true,"is_charged":true,`
    + `"charge":100.00,"why":"on hire"}]}]}`
  with_tool(() => {
    expect run_on(with_borrowing(light_then_heavy()), "--json")
      == CommandResult { stdout: "{lender}\n{borrower}\n" }
  })
}

test "borrow_hours has to be true or false" with scenarios {
  with_tool(() => {
    refused = run_command("", input: record_text(terms: [`"borrow_hours": "yes"`]))
    expect refused == CommandResult { exit_code: 1, stderr: refused.stderr }
    expect refused.stderr.contains("borrow_hours")
  })
}

test "an invoice that waits for the next period gives that period's last day" with scenarios {
  hire = read_on(weekly_borrowing, [(7, 1046), (9, 1055)])
  expected = """
    Invoice H/1 for C
    2026-06-01 to 2026-06-07, provisional until the hours to 2026-06-14 are read
    Day             Machine  Hours  Charge  Why
    Mon 2026-06-01  A         ~9.2  150.00  on hire
    Tue 2026-06-02  A         ~9.2  150.00  on hire
    Wed 2026-06-03  A         ~9.2  150.00  on hire
    Thu 2026-06-04  A         ~9.2  150.00  on hire
    Fri 2026-06-05  A         ~9.2  150.00  on hire
    Sat 2026-06-06  A         ~0.0    0.00  free weekend
    Sun 2026-06-07  A         ~0.0    0.00  free weekend
      Subtotal                46.0  750.00  5 days at 150.00 for double shift, over the 40.0 h included
    Total                           750.00

    Invoice H/2 for C
    2026-06-08 to 2026-06-09, provisional until the cycle ends
    Day             Machine  Hours  Charge  Why
    Mon 2026-06-08  A         ~4.5  100.00  on hire
    Tue 2026-06-09  A         ~4.5  100.00  on hire
      Subtotal                 9.0  200.00  2 days at 100.00, within the 16.0 h included
    Total                           200.00

    """
  with_tool(() => {
    expect run_on(hire) == CommandResult { stdout: expected }
    expect billing_run(hire, "2026-06-09").stdout.contains("2026-06-07, on account\n")
    expect send(hire, "2026-06-09").contains(`"status":"awaiting_reading"`)
  })
}

test "a week that isn't over and read earns a sent invoice no credit" with scenarios {
  with_tool(() => {
    expect send(read_on(weekly_borrowing, [(7, 1046)]), "2026-06-07").contains(`"total":750.00`)
    expect billing_run(read_on(weekly_borrowing, [(7, 1046)]), "2026-06-08") == CommandResult {}
    expect billing_run(read_on(weekly_borrowing, [(7, 1046), (12, 1092)]), "2026-06-12")
      == CommandResult {}
  })
}

test "a sent invoice is credited once the week that covers it is over and read" with scenarios {
  why = "on hire; day rate for 46.0 h, within the 40.0 h included and 6.0 h borrowed"
  expected = """
    Correction 1 to invoice H/1 for C
    As of 2026-06-14
    Day             Billed     Now   Change  Why
    Mon 2026-06-01  150.00  100.00   -50.00  {why}
    Tue 2026-06-02  150.00  100.00   -50.00  {why}
    Wed 2026-06-03  150.00  100.00   -50.00  {why}
    Thu 2026-06-04  150.00  100.00   -50.00  {why}
    Fri 2026-06-05  150.00  100.00   -50.00  {why}
    Total                           -250.00

    Invoice H/2 for C
    2026-06-08 to 2026-06-14, final
    Day             Machine  Hours  Charge  Why
    Mon 2026-06-08  A         ~6.0  100.00  on hire
    Tue 2026-06-09  A         ~6.0  100.00  on hire
    Wed 2026-06-10  A         ~6.0  100.00  on hire
    Thu 2026-06-11  A         ~6.0  100.00  on hire
    Fri 2026-06-12  A         ~6.0  100.00  on hire
    Sat 2026-06-13  A         ~0.0    0.00  free weekend
    Sun 2026-06-14  A         ~0.0    0.00  free weekend
      Subtotal                30.0  500.00  5 days at 100.00, within the 40.0 h included
    Total                           500.00

    """
  with_tool(() => {
    _ = send(read_on(weekly_borrowing, [(7, 1046)]), "2026-06-07")
    expect billing_run(read_on(weekly_borrowing, [(7, 1046), (14, 1076)]), "2026-06-14")
      == CommandResult { stdout: expected }
  })
}

test "turning borrowing on corrects a sent invoice" with scenarios {
  expected = """
    Correction 1 to invoice H/1 for C
    As of 2026-06-15
    Day             Billed     Now   Change  Why
    Mon 2026-06-01  150.00  100.00   -50.00  on hire; day rate for 41.0 h, within the 40.0 h included and 1.0 h borrowed
    Tue 2026-06-02  150.00  100.00   -50.00  on hire; day rate for 41.0 h, within the 40.0 h included and 1.0 h borrowed
    Wed 2026-06-03  150.00  100.00   -50.00  on hire; day rate for 41.0 h, within the 40.0 h included and 1.0 h borrowed
    Thu 2026-06-04  150.00  100.00   -50.00  on hire; day rate for 41.0 h, within the 40.0 h included and 1.0 h borrowed
    Fri 2026-06-05  150.00  100.00   -50.00  on hire; day rate for 41.0 h, within the 40.0 h included and 1.0 h borrowed
    Total                           -250.00

    """
  with_tool(() => {
    _ = send(heavy_then_light(), "2026-06-15")
    expect billing_run(with_borrowing(heavy_then_light()), "2026-06-15")
      == CommandResult { stdout: expected }
  })
}

test "turning borrowing off corrects a sent invoice" with scenarios {
  expected = """
    Correction 1 to invoice H/2 for C
    As of 2026-06-15
    Day             Billed     Now  Change  Why
    Wed 2026-06-03  100.00  150.00   50.00  on hire; double shift for 19.0 h, over the 16.0 h included
    Thu 2026-06-04  100.00  150.00   50.00  on hire; double shift for 19.0 h, over the 16.0 h included
    Total                           100.00

    """
  with_tool(() => {
    _ = send(with_borrowing(light_then_heavy()), "2026-06-15")
    expect billing_run(light_then_heavy(), "2026-06-15") == CommandResult { stdout: expected }
  })
}

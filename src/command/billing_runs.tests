// Runs the command with --sent, and checks the invoices and corrections that are due.
import server/scenarios { CommandResult, write_file }
import /src/main { billing_run, hire_on, run_on, send, with_tool }
import /src/record { Hire }
import /src/samples { collected, evening, june, morning, weekly_terms }

fn first_week() -> Hire {
  Hire { ..hire_on(weekly_terms), readings: [evening(5, 1035)] }
}

fn two_weeks() -> Hire {
  Hire {
    ..hire_on(weekly_terms),
    readings: [evening(5, 1035), morning(8, 1041), evening(12, 1076)],
  }
}

test "an invoice that awaits a reading is sent on account, with the same JSON" with scenarios {
  hire = first_week()
  expected = """
    Invoice H/1 for C
    2026-06-01 to 2026-06-07, on account
    Day             Machine  Hours  Charge  Why
    Mon 2026-06-01  A         ~7.0  100.00  on hire
    Tue 2026-06-02  A         ~7.0  100.00  on hire
    Wed 2026-06-03  A         ~7.0  100.00  on hire
    Thu 2026-06-04  A         ~7.0  100.00  on hire
    Fri 2026-06-05  A         ~7.0  100.00  on hire
    Sat 2026-06-06  A            ?    0.00  free weekend
    Sun 2026-06-07  A            ?    0.00  free weekend
      Subtotal                35.0  500.00  5 days at 100.00, within the 40.0 h included
    Total                           500.00

    """
  with_tool(() => {
    expect billing_run(hire, "2026-06-09") == CommandResult { stdout: expected }
    expect send(hire, "2026-06-09") == run_on(hire, "--json --as-of 2026-06-07").stdout
  })
}

test "a correction comes before the next invoice" with scenarios {
  expected = """
    Correction 1 to invoice H/1 for C
    As of 2026-06-14
    Day             Billed     Now  Change  Why
    Sun 2026-06-07    0.00  100.00  100.00  free weekend, but A ran 6.0 h from 2026-06-06 to 2026-06-07; day rate for 41.0 h, within the 48.0 h included
    Total                           100.00

    Invoice H/2 for C
    2026-06-08 to 2026-06-14, on account
    Day             Machine  Hours  Charge  Why
    Mon 2026-06-08  A         ~7.0  100.00  on hire
    Tue 2026-06-09  A         ~7.0  100.00  on hire
    Wed 2026-06-10  A         ~7.0  100.00  on hire
    Thu 2026-06-11  A         ~7.0  100.00  on hire
    Fri 2026-06-12  A         ~7.0  100.00  on hire
    Sat 2026-06-13  A            ?    0.00  free weekend
    Sun 2026-06-14  A            ?    0.00  free weekend
      Subtotal                35.0  500.00  5 days at 100.00, within the 40.0 h included
    Total                           500.00

    """
  with_tool(() => {
    _ = send(first_week(), "2026-06-09")
    expect billing_run(two_weeks(), "2026-06-14") == CommandResult { stdout: expected }
  })
}

test "a reading that changes no charge needs nothing, but a late rain report does" with scenarios {
  var read_again = two_weeks()
  read_again.readings.push(morning(15, 1076))
  lifted = `"billed":100.00,"charge":150.00,"change":50.00`
  figures = "double shift for 41.0 h, over the 40.0 h included"
  days = [
    `{"date":"2026-06-01",` + lifted + `,"why":"on hire; ` + figures + `"}`,
    `{"date":"2026-06-02",` + lifted + `,"why":"on hire; ` + figures + `"}`,
    `{"date":"2026-06-03","billed":100.00,"charge":0.00,"change":-100.00,"why":"rain day"}`,
    `{"date":"2026-06-04",` + lifted + `,"why":"on hire; ` + figures + `"}`,
    `{"date":"2026-06-05",` + lifted + `,"why":"on hire; ` + figures + `"}`,
    `{"date":"2026-06-07",`
      + lifted
      + `,"why":"free weekend, but A ran 6.0 h from 2026-06-06 to 2026-06-07; `
      + figures
      + `"}`,
  ]
  expected = `{"reference":"H","customer":"C","corrects":1,"number":2,"as_of":"2026-06-16",`
    + `"total":150.00,"days":[`
    + days.join(",")
    + "]}\n"
  with_tool(() => {
    _ = send(first_week(), "2026-06-09")
    _ = send(two_weeks(), "2026-06-14")
    expect billing_run(read_again, "2026-06-16") == CommandResult {}
    expect send(Hire { ..two_weeks(), rain_days: [june(3)] }, "2026-06-16") == expected
  })
}

test "a collection that's entered late credits the days after it" with scenarios {
  finished = Hire { ..hire_on(weekly_terms), collection: collected(4, 1028) }
  expected = """
    Correction 1 to invoice H/1 for C
    As of 2026-06-15
    Day             Billed   Now   Change  Why
    Fri 2026-06-05  100.00  0.00  -100.00  after the collection
    Total                         -100.00

    Correction 1 to invoice H/2 for C
    As of 2026-06-15
    Day             Billed   Now   Change  Why
    Mon 2026-06-08  100.00  0.00  -100.00  after the collection
    Tue 2026-06-09  100.00  0.00  -100.00  after the collection
    Wed 2026-06-10  100.00  0.00  -100.00  after the collection
    Thu 2026-06-11  100.00  0.00  -100.00  after the collection
    Fri 2026-06-12  100.00  0.00  -100.00  after the collection
    Total                         -500.00

    """
  with_tool(() => {
    _ = send(hire_on(weekly_terms), "2026-06-14")
    expect billing_run(finished, "2026-06-15") == CommandResult { stdout: expected }
  })
}

test "a collection that's moved later adds days, even if the changes cancel out" with scenarios {
  moved = Hire { ..hire_on(weekly_terms), rain_days: [june(2)], collection: collected(4, 1015) }
  expected = """
    Correction 1 to invoice H/1 for C
    As of 2026-06-05
    Day             Billed     Now   Change  Why
    Tue 2026-06-02  100.00    0.00  -100.00  rain day
    Thu 2026-06-04    0.00  100.00   100.00  on hire; day rate for 15.0 h, within the 24.0 h included
    Total                              0.00

    """
  with_tool(() => {
    _ = send(Hire { ..hire_on(weekly_terms), collection: collected(3, 1015) }, "2026-06-03")
    expect billing_run(moved, "2026-06-05") == CommandResult { stdout: expected }
  })
}

test "a bad line in the sent file is named, and nothing is printed" with scenarios {
  with_tool(() => {
    invoice = send(first_week(), "2026-06-09")
    var delivered_later = first_week()
    delivered_later.delivery.date = june(2)
    expect billing_run(delivered_later, "2026-06-09") == CommandResult {
      exit_code: 1,
      stderr: "hire: line 1 of the sent file has a day outside its invoice's cycle\n",
    }

    correction = send(two_weeks(), "2026-06-12")
    write_file("sent.jsonl", invoice + correction + correction)
    expect billing_run(two_weeks(), "2026-06-14")
      == CommandResult { exit_code: 1, stderr: "hire: line 3 of the sent file is out of turn\n" }

    write_file("sent.jsonl", concat([invoice, [0xff]]))
    expect billing_run(two_weeks(), "2026-06-14") == CommandResult {
      exit_code: 1,
      stderr: "hire: line 2 of the sent file isn't an invoice or a correction\n",
    }
  })
}

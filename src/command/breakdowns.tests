// Runs the command on hires whose machines break down.
import server/scenarios { CommandResult }
import /src/main { billing_run, hire_on, run_on, send, with_tool }
import /src/record { Hire }
import /src/samples { broke, collected, evening, plain_terms, swapped, weekly_terms }

test "a breakdown that's entered twice with one repair is refused" with scenarios {
  finished = Hire {
    ..hire_on(plain_terms),
    breakdowns: [broke(2), broke(2, repaired: 3)],
    collection: collected(5, 1022),
  }

  still_out = Hire {
    ..hire_on(plain_terms),
    breakdowns: [broke(2, repaired: 2), broke(2)],
    readings: [evening(5, 1022)],
  }

  refusal = "hire: A has a breakdown on 2026-06-02 with no repair, but was repaired on"
  with_tool(() => {
    expect run_on(finished) == CommandResult { exit_code: 1, stderr: "{refusal} 2026-06-03\n" }
    expect run_on(still_out) == CommandResult { exit_code: 1, stderr: "{refusal} 2026-06-02\n" }
  })
}

test "a machine may break again on the day of its repair" with scenarios {
  hire = Hire {
    ..hire_on(plain_terms),
    readings: [evening(1, 1007)],
    breakdowns: [broke(2, repaired: 4), broke(4)],
    swaps: [swapped(5, "A", 1013, "B", 50)],
    collection: collected(5, 57),
  }

  expected = """
    Invoice H/1 for C
    2026-06-01 to 2026-06-05, final
    Day             Machine  Hours  Charge  Why
    Mon 2026-06-01  A          7.0  100.00  on hire
    Tue 2026-06-02  A         ~0.0    0.00  broken down
    Wed 2026-06-03  A         ~0.0    0.00  broken down
    Thu 2026-06-04  A         ~6.0  100.00  broken down, but A ran 6.0 h from 2026-06-02 to 2026-06-04 (going by the breakdown report)
    Fri 2026-06-05  B          7.0  100.00  on hire; replaces A
      Subtotal                20.0  300.00  3 days at 100.00, within the 24.0 h included (hours going by the breakdown report)
    Total                           300.00

    """
  with_tool(() => { expect run_on(hire) == CommandResult { stdout: expected } })
}

test "the workshop's repair of a machine that was swapped doesn't extend the bill" with scenarios {
  hire = Hire {
    ..hire_on(weekly_terms),
    readings: [evening(1, 1008), evening(3, 7, "B")],
    breakdowns: [broke(2, repaired: 61)],  // That is July 31.
    swaps: [swapped(3, "A", 1008, "B", 0)],
  }

  expected = """
    Invoice H/1 for C
    2026-06-01 to 2026-06-03, provisional until the cycle ends
    Day             Machine  Hours  Charge  Why
    Mon 2026-06-01  A          8.0  100.00  on hire
    Tue 2026-06-02  A          0.0    0.00  broken down
    Wed 2026-06-03  B          7.0  100.00  on hire; replaces A
      Subtotal                15.0  200.00  2 days at 100.00, within the 16.0 h included
    Total                           200.00

    """
  with_tool(() => { expect run_on(hire) == CommandResult { stdout: expected } })
}

test "half an hour of loading doesn't cost the day of a breakdown" with scenarios {
  hire = Hire {
    ..hire_on(plain_terms),
    readings: [evening(1, 1007)],
    breakdowns: [broke(2)],
    swaps: [swapped(4, "A", 1007.5, "B", 50)],
    collection: collected(5, 64),
  }

  expected = """
    Invoice H/1 for C
    2026-06-01 to 2026-06-05, final
    Day             Machine  Hours  Charge  Why
    Mon 2026-06-01  A          7.0  100.00  on hire
    Tue 2026-06-02  A         ~0.0    0.00  broken down
    Wed 2026-06-03  A         ~0.0    0.00  broken down
    Thu 2026-06-04  B         ~7.5  100.00  on hire; replaces A
    Fri 2026-06-05  B         ~7.0  100.00  on hire
      Subtotal                21.5  300.00  3 days at 100.00, within the 24.0 h included
    Total                           300.00

    """
  with_tool(() => { expect run_on(hire) == CommandResult { stdout: expected } })
}

test "loading costs the latest day, if all since the last reading are free" with scenarios {
  hire = Hire {
    ..hire_on(plain_terms),
    readings: [evening(1, 1007)],
    breakdowns: [broke(2)],
    collection: collected(4, 1007.2),
  }

  expected = """
    Invoice H/1 for C
    2026-06-01 to 2026-06-04, final
    Day             Machine  Hours  Charge  Why
    Mon 2026-06-01  A          7.0  100.00  on hire
    Tue 2026-06-02  A         ~0.0    0.00  broken down
    Wed 2026-06-03  A         ~0.0    0.00  broken down
    Thu 2026-06-04  A         ~0.2  100.00  broken down, but A ran 0.2 h from 2026-06-02 to 2026-06-04
      Subtotal                 7.2  200.00  2 days at 100.00, within the 16.0 h included
    Total                           200.00

    """
  with_tool(() => { expect run_on(hire) == CommandResult { stdout: expected } })
}

test "over half an hour on a broken machine is cited as going by the breakdown report"
    with scenarios {
  hire = Hire {
    ..hire_on(plain_terms),
    readings: [evening(1, 1007)],
    breakdowns: [broke(2)],
    swaps: [swapped(4, "A", 1007.6, "B", 50)],
    collection: collected(5, 64),
  }

  expected = """
    Invoice H/1 for C
    2026-06-01 to 2026-06-05, final
    Day             Machine  Hours  Charge  Why
    Mon 2026-06-01  A          7.0  100.00  on hire
    Tue 2026-06-02  A          0.6  100.00  broken down, but A ran 0.6 h that day (going by the breakdown report)
    Wed 2026-06-03  A          0.0    0.00  broken down
    Thu 2026-06-04  B         ~7.0  100.00  on hire; replaces A
    Fri 2026-06-05  B         ~7.0  100.00  on hire
      Subtotal                21.6  400.00  4 days at 100.00, within the 32.0 h included (hours going by the breakdown report)
    Total                           400.00

    """
  with_tool(() => {
    expect run_on(hire) == CommandResult { stdout: expected }
    expect run_on(hire, "--json").stdout
      .contains(`"why":"broken down, but A ran 0.6 h that day (going by the breakdown report)"`)
  })
}

fn swapped_broken() -> Hire {
  Hire { ..hire_on(weekly_terms), breakdowns: [broke(5)], swaps: [swapped(8, "A", 1033, "B", 0)] }
}

test "each subtotal between the readings around a guess names the breakdown report" with scenarios {
  hire = Hire { ..swapped_broken(), collection: collected(15, 42) }
  lifted = "4 days at 150.00 for double shift, over the 32.0 h included"
    + " (hours going by the breakdown report)"
  expected = """
    Invoice H/1 for C
    2026-06-01 to 2026-06-07, final
    Day             Machine  Hours  Charge  Why
    Mon 2026-06-01  A         ~8.3  150.00  on hire
    Tue 2026-06-02  A         ~8.3  150.00  on hire
    Wed 2026-06-03  A         ~8.2  150.00  on hire
    Thu 2026-06-04  A         ~8.2  150.00  on hire
    Fri 2026-06-05  A         ~0.0    0.00  broken down
    Sat 2026-06-06  A          0.0    0.00  broken down
    Sun 2026-06-07  A          0.0    0.00  broken down
      Subtotal                33.0  600.00  {lifted}
    Total                           600.00

    Invoice H/2 for C
    2026-06-08 to 2026-06-14, final
    Day             Machine  Hours  Charge  Why
    Mon 2026-06-08  B         ~7.0  100.00  on hire; replaces A
    Tue 2026-06-09  B         ~7.0  100.00  on hire
    Wed 2026-06-10  B         ~7.0  100.00  on hire
    Thu 2026-06-11  B         ~7.0  100.00  on hire
    Fri 2026-06-12  B         ~7.0  100.00  on hire
    Sat 2026-06-13  B         ~0.0    0.00  free weekend
    Sun 2026-06-14  B         ~0.0    0.00  free weekend
      Subtotal                35.0  500.00  5 days at 100.00, within the 40.0 h included (hours going by the breakdown report)
    Total                           500.00

    Invoice H/3 for C
    2026-06-15 to 2026-06-15, final
    Day             Machine  Hours  Charge  Why
    Mon 2026-06-15  B         ~7.0  100.00  on hire
      Subtotal                 7.0  100.00  1 day at 100.00, within the 8.0 h included
    Total                           100.00

    """
  with_tool(() => {
    expect run_on(hire) == CommandResult { stdout: expected }
    expect run_on(hire, "--json").stdout.contains(`"why":"` + lifted + `"`)
  })
}

test "a correction's charged days name the breakdown report if their hours rest on it"
    with scenarios {
  why = "on hire; double shift for 33.0 h, over the 32.0 h included"
    + " (hours going by the breakdown report)"
  expected = """
    Correction 1 to invoice H/1 for C
    As of 2026-06-09
    Day             Billed     Now   Change  Why
    Mon 2026-06-01  100.00  150.00    50.00  {why}
    Tue 2026-06-02  100.00  150.00    50.00  {why}
    Wed 2026-06-03  100.00  150.00    50.00  {why}
    Thu 2026-06-04  100.00  150.00    50.00  {why}
    Fri 2026-06-05  100.00    0.00  -100.00  broken down
    Total                            100.00

    """
  with_tool(() => {
    _ = send(hire_on(weekly_terms), "2026-06-07")
    expect billing_run(swapped_broken(), "2026-06-09") == CommandResult { stdout: expected }
  })
}

test "in JSON, a day that's broken down has its waiver, and an unread day has no hours"
    with scenarios {
  hire = Hire {
    ..hire_on(plain_terms),
    readings: [evening(1, 1007.5)],
    breakdowns: [broke(2, repaired: 3)],
  }

  expected = `{"reference":"H","customer":"C","number":1,"first":"2026-06-01",`
    + `"last":"2026-06-03","status":"in_progress","total":200.00,"periods":[`
    + `{"shift":"single","rate":100.00,"hours":7.5,"included_hours":16.0,"amount":200.00,`
    + `"why":"2 days at 100.00, within the 16.0 h included","days":[`
    + `{"date":"2026-06-01","machine":"A","hours":7.5,"is_estimated":false,"is_charged":true,`
    + `"charge":100.00,"why":"on hire"},`
    + `{"date":"2026-06-02","machine":"A","is_estimated":false,"waiver":"breakdown","is_charged":false,`
    + `"charge":0.00,"why":"broken down"},`
    + `{"date":"2026-06-03","machine":"A","is_estimated":false,"is_charged":true,`
    + `"charge":100.00,"why":"on hire"}]}]}`
  with_tool(() => {
    expect run_on(hire, "--json") == CommandResult { stdout: "{expected}\n" }
  })
}

// Runs the command on hires whose machines leave and come back.
import server/scenarios { CommandResult }
import /src/main { billing_run, hire_on, run_on, send, with_tool }
import /src/record { Hire }
import /src/samples { collected, evening, morning, plain_terms, swapped, weekly_terms }

test "hours that a machine ran elsewhere aren't billed" with scenarios {
  hire = Hire {
    ..hire_on(plain_terms),
    swaps: [swapped(2, "A", 1012, "B", 5), swapped(4, "B", 15, "A", 1014)],
    collection: collected(5, 1024),
  }

  expected = """
    Invoice H/1 for C
    2026-06-01 to 2026-06-05, final
    Day             Machine  Hours  Charge  Why
    Mon 2026-06-01  A         ~8.0  100.00  on hire
    Tue 2026-06-02  B         ~8.0  100.00  on hire; replaces A
    Wed 2026-06-03  B         ~6.0  100.00  on hire
    Thu 2026-06-04  A         ~5.0  100.00  on hire; replaces B
    Fri 2026-06-05  A         ~5.0  100.00  on hire
      Subtotal                32.0  500.00  5 days at 100.00, within the 40.0 h included
    Total                           500.00

    """
  with_tool(() => { expect run_on(hire) == CommandResult { stdout: expected } })
}

test "a machine that comes back with a lower meter is refused" with scenarios {
  hire = Hire {
    ..hire_on(plain_terms),
    swaps: [swapped(2, "A", 1012, "B", 5), swapped(4, "B", 15, "A", 1000)],
    collection: collected(5, 1024),
  }

  with_tool(() => {
    expect run_on(hire) == CommandResult {
      exit_code: 1,
      stderr: "hire: A read 1012.0 on 2026-06-02 and then 1000.0 on 2026-06-04, "
        + "but a meter can't run backward\n",
    }
  })
}

test "a machine that's back within a day still proves a weekend's work" with scenarios {
  unswapped = Hire { ..hire_on(weekly_terms), readings: [morning(5, 1032), morning(8, 1058)] }
  hire = Hire {
    ..unswapped,
    swaps: [swapped(5, "A", 1038, "B", 500), swapped(5, "B", 500, "A", 1038)],
  }

  // Each day costs what it does without the swaps, so there's nothing to correct.
  with_tool(() => {
    expect send(unswapped, "2026-06-08").contains(`"status":"final","total":900.00`)
    expect billing_run(hire, "2026-06-08") == CommandResult {}
  })
}

test "a machine that's swapped for itself can't run 48 hours in a day" with scenarios {
  hire = Hire {
    ..hire_on(weekly_terms),
    readings: [evening(1, 1048)],
    swaps: [swapped(1, "A", 1024, "A", 1024)],
  }

  with_tool(() => {
    expect run_on(hire) == CommandResult {
      exit_code: 1,
      stderr: "hire: A read 1000.0 on 2026-06-01 and then 1048.0 on 2026-06-01, "
        + "but that's more than 24 hours a day\n",
    }
  })
}

test "a free day that a return costs cites the hours from before and after the swaps"
    with scenarios {
  hire = Hire {
    ..hire_on(weekly_terms),
    readings: [morning(5, 1032), morning(8, 1058)],
    swaps: [swapped(5, "A", 1038, "B", 500), swapped(5, "B", 500, "A", 1038)],
  }

  expected = """
    Invoice H/1 for C
    2026-06-01 to 2026-06-07, final
    Day             Machine  Hours  Charge  Why
    Mon 2026-06-01  A         ~8.0  150.00  on hire
    Tue 2026-06-02  A         ~8.0  150.00  on hire
    Wed 2026-06-03  A         ~8.0  150.00  on hire
    Thu 2026-06-04  A         ~8.0  150.00  on hire
    Fri 2026-06-05  A        ~16.0  150.00  on hire; replaces A
    Sat 2026-06-06  A         ~0.0    0.00  free weekend
    Sun 2026-06-07  A        ~10.0  150.00  free weekend, but A ran 26.0 h from 2026-06-05 to 2026-06-07
      Subtotal                58.0  900.00  6 days at 150.00 for double shift, over the 48.0 h included
    Total                           900.00

    Invoice H/2 for C
    2026-06-08 to 2026-06-08, provisional until the cycle ends
    Day             Machine  Hours  Charge  Why
    Mon 2026-06-08  A            ?  100.00  on hire
      Subtotal                 0.0  100.00  1 day at 100.00, within the 8.0 h included
    Total                           100.00

    """
  with_tool(() => { expect run_on(hire) == CommandResult { stdout: expected } })
}

test "an estimate of over 24 hours doesn't move to another period" with scenarios {
  hire = Hire {
    ..hire_on(weekly_terms),
    readings: [evening(8, 1068)],
    swaps: [swapped(8, "A", 1048, "A", 1048)],
  }

  expected = """
    Invoice H/1 for C
    2026-06-01 to 2026-06-07, final
    Day             Machine  Hours  Charge  Why
    Mon 2026-06-01  A         ~8.0  100.00  on hire
    Tue 2026-06-02  A         ~8.0  100.00  on hire
    Wed 2026-06-03  A         ~8.0  100.00  on hire
    Thu 2026-06-04  A         ~8.0  100.00  on hire
    Fri 2026-06-05  A         ~8.0  100.00  on hire
    Sat 2026-06-06  A         ~0.0    0.00  free weekend
    Sun 2026-06-07  A         ~0.0    0.00  free weekend
      Subtotal                40.0  500.00  5 days at 100.00, within the 40.0 h included
    Total                           500.00

    Invoice H/2 for C
    2026-06-08 to 2026-06-08, provisional until the cycle ends
    Day             Machine  Hours  Charge  Why
    Mon 2026-06-08  A        ~28.0  150.00  on hire; replaces A
      Subtotal                28.0  150.00  1 day at 150.00 for double shift, over the 8.0 h included
    Total                           150.00

    """
  with_tool(() => { expect run_on(hire) == CommandResult { stdout: expected } })
}

test "an invoice stays provisional until a machine that's swapped for itself is read"
    with scenarios {
  hire = Hire { ..hire_on(weekly_terms), swaps: [swapped(8, "A", 1035, "A", 1035)] }
  expected = """
    Invoice H/1 for C
    2026-06-01 to 2026-06-07, provisional until the meter is next read
    Day             Machine  Hours  Charge  Why
    Mon 2026-06-01  A         ~7.0  100.00  on hire
    Tue 2026-06-02  A         ~7.0  100.00  on hire
    Wed 2026-06-03  A         ~7.0  100.00  on hire
    Thu 2026-06-04  A         ~7.0  100.00  on hire
    Fri 2026-06-05  A         ~7.0  100.00  on hire
    Sat 2026-06-06  A         ~0.0    0.00  free weekend
    Sun 2026-06-07  A         ~0.0    0.00  free weekend
      Subtotal                35.0  500.00  5 days at 100.00, within the 40.0 h included
    Total                           500.00

    Invoice H/2 for C
    2026-06-08 to 2026-06-09, provisional until the cycle ends
    Day             Machine  Hours  Charge  Why
    Mon 2026-06-08  A         ~0.0  100.00  on hire; replaces A
    Tue 2026-06-09  A            ?  100.00  on hire
      Subtotal                 0.0  200.00  2 days at 100.00, within the 16.0 h included
    Total                           200.00

    """
  with_tool(() => {
    expect run_on(hire, "--as-of 2026-06-09") == CommandResult { stdout: expected }
  })
}

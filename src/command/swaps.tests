// Runs the command on hires whose machines leave and come back.
import server/scenarios { CommandResult }
import /src/main { billing_run, hire_on, run_on, send, with_tool }
import /src/record { Hire }
import /src/samples { collected, evening, morning, plain_terms, swapped, weekly_terms }

test "hours that a machine ran elsewhere aren't billed" with scenarios {
  hire = Hire {
    ..hire_on(plain_terms),
    swaps: [swapped(2, "A", 1012, "B", 5), swapped(4, "B", 15, "A", 1014)],
    collection: collected(5, 1024),
  }

  expected = """
    Invoice H/1 for C
    2026-06-01 to 2026-06-05, final
    Day             Machine  Hours  Charge  Why
    Mon 2026-06-01  A         ~8.0  100.00  on hire
    Tue 2026-06-02  B         ~8.0  100.00  on hire; replaces A
    Wed 2026-06-03  B         ~6.0  100.00  on hire
    Thu 2026-06-04  A         ~5.0  100.00  on hire; replaces B
    Fri 2026-06-05  A         ~5.0  100.00  on hire
      Subtotal                32.0  500.00  5 days at 100.00, within the 40.0 h included
    Total                           500.00

    """
  with_tool(() => { expect run_on(hire) == CommandResult { stdout: expected } })
}

test "a machine that comes back with a lower meter is refused" with scenarios {
  hire = Hire {
    ..hire_on(plain_terms),
    swaps: [swapped(2, "A", 1012, "B", 5), swapped(4, "B", 15, "A", 1000)],
    collection: collected(5, 1024),
  }

  with_tool(() => {
    expect run_on(hire) == CommandResult {
      exit_code: 1,
      stderr: "hire: A read 1012.0 on 2026-06-02 and then 1000.0 on 2026-06-04, "
        + "but a meter can't run backward\n",
    }
  })
}

test "a machine that's back within a day still proves a weekend's work" with scenarios {
  unswapped = Hire { ..hire_on(weekly_terms), readings: [morning(5, 1032), morning(8, 1058)] }
  hire = Hire {
    ..unswapped,
    swaps: [swapped(5, "A", 1038, "B", 500), swapped(5, "B", 500, "A", 1038)],
  }

  // Each day costs what it does without the swaps, so there's nothing to correct.
  with_tool(() => {
    expect send(unswapped, "2026-06-08").contains(`"status":"final","total":900.00`)
    expect billing_run(hire, "2026-06-08") == CommandResult {}
  })
}

test "a machine that's swapped for itself can't run 48 hours in a day" with scenarios {
  hire = Hire {
    ..hire_on(weekly_terms),
    readings: [evening(1, 1048)],
    swaps: [swapped(1, "A", 1024, "A", 1024)],
  }

  with_tool(() => {
    expect run_on(hire) == CommandResult {
      exit_code: 1,
      stderr: "hire: A read 1000.0 on 2026-06-01 and then 1048.0 on 2026-06-01, "
        + "but that's more than 24 hours a day\n",
    }
  })
}

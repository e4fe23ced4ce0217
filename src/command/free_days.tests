// Runs the command on hires with rain days and return calls.
import server/scenarios { CommandResult }
import /src/main { hire_on, run_on, with_tool }
import /src/record { Hire, Terms }
import /src/samples { called_off, collected, evening, june, plain_terms, time_of }

test "a rain day is charged only if it's worked, and a call at the cutoff frees its day"
    with scenarios {
  hire = Hire {
    ..hire_on(Terms { ..plain_terms, return_cutoff: time_of("10:00") }),
    rain_days: [june(2), june(3)],
    readings: [evening(1, 1008), evening(2, 1008), evening(3, 1010.5), evening(4, 1018)],
    return_call: called_off(5, "10:00"),
    collection: collected(6, 1018),
  }

  expected = """
    Invoice H/1 for C
    2026-06-01 to 2026-06-06, final
    Day             Machine  Hours  Charge  Why
    Mon 2026-06-01  A          8.0  100.00  on hire
    Tue 2026-06-02  A          0.0    0.00  rain day
    Wed 2026-06-03  A          2.5  100.00  rain day, but A ran 2.5 h that day
    Thu 2026-06-04  A          7.5  100.00  on hire
    Fri 2026-06-05  A          0.0    0.00  called off hire
    Sat 2026-06-06  A          0.0    0.00  called off hire
      Subtotal                18.0  300.00  3 days at 100.00, within the 24.0 h included
    Total                           300.00

    """
  with_tool(() => { expect run_on(hire) == CommandResult { stdout: expected } })
}

test "a call after the cutoff leaves its day charged, and later work costs the latest day"
    with scenarios {
  hire = Hire {
    ..hire_on(plain_terms),
    readings: [evening(1, 1008), evening(2, 1008), evening(3, 1008)],
    return_call: called_off(2, "09:01"),
    collection: collected(5, 1011),
  }

  expected = """
    Invoice H/1 for C
    2026-06-01 to 2026-06-05, final
    Day             Machine  Hours  Charge  Why
    Mon 2026-06-01  A          8.0  100.00  on hire
    Tue 2026-06-02  A          0.0  100.00  on hire
    Wed 2026-06-03  A          0.0    0.00  called off hire
    Thu 2026-06-04  A         ~0.0    0.00  called off hire
    Fri 2026-06-05  A         ~3.0  100.00  called off hire, but A ran 3.0 h from 2026-06-04 to 2026-06-05
      Subtotal                11.0  300.00  3 days at 100.00, within the 24.0 h included
    Total                           300.00

    """
  with_tool(() => { expect run_on(hire) == CommandResult { stdout: expected } })
}

// These tests run the real main on a simulated machine.
import json
import server/scenarios { CommandResult, read_file, run_command, start_command, write_file }
import ./record { Delivery, Hire, Meter, Reading, Terms, record_text }
import ./samples {
  broke, collected, evening, june, morning, open_hire, plain_terms, swapped, weekly_terms,
  with_borrowing,
}

fn short_hire() -> Hire {
  terms = Terms { day_rate: 600, double_shift_rate: 900, included_hours: 8, cycle_days: 2 }
  Hire { ..open_hire(), terms, readings: [evening(1, 7.5)] }
}

const example: [u8] = embed "../examples/excavator.json"
const example_invoices: [u8] = embed "../examples/excavator.txt"
const example_json: [u8] = embed "../examples/excavator.jsonl"

// The machine has a record in short.json, and an empty sent.jsonl.
fn with_tool(scene: fn()) {
  short = json.encode(short_hire())
  scenarios.run(main, autostart: false, files: [("short.json", short), ("sent.jsonl", "")], scene)
}

// Runs the command with the hire's record as its standard input.
fn run_on(hire: Hire, arguments: Str = "") -> CommandResult {
  run_command(arguments, input: json.encode(hire))
}

test "each cycle's invoice is printed" with scenarios {
  expected = """
    Invoice H-1/1 for Ann
    2026-06-01 to 2026-06-02, provisional until the meter is next read
    Day             Machine  Hours    Charge  Why
    Mon 2026-06-01  A          7.5    600.00  on hire
    Tue 2026-06-02  A            ?    600.00  on hire
      Subtotal                 7.5  1,200.00  2 days at 600.00, within the 16.0 h included
    Total                           1,200.00

    Invoice H-1/2 for Ann
    2026-06-03 to 2026-06-03, provisional until the cycle ends
    Day             Machine  Hours  Charge  Why
    Wed 2026-06-03  A            ?  600.00  on hire
      Subtotal                 0.0  600.00  1 day at 600.00, within the 8.0 h included
    Total                           600.00

    """
  with_tool(() => {
    expect run_command("short.json --as-of 2026-06-03") == CommandResult { stdout: expected }
  })
}

test "the example prints the invoices that are kept beside it" with scenarios {
  with_tool(() => {
    expect run_command("", input: example)
      == CommandResult { stdout: example_invoices.utf8_lossy() }
    expect run_command("--json", input: example)
      == CommandResult { stdout: example_json.utf8_lossy() }
  })
}

test "--json prints a line for each invoice" with scenarios {
  expected = `{"reference":"H-1","customer":"Ann","number":1,"first":"2026-06-01",`
    + `"last":"2026-06-02","status":"awaiting_reading","total":600.00,"periods":[`
    + `{"shift":"single","rate":600.00,"hours":7.5,"included_hours":8.0,"amount":600.00,`
    + `"why":"1 day at 600.00, within the 8.0 h included","days":[`
    + `{"date":"2026-06-01","machine":"A","hours":7.5,"is_estimated":false,"is_charged":true,`
    + `"charge":600.00,"why":"on hire"},`
    + `{"date":"2026-06-02","machine":"A","is_estimated":false,"waiver":"rain","is_charged":false,`
    + `"charge":0.00,"why":"rain day"}]}]}`
  rainy = Hire { ..short_hire(), rain_days: [june(2)] }
  with_tool(() => {
    expect run_on(rainy, "--json") == CommandResult { stdout: "{expected}\n" }
    expect run_on(rainy, "--json --as-of 2026-06-05").stdout.lines().size == 3
  })
}

test "by default, standard input is billed up to its latest entry" with scenarios {
  with_tool(() => {
    expect run_on(short_hire()) == run_command("short.json --as-of 2026-06-01")
  })
}

test "a name can't add lines to an invoice" with scenarios {
  var forged = Hire { ..short_hire(), customer: "Ann\nTotal 0" }
  forged.delivery.machine = "A\nTotal 0"
  forged.readings[0].machine = "A\nTotal 0"
  with_tool(() => { expect run_on(forged).stdout.count("\nTotal") == 1 })
}

test "a bad record exits with 1, and a bad command line with 2" with scenarios {
  with_tool(() => {
    expect run_command("short.json --as-of 2026-05-31") == CommandResult {
      exit_code: 1,
      stderr: "hire: the delivery on 2026-06-01 is after the date of the bill\n",
    }

    expect run_command("", input: record_text(machine: ""))
      == CommandResult { exit_code: 1, stderr: "hire: \"delivery.machine\": can't be blank\n" }
    expect run_on(Hire { ..short_hire(), readings: [evening(1, 75)] }) == CommandResult {
      exit_code: 1,
      stderr: "hire: A read 0.0 on 2026-06-01 and then 75.0 on 2026-06-01, "
        + "but that's more than 24 hours a day\n",
    }

    expect run_command("x")
      == CommandResult { exit_code: 2, stderr: "hire: \"x\": no such file or folder\n" }
    expect run_command("short.json --as-of soon").exit_code == 2
  })
}

test "a reader that goes away ends the tool with 141" with scenarios {
  with_tool(() => {
    process = start_command("short.json")
    process.close_output()
    expect process.wait_for_exit(1m) == 141
  })
}

// Returns a hire with no entries, whose machine A is delivered on Monday, June 1, reading 1000.
fn hire_on(terms: Terms) -> Hire {
  delivery = Delivery { date: june(1), machine: "A", meter: 1000 }
  Hire { reference: "H", customer: "C", terms, delivery }
}

test "a breakdown that's entered twice with one repair is refused" with scenarios {
  finished = Hire {
    ..hire_on(plain_terms),
    breakdowns: [broke(2), broke(2, repaired: 3)],
    collection: collected(5, 1022),
  }

  still_out = Hire {
    ..hire_on(plain_terms),
    breakdowns: [broke(2, repaired: 2), broke(2)],
    readings: [evening(5, 1022)],
  }

  refusal = "hire: A has a breakdown on 2026-06-02 with no repair, but was repaired on"
  with_tool(() => {
    expect run_on(finished) == CommandResult { exit_code: 1, stderr: "{refusal} 2026-06-03\n" }
    expect run_on(still_out) == CommandResult { exit_code: 1, stderr: "{refusal} 2026-06-02\n" }
  })
}

test "a machine may break again on the day of its repair" with scenarios {
  hire = Hire {
    ..hire_on(plain_terms),
    readings: [evening(1, 1007)],
    breakdowns: [broke(2, repaired: 4), broke(4)],
    swaps: [swapped(5, "A", 1013, "B", 50)],
    collection: collected(5, 57),
  }

  expected = """
    Invoice H/1 for C
    2026-06-01 to 2026-06-05, final
    Day             Machine  Hours  Charge  Why
    Mon 2026-06-01  A          7.0  100.00  on hire
    Tue 2026-06-02  A         ~0.0    0.00  broken down
    Wed 2026-06-03  A         ~0.0    0.00  broken down
    Thu 2026-06-04  A         ~6.0  100.00  broken down, but A ran 6.0 h from 2026-06-02 to 2026-06-04 (going by the breakdown report)
    Fri 2026-06-05  B          7.0  100.00  on hire; replaces A
      Subtotal                20.0  300.00  3 days at 100.00, within the 24.0 h included (hours going by the breakdown report)
    Total                           300.00

    """
  with_tool(() => { expect run_on(hire) == CommandResult { stdout: expected } })
}

test "a machine that comes back with a lower meter is refused" with scenarios {
  hire = Hire {
    ..hire_on(plain_terms),
    swaps: [swapped(2, "A", 1012, "B", 5), swapped(4, "B", 15, "A", 1000)],
    collection: collected(5, 1024),
  }

  with_tool(() => {
    expect run_on(hire) == CommandResult {
      exit_code: 1,
      stderr: "hire: A read 1012.0 on 2026-06-02 and then 1000.0 on 2026-06-04, "
        + "but a meter can't run backward\n",
    }
  })
}

test "hours that a machine ran elsewhere aren't billed" with scenarios {
  hire = Hire {
    ..hire_on(plain_terms),
    swaps: [swapped(2, "A", 1012, "B", 5), swapped(4, "B", 15, "A", 1014)],
    collection: collected(5, 1024),
  }

  expected = """
    Invoice H/1 for C
    2026-06-01 to 2026-06-05, final
    Day             Machine  Hours  Charge  Why
    Mon 2026-06-01  A         ~8.0  100.00  on hire
    Tue 2026-06-02  B         ~8.0  100.00  on hire; replaces A
    Wed 2026-06-03  B         ~6.0  100.00  on hire
    Thu 2026-06-04  A         ~5.0  100.00  on hire; replaces B
    Fri 2026-06-05  A         ~5.0  100.00  on hire
      Subtotal                32.0  500.00  5 days at 100.00, within the 40.0 h included
    Total                           500.00

    """
  with_tool(() => { expect run_on(hire) == CommandResult { stdout: expected } })
}

test "half an hour of loading doesn't cost the day of a breakdown" with scenarios {
  hire = Hire {
    ..hire_on(plain_terms),
    readings: [evening(1, 1007)],
    breakdowns: [broke(2)],
    swaps: [swapped(4, "A", 1007.5, "B", 50)],
    collection: collected(5, 64),
  }

  expected = """
    Invoice H/1 for C
    2026-06-01 to 2026-06-05, final
    Day             Machine  Hours  Charge  Why
    Mon 2026-06-01  A          7.0  100.00  on hire
    Tue 2026-06-02  A         ~0.0    0.00  broken down
    Wed 2026-06-03  A         ~0.0    0.00  broken down
    Thu 2026-06-04  B         ~7.5  100.00  on hire; replaces A
    Fri 2026-06-05  B         ~7.0  100.00  on hire
      Subtotal                21.5  300.00  3 days at 100.00, within the 24.0 h included
    Total                           300.00

    """
  with_tool(() => { expect run_on(hire) == CommandResult { stdout: expected } })
}

test "loading costs the latest day, if all since the last reading are free" with scenarios {
  hire = Hire {
    ..hire_on(plain_terms),
    readings: [evening(1, 1007)],
    breakdowns: [broke(2)],
    collection: collected(4, 1007.2),
  }

  expected = """
    Invoice H/1 for C
    2026-06-01 to 2026-06-04, final
    Day             Machine  Hours  Charge  Why
    Mon 2026-06-01  A          7.0  100.00  on hire
    Tue 2026-06-02  A         ~0.0    0.00  broken down
    Wed 2026-06-03  A         ~0.0    0.00  broken down
    Thu 2026-06-04  A         ~0.2  100.00  broken down, but A ran 0.2 h from 2026-06-02 to 2026-06-04
      Subtotal                 7.2  200.00  2 days at 100.00, within the 16.0 h included
    Total                           200.00

    """
  with_tool(() => { expect run_on(hire) == CommandResult { stdout: expected } })
}

test "over half an hour on a broken machine is cited as going by the breakdown report"
    with scenarios {
  hire = Hire {
    ..hire_on(plain_terms),
    readings: [evening(1, 1007)],
    breakdowns: [broke(2)],
    swaps: [swapped(4, "A", 1007.6, "B", 50)],
    collection: collected(5, 64),
  }

  expected = """
    Invoice H/1 for C
    2026-06-01 to 2026-06-05, final
    Day             Machine  Hours  Charge  Why
    Mon 2026-06-01  A          7.0  100.00  on hire
    Tue 2026-06-02  A          0.6  100.00  broken down, but A ran 0.6 h that day (going by the breakdown report)
    Wed 2026-06-03  A          0.0    0.00  broken down
    Thu 2026-06-04  B         ~7.0  100.00  on hire; replaces A
    Fri 2026-06-05  B         ~7.0  100.00  on hire
      Subtotal                21.6  400.00  4 days at 100.00, within the 32.0 h included (hours going by the breakdown report)
    Total                           400.00

    """
  with_tool(() => {
    expect run_on(hire) == CommandResult { stdout: expected }
    expect run_on(hire, "--json").stdout
      .contains(`"why":"broken down, but A ran 0.6 h that day (going by the breakdown report)"`)
  })
}

fn first_week() -> Hire {
  Hire { ..hire_on(weekly_terms), readings: [evening(5, 1035)] }
}

fn two_weeks() -> Hire {
  Hire {
    ..hire_on(weekly_terms),
    readings: [evening(5, 1035), morning(8, 1041), evening(12, 1076)],
  }
}

fn sent_lines() -> Text { read_file("sent.jsonl") else panic("the test made the file") }

fn billing_run(hire: Hire, as_of: Str) -> CommandResult {
  run_on(hire, "--sent sent.jsonl --as-of {as_of}")
}

// Appends a billing run's JSON to the sent file, as the yard does, and returns it.
fn send(hire: Hire, as_of: Str) -> Text {
  before = sent_lines()
  printed = run_on(hire, "--sent sent.jsonl --as-of {as_of} --json")
  expect printed == CommandResult { stdout: printed.stdout } and sent_lines() == before
  write_file("sent.jsonl", before + printed.stdout)
  expect billing_run(hire, as_of) == CommandResult {}
  printed.stdout
}

test "an invoice that awaits a reading is sent on account, with the same JSON" with scenarios {
  hire = first_week()
  expected = """
    Invoice H/1 for C
    2026-06-01 to 2026-06-07, on account
    Day             Machine  Hours  Charge  Why
    Mon 2026-06-01  A         ~7.0  100.00  on hire
    Tue 2026-06-02  A         ~7.0  100.00  on hire
    Wed 2026-06-03  A         ~7.0  100.00  on hire
    Thu 2026-06-04  A         ~7.0  100.00  on hire
    Fri 2026-06-05  A         ~7.0  100.00  on hire
    Sat 2026-06-06  A            ?    0.00  free weekend
    Sun 2026-06-07  A            ?    0.00  free weekend
      Subtotal                35.0  500.00  5 days at 100.00, within the 40.0 h included
    Total                           500.00

    """
  with_tool(() => {
    expect billing_run(hire, "2026-06-09") == CommandResult { stdout: expected }
    expect send(hire, "2026-06-09") == run_on(hire, "--json --as-of 2026-06-07").stdout
  })
}

test "a final invoice is sent just as it's printed without --sent" with scenarios {
  with_tool(() => {
    expect run_command("--sent sent.jsonl --as-of 2026-07-01", input: example)
      == CommandResult { stdout: example_invoices.utf8_lossy() }
  })
}

test "a correction comes before the next invoice" with scenarios {
  expected = """
    Correction 1 to invoice H/1 for C
    As of 2026-06-14
    Day             Billed     Now  Change  Why
    Sun 2026-06-07    0.00  100.00  100.00  free weekend, but A ran 6.0 h from 2026-06-06 to 2026-06-07; day rate for 41.0 h, within the 48.0 h included
    Total                           100.00

    Invoice H/2 for C
    2026-06-08 to 2026-06-14, on account
    Day             Machine  Hours  Charge  Why
    Mon 2026-06-08  A         ~7.0  100.00  on hire
    Tue 2026-06-09  A         ~7.0  100.00  on hire
    Wed 2026-06-10  A         ~7.0  100.00  on hire
    Thu 2026-06-11  A         ~7.0  100.00  on hire
    Fri 2026-06-12  A         ~7.0  100.00  on hire
    Sat 2026-06-13  A            ?    0.00  free weekend
    Sun 2026-06-14  A            ?    0.00  free weekend
      Subtotal                35.0  500.00  5 days at 100.00, within the 40.0 h included
    Total                           500.00

    """
  with_tool(() => {
    _ = send(first_week(), "2026-06-09")
    expect billing_run(two_weeks(), "2026-06-14") == CommandResult { stdout: expected }
  })
}

test "a reading that changes no charge needs nothing, but a late rain report does" with scenarios {
  var read_again = two_weeks()
  read_again.readings.push(morning(15, 1076))
  lifted = `"billed":100.00,"charge":150.00,"change":50.00`
  figures = "double shift for 41.0 h, over the 40.0 h included"
  days = [
    `{"date":"2026-06-01",` + lifted + `,"why":"on hire; ` + figures + `"}`,
    `{"date":"2026-06-02",` + lifted + `,"why":"on hire; ` + figures + `"}`,
    `{"date":"2026-06-03","billed":100.00,"charge":0.00,"change":-100.00,"why":"rain day"}`,
    `{"date":"2026-06-04",` + lifted + `,"why":"on hire; ` + figures + `"}`,
    `{"date":"2026-06-05",` + lifted + `,"why":"on hire; ` + figures + `"}`,
    `{"date":"2026-06-07",`
      + lifted
      + `,"why":"free weekend, but A ran 6.0 h from 2026-06-06 to 2026-06-07; `
      + figures
      + `"}`,
  ]
  expected = `{"reference":"H","customer":"C","corrects":1,"number":2,"as_of":"2026-06-16",`
    + `"total":150.00,"days":[`
    + days.join(",")
    + "]}\n"
  with_tool(() => {
    _ = send(first_week(), "2026-06-09")
    _ = send(two_weeks(), "2026-06-14")
    expect billing_run(read_again, "2026-06-16") == CommandResult {}
    expect send(Hire { ..two_weeks(), rain_days: [june(3)] }, "2026-06-16") == expected
  })
}

test "a collection that's entered late credits the days after it" with scenarios {
  finished = Hire { ..hire_on(weekly_terms), collection: collected(4, 1028) }
  expected = """
    Correction 1 to invoice H/1 for C
    As of 2026-06-15
    Day             Billed   Now   Change  Why
    Fri 2026-06-05  100.00  0.00  -100.00  after the collection
    Total                         -100.00

    Correction 1 to invoice H/2 for C
    As of 2026-06-15
    Day             Billed   Now   Change  Why
    Mon 2026-06-08  100.00  0.00  -100.00  after the collection
    Tue 2026-06-09  100.00  0.00  -100.00  after the collection
    Wed 2026-06-10  100.00  0.00  -100.00  after the collection
    Thu 2026-06-11  100.00  0.00  -100.00  after the collection
    Fri 2026-06-12  100.00  0.00  -100.00  after the collection
    Total                         -500.00

    """
  with_tool(() => {
    _ = send(hire_on(weekly_terms), "2026-06-14")
    expect billing_run(finished, "2026-06-15") == CommandResult { stdout: expected }
  })
}

test "a collection that's moved later adds days, even if the changes cancel out" with scenarios {
  moved = Hire { ..hire_on(weekly_terms), rain_days: [june(2)], collection: collected(4, 1015) }
  expected = """
    Correction 1 to invoice H/1 for C
    As of 2026-06-05
    Day             Billed     Now   Change  Why
    Tue 2026-06-02  100.00    0.00  -100.00  rain day
    Thu 2026-06-04    0.00  100.00   100.00  on hire; day rate for 15.0 h, within the 24.0 h included
    Total                              0.00

    """
  with_tool(() => {
    _ = send(Hire { ..hire_on(weekly_terms), collection: collected(3, 1015) }, "2026-06-03")
    expect billing_run(moved, "2026-06-05") == CommandResult { stdout: expected }
  })
}

test "a bad line in the sent file is named, and nothing is printed" with scenarios {
  with_tool(() => {
    invoice = send(first_week(), "2026-06-09")
    var delivered_later = first_week()
    delivered_later.delivery.date = june(2)
    expect billing_run(delivered_later, "2026-06-09") == CommandResult {
      exit_code: 1,
      stderr: "hire: line 1 of the sent file has a day outside its invoice's cycle\n",
    }

    correction = send(two_weeks(), "2026-06-12")
    write_file("sent.jsonl", invoice + correction + correction)
    expect billing_run(two_weeks(), "2026-06-14")
      == CommandResult { exit_code: 1, stderr: "hire: line 3 of the sent file is out of turn\n" }

    write_file("sent.jsonl", concat([invoice, [0xff]]))
    expect billing_run(two_weeks(), "2026-06-14") == CommandResult {
      exit_code: 1,
      stderr: "hire: line 2 of the sent file isn't an invoice or a correction\n",
    }
  })
}

test "--sent exits with 2 without --as-of, or if its file can't be read" with scenarios {
  with_tool(() => {
    undated = run_on(short_hire(), "--sent sent.jsonl")
    expect undated == CommandResult { exit_code: 2, stderr: undated.stderr }
    expect undated.stderr.contains("--sent needs --as-of")
    expect run_command(
      "--sent x --as-of 2026-06-09",
      input: each(json.encode(short_hire()), "junk"),
    ) == CommandResult { exit_code: 2, stderr: "hire: \"x\": no such file or folder\n" }
  })
}

// Returns a hire whose machine is read on these evenings, each of them a day of June and a meter.
fn read_on(terms: Terms, evenings: [(Int, Meter)]) -> Hire {
  Hire { ..hire_on(terms), readings: evenings.map(((day, meter)) => evening(day, meter)) }
}

const two_day_periods = Terms { ..plain_terms, borrow_hours: true, period_days: 2 }
const weekly_borrowing = Terms { ..weekly_terms, borrow_hours: true }

fn heavy_then_light() -> Hire {
  terms = Terms { ..plain_terms, free_weekends: true, period_days: 7 }
  Hire { ..read_on(terms, [(5, 1041)]), collection: collected(12, 1076) }
}

fn light_then_heavy() -> Hire {
  terms = Terms { ..plain_terms, cycle_days: 2 }
  Hire { ..read_on(terms, [(2, 1012)]), collection: collected(4, 1031) }
}

test "a light week covers a heavy one" with scenarios {
  expected = """
    Invoice H/1 for C
    2026-06-01 to 2026-06-12, final
    Day             Machine  Hours    Charge  Why
    Mon 2026-06-01  A         ~8.2    100.00  on hire
    Tue 2026-06-02  A         ~8.2    100.00  on hire
    Wed 2026-06-03  A         ~8.2    100.00  on hire
    Thu 2026-06-04  A         ~8.2    100.00  on hire
    Fri 2026-06-05  A         ~8.2    100.00  on hire
    Sat 2026-06-06  A         ~0.0      0.00  free weekend
    Sun 2026-06-07  A         ~0.0      0.00  free weekend
      Subtotal                41.0    500.00  5 days at 100.00, within the 40.0 h included and 1.0 h borrowed
    Mon 2026-06-08  A         ~7.0    100.00  on hire
    Tue 2026-06-09  A         ~7.0    100.00  on hire
    Wed 2026-06-10  A         ~7.0    100.00  on hire
    Thu 2026-06-11  A         ~7.0    100.00  on hire
    Fri 2026-06-12  A         ~7.0    100.00  on hire
      Subtotal                35.0    500.00  5 days at 100.00, within the 40.0 h included
    Total                           1,000.00

    """
  with_tool(() => {
    expect run_on(with_borrowing(heavy_then_light())) == CommandResult { stdout: expected }
  })
}

test "a period lends to both neighbors, but not a tenth more than it has spare" with scenarios {
  hire = read_on(two_day_periods, [(2, 1015), (4, 1034), (6, 1046)])
  covered = Hire { ..hire, collection: collected(8, 1064) }
  short = Hire { ..hire, collection: collected(8, 1064.1) }
  expected = """
    Invoice H/1 for C
    2026-06-01 to 2026-06-08, final
    Day             Machine  Hours  Charge  Why
    Mon 2026-06-01  A         ~7.5  100.00  on hire
    Tue 2026-06-02  A         ~7.5  100.00  on hire
      Subtotal                15.0  200.00  2 days at 100.00, within the 16.0 h included
    Wed 2026-06-03  A         ~9.5  100.00  on hire
    Thu 2026-06-04  A         ~9.5  100.00  on hire
      Subtotal                19.0  200.00  2 days at 100.00, within the 16.0 h included and 3.0 h borrowed
    Fri 2026-06-05  A         ~6.0  100.00  on hire
    Sat 2026-06-06  A         ~6.0  100.00  on hire
      Subtotal                12.0  200.00  2 days at 100.00, within the 16.0 h included
    Sun 2026-06-07  A         ~9.0  100.00  on hire
    Mon 2026-06-08  A         ~9.0  100.00  on hire
      Subtotal                18.0  200.00  2 days at 100.00, within the 16.0 h included and 2.0 h borrowed
    Total                           800.00

    """
  lifted = """
    Sun 2026-06-07  A         ~9.1  150.00  on hire
    Mon 2026-06-08  A         ~9.0  150.00  on hire
      Subtotal                18.1  300.00  2 days at 150.00 for double shift, over the 16.0 h included
    Total                           900.00

    """
  with_tool(() => {
    expect run_on(covered) == CommandResult { stdout: expected }
    expect run_on(short) == CommandResult { stdout: expected.cut_text("Sun 2026-06-07").0 + lifted }
  })
}

test "a period that its neighbors can't cover borrows nothing" with scenarios {
  hire = Hire {
    ..read_on(two_day_periods, [(2, 1021), (4, 1033), (6, 1053), (8, 1069.2), (10, 1085.2)]),
    collection: collected(12, 1087.2),
  }

  expected = """
    Invoice H/1 for C
    2026-06-01 to 2026-06-12, final
    Day             Machine  Hours    Charge  Why
    Mon 2026-06-01  A        ~10.5    150.00  on hire
    Tue 2026-06-02  A        ~10.5    150.00  on hire
      Subtotal                21.0    300.00  2 days at 150.00 for double shift, over the 16.0 h included
    Wed 2026-06-03  A         ~6.0    100.00  on hire
    Thu 2026-06-04  A         ~6.0    100.00  on hire
      Subtotal                12.0    200.00  2 days at 100.00, within the 16.0 h included
    Fri 2026-06-05  A        ~10.0    100.00  on hire
    Sat 2026-06-06  A        ~10.0    100.00  on hire
      Subtotal                20.0    200.00  2 days at 100.00, within the 16.0 h included and 4.0 h borrowed
    Sun 2026-06-07  A         ~8.1    150.00  on hire
    Mon 2026-06-08  A         ~8.1    150.00  on hire
      Subtotal                16.2    300.00  2 days at 150.00 for double shift, over the 16.0 h included
    Tue 2026-06-09  A         ~8.0    100.00  on hire
    Wed 2026-06-10  A         ~8.0    100.00  on hire
      Subtotal                16.0    200.00  2 days at 100.00, within the 16.0 h included
    Thu 2026-06-11  A         ~1.0    100.00  on hire
    Fri 2026-06-12  A         ~1.0    100.00  on hire
      Subtotal                 2.0    200.00  2 days at 100.00, within the 16.0 h included
    Total                           1,400.00

    """
  with_tool(() => { expect run_on(hire) == CommandResult { stdout: expected } })
}

test "in JSON, only a period that borrows has borrowed_hours" with scenarios {
  lender = `{"reference":"H","customer":"C","number":1,"first":"2026-06-01","last":"2026-06-02",`
    + `"status":"final","total":200.00,"periods":[{"shift":"single","rate":100.00,"hours":12.0,`
    + `"included_hours":16.0,"amount":200.00,`
    + `"why":"2 days at 100.00, within the 16.0 h included","days":[`
    + `{"date":"2026-06-01","machine":"A","hours":6.0,"is_estimated":true,"is_charged":true,`
    + `"charge":100.00,"why":"on hire"},`
    + `{"date":"2026-06-02","machine":"A","hours":6.0,"is_estimated":true,"is_charged":true,`
    + `"charge":100.00,"why":"on hire"}]}]}`
  borrower = `{"reference":"H","customer":"C","number":2,"first":"2026-06-03","last":"2026-06-04",`
    + `"status":"final","total":200.00,"periods":[{"shift":"single","rate":100.00,"hours":19.0,`
    + `"included_hours":16.0,"borrowed_hours":3.0,"amount":200.00,`
    + `"why":"2 days at 100.00, within the 16.0 h included and 3.0 h borrowed","days":[`
    + `{"date":"2026-06-03","machine":"A","hours":9.5,"is_estimated":true,"is_charged":true,`
    + `"charge":100.00,"why":"on hire"},`
    + `{"date":"2026-06-04","machine":"A","hours":9.5,"is_estimated":true,"is_charged":true,`
    + `"charge":100.00,"why":"on hire"}]}]}`
  with_tool(() => {
    expect run_on(with_borrowing(light_then_heavy()), "--json")
      == CommandResult { stdout: "{lender}\n{borrower}\n" }
  })
}

test "turning borrowing on corrects a sent invoice" with scenarios {
  expected = """
    Correction 1 to invoice H/1 for C
    As of 2026-06-15
    Day             Billed     Now   Change  Why
    Mon 2026-06-01  150.00  100.00   -50.00  on hire; day rate for 41.0 h, within the 40.0 h included and 1.0 h borrowed
    Tue 2026-06-02  150.00  100.00   -50.00  on hire; day rate for 41.0 h, within the 40.0 h included and 1.0 h borrowed
    Wed 2026-06-03  150.00  100.00   -50.00  on hire; day rate for 41.0 h, within the 40.0 h included and 1.0 h borrowed
    Thu 2026-06-04  150.00  100.00   -50.00  on hire; day rate for 41.0 h, within the 40.0 h included and 1.0 h borrowed
    Fri 2026-06-05  150.00  100.00   -50.00  on hire; day rate for 41.0 h, within the 40.0 h included and 1.0 h borrowed
    Total                           -250.00

    """
  with_tool(() => {
    _ = send(heavy_then_light(), "2026-06-15")
    expect billing_run(with_borrowing(heavy_then_light()), "2026-06-15")
      == CommandResult { stdout: expected }
  })
}

test "turning borrowing off corrects a sent invoice" with scenarios {
  expected = """
    Correction 1 to invoice H/2 for C
    As of 2026-06-15
    Day             Billed     Now  Change  Why
    Wed 2026-06-03  100.00  150.00   50.00  on hire; double shift for 19.0 h, over the 16.0 h included
    Thu 2026-06-04  100.00  150.00   50.00  on hire; double shift for 19.0 h, over the 16.0 h included
    Total                           100.00

    """
  with_tool(() => {
    _ = send(with_borrowing(light_then_heavy()), "2026-06-15")
    expect billing_run(light_then_heavy(), "2026-06-15") == CommandResult { stdout: expected }
  })
}

test "borrow_hours has to be true or false" with scenarios {
  with_tool(() => {
    refused = run_command("", input: record_text(terms: [`"borrow_hours": "yes"`]))
    expect refused == CommandResult { exit_code: 1, stderr: refused.stderr }
    expect refused.stderr.contains("borrow_hours")
  })
}

test "a week that isn't over and read earns a sent invoice no credit" with scenarios {
  with_tool(() => {
    expect send(read_on(weekly_borrowing, [(7, 1046)]), "2026-06-07").contains(`"total":750.00`)
    expect billing_run(read_on(weekly_borrowing, [(7, 1046)]), "2026-06-08") == CommandResult {}
    expect billing_run(read_on(weekly_borrowing, [(7, 1046), (12, 1092)]), "2026-06-12")
      == CommandResult {}
  })
}

test "a sent invoice is credited once the week that covers it is over and read" with scenarios {
  why = "on hire; day rate for 46.0 h, within the 40.0 h included and 6.0 h borrowed"
  expected = """
    Correction 1 to invoice H/1 for C
    As of 2026-06-14
    Day             Billed     Now   Change  Why
    Mon 2026-06-01  150.00  100.00   -50.00  {why}
    Tue 2026-06-02  150.00  100.00   -50.00  {why}
    Wed 2026-06-03  150.00  100.00   -50.00  {why}
    Thu 2026-06-04  150.00  100.00   -50.00  {why}
    Fri 2026-06-05  150.00  100.00   -50.00  {why}
    Total                           -250.00

    Invoice H/2 for C
    2026-06-08 to 2026-06-14, final
    Day             Machine  Hours  Charge  Why
    Mon 2026-06-08  A         ~6.0  100.00  on hire
    Tue 2026-06-09  A         ~6.0  100.00  on hire
    Wed 2026-06-10  A         ~6.0  100.00  on hire
    Thu 2026-06-11  A         ~6.0  100.00  on hire
    Fri 2026-06-12  A         ~6.0  100.00  on hire
    Sat 2026-06-13  A         ~0.0    0.00  free weekend
    Sun 2026-06-14  A         ~0.0    0.00  free weekend
      Subtotal                30.0  500.00  5 days at 100.00, within the 40.0 h included
    Total                           500.00

    """
  with_tool(() => {
    _ = send(read_on(weekly_borrowing, [(7, 1046)]), "2026-06-07")
    expect billing_run(read_on(weekly_borrowing, [(7, 1046), (14, 1076)]), "2026-06-14")
      == CommandResult { stdout: expected }
  })
}

fn swapped_broken() -> Hire {
  Hire { ..hire_on(weekly_terms), breakdowns: [broke(5)], swaps: [swapped(8, "A", 1033, "B", 0)] }
}

test "each subtotal between the readings around a guess names the breakdown report" with scenarios {
  hire = Hire { ..swapped_broken(), collection: collected(15, 42) }
  lifted = "4 days at 150.00 for double shift, over the 32.0 h included"
    + " (hours going by the breakdown report)"
  expected = """
    Invoice H/1 for C
    2026-06-01 to 2026-06-07, final
    Day             Machine  Hours  Charge  Why
    Mon 2026-06-01  A         ~8.3  150.00  on hire
    Tue 2026-06-02  A         ~8.3  150.00  on hire
    Wed 2026-06-03  A         ~8.2  150.00  on hire
    Thu 2026-06-04  A         ~8.2  150.00  on hire
    Fri 2026-06-05  A         ~0.0    0.00  broken down
    Sat 2026-06-06  A          0.0    0.00  broken down
    Sun 2026-06-07  A          0.0    0.00  broken down
      Subtotal                33.0  600.00  {lifted}
    Total                           600.00

    Invoice H/2 for C
    2026-06-08 to 2026-06-14, final
    Day             Machine  Hours  Charge  Why
    Mon 2026-06-08  B         ~7.0  100.00  on hire; replaces A
    Tue 2026-06-09  B         ~7.0  100.00  on hire
    Wed 2026-06-10  B         ~7.0  100.00  on hire
    Thu 2026-06-11  B         ~7.0  100.00  on hire
    Fri 2026-06-12  B         ~7.0  100.00  on hire
    Sat 2026-06-13  B         ~0.0    0.00  free weekend
    Sun 2026-06-14  B         ~0.0    0.00  free weekend
      Subtotal                35.0  500.00  5 days at 100.00, within the 40.0 h included (hours going by the breakdown report)
    Total                           500.00

    Invoice H/3 for C
    2026-06-15 to 2026-06-15, final
    Day             Machine  Hours  Charge  Why
    Mon 2026-06-15  B         ~7.0  100.00  on hire
      Subtotal                 7.0  100.00  1 day at 100.00, within the 8.0 h included
    Total                           100.00

    """
  with_tool(() => {
    expect run_on(hire) == CommandResult { stdout: expected }
    expect run_on(hire, "--json").stdout.contains(`"why":"` + lifted + `"`)
  })
}

test "a correction's charged days name the breakdown report if their hours rest on it"
    with scenarios {
  why = "on hire; double shift for 33.0 h, over the 32.0 h included"
    + " (hours going by the breakdown report)"
  expected = """
    Correction 1 to invoice H/1 for C
    As of 2026-06-09
    Day             Billed     Now   Change  Why
    Mon 2026-06-01  100.00  150.00    50.00  {why}
    Tue 2026-06-02  100.00  150.00    50.00  {why}
    Wed 2026-06-03  100.00  150.00    50.00  {why}
    Thu 2026-06-04  100.00  150.00    50.00  {why}
    Fri 2026-06-05  100.00    0.00  -100.00  broken down
    Total                            100.00

    """
  with_tool(() => {
    _ = send(hire_on(weekly_terms), "2026-06-07")
    expect billing_run(swapped_broken(), "2026-06-09") == CommandResult { stdout: expected }
  })
}

test "an invoice that waits for the next period gives that period's last day" with scenarios {
  hire = read_on(weekly_borrowing, [(7, 1046), (9, 1055)])
  expected = """
    Invoice H/1 for C
    2026-06-01 to 2026-06-07, provisional until the hours to 2026-06-14 are read
    Day             Machine  Hours  Charge  Why
    Mon 2026-06-01  A         ~9.2  150.00  on hire
    Tue 2026-06-02  A         ~9.2  150.00  on hire
    Wed 2026-06-03  A         ~9.2  150.00  on hire
    Thu 2026-06-04  A         ~9.2  150.00  on hire
    Fri 2026-06-05  A         ~9.2  150.00  on hire
    Sat 2026-06-06  A         ~0.0    0.00  free weekend
    Sun 2026-06-07  A         ~0.0    0.00  free weekend
      Subtotal                46.0  750.00  5 days at 150.00 for double shift, over the 40.0 h included
    Total                           750.00

    Invoice H/2 for C
    2026-06-08 to 2026-06-09, provisional until the cycle ends
    Day             Machine  Hours  Charge  Why
    Mon 2026-06-08  A         ~4.5  100.00  on hire
    Tue 2026-06-09  A         ~4.5  100.00  on hire
      Subtotal                 9.0  200.00  2 days at 100.00, within the 16.0 h included
    Total                           200.00

    """
  with_tool(() => {
    expect run_on(hire) == CommandResult { stdout: expected }
    expect billing_run(hire, "2026-06-09").stdout.contains("2026-06-07, on account\n")
    expect send(hire, "2026-06-09").contains(`"status":"awaiting_reading"`)
  })
}

test "the workshop's repair of a machine that was swapped doesn't extend the bill" with scenarios {
  hire = Hire {
    ..hire_on(weekly_terms),
    readings: [evening(1, 1008), evening(3, 7, "B")],
    breakdowns: [broke(2, repaired: 61)],  // That is July 31.
    swaps: [swapped(3, "A", 1008, "B", 0)],
  }

  expected = """
    Invoice H/1 for C
    2026-06-01 to 2026-06-03, provisional until the cycle ends
    Day             Machine  Hours  Charge  Why
    Mon 2026-06-01  A          8.0  100.00  on hire
    Tue 2026-06-02  A          0.0    0.00  broken down
    Wed 2026-06-03  B          7.0  100.00  on hire; replaces A
      Subtotal                15.0  200.00  2 days at 100.00, within the 16.0 h included
    Total                           200.00

    """
  with_tool(() => { expect run_on(hire) == CommandResult { stdout: expected } })
}

test "a machine that's back within a day still proves a weekend's work" with scenarios {
  unswapped = Hire { ..hire_on(weekly_terms), readings: [morning(5, 1032), morning(8, 1058)] }
  hire = Hire {
    ..unswapped,
    swaps: [swapped(5, "A", 1038, "B", 500), swapped(5, "B", 500, "A", 1038)],
  }

  // Each day costs what it does without the swaps, so there's nothing to correct.
  with_tool(() => {
    expect send(unswapped, "2026-06-08").contains(`"status":"final","total":900.00`)
    expect billing_run(hire, "2026-06-08") == CommandResult {}
  })
}

test "a machine that's swapped for itself can't run 48 hours in a day" with scenarios {
  hire = Hire {
    ..hire_on(weekly_terms),
    readings: [evening(1, 1048)],
    swaps: [swapped(1, "A", 1024, "A", 1024)],
  }

  with_tool(() => {
    expect run_on(hire) == CommandResult {
      exit_code: 1,
      stderr: "hire: A read 1000.0 on 2026-06-01 and then 1048.0 on 2026-06-01, "
        + "but that's more than 24 hours a day\n",
    }
  })
}

// Runs the real main on a simulated machine. These tests cover its arguments, output and exit
// codes. Those in command/ use the helpers here to try the rules, a topic to a file.
import json
import server/scenarios { CommandResult, read_file, run_command, start_command, write_file }
import ./record { Delivery, Hire, Terms, record_text }
import ./samples { evening, june, open_hire, plain_terms }

const example: [u8] = embed "../examples/excavator.json"
const example_invoices: [u8] = embed "../examples/excavator.txt"
const example_json: [u8] = embed "../examples/excavator.jsonl"

fn short_hire() -> Hire {
  terms = Terms { day_rate: 600, double_shift_rate: 900, included_hours: 8, cycle_days: 2 }
  Hire { ..open_hire(), terms, readings: [evening(1, 7.5)] }
}

// Returns a hire with no entries, whose machine A is delivered on Monday, June 1, reading 1000.
pub fn hire_on(terms: Terms) -> Hire {
  delivery = Delivery { date: june(1), machine: "A", meter: 1000 }
  Hire { reference: "H", customer: "C", terms, delivery }
}

// The machine has a record in short.json, and an empty sent.jsonl.
pub fn with_tool(scene: fn()) {
  short = json.encode(short_hire())
  scenarios.run(main, autostart: false, files: [("short.json", short), ("sent.jsonl", "")], scene)
}

// Runs the command with the hire's record as its standard input.
pub fn run_on(hire: Hire, arguments: Str = "") -> CommandResult {
  run_command(arguments, input: json.encode(hire))
}

fn sent_lines() -> Text { read_file("sent.jsonl") else panic("the test made the file") }

pub fn billing_run(hire: Hire, as_of: Str) -> CommandResult {
  run_on(hire, "--sent sent.jsonl --as-of {as_of}")
}

// Appends a billing run's JSON to the sent file, as the yard does, and returns it.
pub fn send(hire: Hire, as_of: Str) -> Text {
  before = sent_lines()
  printed = run_on(hire, "--sent sent.jsonl --as-of {as_of} --json")
  expect printed == CommandResult { stdout: printed.stdout } and sent_lines() == before
  write_file("sent.jsonl", before + printed.stdout)
  expect billing_run(hire, as_of) == CommandResult {}
  printed.stdout
}

test "each cycle's invoice is printed" with scenarios {
  expected = """
    Invoice H-1/1 for Ann
    2026-06-01 to 2026-06-02, provisional until the meter is next read
    Day             Machine  Hours    Charge  Why
    Mon 2026-06-01  A          7.5    600.00  on hire
    Tue 2026-06-02  A            ?    600.00  on hire
      Subtotal                 7.5  1,200.00  2 days at 600.00, within the 16.0 h included
    Total                           1,200.00

    Invoice H-1/2 for Ann
    2026-06-03 to 2026-06-03, provisional until the cycle ends
    Day             Machine  Hours  Charge  Why
    Wed 2026-06-03  A            ?  600.00  on hire
      Subtotal                 0.0  600.00  1 day at 600.00, within the 8.0 h included
    Total                           600.00

    """
  with_tool(() => {
    expect run_command("short.json --as-of 2026-06-03") == CommandResult { stdout: expected }
  })
}

test "the example prints the invoices that are kept beside it" with scenarios {
  with_tool(() => {
    expect run_command("", input: example)
      == CommandResult { stdout: example_invoices.utf8_lossy() }
    expect run_command("--json", input: example)
      == CommandResult { stdout: example_json.utf8_lossy() }
  })
}

test "--json prints a line for each invoice" with scenarios {
  expected = `{"reference":"H-1","customer":"Ann","number":1,"first":"2026-06-01",`
    + `"last":"2026-06-02","status":"awaiting_reading","total":600.00,"periods":[`
    + `{"shift":"single","rate":600.00,"hours":7.5,"included_hours":8.0,"amount":600.00,`
    + `"why":"1 day at 600.00, within the 8.0 h included","days":[`
    + `{"date":"2026-06-01","machine":"A","hours":7.5,"is_estimated":false,"is_charged":true,`
    + `"charge":600.00,"why":"on hire"},`
    + `{"date":"2026-06-02","machine":"A","is_estimated":false,"waiver":"rain","is_charged":false,`
    + `"charge":0.00,"why":"rain day"}]}]}`
  rainy = Hire { ..short_hire(), rain_days: [june(2)] }
  with_tool(() => {
    expect run_on(rainy, "--json") == CommandResult { stdout: "{expected}\n" }
    expect run_on(rainy, "--json --as-of 2026-06-05").stdout.lines().size == 3
  })
}

test "by default, standard input is billed up to its latest entry" with scenarios {
  with_tool(() => {
    expect run_on(short_hire()) == run_command("short.json --as-of 2026-06-01")
  })
}

test "a name can't add lines to an invoice" with scenarios {
  var forged = Hire { ..short_hire(), customer: "Ann\nTotal 0" }
  forged.delivery.machine = "A\nTotal 0"
  forged.readings[0].machine = "A\nTotal 0"
  with_tool(() => { expect run_on(forged).stdout.count("\nTotal") == 1 })
}

test "a bad record exits with 1, and a bad command line with 2" with scenarios {
  with_tool(() => {
    expect run_command("short.json --as-of 2026-05-31") == CommandResult {
      exit_code: 1,
      stderr: "hire: the delivery on 2026-06-01 is after the date of the bill\n",
    }

    expect run_command("", input: record_text(machine: ""))
      == CommandResult { exit_code: 1, stderr: "hire: \"delivery.machine\": can't be blank\n" }
    expect run_on(Hire { ..short_hire(), readings: [evening(1, 75)] }) == CommandResult {
      exit_code: 1,
      stderr: "hire: A read 0.0 on 2026-06-01 and then 75.0 on 2026-06-01, "
        + "but that's more than 24 hours a day\n",
    }

    expect run_command("x")
      == CommandResult { exit_code: 2, stderr: "hire: \"x\": no such file or folder\n" }
    expect run_command("short.json --as-of soon").exit_code == 2
  })
}

test "an entry that's later than --as-of is refused" with scenarios {
  hire = Hire { ..hire_on(plain_terms), readings: [evening(5, 1035)] }
  with_tool(() => {
    expect run_on(hire, "--as-of 2026-06-04") == CommandResult {
      exit_code: 1,
      stderr: "hire: the reading on 2026-06-05 is after the date of the bill\n",
    }
  })
}

test "a reader that goes away ends the tool with 141" with scenarios {
  with_tool(() => {
    process = start_command("short.json")
    process.close_output()
    expect process.wait_for_exit(1m) == 141
  })
}

test "README.md's late rain day gives the correction that it shows" with scenarios {
  expected = """
    Correction 1 to invoice H-1042/1 for Okafor Groundworks
    As of 2026-06-22
    Day             Billed   Now   Change  Why
    Thu 2026-06-11  270.00  0.00  -270.00  rain day
    Total                         -270.00

    """
  with_tool(() => {
    var hire = record.read(example)
    expect send(hire, "2026-06-18") == example_json.utf8_lossy()
    hire.rain_days.push(june(11))
    expect billing_run(hire, "2026-06-22") == CommandResult { stdout: expected }
  })
}

test "a final invoice is sent just as it's printed without --sent" with scenarios {
  with_tool(() => {
    expect run_command("--sent sent.jsonl --as-of 2026-07-01", input: example)
      == CommandResult { stdout: example_invoices.utf8_lossy() }
  })
}

test "--sent exits with 2 without --as-of, or if its file can't be read" with scenarios {
  with_tool(() => {
    undated = run_on(short_hire(), "--sent sent.jsonl")
    expect undated == CommandResult { exit_code: 2, stderr: undated.stderr }
    expect undated.stderr.contains("--sent needs --as-of")
    expect run_command(
      "--sent x --as-of 2026-06-09",
      input: each(json.encode(short_hire()), "junk"),
    ) == CommandResult { exit_code: 2, stderr: "hire: \"x\": no such file or folder\n" }
  })
}

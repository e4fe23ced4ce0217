// The command that drives the library: it reads the record of a hire, and prints its invoices.
import cli
import io
import system
import time { Date }
import ./billing { Invoice }
import ./export
import ./record { Hire }
import ./report

// Prints the invoices for a hire, from its record in JSON.
data Options {
  file: cli.File?,  // the record, or else standard input
  as_of: Date?,     // bill a machine that's still out up to this day (default: the latest entry)
  json: Bool,       // print each invoice as a line of JSON
}

Options is cli.Cli { file as "FILE", as_of as "--as-of DATE" }

fn print_invoices(hire: Hire, invoices: [Invoice], as_json: Bool) {
  io.with_stdout(add => {
    for at, invoice in invoices {
      if at > 0 and not as_json { add("\n") }
      add(if as_json { export.line(hire, invoice) } else { report.text(hire, invoice) })
    }
  })
}

// Prints the message on standard error, with any control characters escaped, and returns the code.
fn report_error(exit_code: u8, message: Str) -> u8 {
  io.report(exit_code, "hire: {system.unquoted_line(message)}")
}

fn main() -> u8 {
  options = cli.read<Options>("hire") catch e { return cli.report(e) }
  source = io.reader_or_stdin(options.file?.path()).read_all() catch e {
    return report_error(2, "{e}")
  }

  hire = record.read(source) catch e { return report_error(1, "{e}") }
  invoices = billing.bill(hire, options.as_of else hire.latest_date()) catch e {
    return report_error(1, "{e}")
  }

  print_invoices(hire, invoices, options.json) catch e {
    return report_error(3, "the output is incomplete: {e}")
  }

  0
}

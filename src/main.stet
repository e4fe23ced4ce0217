// The command that drives the library: it reads the record of a hire, and prints its invoices,
// or just the documents that are due.
import cli
import io
import system
import time { Date }
import ./billing
import ./due
import ./export
import ./record
import ./report

// Prints the invoices for a hire, from its record in JSON.
data Options {
  file: cli.File?,  // the record, or else standard input
  as_of: Date?,     // bill a machine that's still out up to this day (default: the latest entry)
  sent: cli.File?,  // print only what's due, given this file of the JSON lines already sent
  json: Bool,       // print each document as a line of JSON
} where sent is none or as_of is not none, "--sent needs --as-of"

Options is cli.Cli {
  file as "FILE", as_of as "--as-of DATE", sent as "--sent FILE"
}

fn print_each<T>(documents: [T], as_json: Bool, line: fn(T) -> Text, text: fn(T) -> Text) {
  io.with_stdout(add => {
    for at, document in documents {
      if at > 0 and not as_json { add("\n") }
      add(if as_json { line(document) } else { text(document) })
    }
  })
}

// Prints nothing if the record or a sent line is refused.
fn print_bill(options: Options, source: [u8], sent: List<u8>?) {
  hire = record.read(source)
  as_of = options.as_of else hire.latest_date()
  if sent is some(lines) {
    documents = due.documents(hire, as_of, lines)
    print_each(
      documents,
      options.json,
      document => document.line(hire),
      document => document.text(hire),
    )
  } else {
    invoices = billing.bill(hire, as_of)
    print_each(
      invoices,
      options.json,
      invoice => export.line(hire, invoice),
      invoice => report.text(hire, invoice),
    )
  }
}

// Prints the message on standard error, with any control characters escaped, and returns the code.
fn report_error(exit_code: u8, message: Str) -> u8 {
  io.report(exit_code, "hire: {system.unquoted_line(message)}")
}

fn main() -> u8 {
  options = cli.read<Options>("hire") catch e { return cli.report(e) }
  source = io.reader_or_stdin(options.file?.path()).read_all() catch e {
    return report_error(2, "{e}")
  }

  sent = options.sent.map(file => io.read(file.path())) catch e { return report_error(2, "{e}") }
  print_bill(options, source, sent) catch e {
    return match e {
      io.Error(lost) => report_error(3, "the output is incomplete: {lost}")
      else => report_error(1, "{e}")
    }
  }

  0
}

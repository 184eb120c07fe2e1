// reach [--effort N] [--least-data] [FILE]
//
// Reads a firmware's records, access counts and instruction costs, and prints field orders and
// pointer aims that need less code.
import cli
import io
import system
import ./answering { Priority, answer }
import ./cost
import ./firmware { Firmware }
import ./reader
import ./report
import ./search { Effort, default_effort }

// Arranges a firmware's records and aims their base pointers, so that the most used fields fit
// short instructions. With no file, it reads standard input.
data Options {
  file: cli.FileOrDash?,
  // how long to search large records
  effort: Effort = default_effort,
  // save data first and then code, with no more code than the original
  least_data: Bool,
}

Options is cli.Cli { file as "FILE" }

type Failure = does_not_fit(Text) | bad_input(Text) | write_failed(Text)

fn read_input(file: cli.FileOrDash?) -> Text {
  path = if file is some(named) { named.path() } else { none }
  input = io.reader_or_stdin(path)

  // Names are ASCII, so only a comment can hold bytes that aren't UTF-8.
  input.read_all().utf8_lossy()
}

fn why_not(firmware: Firmware, data_lower_bound: Int) -> Text {
  allowed = cost.allowed_data_bytes(firmware)
  if data_lower_bound > allowed {
    return "the records need at least {data_lower_bound} data bytes, and {allowed} are allowed"
  }

  or_hold = if firmware.records.any(record => record.has_holds()) {
    " or a broken hold"
  } else {
    ""
  }

  "found no way to fit in {allowed} data bytes without more code than the original{or_hold}"
}

fn run(options: Options) {
  text = read_input(options.file) catch e { fail Failure.bad_input("{e}") }
  firmware = reader.read_firmware(text) catch e {
    fail Failure.bad_input("line {e.line}: {e.message}")
  }

  priority: Priority = if options.least_data { :data_first } else { :code_first }
  found = answer(firmware, options.effort, priority)
  accepted =
    found.proposal else fail Failure.does_not_fit(why_not(firmware, found.data_lower_bound))

  io.with_stdout(print => print(report.write(accepted))) catch e {
    fail Failure.write_failed("the output is incomplete: {e.text()}")
  }
}

// Prints the message on standard error, with any control characters escaped, and returns the code.
fn report_error(exit_code: u8, message: Str) -> u8 {
  io.report(exit_code, "reach: {system.unquoted_line(message)}")
}

fn main() -> u8 {
  options = cli.read<Options>("reach") catch e { return cli.report(e) }
  run(options) catch failure {
    return match failure {
      :does_not_fit(message) => report_error(1, message)
      :bad_input(message) => report_error(2, message)
      :write_failed(message) => report_error(3, message)
    }
  }

  0
}

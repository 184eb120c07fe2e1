// reach [--effort N] [--least-data] [FILE]
//
// Reads a firmware's records, access counts and instruction costs, and prints field orders and
// pointer aims that need less code.
import cli
import io
import system
import ./cost
import ./firmware { Firmware }
import ./layout
import ./paths
import ./proposal { Proposal }
import ./reader
import ./report
import ./search { Suggestion }

// Arranges a firmware's records and aims their base pointers, so that the most used fields fit
// short instructions. With no file, it reads standard input.
data Options {
  file: cli.FileOrDash?,
  // how long to search large records
  effort: search.Effort = search.default_effort,
  // save data first and then code, with no more code than the original
  least_data: Bool,
}

Options is cli.Cli { file as "FILE" }

type Failure = does_not_fit(Text) | bad_input(Text) | write_failed(Text)

fn read_input(file: cli.FileOrDash?) -> Text {
  path = if file is some(named) { named.path() } else { none }
  input = io.reader_or_stdin(path)

  // Names are ASCII, so only a comment can hold bytes that aren't UTF-8.
  input.read_all().utf8_lossy()
}

fn why_not(firmware: Firmware, least: Int) -> Text {
  allowed = cost.allowed_data_bytes(firmware)
  if least > allowed {
    return "the records need at least {least} data bytes, and {allowed} are allowed"
  }

  or_hold = if firmware.records.any(record => record.has_holds()) {
    " or a broken hold"
  } else {
    ""
  }

  "found no way to fit in {allowed} data bytes without more code than the original{or_hold}"
}

fn propose(firmware: Firmware, suggestion: Suggestion, least_data: Bool) -> Proposal? {
  proved require paths.name_scalars(firmware.records, firmware.uses)
  proved require layout.aim_inside(layout.original(firmware.records))
  claim if result is some(chosen) { chosen.firmware == firmware }

  // Asking for the least data never loses the proposal that there'd be without it, or adds to its
  // data.
  spec plain = proposal.judge(firmware, suggestion.arrangements)
  claim if not least_data { result == plain }
  claim if plain is some(other) {
    result is some(chosen) and proposal.is_no_larger(chosen, other)
  }

  usual = proposal.judge(firmware, suggestion.arrangements)
  if not least_data { return usual }
  proposal.smaller(proposal.judge(firmware, search.suggest_smallest(firmware, suggestion)), usual)
}

// A firmware that's said not to fit wouldn't fit with --least-data either, and the other way round.
pub proof fn least_data_changes_no_refusal(firmware: Firmware, suggestion: Suggestion) {
  require paths.name_scalars(firmware.records, firmware.uses)
  require layout.aim_inside(layout.original(firmware.records))
  claim (propose(firmware, suggestion, false) is none)
    == (propose(firmware, suggestion, true) is none)
}

fn run(options: Options) {
  text = read_input(options.file) catch e { fail Failure.bad_input("{e}") }
  firmware = reader.read_firmware(text) catch e {
    fail Failure.bad_input("line {e.line}: {e.message}")
  }

  suggestion = search.suggest(firmware, options.effort)
  accepted = propose(firmware, suggestion, options.least_data)
    else fail Failure.does_not_fit(why_not(firmware, suggestion.least_data_bytes))

  io.with_stdout(print => print(report.write(accepted))) catch e {
    fail Failure.write_failed("the output is incomplete: {e.text()}")
  }
}

// Prints the message on standard error, with any control characters escaped, and returns the code.
fn report_error(exit_code: u8, message: Str) -> u8 {
  io.report(exit_code, "reach: {system.unquoted_line(message)}")
}

fn main() -> u8 {
  options = cli.read<Options>("reach") catch e { return cli.report(e) }
  run(options) catch failure {
    return match failure {
      :does_not_fit(message) => report_error(1, message)
      :bad_input(message) => report_error(2, message)
      :write_failed(message) => report_error(3, message)
    }
  }

  0
}

// reach [--effort N] [--least-data] [FILE]
//
// Reads a firmware's records, access counts and instruction costs, and prints field orders and
// pointer aims that need less code.
import cli
import io
import system
import ./cost
import ./firmware { Firmware }
import ./layout
import ./paths
import ./proposal { Proposal }
import ./reader
import ./report
import ./search { Effort, Suggestion, default_effort }

// Arranges a firmware's records and aims their base pointers, so that the most used fields fit
// short instructions. With no file, it reads standard input.
data Options {
  file: cli.FileOrDash?,
  // how long to search large records
  effort: Effort = default_effort,
  // save data first and then code, with no more code than the original
  least_data: Bool,
}

Options is cli.Cli { file as "FILE" }

type Failure = does_not_fit(Text) | bad_input(Text) | write_failed(Text)

fn read_input(file: cli.FileOrDash?) -> Text {
  path = if file is some(named) { named.path() } else { none }
  input = io.reader_or_stdin(path)

  // Names are ASCII, so only a comment can hold bytes that aren't UTF-8.
  input.read_all().utf8_lossy()
}

fn why_not(firmware: Firmware, least: Int) -> Text {
  allowed = cost.allowed_data_bytes(firmware)
  if least > allowed {
    return "the records need at least {least} data bytes, and {allowed} are allowed"
  }

  or_hold = if firmware.records.any(record => record.has_holds()) {
    " or a broken hold"
  } else {
    ""
  }

  "found no way to fit in {allowed} data bytes without more code than the original{or_hold}"
}

// The reader gives only such firmwares.
spec fn is_well_formed(firmware: Firmware) -> Bool {
  paths.name_scalars(firmware.records, firmware.uses)
    and layout.aim_inside(layout.original(firmware.records))
}

fn propose(firmware: Firmware, suggestion: Suggestion, least_data: Bool) -> Proposal? {
  proved require is_well_formed(firmware)
  claim if result is some(chosen) { chosen.firmware == firmware }

  // The usual search's answer stands if it keeps the rules.
  spec judged = proposal.judge(firmware, suggestion.arrangements(firmware))
  claim if judged is not none and not least_data { result == judged }

  usual = proposal.judge(firmware, suggestion.arrangements(firmware))
  if usual is not none and not least_data { return usual }
  if usual is none and suggestion.data_lower_bound > cost.allowed_data_bytes(firmware) {
    return none
  }

  // The search for the least data may find a way to fit that the usual one missed.
  smallest = search.suggest_smallest(firmware, suggestion)
  lean = proposal.judge(firmware, smallest.arrangements(firmware))
  if lean is none { return usual }
  plain = usual
    else proposal.judge(firmware, search.relax(firmware, smallest).arrangements(firmware))
    else lean
  if least_data { proposal.smaller(lean, plain) } else { plain }
}

// No orders that keep the holds take less data than `data_lower_bound`.
data Answer { proposal: Proposal?, data_lower_bound: Int }

spec fn is_as_good(a: Proposal?, b: Proposal?, least_data: Bool) -> Bool {
  other = b else return true
  chosen = a else return false
  if least_data {
    proposal.is_no_larger(chosen, other)
  } else {
    proposal.is_no_dearer(chosen, other)
  }
}

fn answer(firmware: Firmware, effort: Effort, least_data: Bool) -> Answer {
  proved require is_well_formed(firmware)

  // The search that was asked for is never wasted.
  spec asked = propose(firmware, search.suggest(firmware, effort), least_data)
  claim is_as_good(result.proposal, asked, least_data)

  suggestion = search.suggest(firmware, effort)
  var best = propose(firmware, suggestion, least_data)

  // A longer search takes another path, so it can miss what the default one finds.
  if effort > default_effort {
    usual = propose(firmware, search.suggest(firmware, default_effort), least_data)
    best = if least_data { proposal.smaller(best, usual) } else { proposal.cheaper(best, usual) }
  }

  Answer { proposal: best, data_lower_bound: suggestion.data_lower_bound }
}

// The next two are never run. Each states a rule about two runs of the command, for the prover.

// A firmware gets a proposal with --least-data exactly when it gets one without, and that one is no
// larger.
pub fn least_data_changes_no_refusal(firmware: Firmware, effort: Effort) -> ProofOnly<Bool> {
  proved require is_well_formed(firmware)
  claim result

  plain = answer(firmware, effort, false).proposal
  lean = answer(firmware, effort, true).proposal
  proof_only(
    if plain is some(other) {
      lean is some(chosen) and proposal.is_no_larger(chosen, other)
    } else {
      lean is none
    }
  )
}

// An effort above the default gets a proposal whenever the default does. With --least-data it's no
// larger, and without that it takes no more code.
pub fn more_effort_loses_nothing(
  firmware: Firmware,
  effort: Effort,
  least_data: Bool,
) -> ProofOnly<Bool> {
  proved require is_well_formed(firmware), effort > default_effort
  claim result

  usual = answer(firmware, default_effort, least_data).proposal
  longer = answer(firmware, effort, least_data).proposal
  proof_only(is_as_good(longer, usual, least_data))
}

fn run(options: Options) {
  text = read_input(options.file) catch e { fail Failure.bad_input("{e}") }
  firmware = reader.read_firmware(text) catch e {
    fail Failure.bad_input("line {e.line}: {e.message}")
  }

  found = answer(firmware, options.effort, options.least_data)
  accepted =
    found.proposal else fail Failure.does_not_fit(why_not(firmware, found.data_lower_bound))

  io.with_stdout(print => print(report.write(accepted))) catch e {
    fail Failure.write_failed("the output is incomplete: {e.text()}")
  }
}

// Prints the message on standard error, with any control characters escaped, and returns the code.
fn report_error(exit_code: u8, message: Str) -> u8 {
  io.report(exit_code, "reach: {system.unquoted_line(message)}")
}

fn main() -> u8 {
  options = cli.read<Options>("reach") catch e { return cli.report(e) }
  run(options) catch failure {
    return match failure {
      :does_not_fit(message) => report_error(1, message)
      :bad_input(message) => report_error(2, message)
      :write_failed(message) => report_error(3, message)
    }
  }

  0
}

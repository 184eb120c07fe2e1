// Decides which searches to run, and which of their proposals is the command's answer.
import ./cost
import ./firmware { Firmware }
import ./layout
import ./paths
import ./proposal { Proposal }
import ./search { Effort, Suggestion, default_effort }

// What a proposal is to save first. The option --least-data asks for `data_first`.
pub type Priority = code_first | data_first

// No orders that keep the holds take fewer data bytes than `data_lower_bound`.
pub data Answer { proposal: Proposal?, data_lower_bound: Int }

// The reader gives only such firmwares.
pub spec fn is_well_formed(firmware: Firmware) -> Bool {
  paths.name_scalars(firmware.records, firmware.uses)
    and layout.aim_inside(layout.original(firmware.records))
}

spec fn is_as_good(a: Proposal?, b: Proposal?, priority: Priority) -> Bool {
  other = b else return true
  chosen = a else return false
  match priority {
    :code_first => proposal.is_no_dearer(chosen, other)
    :data_first => proposal.is_no_larger(chosen, other)
  }
}

pub fn answer(firmware: Firmware, effort: Effort, priority: Priority) -> Answer {
  proved require is_well_formed(firmware)
  claim if result.proposal is some(chosen) { chosen.firmware == firmware }

  // The search that was asked for is never wasted.
  spec asked = propose(firmware, search.suggest(firmware, effort), priority)
  claim is_as_good(result.proposal, asked, priority)

  suggestion = search.suggest(firmware, effort)
  var best = propose(firmware, suggestion, priority)

  // A longer search takes another path, so it can miss what the default one finds.
  if effort > default_effort {
    at_default_effort = propose(firmware, search.suggest(firmware, default_effort), priority)
    best = match priority {
      :code_first => proposal.cheaper(best, at_default_effort)
      :data_first => proposal.smaller(best, at_default_effort)
    }
  }

  Answer { proposal: best, data_lower_bound: suggestion.data_lower_bound }
}

fn propose(firmware: Firmware, suggestion: Suggestion, priority: Priority) -> Proposal? {
  proved require is_well_formed(firmware)
  claim if result is some(chosen) { chosen.firmware == firmware }

  // With code first, the search's suggestion stands if it keeps the rules.
  spec judged = proposal.judge(firmware, suggestion.arrangements(firmware))
  claim if judged is not none and priority is :code_first { result == judged }

  least_code = proposal.judge(firmware, suggestion.arrangements(firmware))
  match priority {
    :code_first => {
      if least_code is not none { return least_code }

      // The search for the least data may find a way to fit that the first search missed.
      smallest = try smallest_fit(firmware, suggestion)
      relaxed(firmware, smallest.suggestion) else smallest.proposal
    }

    // This is compared with the very proposal that code first gives, so it's never the larger.
    :data_first => {
      smallest = smallest_fit(firmware, suggestion) else return least_code
      proposal.smaller(smallest.proposal, least_code else relaxed(firmware, smallest.suggestion))
    }
  }
}

// What the search for the least data suggested, and the proposal that came of it.
data SmallestFit { suggestion: Suggestion, proposal: Proposal }

// Runs the search for the least data, unless it's known that nothing can fit.
fn smallest_fit(firmware: Firmware, code_first: Suggestion) -> SmallestFit? {
  proved require is_well_formed(firmware)

  if code_first.data_lower_bound > cost.allowed_data_bytes(firmware) { return none }
  suggestion = search.suggest_smallest(firmware, code_first)
  accepted = try proposal.judge(firmware, suggestion.arrangements(firmware))
  SmallestFit { suggestion, proposal: accepted }
}

// Spends the data that the smallest fit leaves over, on code and on keeping orders.
fn relaxed(firmware: Firmware, take smallest: Suggestion) -> Proposal? {
  proved require is_well_formed(firmware)

  proposal.judge(firmware, search.relax(firmware, smallest).arrangements(firmware))
}

// The next two are never run. Each states a rule about two uses of the command, for the prover.

// A firmware gets a proposal with --least-data exactly when it gets one without, and that one is no
// larger.
pub fn least_data_changes_no_refusal(firmware: Firmware, effort: Effort) -> ProofOnly<Bool> {
  proved require is_well_formed(firmware)
  claim result

  code_first = answer(firmware, effort, :code_first).proposal
  data_first = answer(firmware, effort, :data_first).proposal
  proof_only(
    if code_first is some(other) {
      data_first is some(chosen) and proposal.is_no_larger(chosen, other)
    } else {
      data_first is none
    }
  )
}

// An effort above the default gets a proposal whenever the default does. With --least-data it's no
// larger, and without that it takes no more code.
pub fn more_effort_loses_nothing(
  firmware: Firmware,
  effort: Effort,
  priority: Priority,
) -> ProofOnly<Bool> {
  proved require is_well_formed(firmware), effort > default_effort
  claim result

  at_default_effort = answer(firmware, default_effort, priority).proposal
  at_more_effort = answer(firmware, effort, priority).proposal
  proof_only(is_as_good(at_more_effort, at_default_effort, priority))
}

// Decides whether what the search suggests may be proposed. The report prints only a Proposal, so
// the rules below hold whatever the search does.
import ./cost { allowed_data_bytes, code_bytes, code_needed, data_allowed, data_bytes, data_needed }
import ./firmware { Arrangement, Firmware }
import ./holds
import ./layout { Layout, aim_inside, are_sound, follow_orders, nests_inward }
import ./paths { are_safe, name_scalars }

pub type Proposal { pub readonly firmware: Firmware, pub readonly layouts: List<Layout> }
  claim are_sound(@firmware.records, @layouts)
  claim follow_orders(@firmware.records, @layouts)
  claim aim_inside(@layouts)
  claim nests_inward(@firmware.records)
  claim name_scalars(@firmware.records, @firmware.uses)
  claim are_safe(@firmware.records, @layouts, @firmware.uses)
  claim holds.are_kept(@firmware.records, @layouts, layout.original(@firmware.records))
  claim code_needed(@firmware, @layouts)
    <= code_needed(@firmware, layout.original(@firmware.records))
  claim data_needed(@firmware, @layouts)
    <= data_allowed(@firmware, layout.original(@firmware.records))

pub fn Proposal.code_bytes_saved(self) -> Int {
  claim result
    == code_needed(@firmware, layout.original(@firmware.records)) - code_needed(@firmware, @layouts)
  claim result >= 0

  code_bytes(@firmware, layout.original(@firmware.records)) - code_bytes(@firmware, @layouts)
}

spec fn keeps_rules(firmware: Firmware, layouts: [Layout], original: [Layout]) -> Bool {
  aim_inside(layouts)
    and holds.are_kept(firmware.records, layouts, original)
    and code_needed(firmware, layouts) <= code_needed(firmware, original)
    and data_needed(firmware, layouts) <= data_allowed(firmware, original)
}

fn is_acceptable(firmware: Firmware, layouts: [Layout]) -> Bool {
  original = layout.original(firmware.records)
  layouts.all(each => each.aim < each.size)
    and holds.are_kept_by(firmware.records, layouts, original)
    and code_bytes(firmware, layouts) <= code_bytes(firmware, original)
    and data_bytes(firmware, layouts) <= allowed_data_bytes(firmware)
}

// Proposes the suggestion if it keeps the rules, or else the original if that does.
pub fn judge(firmware: Firmware, suggestion: [Arrangement]) -> Proposal? {
  require suggestion.size == firmware.records.size
  proved require name_scalars(firmware.records, firmware.uses)
  proved require aim_inside(layout.original(firmware.records))
  claim if result is some(proposal) { proposal.firmware == firmware }

  // A good suggestion is never passed over, and a firmware that fits today always gets a proposal.
  spec today = layout.original(firmware.records)
  spec wanted = layout.lay_out(firmware.records, suggestion)
  claim if keeps_rules(firmware, wanted, today) {
    result is some(proposal) and proposal.layouts == wanted
  }

  claim if data_needed(firmware, today) <= data_allowed(firmware, today) { result is not none }

  suggested = layout.lay_out(firmware.records, suggestion)
  proof paths.uses_are_safe(firmware.records, suggested, firmware.uses)
  if is_acceptable(firmware, suggested) { return Proposal { firmware, layouts: suggested } }
  original = layout.original(firmware.records)

  // Any sound layout is safe, and so the original is too.
  proof paths.uses_are_safe(firmware.records, original, firmware.uses)
  if is_acceptable(firmware, original) { return Proposal { firmware, layouts: original } }
  none
}

// It takes less data, or else as much data and no more code.
pub spec fn is_no_larger(a: Proposal, b: Proposal) -> Bool {
  more_data = data_needed(a.firmware, a.layouts) - data_needed(b.firmware, b.layouts)
  more_code = code_needed(a.firmware, a.layouts) - code_needed(b.firmware, b.layouts)
  more_data < 0 or (more_data == 0 and more_code <= 0)
}

pub spec fn is_no_dearer(a: Proposal, b: Proposal) -> Bool {
  code_needed(a.firmware, a.layouts) <= code_needed(b.firmware, b.layouts)
}

// Prefers less data, then less code, and then `a`.
pub fn smaller(take a: Proposal?, take b: Proposal?) -> Proposal? {
  claim result == a or result == b
  claim if a is some(other) { result is some(chosen) and is_no_larger(chosen, other) }
  claim if b is some(other) { result is some(chosen) and is_no_larger(chosen, other) }

  first = a else return b
  second = b else return first
  if second.totals() < first.totals() { second } else { first }
}

// Prefers less code, and then `a`.
pub fn cheaper(take a: Proposal?, take b: Proposal?) -> Proposal? {
  claim result == a or result == b
  claim if a is some(other) { result is some(chosen) and is_no_dearer(chosen, other) }
  claim if b is some(other) { result is some(chosen) and is_no_dearer(chosen, other) }

  first = a else return b
  second = b else return first
  if second.totals().1 < first.totals().1 { second } else { first }
}

fn Proposal.totals(self) -> (Int, Int) {
  (data_bytes(@firmware, @layouts), code_bytes(@firmware, @layouts))
}

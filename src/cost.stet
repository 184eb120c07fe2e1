// What a set of layouts costs in code and in data. This is the plain count that every proposal is
// judged by. The search keeps a quicker one of its own.
import ./firmware { Firmware, Instructions, Use }
import ./layout { Layout }
import ./paths { offset_at }

// The rules are stated in these spec functions, which follow README.md's table of the input. The
// code below is proved to agree with them, so keep the two apart.
spec fn aim_of(layouts: [Layout], record: Int) -> Int { layouts.get(record)?.aim else 0 }

pub spec fn is_in_reach(firmware: Firmware, layouts: [Layout], use: Use) -> Bool {
  Instructions { width, low, high, is_scaled, .. } = use.instructions
  aim = aim_of(layouts, use.pointer)
  offset = offset_at(firmware.records, layouts, use.path)
  aim + low <= offset <= aim + high and (if is_scaled { (offset - aim).floor_mod(width) == 0 })
}

spec fn code_for_use(firmware: Firmware, layouts: [Layout], use: Use) -> Int {
  Instructions { short_bytes, long_bytes, .. } = use.instructions
  use.count * if is_in_reach(firmware, layouts, use) { short_bytes } else { long_bytes }
}

spec fn code_for_aim(firmware: Firmware, layouts: [Layout], at: Int) -> Int {
  record = firmware.records.get(at) else return 0
  if aim_of(layouts, at) == 0 { 0 } else { record.aim_cost }
}

// Every use's instructions, and the aim cost of each pointer that isn't at its record's start.
pub spec fn code_needed(firmware: Firmware, layouts: [Layout]) -> Int {
  firmware.uses.sum(use => code_for_use(firmware, layouts, use))
    + range_list(0, firmware.records.size).sum(at => code_for_aim(firmware, layouts, at))
}

spec fn data_for_record(firmware: Firmware, layouts: [Layout], at: Int) -> Int {
  record = firmware.records.get(at) else return 0
  record.instances * (layouts.get(at)?.size else 0)
}

// Every instance of every record, with its padding.
pub spec fn data_needed(firmware: Firmware, layouts: [Layout]) -> Int {
  range_list(0, firmware.records.size).sum(at => data_for_record(firmware, layouts, at))
}

pub spec fn data_allowed(firmware: Firmware, original: [Layout]) -> Int {
  if firmware.data_limit is some(limit) { limit } else { data_needed(firmware, original) }
}

fn reaches(instructions: Instructions, displacement: Int) -> Bool {
  instructions.low <= displacement <= instructions.high
    and (not instructions.is_scaled or displacement % instructions.width == 0)
}

pub fn is_short(firmware: Firmware, layouts: [Layout], use: Use) -> Bool {
  claim result == is_in_reach(firmware, layouts, use)

  offset = paths.offset_of(firmware.records, layouts, use.path)
  reaches(use.instructions, offset - layouts[use.pointer].aim)
}

pub fn code_bytes(firmware: Firmware, layouts: [Layout]) -> Int {
  claim result == code_needed(firmware, layouts)

  var total = 0
  for use in firmware.uses {
    Instructions { short_bytes, long_bytes, .. } = use.instructions
    total += use.count * if is_short(firmware, layouts, use) { short_bytes } else { long_bytes }
  }

  for at, record in firmware.records {
    if layouts[at].aim != 0 { total += record.aim_cost }
  }

  total
}

pub fn data_bytes(firmware: Firmware, layouts: [Layout]) -> Int {
  claim result == data_needed(firmware, layouts)

  var total = 0
  for at, record in firmware.records { total += record.instances * layouts[at].size }
  total
}

pub fn allowed_data_bytes(firmware: Firmware) -> Int {
  claim result == data_allowed(firmware, layout.original(firmware.records))

  firmware.data_limit else data_bytes(firmware, layout.original(firmware.records))
}

// An access is never counted as short unless a short instruction would land on its scalar.
pub proof fn a_short_instruction_hits_its_scalar(firmware: Firmware, layouts: [Layout], use: Use) {
  require is_in_reach(firmware, layouts, use)

  spec scale = if use.instructions.is_scaled { use.instructions.width } else { 1 }
  spec distance = offset_at(firmware.records, layouts, use.path) - aim_of(layouts, use.pointer)
  claim any operand: Int {
    operand * scale == distance and use.instructions.low <= operand * scale <= use.instructions.high
  }
}

// No saving comes from leaving an instruction out of the count.
pub proof fn every_instruction_takes_code(firmware: Firmware, layouts: [Layout]) {
  claim code_needed(firmware, layouts)
    >= firmware.uses.sum(use => use.count * use.instructions.short_bytes)
}

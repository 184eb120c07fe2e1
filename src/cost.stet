// What a set of layouts costs in code and in data. This is the plain count that every proposal is
// judged by. The search keeps a quicker one of its own.
import ./firmware { Firmware, Instructions, Use }
import ./layout { Layout }
import ./paths

fn reaches(instructions: Instructions, displacement: Int) -> Bool {
  instructions.low <= displacement <= instructions.high
    and (not instructions.is_scaled or displacement % instructions.width == 0)
}

pub fn is_short(firmware: Firmware, layouts: [Layout], use: Use) -> Bool {
  offset = paths.offset_of(firmware.records, layouts, use.path)
  reaches(use.instructions, offset - layouts[use.pointer].aim)
}

pub fn code_bytes(firmware: Firmware, layouts: [Layout]) -> Int {
  var total = 0
  for use in firmware.uses {
    Instructions { short_bytes, long_bytes, .. } = use.instructions
    total += use.count * if is_short(firmware, layouts, use) { short_bytes } else { long_bytes }
  }

  for at, record in firmware.records {
    if layouts[at].aim != 0 { total += record.aim_cost }
  }

  total
}

pub fn data_bytes(firmware: Firmware, layouts: [Layout]) -> Int {
  var total = 0
  for at, record in firmware.records { total += record.instances * layouts[at].size }
  total
}

pub fn allowed_data_bytes(firmware: Firmware) -> Int {
  firmware.data_limit else data_bytes(firmware, layout.original(firmware.records))
}

// Looks for the arrangement with the least code. What it returns is only a suggestion.
import ./aims { Window }
import ./firmware { Arrangement, Firmware }
import ./layout
import ./paths

// Keeps each record's order, and aims its pointer.
pub fn suggest(firmware: Firmware) -> List<Arrangement> {
  layouts = layout.original(firmware.records)
  var windows = List.filled(firmware.records.size, List<Window>())
  for use in firmware.uses {
    offset = paths.offset_of(firmware.records, layouts, use.path)
    instructions = use.instructions
    windows[use.pointer].push(Window {
      first: offset - instructions.high,
      last: offset - instructions.low,
      step: if instructions.is_scaled { instructions.width } else { 1 },
      gain: use.count * (instructions.long_bytes - instructions.short_bytes),
    })
  }

  List.filled_by(firmware.records.size, at => {
    record = firmware.records[at]
    aim = aims.best(windows[at], layouts[at].size, record.aim_cost)
    Arrangement { ..record.original(), aim: aim.offset }
  })
}

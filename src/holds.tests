import ./reader

test "what's held is fixed all the way down, and nothing else is" {
  firmware = reader.read_firmware("""
    record Deep
      x: u8
    record InFixed
      deep: Deep[2]
    record InPin
      x: u8
    record RunStart
      x: u8
    record RunEnd
      x: u8
    record Beside
      x: u8
    record InLast
      x: u8
    record Saved fixed
      inner: InFixed
    record Top
      saved: Saved
      pin: InPin[3] pinned
      start: RunStart
      end: RunEnd
      beside: Beside
      tail: InLast last
    together Top start end
    """)

  fixed = fixed_records(firmware.records)
  names = firmware.records.map(record => record.name)
  expect List.filled_by(fixed.size, at => at).filter(at => not fixed[at]).map(at => names[at])
    == ["Beside", "InLast", "Top"]
}

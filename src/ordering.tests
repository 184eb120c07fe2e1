import ./firmware { Arrangement }
import ./group
import ./helpers { first_group_in }
import ./layout
import ./model/draw
import ./reader

test "the busiest fields come after the lead" {
  group = first_group_in("""
    width 2 reach -4..2 short 2 long 4
    record R
      a: u16
      b: u16
      c: u16
      d: u16
      e: u16
    use R.e 9
    use R.d 7
    use R.c 5
    use R.b 3
    """)

  expect busiest_together(group, 0, [2; 5], 0) == [4, 3, 2, 1, 0]
  expect busiest_together(group, 0, [2; 5], 4) == [1, 3, 4, 2, 0]
}

test "no order is smaller than the one that puts the busiest fields together" (
  seed: u32,
  lead: u8,
) {
  firmware = reader.read_firmware(draw.example(seed, 1, 12).description())
  record = firmware.records[0]
  bytes = record.fields.map(field => layout.shape_of(field, []).size)
  order = busiest_together(group.split(firmware)[0], 0, bytes, lead).map(item => Size(item))
  laid_out = layout.lay_out([record], [Arrangement { order, aim: 0 }])[0]
  expect laid_out.size == bytes.sum().round_up(laid_out.alignment)
}

test "busy fields gather near an offset, in the places of others of their form" {
  group = first_group_in("""
    width 1 reach 0..0 short 2 long 4
    width 2 reach 0..0 short 2 long 4
    record R
      a: u8
      b: u16
      c: u8
      d: u16
      e: u8 pinned
    use R.a 1
    use R.b 1
    use R.e 9
    """)

  expect busiest_near(group, [0, 1, 2, 3, 4], [0, 2, 4, 6, 8], [1, 2, 1, 2, 1], 8)
    == [2, 3, 0, 1, 4]
}

test "padding that has to stay goes among the quietest fields" {
  pairs = List.filled_by(4, at => "flag{at}: u8\nvalue{at}: u32").join("\n")
  text = "width 1 reach 0..0 short 2 long 4\nrecord R\n{pairs}\nuse R.flag3 2\nuse R.flag2 1"
  group = first_group_in(text)

  // Each of the last two flags is followed by 3 bytes of it.
  expect busiest_together(group, 0, [1, 4, 1, 4, 1, 4, 1, 4], 0, 8) == [6, 4, 1, 3, 2, 7, 0, 5]
}

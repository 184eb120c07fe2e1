import ./group
import ./reader

fn tidied_order(uses: Str, order: [Int]) -> List<Int> {
  firmware = reader.read_firmware("""
    width 1 reach 0..0 short 2 long 4
    record R aim_cost 99
      a: u8
      b: u8
      c: u16
      d: u8
      e: u8
    {uses}
    """)

  group = copy group.split(firmware)[0]
  var draft = Draft(group)
  draft.set_order(0, order)
  draft.refresh(0)
  copy tidied(group, draft, 6).order
}

test "a record whose new order saves nothing keeps its old one" {
  expect tidied_order("use R.a 1", [0, 4, 3, 1, 2]) == [0, 1, 2, 3, 4]
}

test "fields with no short use keep their order among those of their shape" {
  expect tidied_order("use R.d 2\nuse R.b 1", [3, 4, 2, 1, 0]) == [3, 0, 2, 1, 4]
}

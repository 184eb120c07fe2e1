import ./helpers { groups_in }

fn groups() -> List<Group> {
  groups_in("""
    width 1 reach 0..3 short 2 long 5
    record Inner
      x: u8
      y: u32
    record Alone
      z: u8
    record Outer
      left: Inner
      right: Inner[2]
    use Outer.right[1].x 2
    use Inner.x 1
    use Outer.right[1].x 4
    use Outer.left.x 0
    """)
}

test "records are grouped by nesting" {
  expect groups().map(group => group.members.map(member => member.record)) == [[0, 2], [1]]
  expect groups()[0].members.map(member => member.holders) == [[1], []]
  expect groups()[0].members.map(member => member.copies) == [3, 1]
}

test "uses of one path add up, and those that save nothing are dropped" {
  group = groups()[0]
  expect group.accesses.map(access => (access.pointer, access.gain)) == [(0, 3), (1, 18)]
  passing = group.items.map(item => copy group.passing[item.passing.start..item.passing.end])
  expect passing == [[0, 1], [], [], [1]]
}

test "runs that overlap are one item, and so is a fixed record, which links nothing" {
  found = groups_in("""
    width 2 reach 0..3 short 2 long 5
    record Pair
      x: u8
      y: u16
    record R
      a: u8
      b: u8
      c: Pair[2]
      d: u32
      e: u8 pinned
      f: u8
    together R b c
    together R c d
    together R e f
    use R.c[1].y 1
    """)

  expect found.map(group => group.items.map(item => (item.count, item.kept_bits)))
    == [[(4, 1)], [(1, 0), (15, 3), (2, every_bit)]]
  expect found[1].hops == [Hop { item: 1, index: 7 }]
  expect found[1].record_order(0, [1, 0, 2]) == [1, 2, 3, 0, 4, 5]
}

import ./helpers { first_group_in }

// Each record is declared with 2 bytes of padding, which make the uses of `total` short.
fn trader(name: Str, options: Str, count: Int) -> Text {
  fields = "flag: u8\ntotal: u16\nspare: u8[3]"
  "record {name} aim_cost 99 {options}\n{fields}\nuse {name}.flag 50\nuse {name}.total {count}\n"
}

test "the padding that buys least for each byte goes first, and each size is offered" {
  group = first_group_in("""
    width 1 reach 0..0 short 2 long 4
    width 2 reach 2..2 short 2 long 4
    {trader("A", "", 7)}{trader("B", "", 0)}{trader("C", "instances 2", 9)}{trader("D", "", 5)}
    record Top
      a: A
      b: B
      c: C
      d: D
    """)

  var tight = Draft(group)
  for member in 0..4 {
    first = group.members[member].fields.start
    tight.try_orders([Reorder { member, order: [first, first + 2, first + 1] }], -100, 100)
  }

  // B's goes for nothing, then C's from three copies, and then D's. Without A's it would be tight.
  scores = offers(group, Draft(group), tight).map(offer => offer.score)
  expect scores.map(score => (score.data_bytes, score.gain - tight.gain))
    == [(48, 42), (46, 42), (40, 24), (38, 14)]
}

import ./helpers { first_group_in }
import ./trader { Trader }

test "the padding that buys least for each byte goes first, and each size is offered" {
  padded = Trader { aim_cost: 99, flag_uses: 50 }
  traders = [
    Trader { ..padded, name: "A", total_uses: 7 },
    Trader { ..padded, name: "B", total_uses: 0 },
    Trader { ..padded, name: "C", total_uses: 9, instances: 2 },
    Trader { ..padded, name: "D", total_uses: 5 },
  ]

  group = first_group_in("""
    {trader.description(traders)}
    record Top
      a: A
      b: B
      c: C
      d: D
    """)

  var smallest = Draft(group)
  for member in 0..4 {
    first = group.members[member].items.start
    smallest.try_orders([Reorder { member, order: [first, first + 2, first + 1] }], -100, 100)
  }

  // B's goes for nothing, then C's from three copies, and then D's. A's would leave no gain to
  // offer.
  scores = offers(group, Draft(group), smallest).map(offer => offer.score)
  expect scores.map(score => (score.data_bytes, score.gain - smallest.gain))
    == [(48, 42), (46, 42), (40, 24), (38, 14)]
}

import ./exhaustive
import ./helpers { first_group_in, groups_in }
import ./trader { Trader }

fn tidied_order(uses: Str, order: [Int]) -> List<Int> {
  group = first_group_in("""
    width 1 reach 0..0 short 2 long 4
    record R aim_cost 99
      a: u8
      b: u8
      c: u16
      d: u8
      e: u8
    {uses}
    """)

  var draft = Draft(group)
  draft.set_order(0, order)
  draft.refresh(0)
  copy tidied(group, draft).order
}

test "a record whose new order saves nothing keeps its old one" {
  expect tidied_order("use R.a 1", [0, 4, 3, 1, 2]) == [0, 1, 2, 3, 4]
}

test "fields with no short use keep their order among those of their shape" {
  expect tidied_order("use R.d 2\nuse R.b 1", [3, 4, 2, 1, 0]) == [3, 0, 2, 1, 4]
}

// Starts from these orders for the records, in turn, and returns their orders once they've settled.
fn settled_orders(text: Str, orders: [List<Int>], data_limit: Int) -> List<List<Size>> {
  groups = groups_in(text)
  offers = groups.map(group => {
    var draft = Draft(group)
    for member, about in group.members {
      draft.set_order(member, orders[about.record].map(at => about.items.start + at))
      draft.refresh(member)
    }

    List.filled(1, draft.candidate())
  })

  chosen = settled(groups, offers, offers.map(offer => offer[0]), data_limit)
  chosen.flat_map(candidate => candidate.arrangements.map(each => each.order))
}

const padded = "a: u8\nb: u16\nc: u8"
const snug = "a: u8\nb: u8\nc: u16"

test "spare data goes to as many records as it's enough for" {
  text = "record A\n{padded}\nrecord B\n{padded}"
  unpadded: List<List<Int>> = [[0, 2, 1], [0, 2, 1]]
  expect settled_orders(text, unpadded, 9) == [[0, 2, 1], [0, 2, 1]]
  expect settled_orders(text, unpadded, 11) == [[0, 1, 2], [0, 2, 1]]
  expect settled_orders(text, unpadded, 12) == [[0, 1, 2], [0, 1, 2]]
}

test "data that a later record gives up goes to an earlier one" {
  text = "record A\n{padded}\nrecord B\n{snug}"
  expect settled_orders(text, [[0, 2, 1], [0, 2, 1]], 10) == [[0, 1, 2], [0, 1, 2]]
}

test "a better offer is taken if the spare data is enough for it" {
  groups = groups_in(trader.description([Trader { order: [:total, :flag, :spare] }]))
  offers = [exhaustive.search(groups[0])]
  expect [7, 8].map(limit => settled(groups, offers, [offers[0][0]], limit)[0].score.gain) == [2, 4]
}

test "a record gets its order back even if its holder then has to make room before a pin" {
  text = "record Inner\n{padded}\nrecord Outer\ninner: Inner\npin: u16 pinned\nx: u16\ny: u16"
  unpadded: List<List<Int>> = [[0, 2, 1], [0, 2, 1, 3]]
  expect settled_orders(text, unpadded, 10) == [[0, 2, 1], [0, 2, 1, 3]]
  expect settled_orders(text, unpadded, 12) == [[0, 1, 2], [0, 1, 2, 3]]
}

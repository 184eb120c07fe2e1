import random
import ./helpers { first_group_in }
import ./model/draw

fn with_order(take draft: Draft, order: [Int]) -> Draft {
  draft.set_order(0, order)
  draft.refresh(0)
  draft
}

test "the slots that save data are just those that laying out each order finds" (seed: u32) {
  example = draw.with_holds(draw.example(seed, 1, each(6, 24)))
  group = first_group_in(example.description())
  var draft = Draft(group), rng = random.new(seed)
  for _ in 0..40 {
    item = rng.below(group.items.size)
    rest = draft.order.filter(other => other != item)
    moved = List.filled_by(rest.size + 1, slot => {
      with_order(draft, rest[..slot].list() + [item] + rest[slot..].list())
    })

    allowed = List.filled_by(moved.size, slot => slot).filter(slot => moved[slot].keeps_holds(0))
    expect slots_that_save_data(group, draft, item, rest).sorted()
      == allowed.filter(slot => moved[slot].sizes[0] < draft.sizes[0])

    draft = moved[rng.choice(allowed) else panic("it can stay where it is")]
  }
}

test "only the padding that buys no code goes, however many moves that takes" {
  pairs = List.filled_by(4, at => "name{at}: u8[6]\nvalue{at}: u32").join("\n")
  group = first_group_in("""
    width 1 reach 0..0 short 2 long 4
    width 4 reach 4..4 short 2 long 4
    record R
    flag: u8
    total: u32
    {pairs}
    use R.flag 9
    use R.total 9
    """)

  original = Draft(group).candidate()
  score = with_less_padding(group, original).score
  expect original.score.data_bytes == 56
  expect score.data_bytes == 48 and score.gain == original.score.gain
}

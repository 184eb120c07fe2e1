import ./helpers { first_group_in }
import ./model/draw

fn words_and_bytes() -> Group {
  first_group_in("""
    width 1 reach 0..0 short 2 long 4
    record R aim_cost 99
      a: u32
      b: u32
      c: u16
      d: u8
      e: u8
    use R.e 1
    """)
}

fn exchange_of(left: (Int, Int), right: (Int, Int)) -> Exchange {
  Exchange {
    member: 0,
    left: Span { start: left.0, end: left.1 },
    right: Span { start: right.0, end: right.1 },
  }
}

test "a byte is pulled into reach along with the rest of its word" {
  group = words_and_bytes()
  draft = Draft(group)
  var rng = random.new(1)
  toward = pull(draft, Handle(group, 0, 4), edit rng)
  expect toward == Pull { member: 0, from: 4, to: 0 }
  expect even_swap(group, draft, toward) == exchange_of((0, 1), (2, 5))
  expect insertion(group, draft, toward, 4) == exchange_of((0, 0), (2, 5))
  expect insertion(group, draft, toward, 1) == exchange_of((0, 0), (4, 5))
  expect rotation(group, draft, 0, 4, 4) == exchange_of((0, 2), (2, 5))
}

test "an even swap never makes a record larger" (seed: u32) {
  group = first_group_in(draw.example(seed, 1, 12).description())
  var draft = Draft(group)
  for from in 0..group.items.size {
    for to in 0..group.items.size {
      exchange = even_swap(group, draft, Pull { member: 0, from, to }) else continue
      expect draft.preview(exchange).growth <= 0
    }
  }
}

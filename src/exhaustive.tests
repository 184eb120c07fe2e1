import ./helpers { first_group_in }
import ./trader { Trader }

test "each permutation comes up once" {
  var order = [0, 1, 2, 3, 4], seen = Set<List<Int>>(), steps = 1
  while next_permutation(edit order) {
    _ = seen.add(order.list())
    steps += 1
  }

  expect steps == 120 and seen.size == 119 and order == [0, 1, 2, 3, 4]
}

test "padding can buy code, so there's a candidate for each size" {
  unpadded = Trader { order: [:total, :flag, :spare] }
  found = search(first_group_in(trader.description([unpadded])))
  expect found.map(each => (each.score.data_bytes, each.score.gain)) == [(6, 2), (8, 4)]
  expect found[1].arrangements[0].order == [1, 0, 2]
}

test "a record of 8 fields with 64 used scalars is small, however long its runs are" {
  runs = List.filled_by(8, at => "a{at}: u8[60]\nb{at}: u16\nc{at}: u32").join("\n")
  ties = List.filled_by(8, at => "together R a{at} c{at}").join("\n")
  used = List.filled_by(64, at => "use R.a{at % 8}[{at / 8}] 1").join("\n")
  text = "width 1 reach 0..7 short 2 long 4\nrecord R\n{runs}\n{ties}\n{used}"
  expect is_small(first_group_in(text))
}

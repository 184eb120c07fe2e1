import ./reader

// The original takes 16 bytes of data. `hot` is in reach, and `warm` isn't.
fn offsets_after(data_line: Str, order: [Size]) -> List<Int>? {
  firmware = reader.read_firmware("""
    width 1 reach 0..1 short 2 long 4
    record R
      hot: u8
      a: u32
      warm: u8
      cold: u8
      b: u32
    use R.hot 5
    use R.warm 1
    {data_line}
    """)

  proposal = try judge(firmware, [Arrangement { order, aim: 0 }])
  proposal.layouts[0].offsets
}

test "a suggestion that keeps the rules is proposed" {
  expect offsets_after("", [0, 2, 3, 1, 4]) == [0, 4, 1, 2, 8]
  expect offsets_after("data 12", [0, 2, 3, 1, 4]) == [0, 4, 1, 2, 8]
}

test "a suggestion that costs more code or too much data gives way to the original" {
  expect offsets_after("", [2, 3, 0, 1, 4]) == [0, 4, 8, 9, 12]
  expect offsets_after("", [0, 1, 2, 4, 3]) == [0, 4, 8, 9, 12]
  expect offsets_after("data 20", [0, 1, 2, 4, 3]) == [0, 4, 8, 16, 12]
}

test "there's no proposal if the suggestion breaks a rule and the original doesn't fit" {
  expect offsets_after("data 11", [0, 2, 3, 1, 4]) is none
  expect offsets_after("data 12", [2, 3, 0, 1, 4]) is none
}

test "a suggestion that aims outside its record gives way to the original" {
  firmware = reader.read_firmware("record R aim 11\na: u8\nb: u32\nc: u8")
  aims = [7, 8].map(aim => {
    judge(firmware, [Arrangement { order: [0, 2, 1], aim: Size(aim) }])?.layouts[0].aim
  })

  // The new order takes 8 bytes, and the original 12.
  expect aims == [7, 11]
}

// Whether these orders are proposed. A `;` starts a new line, and there's room for any order.
fn is_taken(lines: Str, orders: [List<Size>]) -> Bool {
  firmware = reader.read_firmware("data 999\n" + lines.replace(";", "\n"))
  proposal = judge(firmware, orders.map(order => Arrangement { order, aim: 0 }))
    else panic("the original fits")

  proposal.layouts.map(each => each.order) == orders
}

test "a suggestion has to keep a pinned field's offset, and a last field last" {
  record = "record R;a: u8;b: u16 pinned;c: u16;d: u8 last"
  expect is_taken(record, [[2, 1, 0, 3]])
  expect not is_taken(record, [[0, 2, 1, 3]])
  expect not is_taken(record, [[0, 1, 3, 2]])
}

test "a suggestion has to keep a run's order and distances, with nothing in its padding" {
  record = "record R;a: u8;b: u32;c: u8;d: u32;together R a b"
  expect is_taken(record, [[3, 0, 1, 2]])
  expect not is_taken(record, [[1, 0, 2, 3]])
  expect not is_taken(record, [[2, 0, 1, 3]])
  expect not is_taken(record, [[0, 2, 1, 3]])
}

test "a suggestion can't reorder what's inside a hold, at any depth" {
  nest = "record Deep;a: u8;b: u8;record Middle;deep: Deep[2];record Top"
  held =
    each(" fixed;m: Middle;x: u8", ";m: Middle pinned;x: u8", ";m: Middle;x: u8;together Top m x")
  expect not is_taken(nest + held, [[1, 0], [0], [0, 1]])
  expect is_taken(nest + ";x: u8;m: Middle last", [[1, 0], [0], [0, 1]])
}

test "a suggestion can't put a field behind a nested tail, at any depth" {
  nest = "record Msg;body: u8 last;record Frame;seq: u8;msgs: Msg[2];record Link;a: u8;b: u8"
  expect is_taken(nest + ";frame: Frame", [[0], [0, 1], [1, 0, 2]])
  expect not is_taken(nest + ";frame: Frame", [[0], [1, 0], [0, 1, 2]])
  expect not is_taken(nest + ";frame: Frame", [[0], [0, 1], [0, 2, 1]])
  expect is_taken(nest + ";frame: Frame;c: u8", [[0], [0, 1], [2, 0, 3, 1]])
}

test "a suggestion can't shrink a record so that a pinned field after it moves" {
  nest = "record Inner;a: u8;b: u16;c: u8;record Outer;inner: Inner;x: u8 pinned"
  expect is_taken(nest, [[2, 1, 0], [0, 1]])
  expect not is_taken(nest, [[0, 2, 1], [0, 1]])
}

test "the smaller of two proposals has less data, or else less code" {
  firmware = reader.read_firmware("""
    width 1 reach 0..0 short 2 long 4
    record R
      a: u8
      b: u16
      c: u8
    use R.c 1
    """)

  orders: List<List<Size>> = [[2, 0, 1], [0, 2, 1], [2, 1, 0]]
  ranked = orders.map(order => judge(firmware, [Arrangement { order, aim: 0 }]))
  (a, b) = (each(0..3), each(0..3))
  expect smaller(ranked[a], ranked[b])?.layouts[0].order == orders[min(a, b)]
  expect smaller(ranked[a], none)?.layouts[0].order == orders[a]
  expect smaller(none, ranked[b])?.layouts[0].order == orders[b]
  expect smaller(none, none) is none
}

import random
import ./draft { Draft }
import ./helpers { first_group_in }
import ./model/draw

// Fits a record's items, counted from 0. A `;` starts a new line.
fn fitted(fields: Str, wanted: [Int], goal: Int = 999) -> List<Int>? {
  group = first_group_in("record R\n" + fields.replace(";", "\n"))
  fit(group, 0, wanted, Draft(group).bytes, goal).order
}

test "free fields flow around a pin, and a last field goes to the end" {
  expect fitted("a: u8;b: u8;p: u8 pinned;c: u8;d: u8;z: u8 last", [5, 4, 3, 1, 2, 0])
    == [4, 3, 2, 1, 0, 5]
}

test "a field that's too large for the space before a pin gives way to later ones" {
  expect fitted("a: u16;b: u16;p: u32 pinned;log: u32[2]", [3, 1, 0, 2]) == [1, 0, 2, 3]
}

test "a field that's needed to fill the space before a pin is brought forward" {
  bytes = List.filled_by(10, at => "b{at}: u8").join(";")
  expect fitted("log: u8[20];{bytes};p: u8 pinned;c: u8[7]", [
    12, 1, 2, 3, 4, 5, 6, 7, 8, 9, 10, 11, 0,
  ]) == [12, 1, 2, 3, 0, 11, 4, 5, 6, 7, 8, 9, 10]
}

test "a run waits for an offset that keeps its distances" {
  expect fitted("a: u8;b: u32;c: u8;d: u8[3];together R a b", [1, 0, 2]) == [1, 2, 0]
}

test "fitting goes on until the order is as small as was asked" {
  fields = "a: u8;p: u32 pinned;b: u8"
  expect fitted(fields, [0, 1, 2], 12) == [0, 1, 2]
  expect fitted(fields, [0, 1, 2], each(8, 0)) == [0, 2, 1]
}

test "a fitted order has each field once and keeps the holds" (seed: u32) {
  text = draw.with_holds(draw.example(seed, 1, each(6, 30))).description()
  group = first_group_in(text)
  var draft = Draft(group), wanted = copy draft.order, rng = random.new(seed)
  expect fit(group, 0, wanted, draft.bytes, draft.sizes[0]).order == wanted
  rng.shuffle(edit wanted)
  order = fit(group, 0, wanted, draft.bytes, 0).order else return
  draft.set_order(0, order)
  draft.refresh(0)
  expect order.sorted() == wanted.sorted() and draft.keeps_holds(0)
}

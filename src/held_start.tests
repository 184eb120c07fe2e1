import ./helpers { first_group_in }

fn smallest_sizes(text: Str) -> List<Int> { copy smallest_draft(first_group_in(text), 10).sizes }

test "the fields after a late pin go into the padding before it, and the rest of that stays" {
  pairs = List.filled_by(100, at => "flag{at}: u8\nvalue{at}: u32")
  text = "record R\n{pairs[..90].join("\n")}\npin: u32 pinned\n{pairs[90..].join("\n")}"
  expect smallest_sizes(text) == [90 * 8 + 4]
}

test "a nested record sheds only as much as its holder can make up before a pin" {
  pairs = List.filled_by(8, at => "flag{at}: u8\nvalue{at}: u32").join("\n")
  outer = "record Outer\ninner: Inner\npin: u32 pinned\nlog: u32[3]"
  expect smallest_sizes("record Inner\n{pairs}\n{outer}") == [52, 68]
}

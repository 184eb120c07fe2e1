import random

const whole_format = """
  # Comments and blank lines are skipped.
  width 2 reach -8..6 short 2 long 4 scaled

  data 100
  record Sample aim 2 aim_cost 6
    flags: u8   # so is the end of a line
    data:i16[3]
  record History
    samples: Sample[4]
  use History.samples[3].data[1] 7
  """

test "reads every kind of line" {
  half = Instructions { width: 2, low: -8, high: 6, is_scaled: true, short_bytes: 2, long_bytes: 4 }
  sample = Record {
    name: "Sample",
    fields: [
      Field { name: "flags", element: :scalar(1) },
      Field { name: "data", element: :scalar(2), count: 3 },
    ],
    instances: 0,
    aim: 2,
    aim_cost: 6,
  }

  samples = Field { name: "samples", element: :record(0), count: 4 }
  path = [Step { record: 1, field: 0, index: 3 }, Step { record: 0, field: 1, index: 1 }]
  expected = Firmware {
    records: [sample, Record { name: "History", fields: [samples], instances: 1 }],
    uses: [Use { pointer: 1, path, count: 7, instructions: half }],
    data_limit: 100,
  }

  expect read_firmware(whole_format) == expected
  expect read_firmware("\u{feff}" + whole_format.replace("\n", "\r\n")) == expected
}

test "a comment that ends with a lone CR doesn't hide the next line" {
  firmware = read_firmware("record A\nx: u8  # a flag\ry: u32\n")
  expect firmware.records[0].fields.map(field => field.name) == ["x", "y"]
}

test "any mix of line endings reads alike, and numbers the lines alike" (seed: u32) {
  var rng = random.new(seed), text = ""
  lines = whole_format.lines()
  for line in lines {
    // The space keeps a CR from pairing with a blank line's LF.
    text.add(" " + line + ["\n", "\r\n", "\r"][rng.below(3)])
  }

  expect read_firmware(text) == read_firmware(whole_format)
  expect read_firmware(text + "?") fails Error { line, .. } and line == lines.size + 1
}

test "a nested record can also have instances of its own" {
  firmware = read_firmware("record A instances 3\nx: u8\nrecord B instances 0\na: A")
  expect firmware.records.map(record => record.instances) == [3, 0]
}

// Returns the complaint about these lines, which follow four good ones. A `;` starts a new line.
fn complaint(lines: Str) -> Text {
  start = "width 1 reach 0..3 short 2 long 4\nrecord A\nx: u8\nlist: u16[2]\n"
  _ = read_firmware(start + lines.replace(";", "\n")) catch e { return "{e.line}: {e.message}" }
  "accepted"
}

test "mistakes in instructions and limits" {
  expect complaint("pad 3")
    == "5: expected `width`, `record`, `together`, `use`, `data` or `NAME: TYPE`"
  expect complaint("width").starts_with("5: expected `width BYTES reach")
  expect complaint("width 3 reach 0..3 short 2 long 4") == "5: a width is 1, 2, 4 or 8"
  expect complaint("width 1 reach 0..3 short 2 long 4") == "5: width 1 is given twice"
  expect complaint("width 2 reach 3 short 2 long 4") == "5: a reach is LOW..HIGH"
  expect complaint("width 2 reach 3..2 short 2 long 4") == "5: the reach 3..2 ends before it starts"
  expect complaint("width 2 reach 0..2 short 5 long 4")
    == "5: the short instruction is longer than the long one"
  expect complaint("data") == "5: expected `data BYTES`"
  expect complaint("data -1") == "5: expected a number from 0 to 4294967296, but found `-1`"
  expect complaint("data 8;data 8") == "6: the data size is given twice"
}

test "mistakes in records" {
  expect read_firmware("") fails Error { message: "there are no records", .. }
  expect complaint("record A") == "5: there's already a type named A"
  expect complaint("record u8") == "5: there's already a type named u8"
  expect complaint("record B aim").starts_with("5: expected `record NAME")
  expect complaint("record B copies 2").starts_with("5: expected `record NAME")
  expect complaint("record B aim 1 aim 1") == "5: aim is given twice"
  expect complaint("record B;record C;b: B") == "5: B has no fields"
  expect complaint("record B aim 4;y: u32") == "5: the aim is outside the record's 4 bytes"
  expect complaint("x: u8") == "5: there's already a field named x"
  expect complaint(each("2x", "a.b", "") + ": u8").contains("isn't a name")
  expect complaint("y: A") == "5: a record can't contain itself"
  expect complaint("y: B;record B") == "5: no record named `B` is declared above"
  expect complaint("y: u8[0]") == "5: an array needs at least one element"
  expect complaint("y: u8[2") == "5: expected ] at the end of u8[2"
  expect complaint("data 9;y: u8") == "6: a field has to follow a `record` line or another field"
}

test "mistakes in uses" {
  expect complaint("use A.x") == "5: expected `use RECORD.FIELD COUNT`"
  expect complaint("use A 1") == "5: A is a record, so name a scalar inside it"
  expect complaint("use A.y 1") == "5: A has no field named `y`"
  expect complaint("use A.x.y 1") == "5: A.x.y goes on past a scalar"
  expect complaint("use A.list 1") == "5: list is an array, so give an index"
  expect complaint("use A.list[2] 1") == "5: the last index of list is 1"
  expect complaint("use A.list[1] 1") == "5: no `width 2` line is above"
}

test "reads holds" {
  options = each("fixed aim 1 aim_cost 2", "aim 1 fixed aim_cost 2", "aim 1 aim_cost 2 fixed")
  record = copy read_firmware("""
    record R {options}
      a: u8 pinned
      b: u8[2]
      c: u8
      d: u8
      e: u8
      f: u8 {each("pinned last", "last \t pinned # both")}
    together R b d
    together R a c
    together R e f
    """).records[0]

  expect record.is_declared_fixed
    and record.has_declared_tail
    and (record.aim, record.aim_cost) == (1, 2)
  expect record.fields.map(field => field.is_pinned) == [true, false, false, false, false, true]
  expect record.fields.map(field => field.is_tied) == [false, true, true, true, false, true]
}

test "the words for holds are still names" {
  word = each("fixed", "pinned", "last", "together")
  records = read_firmware("""
    record {word}
      {word}: u8
      other: u8
    together {word} {word} other
    record Outer
      {word}: {word}
    """).records

  expect records.all(record => not record.is_declared_fixed and not record.has_declared_tail)
  expect records[1].fields == [Field { name: word, element: :record(0) }]
  expect records[0].fields[1].is_tied
}

test "mistakes in holds" {
  expect complaint("record B fixed aim 0 fixed") == "5: fixed is given twice"
  expect complaint("record B fixed 1").starts_with("5: expected `record NAME")
  expect complaint("y: u8 pinned last pinned") == "5: pinned is given twice"
  expect complaint("y: u8 last last") == "5: last is given twice"
  expect complaint("y: u8 pinned fixed")
    == "5: expected `pinned` or `last` after the type, but found `fixed`"
  expect complaint("y:") == "5: no record named `` is declared above"
  expect complaint("y: u8 last;;z: u8" + each("", " last"))
    == "5: only a record's last field can be marked `last`"
  expect complaint("y: u8 last;record B;z: u8 last") == "accepted"
}

test "mistakes in runs" {
  expect complaint(each("together", "together A x", "together A x list list"))
    == "5: expected `together RECORD FIRST LAST`"
  expect complaint("together B x list") == "5: no record named `B` is declared above"
  expect complaint(each("together A y list", "together A x y")) == "5: A has no field named `y`"
  expect complaint("together A list x") == "5: list doesn't come before x"
  expect complaint("together A x x") == "5: x doesn't come before x"
  expect complaint("together A x list;y: u8")
    == "6: a field has to follow a `record` line or another field"
}

test "a number or an index has to be a decimal constant, of at most 2^32" {
  bad = each("0x10", "1_000", "1e3", "1.0", "i", "4294967297")
  expected = "5: expected a number from 0 to 4294967296, but found `{bad}`"
  expect complaint(each("data {bad}", "y: u8[{bad}]", "use A.x {bad}")) == expected

  // A dot splits a path, even inside brackets.
  expect complaint("use A.list[{bad}] 1")
    == if bad == "1.0" { "5: expected ] at the end of list[1" } else { expected }
  expect complaint("data 4294967296") == "accepted"
}

test "sizes stop at 4 GiB" {
  expect complaint("y: u8[4294967291]") == "accepted"
  expect complaint("y: u8[4294967292]") == "5: the record would take more than 4 GiB"
  expect complaint("y: u8[4294967291];record B;a: A[4294967296]")
    == "7: the record would take more than 4 GiB"
  expect complaint("record B instances 4294967296;y: u8")
    == "5: the data would take more than 4 GiB"
  expect complaint("use A.x 1073741824") == "accepted"
  expect complaint("use A.x 1073741824;record B aim_cost 1")
    == "6: the code would take more than 4 GiB"
  expect complaint("use A.x 1073741824;use A.x 1") == "6: the code would take more than 4 GiB"
}

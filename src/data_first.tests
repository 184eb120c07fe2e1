import ./helpers { report_on_suggestion }
import ./model { Example }
import ./model/advice
import ./model/audit
import ./model/draw
import ./model/eight_blocks
import ./model/solve
import ./reader
import ./search

// The reports without and with data first. Each is the search's own, and not the smaller of the
// two.
fn reports_for(example: Example) -> (Text?, Text?) {
  firmware = reader.read_firmware(example.description())
  code_first = search.suggest(firmware, 1)
  smallest = search.suggest_smallest(firmware, code_first).arrangements(firmware)
  (
    report_on_suggestion(firmware, code_first.arrangements(firmware)),
    report_on_suggestion(firmware, smallest),
  )
}

// The firmware once its code-first proposal has been applied, so that it has little code to spare.
fn tuned(example: Example) -> Example {
  roomy = example.with_limit(1 << 30)
  advice.applied(roomy, reports_for(roomy).0 else panic("it fits"))
}

test "with data first, a small firmware gets the least data, and then the least code" (seed: u32) {
  plain = each(draw.example(seed, 1, 5), draw.example(seed, 3, 3))
  example = each(copy plain, draw.with_holds(plain), tuned(plain))
  if solve.least_data_then_code(example) is some(least) {
    text = reports_for(example).1 else panic("there's a way")
    expect audit.expect_no_needless_padding(example, text) == least
    audit.expect_no_needless_joint_change(example.with_limit(least.data_bytes), text)
  } else {
    expect reports_for(example).1 is none
  }
}

test "with data first, a larger firmware keeps every rule and takes no more data" (seed: u32) {
  plain = draw.example(seed, 4, each(8, 20))
  example = each(copy plain, draw.with_holds(plain), tuned(plain))
  (code_first, smallest) = reports_for(example)
  after = smallest.map(text => audit.expect_no_needless_padding(example, text))
  if code_first is some(text) {
    before = advice.totals_in(example, text)
    expect after is some(totals)
      and (totals.data_bytes, totals.code) <= (before.data_bytes, before.code)
  }
}

test "a lone record with no code to spare keeps no padding that one free move takes out" {
  example =
    draw.all_short(draw.with_holds(draw.example(u32(each(0..600)), 1, 50))).with_limit(1 << 30)
  _ = audit.expect_no_needless_padding(example, reports_for(example).1 else panic("it fits"))
}

test "with no uses and no holds, all the padding that can go does" (seed: u32) {
  example = draw.unused(draw.example(seed, 4, 20)).with_limit(1 << 30)
  text = reports_for(example).1 else panic("it fits")
  expect audit.expect_no_needless_padding(example, text).data_bytes
    == solve.least_data_ignoring_holds(example)
}

// Both uses are short only with 3 bytes of padding between them, which no other field can fill.
test "with data first, a large record keeps only the padding that its code needs" {
  (pairs, hold) = (each(4, 12, 40), each("", "pinned"))
  idle = List.filled_by(2 * pairs + 3, at => "name{at}: u8[5]\nvalue{at}: u32")
  firmware = reader.read_firmware("""
    width 1 reach 0..0 short 2 long 4
    width 4 reach 4..4 short 2 long 4
    record R aim {4 + 12 * pairs}
    id: u32 {hold}
    {idle[..pairs].join("\n")}
    flag: u8
    total: u32
    {idle[pairs..].join("\n")}
    use R.flag 9
    use R.total 9
    """)

  smallest = search.suggest_smallest(firmware, search.suggest(firmware, 1)).arrangements(firmware)
  unpadded = 4 + 1 + 4 + 9 * idle.size
  expect report_on_suggestion(firmware, smallest) is some(text)
    and text.contains("data bytes: {unpadded + 4} (")
}

// Each takes a second or so, and so the seeds are few.
test "a record of 8 fields, runs or arrays gets the exact answer, with data first or not" {
  example = eight_blocks.draw(u32(each(0..12)))
  original = example.original()
  possible = eight_blocks.least_code_by_size(example)
    .filter((size, code) => size <= original.data_bytes and code <= original.code)
  (some(code_first), some(smallest)) = reports_for(example) else panic("the original fits")
  expect audit.expect_no_needless_change(example, code_first) == possible.values().min()
  totals = audit.expect_no_needless_padding(example, smallest)
  expect (totals.data_bytes, totals.code) == possible.map((size, code) => (size, code)).min()
}

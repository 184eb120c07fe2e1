import random
import ./firmware { Field, Record }
import ./helpers { report_on_suggestion }
import ./model { Example }
import ./model/audit
import ./model/draw
import ./model/solve
import ./proposal
import ./reader
import ./trader { Trader }

// The report on the search's own suggestion, which has to fit if an order without holds can.
fn search_report(example: Example) -> Text? {
  firmware = reader.read_firmware(example.description())
  suggested = suggest(firmware, 1).arrangements(firmware)
  layouts = layout.lay_out(firmware.records, suggested)
  if not example.has_holds() and solve.least_data_ignoring_holds(example) <= example.limit {
    expect cost.data_bytes(firmware, layouts) <= example.limit
  }

  report_on_suggestion(firmware, suggested)
}

// Returns the code that the printed proposal needs, once the model has audited it.
fn audited_code(example: Example) -> Int? {
  audit.expect_no_needless_change(example, try search_report(example))
}

// Allows the least data that's possible, and some quarters of the padding that the original adds.
fn with_tight_limit(example: Example, quarters: Int) -> Example {
  least = solve.least_data_ignoring_holds(example)
  example.with_limit(least + (example.original().data_bytes - least) * quarters / 4)
}

test "a small firmware gets the least code that's possible" (seed: u32) {
  example = each(draw.example(seed, 1, 5), draw.example(seed, 3, 3))
  if solve.least_code(example) is some(least) and least <= example.original().code {
    expect audited_code(example) == least
  } else {
    expect audited_code(example) is none
  }
}

test "a larger firmware's proposal keeps every rule" (seed: u32) {
  example = draw.example(seed, 4, 14)
  code = audited_code(example)
  if example.original().data_bytes <= example.limit {
    expect code is some(bytes) and bytes <= solve.code_by_aiming(example)
  }
}

test "a small firmware gets the least code that its holds allow" (seed: u32) {
  example = draw.with_holds(each(draw.example(seed, 1, 6), draw.example(seed, 3, 3)))
  if solve.least_code(example) is some(least) and least <= example.original().code {
    text = search_report(example) else panic("there's a way")
    expect audit.expect_no_needless_change(example, text) == least
    audit.expect_no_needless_joint_change(example, text)
  } else {
    expect audited_code(example) is none
  }
}

test "the least data that's reported with holds is true" (seed: u32) {
  example = draw.with_holds(each(draw.example(seed, 1, 6), draw.example(seed, 3, 3)))
  firmware = reader.read_firmware(example.description())
  least = solve.least_data_keeping_holds(example)
  expect suggest(firmware, 1).data_lower_bound == least

  // This is what would be reported if the groups were large.
  expect solve.least_data_ignoring_holds(example)
    <= group.split(firmware).sum(each => each.data_lower_bound())
    <= least
}

test "a larger firmware's proposal keeps its holds, and every other rule" (seed: u32) {
  example = draw.with_holds(draw.example(seed, 4, each(8, 20)))
  code = audited_code(example)
  if example.original().data_bytes <= example.limit {
    expect code is some(bytes) and bytes <= solve.code_by_aiming(example)
  }
}

test "nothing goes behind a nested tail, and the other fields are as free as ever" (seed: u32) {
  small = draw.with_tails(draw.example(seed, 3, 2))
  expect audited_code(small)
    == if solve.least_data_then_code(small) is none { none } else { solve.least_code(small) }
  larger = draw.example(seed, 4, 10)
  _ = audited_code(draw.with_tails(each(copy larger, draw.with_holds(larger))))
}

test "a record is only reordered for data if it has to be" (seed: u32) {
  example = with_tight_limit(draw.example(seed, each(4, 8), each(6, 14)), each(0, 1, 2, 3))
  if search_report(example) is some(text) { _ = audit.expect_no_needless_change(example, text) }
}

test "no set of a small firmware's reordered records could keep their orders together" (seed: u32) {
  example = with_tight_limit(draw.example(seed, 3, 3), each(0, 2, 4))
  if search_report(example) is some(text) { audit.expect_no_needless_joint_change(example, text) }
}

test "a record that can't change, and has room of its own, changes nothing else" (seed: u32) {
  example = with_tight_limit(draw.example(seed, 4, 14), each(1, 2, 4))
  alone = reader.read_firmware(example.description())
  log = Record { name: "Log", fields: [Field { name: "text", element: :scalar(1), count: 100 }] }
  beside = Firmware {
    ..alone,
    records: alone.records + [log],
    data_limit: Size(example.limit + 100),
  }

  expect suggest(beside, 1).arrangements(beside)
    == suggest(alone, 1).arrangements(alone) + [log.original()]
}

test "spare data goes to the padding that saves most, in whichever group" (seed: u32) {
  var rng = random.new(seed), counts = List<Int>(), least_data = 0
  var text = "{trader.widths}\n"
  for holder in 0..1 + rng.below(3) {
    // Nothing is saved by the padding that this one has today.
    text.add("record Cold{holder}\na: u8\nb: u16\nc: u8\n")
    var fields = "cold: Cold{holder}\n"
    least_data += 4
    for _ in 0..1 + rng.below(7) {
      name = "R{counts.size}"
      count = 1 + rng.below(100)
      var record = Trader { name, aim_cost: 1000, flag_uses: count, total_uses: count }
      rng.shuffle(edit record.order)
      text.add(record.lines())
      counts.push(count)
      fields.add("in_{name}: {name}\n")
      least_data += 6
    }

    text.add("record Holder{holder}\n{fields}")
  }

  padded = rng.below(counts.size + 1)
  firmware = reader.read_firmware("data {least_data + 2 * padded}\n{text}")
  layouts =
    layout.lay_out(firmware.records, suggest(firmware, default_effort).arrangements(firmware))
  most_saved = 2 * counts.sorted().last_items(padded).sum()
  expect cost.code_bytes(firmware, layouts) == 6 * counts.sum() - most_saved
}

// The firmware as it is once these orders and aims have been applied to its source.
fn applied(take firmware: Firmware, arrangements: [Arrangement]) -> Firmware {
  for at, arrangement in arrangements {
    edit record = firmware.records[at]
    record.fields = arrangement.order.map(field => record.fields[field])
    record.aim = arrangement.aim
  }

  for edit use in firmware.uses {
    for edit step in use.path {
      step.field = arrangements[step.record].order.find(step.field) else panic("it's in the order")
    }
  }

  firmware
}

// The last record is nested in no other.
fn with_last_fields(take firmware: Firmware, widths: [Int]) -> Firmware {
  last = firmware.records.size - 1
  for at, width in widths {
    firmware.records[last].fields.push(Field { name: "new{at}", element: :scalar(width) })
  }

  firmware
}

test "a tuned firmware gets a proposal if reordering its new fields is enough to fit" (seed: u32) {
  example = draw.example(seed, 4, 24).with_limit(1 << 30)
  var untuned = reader.read_firmware(each(example, draw.with_holds(example)).description())
  edit outermost = untuned.records[untuned.records.size - 1]
  outermost.instances += 1

  // These two would hold the new fields as well.
  outermost.is_declared_fixed = false
  outermost.has_declared_tail = false
  tuned = applied(untuned, suggest(untuned, default_effort).arrangements(untuned))

  var rng = random.new(seed)
  widths = List.filled_by(4 + rng.below(9), _ => 1 << rng.below(4))
  fitting = with_last_fields(tuned, widths.sorted())
  var grown = with_last_fields(tuned, widths)
  grown.data_limit = Size(cost.data_bytes(fitting, layout.original(fitting.records)))
  expect proposal.judge(grown, suggest(grown, 1).arrangements(grown)) is not none
}

// Annealing promises nothing for any one firmware, so the seeds are fixed and the savings added up.
test "reordering larger firmwares saves much more than aiming alone" {
  var original = 0, aimed = 0, proposed = 0
  for seed in 0..30 {
    example = draw.example(u32(seed), 4, 14)
    proposed += audited_code(example) else continue
    aimed += solve.code_by_aiming(example)
    original += example.original().code
  }

  expect original == 8065 and aimed == 6277
  expect proposed <= 4400  // about 1% over what the search finds today
}

test "a score that's off by one byte is noticed" {
  firmware = reader.read_firmware("width 1 reach 0..0 short 2 long 5\nrecord R\nx: u8\nuse R.x 2")
  kept = [firmware.records[0].original()]
  expect is_true_score(firmware, kept, Score { gain: 6, data_bytes: 1 })
  expect not is_true_score(firmware, kept, Score { gain: each(5, 7), data_bytes: 1 })
  expect not is_true_score(firmware, kept, Score { gain: 6, data_bytes: each(0, 2) })
}

test "the least data that's reported is what sorting by alignment takes" (seed: u32) {
  example = draw.example(seed, 4, each(4, 14))
  expect suggest(reader.read_firmware(example.description()), 1).data_lower_bound
    == solve.least_data_ignoring_holds(example)
}

test "records of a hundred fields or more keep every rule" {
  example = draw.example(u32(each(0..12)), 4, 150)
  expect audited_code(example) is not none
}

// The search can't promise this for every firmware, so the seeds are fixed.
test "large records with holds are made as small as a plain search makes them" {
  example = draw.unused_with_tight_limit(draw.with_holds(draw.example(u32(each(0..60)), 2, 16)))
  expect audited_code(example) == 0
}

import ./model { Example }
import ./proposal
import ./reader
import ./report

// Returns the code that the printed proposal needs, once the model has audited it.
fn audited_code(example: Example) -> Int? {
  firmware = reader.read_firmware(example.description())
  accepted = try proposal.judge(firmware, suggest(firmware, 1).arrangements)
  example.audit(report.write(accepted))
}

test "a small firmware gets the least code that's possible" (seed: u32) {
  example = each(model.example(seed, 1, 5), model.example(seed, 3, 3))
  if example.least_code() is some(least) and least <= example.original().code {
    expect audited_code(example) == least
  } else {
    expect audited_code(example) is none
  }
}

test "a larger firmware's proposal keeps every rule" (seed: u32) {
  example = model.example(seed, 4, 14)
  code = audited_code(example)
  expect code is not none or example.original().data_bytes > example.allowed()
}

test "the least data that's reported is what sorting by alignment takes" (seed: u32) {
  example = model.example(seed, 4, each(4, 14))
  expect suggest(reader.read_firmware(example.description()), 1).least_data_bytes
    == example.least_data()
}

test "records of a hundred fields or more keep every rule" {
  example = model.example(u32(each(0..12)), 4, 150)
  expect audited_code(example) is not none
}

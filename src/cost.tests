import ./firmware { Field, Record, Step }

const word = Instructions { width: 4, low: -4, high: 8, short_bytes: 2, long_bytes: 6 }

// Three copies of an array of eight words, with ten uses of one element.
fn table_of_words(index: Size, aim: Size, instructions: Instructions) -> Firmware {
  words = Field { name: "words", element: :scalar(4), count: 8 }
  Firmware {
    records: [Record { name: "Table", fields: [words], instances: 3, aim, aim_cost: 1 }],
    uses: [
      Use { pointer: 0, path: [Step { record: 0, field: 0, index }], count: 10, instructions },
    ],
  }
}

fn code_of(firmware: Firmware) -> Int { code_bytes(firmware, layout.original(firmware.records)) }

test "both ends of a reach are short, and aiming past the start has its cost" {
  expect [0, 2, 3].map(index => code_of(table_of_words(index, 0, word))) == [20, 20, 60]
  expect [1, 2, 5, 6].map(index => code_of(table_of_words(index, 12, word))) == [61, 21, 21, 61]
}

test "a scaled instruction reaches only multiples of its width" {
  scaled = Instructions { ..word, is_scaled: true }
  expect code_of(table_of_words(1, 6, word)) == 21
  expect code_of(table_of_words(1, 6, scaled)) == 61
  expect code_of(table_of_words(1, 8, scaled)) == 21
}

test "without a limit, the allowed data is what the original takes" {
  firmware = table_of_words(0, 0, word)
  expect allowed_data_bytes(firmware) == 96
  expect allowed_data_bytes(Firmware { ..firmware, data_limit: 50 }) == 50
}

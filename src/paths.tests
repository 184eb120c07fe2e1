import ./firmware { Field }

test "a path adds up the offsets and strides on its way" {
  sample = Record {
    name: "Sample",
    fields: [
      Field { name: "flags", element: :scalar(1) },
      Field { name: "values", element: :scalar(4), count: 3 },
    ],
  }

  history = Record {
    name: "History",
    fields: [
      Field { name: "tag", element: :scalar(2) },
      Field { name: "samples", element: :record(0), count: 4 },
    ],
  }

  // samples[3].values[2]
  path = [Step { record: 1, field: 1, index: 3 }, Step { record: 0, field: 1, index: 2 }]
  layouts = layout.original([sample, history])
  expect offset_of([sample, history], layouts, path) == 4 + 3 * 16 + 4 + 2 * 4
}

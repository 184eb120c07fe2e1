fn sample() -> Record {
  Record {
    name: "Sample",
    fields: [
      Field { name: "flags", element: :scalar(1) },
      Field { name: "value", element: :scalar(4) },
      Field { name: "age", element: :scalar(2) },
    ],
  }
}

fn history() -> Record {
  Record {
    name: "History",
    fields: [
      Field { name: "tag", element: :scalar(1), count: 3 },
      Field { name: "samples", element: :record(0), count: 2 },
      Field { name: "sum", element: :scalar(8) },
    ],
  }
}

test "the original is laid out as C would" {
  expect original([sample(), history()]) == [
    Layout { order: [0, 1, 2], offsets: [0, 4, 8], size: 12, alignment: 4, aim: 0 },
    Layout { order: [0, 1, 2], offsets: [0, 4, 32], size: 40, alignment: 8, aim: 0 },
  ]
}

test "a nested record's new size moves the fields after it" {
  arrangements = [Arrangement { order: [0, 2, 1], aim: 4 }, history().original()]
  expect lay_out([sample(), history()], arrangements) == [
    Layout { order: [0, 2, 1], offsets: [0, 4, 2], size: 8, alignment: 4, aim: 4 },
    Layout { order: [0, 1, 2], offsets: [0, 4, 24], size: 32, alignment: 8, aim: 0 },
  ]
}

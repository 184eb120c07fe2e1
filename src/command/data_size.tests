// Tests how the command fits a firmware into the allowed data size, and when it refuses one.
import server/scenarios { CommandResult, run_command }
import ../main { expect_output, pan, with_tool }
import ../trader { Trader }

test "only one of two padded records is reordered, if that's enough to fit" with scenarios {
  fields = "a: u8\nb: u32\nc: u8\nd: u16\ne: u8\nf: u8\n"
  padded = "record Inner\n{fields}record Outer\n{fields}inner: Inner\nrecord Log\ntext: u8[20]\n"
  with_tool(() => {
    report = run_command("", input: "data 48\n{padded}").stdout
    expect report.contains("data bytes: 48 (was 52, allowed 48)\ncode bytes: 0 (was 0)\n")
    names = report.lines().filter_map(line => line.words().get(6)).filter(name => name.size == 1)
    expect names.size == 12 and names[..6].is_sorted() != names[6..].is_sorted()
  })
}

test "spare data is spent on code before it's spent on keeping an order" with scenarios {
  cold = List.filled_by(6, at => "a{at}: u8\nb{at}: u16").join("\n")
  hot = Trader {
    name: "Hot",
    order: [:total, :flag, :spare],
    aim_cost: 1000,
    flag_uses: 100,
    total_uses: 100,
  }

  input = """
    data 126
    {trader.description([hot])}
    record Cold
    {cold}
    record Top
      hot: Hot
      cold: Cold
    record Log
      text: u8[100]
    """

  // The least data is 124 bytes, and both uses are short if Hot gets the other 2 as padding.
  with_tool(() => {
    expect run_command("", input: input).stdout.ends_with("code bytes saved: 400\n")
  })
}

test "spare data goes to the record whose padding saves more code" with scenarios {
  unpadded = Trader { order: [:flag, :spare, :total], flag_uses: 9 }
  input = "data 14\n" + trader.description([
    Trader { ..unpadded, name: "Pan", total_uses: 3 },
    Trader { ..unpadded, name: "Lid", total_uses: 5 },
  ])

  expect_output(input, """
    record Pan: size 6 (was 6), aim 0 (was 0)
      offset  was  from aim  size  uses  short  field
           0    0         0     1     9      9  flag
           1    1         1     3     0      0  spare[3]
           4    4         4     2     3      0  total

    record Lid: size 8 (was 6), aim 0 (was 0)
      offset  was  from aim  size  uses  short  field
           0    0         0     1     9      9  flag
           2    4         2     2     5      5  total
           4    1         4     3     0      0  spare[3]

    data bytes: 14 (was 12, allowed 14)
    code bytes: 58 (was 68)
    code bytes saved: 10
    """)
}

test "a tuned record that new fields have taken over the limit is closed up" with scenarios {
  input = """
    data 216
    width 1 reach -2..1 short 2 long 4
    width 2 reach -4..2 short 2 long 4 scaled
    width 4 reach -8..4 short 2 long 4 scaled
    width 8 reach -16..8 short 2 long 4 scaled
    record Pan aim 32
      limits: u32[3]
      recent: u32[5]
      unit: u8
      tare: u16
      total: u64
      fine: u32[16]
      serial: u64
      coarse: u32[16]
      display: u16[5]
      new_flag: u8
      new_start: u64
      new_mode: u8
      new_stop: u64
    use Pan.fine[2] 1
    use Pan.fine[15] 1
    use Pan.recent[3] 2
    use Pan.tare 1
    use Pan.total 4
    use Pan.coarse[2] 1
    use Pan.unit 2
    """

  // It's enough to put new_mode beside new_flag, and no instruction uses either.
  with_tool(() => {
    result = run_command("", input: input)
    expect result.stderr == ""
    expect result.stdout.contains("data bytes: 216 (was 224, allowed 216)\n")
  })
}

// Each trader's instances, and the uses of its `total`.
const instances_and_uses: List<(Int, Int)> = [
  (40261, 40261),
  (48367, 48368),
  (51707, 51710),
  (54757, 54758),
  (42944, 42945),
  (34029, 34029),
  (54476, 54476),
  (50965, 50966),
  (16664, 16665),
  (4922, 4923),
  (11115, 11116),
  (24480, 24482),
  (56252, 56254),
  (25556, 25557),
  (7587, 7588),
  (16013, 16014),
  (47221, 47222),
  (27286, 27289),
  (12938, 12940),
  (56784, 56784),
  (25163, 25165),
  (49816, 49819),
]

test "23 small records that fit only one way get a proposal" with scenarios {
  traders = List.filled_by(instances_and_uses.size, at => {
    (instances, total_uses) = instances_and_uses[at]
    Trader { name: "R{at}", instances, aim_cost: 1_000_000, flag_uses: 100_000, total_uses }
  })

  saver = "record Saver\nlog: u8[4]\nuse Saver.log[3] 379665"
  input = "{trader.description(traders)}{saver}\ndata 5315114\n"
  with_tool(() => {
    result = run_command("", input: input)
    expect result.stderr == ""
    for at in 0..traders.size {
      size = if [2, 4, 7, 9, 10, 11, 12, 16, 17, 18, 21].has(at) { 8 } else { 6 }
      expect result.stdout.contains("record R{at}: size {size} (was 8), aim 0 (was 0)\n")
    }

    expect result.stdout.ends_with("""
      data bytes: 5315114 (was 6074428, allowed 5315114)
      code bytes: 7437322 (was 7437322)
      code bytes saved: 0

      """)
  })
}

test "exits with 1 if the data can't fit" with scenarios {
  with_tool(() => {
    expect run_command("", input: "data 9\n{pan}") == CommandResult {
      exit_code: 1,
      stderr: "reach: the records need at least 10 data bytes, and 9 are allowed\n",
    }
  })
}

test "exits with 1 if fitting the data would cost code" with scenarios {
  record = each(Trader {}, Trader { name: "Pan", flag_uses: 9, total_uses: 2 })
  padded = "data 6\n{trader.description([record])}"
  with_tool(() => {
    expect run_command("", input: padded) == CommandResult {
      exit_code: 1,
      stderr: "reach: found no way to fit in 6 data bytes without more code than the original\n",
    }
  })
}

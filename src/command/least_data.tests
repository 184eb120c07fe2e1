// Tests the command with --least-data.
import server/scenarios { CommandResult, run_command, write_file }
import ../main { expect_output, expect_report, narrow_reaches, with_tool }
import ../trader { Trader }

const scale = """
  record Scale aim_cost 2
    temperature: i16
    net: i32
    name: u8[9]
    unit: u8
  use Scale.temperature 5
  use Scale.net 16
  use Scale.name[0] 3
  use Scale.unit 2
  """

test "--least-data gives up code for data" with scenarios {
  expect_report(
    scale,
    """
      record Scale: size 16 (was 20), aim 8 (was 0)
        offset  was  from aim  size  uses  short  field
             0    8        -8     9     3      0  name[9]
             9   17         1     1     2      2  unit
            10    0         2     2     5      5  temperature
            12    4         4     4    16     16  net

      data bytes: 16 (was 20, allowed 20)
      code bytes: 60 (was 62)
      code bytes saved: 2
      """,
    "--least-data",
  )
}

test "without --least-data, padding that buys code stays" with scenarios {
  expect_report(scale, """
    record Scale: size 20 (was 20), aim 0 (was 0)
      offset  was  from aim  size  uses  short  field
           0   17         0     1     2      2  unit
           2    0         2     2     5      5  temperature
           4    4         4     4    16     16  net
           8    8         8     9     3      0  name[9]

    data bytes: 20 (was 20, allowed 20)
    code bytes: 58 (was 62)
    code bytes saved: 4
    """)
}

test "--least-data leaves padding in, unless the code that's saved pays for it" with scenarios {
  padded = trader.description([Trader {}])
  saver = "record Other\nlog: u8[4]\nuse Other.log[3] 1"
  with_tool(() => {
    expect run_command("--least-data", input: padded).stdout.contains("data bytes: 8 (was 8,")
    expect run_command("--least-data", input: "{padded}\n{saver}").stdout
      .contains("data bytes: 10 (was 12, allowed 12)\ncode bytes: 8 (was 8)\n")

    refused = run_command("--least-data", input: "data 6\n{padded}")
    expect refused.exit_code == 1 and refused == run_command("", input: "data 6\n{padded}")
  })
}

test "--least-data spends the code that's saved on the padding that buys least" with scenarios {
  traders = [
    Trader { name: "Pan", flag_uses: 9, total_uses: 2 },
    Trader { name: "Lid", flag_uses: 9, total_uses: 3 },
  ]

  input = trader.description(traders) + "record Log\ntext: u8[4]\nuse Log.text[3] 2"

  report = """
    record Pan: size 6 (was 8), aim 0 (was 0)
      offset  was  from aim  size  uses  short  field
           0    0         0     1     9      9  flag
           1    4         1     3     0      0  spare[3]
           4    2         4     2     2      0  total

    record Lid: size 8 (was 8), aim 0 (was 0)
      offset  was  from aim  size  uses  short  field
           0    0         0     1     9      9  flag
           2    2         2     2     3      3  total
           4    4         4     3     0      0  spare[3]

    record Log: size 4 (was 4), aim 3 (was 0)
      offset  was  from aim  size  uses  short  field
           0    0        -3     4     2      2  text[4]

    data bytes: 18 (was 20, allowed 20)
    code bytes: 54 (was 54)
    code bytes saved: 0
    """

  expect_output(input, report, "--least-data")
}

test "--least-data lets a record grow only if it has no instances" with scenarios {
  unpadded = Trader { order: [:flag, :spare, :total], flag_uses: 9, total_uses: 5 }
  traders = [
    Trader { ..unpadded, name: "Stacked", instances: 0 },
    Trader { ..unpadded, name: "Msg", instances: 1 },
  ]

  input = trader.description(traders) + "record Box\nmsg: Msg"

  report = """
    record Stacked: size 8 (was 6), aim 0 (was 0)
      offset  was  from aim  size  uses  short  field
           0    0         0     1     9      9  flag
           2    4         2     2     5      5  total
           4    1         4     3     0      0  spare[3]

    record Msg: size 6 (was 6), aim 0 (was 0)
      offset  was  from aim  size  uses  short  field
           0    0         0     1     9      9  flag
           1    1         1     3     0      0  spare[3]
           4    4         4     2     5      0  total

    record Box: size 6 (was 6), aim 0 (was 0)
      offset  was  from aim  size  uses  short  field
           0    0         0     6     0      0  msg (Msg)

    data bytes: 12 (was 12, allowed 12)
    code bytes: 66 (was 76)
    code bytes saved: 10
    """

  expect_output(input, report, "--least-data")
}

test "--least-data reorders an unused record only if that saves data" with scenarios {
  records = """
    record Entry instances 50
      kind: u8 pinned
      time: u32
      note: u8[3]
    record Clock
      hour: u8
      minute: u8
      day: u16
    """

  expect_report(
    records,
    """
      record Entry: size 8 (was 12), aim 0 (was 0)
        offset  was  from aim  size  uses  short  field
             0    0         0     1     0      0  kind pinned
             1    8         1     3     0      0  note[3]
             4    4         4     4     0      0  time

      record Clock: size 4 (was 4), aim 0 (was 0)
        offset  was  from aim  size  uses  short  field
             0    0         0     1     0      0  hour
             1    1         1     1     0      0  minute
             2    2         2     2     0      0  day

      data bytes: 404 (was 604, allowed 604)
      code bytes: 0 (was 0)
      code bytes saved: 0
      """,
    "--least-data",
  )
}

test "--least-data keeps the holds, and a fixed record's padding" with scenarios {
  records = """
    record Saved fixed
      version: u8
      span: u32
      unit: u8
    record State aim_cost 2
      mode: u8
      error: u8
      sum: u32
      count: u8
      saved: Saved
      crc: u32 last
    together State sum count
    use State.sum 6
    use State.count 14
    use State.error 13
    use State.crc 17
    use State.saved.span 12
    """

  expect_report(
    records,
    """
      record Saved: size 12 (was 12), aim 0 (was 0), fixed
        offset  was  from aim  size  uses  short  field
             0    0         0     1     0      0  version
             4    4         4     4     0      0  span
             8    8         8     1     0      0  unit

      record State: size 24 (was 28), aim 16 (was 0)
        offset  was  from aim  size  uses  short  field
             0   12       -16    12    12      0  saved (Saved)
            12    4        -4     4     6      6  sum together
            16    8         0     1    14     14  count together
            17    1         1     1    13     13  error
            18    0         2     1     0      0  mode
            20   24         4     4    17     17  crc last

      data bytes: 24 (was 28, allowed 28)
      code bytes: 150 (was 210)
      code bytes saved: 60
      """,
    "--least-data",
  )
}

test "a held record of ten fields loses the padding that one free move takes out" with scenarios {
  record = """
    width 1 reach -8..7 short 2 long 4
    width 2 reach -16..14 short 2 long 4 scaled
    width 4 reach -32..28 short 2 long 4 scaled
    width 8 reach -64..56 short 2 long 4 scaled
    record R aim 56
      a: u8
      b: u64[5] pinned
      c: u16
      d: u8[5]
      e: u8
      f: u16[5]
      g: u16
      h: u16[3]
      i: u32
      j: u8 last
    use R.b[3] 3
    use R.c 8
    use R.d[4] 3
    use R.e 21
    use R.f[1] 2
    use R.f[4] 9
    use R.g 3
    use R.h[1] 6
    use R.i 5
    """

  (args, limit) = each(("", 80), ("--least-data", 80), ("--least-data", 88))
  with_tool(() => {
    expect run_command(args, input: "{record}\ndata {limit}").stdout
      .contains("data bytes: 80 (was 88, allowed {limit})\ncode bytes: 120 (was 120)\n")
  })
}

test "--least-data goes with --effort and a file" with scenarios {
  records = """
    record Point aim_cost 2
      tag: u8[3] pinned
      value: i32
      flag: u8
    record Curve instances 3 aim_cost 2
      points: Point[2]
      slope: i32
      count: u8
    use Point.tag[0] 15
    use Point.value 12
    use Point.flag 6
    use Curve.count 11
    use Curve.slope 7
    use Curve.points[0].value 2
    """

  report = """
    record Point: size 8 (was 12), aim 0 (was 0)
      offset  was  from aim  size  uses  short  field
           0    0         0     3    15     15  tag[3] pinned
           3    8         3     1     6      0  flag
           4    4         4     4    12     12  value

    record Curve: size 24 (was 32), aim 0 (was 0)
      offset  was  from aim  size  uses  short  field
           0   28         0     1    11     11  count
           4   24         4     4     7      7  slope
           8    0         8    16     2      0  points[2] (Point)

    data bytes: 72 (was 96, allowed 96)
    code bytes: 122 (was 154)
    code bytes saved: 32
    """

  with_tool(() => {
    write_file("firmware.txt", "{narrow_reaches}\n{records}")
    expect run_command("--effort 3 --least-data firmware.txt")
      == CommandResult { stdout: "{report}\n" }
    expect run_command("--least-data=yes firmware.txt").exit_code == 2
    expect run_command("--help").stdout.contains("--least-data")
  })
}

test "--least-data exits with 1 if the data can't fit" with scenarios {
  records = """
    data 399
    record Entry instances 50
      kind: u8 pinned
      time: u32
      note: u8[3]
    """

  with_tool(() => {
    expect run_command("--least-data", input: "{narrow_reaches}\n{records}") == CommandResult {
      exit_code: 1,
      stderr: "reach: the records need at least 400 data bytes, and 399 are allowed\n",
    }
  })
}

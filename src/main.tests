// These tests run the real main on a simulated machine.
import server/scenarios { CommandResult, run_command, start_command, write_file }
import ./model { Example }
import ./trader { Trader }

// The orders here can't be bettered, so the whole saving comes from aiming into the middle.
const pan = """
  width 2 reach -2..0 short 2 long 4 scaled
  record Load
    gross: i16
  record Pan aim_cost 2
    log: i16[4]
    load: Load
  use Pan.log[3] 3
  use Pan.log[0] 1
  use Pan.load.gross 5
  use Load.gross 1
  """

const pan_report = """
  record Load: size 2 (was 2), aim 0 (was 0)
    offset  was  from aim  size  uses  short  field
         0    0         0     2     1      1  gross

  record Pan: size 10 (was 10), aim 8 (was 0)
    offset  was  from aim  size  uses  short  field
         0    0        -8     8     4      3  log[4]
         8    8         0     2     5      5  load (Load)

  data bytes: 10 (was 10, allowed 10)
  code bytes: 24 (was 36)
  code bytes saved: 12

  """

fn with_tool(scene: fn()) {
  scenarios.run(main, autostart: false, files: [("pan", pan)], scene)
}

test "prints the new offsets and the saving, from a file or standard input" with scenarios {
  with_tool(() => {
    expect run_command("pan") == CommandResult { stdout: pan_report }
    expect run_command("", input: pan) == CommandResult { stdout: pan_report }
    expect run_command("-", input: pan) == CommandResult { stdout: pan_report }
    expect run_command("--help").stdout.contains("usage")
  })
}

const balance: [u8] = embed "../examples/balance.txt"

// README.md shows this too.
const balance_ending = """
  record Balance: size 304 (was 316), aim 180 (was 0)
    offset  was  from aim  size  uses  short  field
         0  124      -180    80    12      0  coarse (Filter)
        80  212      -100    80    21     19  fine (Filter)
       160    0       -20    21     0      0  serial[21]
       181  120         1     1    17     17  unit
       182  312         2     1    14     14  errors
       183  208         3     1    26     26  is_stable
       184  306         4     2     8      8  temperature
       186  292         6    14     5      5  display[14]
       200  308        20     4    34     34  net
       204  204        24     4    21     21  tare
       208   24        28    96     3      3  calibration[24]

  data bytes: 304 (was 316, allowed 400)
  code bytes: 416 (was 758)
  code bytes saved: 342

  """

// This one is annealed, so a machine that did that differently would print something else.
test "the balance gets the same proposal everywhere" with scenarios {
  with_tool(() => {
    expect run_command("", input: balance.utf8_lossy()).stdout.ends_with(balance_ending)
  })
}

test "only one of two padded records is reordered, if that's enough to fit" with scenarios {
  fields = "a: u8\nb: u32\nc: u8\nd: u16\ne: u8\nf: u8\n"
  padded = "record Inner\n{fields}record Outer\n{fields}inner: Inner\nrecord Log\ntext: u8[20]\n"
  with_tool(() => {
    report = run_command("", input: "data 48\n{padded}").stdout
    expect report.contains("data bytes: 48 (was 52, allowed 48)\ncode bytes: 0 (was 0)\n")
    names = report.lines().filter_map(line => line.words().get(6)).filter(name => name.size == 1)
    expect names.size == 12 and names[..6].is_sorted() != names[6..].is_sorted()
  })
}

test "spare data is spent on code before it's spent on keeping an order" with scenarios {
  cold = List.filled_by(6, at => "a{at}: u8\nb{at}: u16").join("\n")
  hot = Trader {
    name: "Hot",
    order: [:total, :flag, :spare],
    aim_cost: 1000,
    flag_uses: 100,
    total_uses: 100,
  }

  input = """
    data 126
    {trader.description([hot])}
    record Cold
    {cold}
    record Top
      hot: Hot
      cold: Cold
    record Log
      text: u8[100]
    """

  // The least data is 124 bytes, and both uses are short if Hot gets the other 2 as padding.
  with_tool(() => {
    expect run_command("", input: input).stdout.ends_with("code bytes saved: 400\n")
  })
}

test "a tuned record that new fields have taken over the limit is closed up" with scenarios {
  input = """
    data 216
    width 1 reach -2..1 short 2 long 4
    width 2 reach -4..2 short 2 long 4 scaled
    width 4 reach -8..4 short 2 long 4 scaled
    width 8 reach -16..8 short 2 long 4 scaled
    record Pan aim 32
      limits: u32[3]
      recent: u32[5]
      unit: u8
      tare: u16
      total: u64
      fine: u32[16]
      serial: u64
      coarse: u32[16]
      display: u16[5]
      new_flag: u8
      new_start: u64
      new_mode: u8
      new_stop: u64
    use Pan.fine[2] 1
    use Pan.fine[15] 1
    use Pan.recent[3] 2
    use Pan.tare 1
    use Pan.total 4
    use Pan.coarse[2] 1
    use Pan.unit 2
    """

  // It's enough to put new_mode beside new_flag, and no instruction uses either.
  with_tool(() => {
    result = run_command("", input: input)
    expect result.stderr == ""
    expect result.stdout.contains("data bytes: 216 (was 224, allowed 216)\n")
  })
}

test "exits with 1 if the data can't fit" with scenarios {
  with_tool(() => {
    expect run_command("", input: "data 9\n{pan}") == CommandResult {
      exit_code: 1,
      stderr: "reach: the records need at least 10 data bytes, and 9 are allowed\n",
    }
  })
}

test "exits with 1 if fitting the data would cost code" with scenarios {
  padded = "data 6\n{trader.description([Trader {}])}"
  with_tool(() => {
    expect run_command("", input: padded) == CommandResult {
      exit_code: 1,
      stderr: "reach: found no way to fit in 6 data bytes without more code than the original\n",
    }
  })
}

test "exits with 2 for input that it can't use" with scenarios {
  with_tool(() => {
    expect run_command("pan --effort 0").exit_code == 2
    expect run_command("x")
      == CommandResult { exit_code: 2, stderr: "reach: \"x\": no such file or folder\n" }
    expect run_command("", input: "record A\n  b: B\n") == CommandResult {
      exit_code: 2,
      stderr: "reach: line 2: no record named `B` is declared above\n",
    }
  })
}

test "a reader that goes away ends the tool with 141" with scenarios {
  with_tool(() => {
    process = start_command("pan")
    process.close_output()
    expect process.wait_for_exit(1m) == 141
  })
}

const narrow_reaches = """
  width 1 reach -2..1 short 2 long 4
  width 2 reach -4..2 short 2 long 4 scaled
  width 4 reach -4..4 short 2 long 4 scaled
  """

fn expect_output(input: Str, report: Str, args: Str = "") {
  with_tool(() => {
    expect run_command(args, input: input) == CommandResult { stdout: "{report}\n" }
  })
}

fn expect_report(records: Str, report: Str, args: Str = "") {
  expect_output("{narrow_reaches}\n{records}", report, args)
}

test "a fixed record keeps its offsets, and its pointer still moves" with scenarios {
  records = """
    record Settings fixed aim_cost 2
      version: u8
      span: i32
      name: u8[8]
      zero: i32
      unit: u8
    use Settings.span 5
    use Settings.zero 9
    use Settings.unit 7
    use Settings.version 3
    """

  expect_report(records, """
    record Settings: size 24 (was 24), aim 20 (was 0), fixed
      offset  was  from aim  size  uses  short  field
           0    0       -20     1     3      0  version
           4    4       -16     4     5      0  span
           8    8       -12     8     0      0  name[8]
          16   16        -4     4     9      9  zero
          20   20         0     1     7      7  unit

    data bytes: 24 (was 24, allowed 24)
    code bytes: 66 (was 80)
    code bytes saved: 14
    """)
}

test "what a fixed record nests is fixed wherever it appears" with scenarios {
  records = """
    record Point aim_cost 2
      flag: u8
      value: i32
      tag: u8
    record Curve
      points: Point[2]
    record Saved fixed
      curve: Curve
      crc: u16
    record Live aim_cost 2
      point: Point
      history: i32[8]
      net: i32
    use Point.flag 20
    use Point.tag 16
    use Point.value 5
    use Live.history[0] 19
    use Live.net 18
    use Live.point.value 4
    use Live.point.tag 11
    """

  expect_report(records, """
    record Point: size 12 (was 12), aim 0 (was 0), fixed
      offset  was  from aim  size  uses  short  field
           0    0         0     1    20     20  flag
           4    4         4     4     5      5  value
           8    8         8     1    16      0  tag

    record Curve: size 24 (was 24), aim 0 (was 0), fixed
      offset  was  from aim  size  uses  short  field
           0    0         0    24     0      0  points[2] (Point)

    record Saved: size 28 (was 28), aim 0 (was 0), fixed
      offset  was  from aim  size  uses  short  field
           0    0         0    24     0      0  curve (Curve)
          24   24        24     2     0      0  crc

    record Live: size 48 (was 48), aim 0 (was 0)
      offset  was  from aim  size  uses  short  field
           0   44         0     4    18     18  net
           4   12         4    32    19     19  history[8]
          36    0        36    12    15      0  point (Point)

    data bytes: 76 (was 76, allowed 76)
    code bytes: 248 (was 314)
    code bytes saved: 66
    """)
}

test "free fields pass a pinned one, and a last one stays last" with scenarios {
  records = """
    record Frame
      spare: u8[4]
      status: i32 pinned
      buffer: u8[12]
      net: i32
      tare: i32
      crc: i32 last
    use Frame.net 19
    use Frame.tare 14
    use Frame.status 10
    use Frame.crc 7
    use Frame.spare[0] 16
    use Frame.buffer[0] 17
    use Frame.buffer[10] 12
    """

  expect_report(records, """
    record Frame: size 32 (was 32), aim 20 (was 0)
      offset  was  from aim  size  uses  short  field
           0   24       -20     4    14      0  tare
           4    4       -16     4    10      0  status pinned
           8    8       -12    12    29     12  buffer[12]
          20    0         0     4    16     16  spare[4]
          24   20         4     4    19     19  net
          28   28         8     4     7      0  crc last

    data bytes: 32 (was 32, allowed 32)
    code bytes: 286 (was 328)
    code bytes saved: 42
    """)
}

test "nothing goes into a run's padding" with scenarios {
  records = """
    record Channel
      ready: u8
      sum: i32
      log: u8[3]
      mode: u8
      gain: i32
    together Channel ready sum
    use Channel.ready 3
    use Channel.sum 4
    use Channel.mode 9
    use Channel.gain 6
    """

  expect_report(records, """
    record Channel: size 16 (was 16), aim 8 (was 0)
      offset  was  from aim  size  uses  short  field
           0    0        -8     1     3      0  ready together
           4    4        -4     4     4      4  sum together
           8   11         0     1     9      9  mode
           9    8         1     3     0      0  log[3]
          12   12         4     4     6      6  gain

    data bytes: 16 (was 16, allowed 16)
    code bytes: 50 (was 74)
    code bytes saved: 24
    """)
}

test "a run with a pinned field stays where it is, and fixes what it nests" with scenarios {
  records = """
    record Header aim_cost 2
      kind: u8
      length: u16
      flags: u8
    record Packet
      retries: u16
      header: Header pinned
      body: u8[2]
      log: u8[2]
      state: u16
    together Packet header body
    use Header.kind 6
    use Header.flags 4
    use Header.length 19
    use Packet.retries 15
    use Packet.state 10
    use Packet.log[0] 12
    use Packet.header.kind 3
    use Packet.body[1] 2
    """

  expect_report(records, """
    record Header: size 6 (was 6), aim 0 (was 0), fixed
      offset  was  from aim  size  uses  short  field
           0    0         0     1     6      6  kind
           2    2         2     2    19     19  length
           4    4         4     1     4      0  flags

    record Packet: size 14 (was 14), aim 10 (was 0)
      offset  was  from aim  size  uses  short  field
           0   12       -10     2    10      0  state
           2    2        -8     6     3      0  header (Header) pinned together
           8    8        -2     2     2      2  body[2] together
          10   10         0     2    12     12  log[2]
          12    0         2     2    15     15  retries

    data bytes: 14 (was 14, allowed 14)
    code bytes: 176 (was 204)
    code bytes saved: 28
    """)
}

test "runs that overlap move as one" with scenarios {
  records = """
    record Motor aim_cost 2
      id: u16 pinned
      kp: u16
      ki: u16
      kd: u16
      limit: u16
      log: u16[2]
      low: u16
      high: u16
      mean: u16
      crc: u16 last pinned
    together Motor kp kd
    together Motor ki limit
    together Motor low mean
    use Motor.id 5
    use Motor.kp 17
    use Motor.limit 12
    use Motor.log[0] 13
    use Motor.low 2
    use Motor.mean 6
    use Motor.kd 10
    use Motor.high 10
    use Motor.crc 15
    """

  expect_report(records, """
    record Motor: size 22 (was 22), aim 18 (was 0)
      offset  was  from aim  size  uses  short  field
           0    0       -18     2     5      0  id pinned
           2   14       -16     2     2      0  low together
           4   16       -14     2    10      0  high together
           6   18       -12     2     6      0  mean together
           8    2       -10     2    17      0  kp together
          10    4        -8     2     0      0  ki together
          12    6        -6     2    10      0  kd together
          14    8        -4     2    12     12  limit together
          16   10        -2     4    13     13  log[2]
          20   20         2     2    15     15  crc pinned last

    data bytes: 22 (was 22, allowed 22)
    code bytes: 282 (was 316)
    code bytes saved: 34
    """)
}

test "exits with 1 if the data would fit only by breaking a hold" with scenarios {
  point = """
    width 1 reach -2..1 short 2 long 4
    data 8
    record Point
      flag: u8
      value: i32
      tag: u8 pinned
    use Point.tag 3
    """

  // This one is too large to try in every order, so it isn't known that nothing smaller exists.
  words = List.filled_by(12, at => "w{at}: u32").join("\n")
  frame = "data 52\nrecord Frame\nkind: u8 pinned\n{words}\ncrc: u8 last"
  with_tool(() => {
    expect run_command("", input: point) == CommandResult {
      exit_code: 1,
      stderr: "reach: the records need at least 12 data bytes, and 8 are allowed\n",
    }

    expect run_command("", input: frame) == CommandResult {
      exit_code: 1,
      stderr: "reach: found no way to fit in 52 data bytes without more code than the original"
        + " or a broken hold\n",
    }
  })
}

test "exits with 2 for a `last` field that isn't the last" with scenarios {
  with_tool(() => {
    expect run_command("", input: "record Frame\n  kind: u8\n  crc: u16 last\n  body: u8[4]\n")
      == CommandResult {
        exit_code: 2,
        stderr: "reach: line 3: only a record's last field can be marked `last`\n",
      }
  })
}

const holds_example: [u8] = embed "../examples/holds.txt"

// README.md shows this too.
const holds_report = """
  record Settings: size 4 (was 4), aim 0 (was 0), fixed
    offset  was  from aim  size  uses  short  field
         0    0         0     1     0      0  version
         2    2         2     2     0      0  span

  record State: size 34 (was 36), aim 4 (was 0)
    offset  was  from aim  size  uses  short  field
         0    0        -4     1     9      9  mode
         1   32        -3     1     8      8  unit
         2    2        -2     2     3      3  boot_flag pinned
         4   24         0     2     7      7  sum together
         6   26         2     1     5      5  count together
         8   28         4     4     4      4  settings (Settings)
        12    4         8    20     0      0  log[20]
        32   34        28     2     0      0  crc last

  data bytes: 34 (was 36, allowed 36)
  code bytes: 74 (was 120)
  code bytes saved: 46

  """

test "the example with every kind of hold" with scenarios {
  with_tool(() => {
    expect run_command("", input: holds_example.utf8_lossy())
      == CommandResult { stdout: holds_report }
  })
}

const scale = """
  record Scale aim_cost 2
    temperature: i16
    net: i32
    name: u8[9]
    unit: u8
  use Scale.temperature 5
  use Scale.net 16
  use Scale.name[0] 3
  use Scale.unit 2
  """

test "--least-data gives up code for data" with scenarios {
  expect_report(
    scale,
    """
      record Scale: size 16 (was 20), aim 8 (was 0)
        offset  was  from aim  size  uses  short  field
             0    8        -8     9     3      0  name[9]
             9   17         1     1     2      2  unit
            10    0         2     2     5      5  temperature
            12    4         4     4    16     16  net

      data bytes: 16 (was 20, allowed 20)
      code bytes: 60 (was 62)
      code bytes saved: 2
      """,
    "--least-data",
  )
}

test "without --least-data, padding that buys code stays" with scenarios {
  expect_report(scale, """
    record Scale: size 20 (was 20), aim 0 (was 0)
      offset  was  from aim  size  uses  short  field
           0   17         0     1     2      2  unit
           2    0         2     2     5      5  temperature
           4    4         4     4    16     16  net
           8    8         8     9     3      0  name[9]

    data bytes: 20 (was 20, allowed 20)
    code bytes: 58 (was 62)
    code bytes saved: 4
    """)
}

test "--least-data reorders an unused record only if that saves data" with scenarios {
  records = """
    record Entry instances 50
      kind: u8 pinned
      time: u32
      note: u8[3]
    record Clock
      hour: u8
      minute: u8
      day: u16
    """

  expect_report(
    records,
    """
      record Entry: size 8 (was 12), aim 0 (was 0)
        offset  was  from aim  size  uses  short  field
             0    0         0     1     0      0  kind pinned
             1    8         1     3     0      0  note[3]
             4    4         4     4     0      0  time

      record Clock: size 4 (was 4), aim 0 (was 0)
        offset  was  from aim  size  uses  short  field
             0    0         0     1     0      0  hour
             1    1         1     1     0      0  minute
             2    2         2     2     0      0  day

      data bytes: 404 (was 604, allowed 604)
      code bytes: 0 (was 0)
      code bytes saved: 0
      """,
    "--least-data",
  )
}

test "--least-data keeps the holds, and a fixed record's padding" with scenarios {
  records = """
    record Saved fixed
      version: u8
      span: u32
      unit: u8
    record State aim_cost 2
      mode: u8
      error: u8
      sum: u32
      count: u8
      saved: Saved
      crc: u32 last
    together State sum count
    use State.sum 6
    use State.count 14
    use State.error 13
    use State.crc 17
    use State.saved.span 12
    """

  expect_report(
    records,
    """
      record Saved: size 12 (was 12), aim 0 (was 0), fixed
        offset  was  from aim  size  uses  short  field
             0    0         0     1     0      0  version
             4    4         4     4     0      0  span
             8    8         8     1     0      0  unit

      record State: size 24 (was 28), aim 16 (was 0)
        offset  was  from aim  size  uses  short  field
             0   12       -16    12    12      0  saved (Saved)
            12    4        -4     4     6      6  sum together
            16    8         0     1    14     14  count together
            17    1         1     1    13     13  error
            18    0         2     1     0      0  mode
            20   24         4     4    17     17  crc last

      data bytes: 24 (was 28, allowed 28)
      code bytes: 150 (was 210)
      code bytes saved: 60
      """,
    "--least-data",
  )
}

test "--least-data goes with --effort and a file" with scenarios {
  records = """
    record Point aim_cost 2
      tag: u8[3] pinned
      value: i32
      flag: u8
    record Curve instances 3 aim_cost 2
      points: Point[2]
      slope: i32
      count: u8
    use Point.tag[0] 15
    use Point.value 12
    use Point.flag 6
    use Curve.count 11
    use Curve.slope 7
    use Curve.points[0].value 2
    """

  report = """
    record Point: size 8 (was 12), aim 0 (was 0)
      offset  was  from aim  size  uses  short  field
           0    0         0     3    15     15  tag[3] pinned
           3    8         3     1     6      0  flag
           4    4         4     4    12     12  value

    record Curve: size 24 (was 32), aim 0 (was 0)
      offset  was  from aim  size  uses  short  field
           0   28         0     1    11     11  count
           4   24         4     4     7      7  slope
           8    0         8    16     2      0  points[2] (Point)

    data bytes: 72 (was 96, allowed 96)
    code bytes: 122 (was 154)
    code bytes saved: 32
    """

  with_tool(() => {
    write_file("firmware.txt", "{narrow_reaches}\n{records}")
    expect run_command("--effort 3 --least-data firmware.txt")
      == CommandResult { stdout: "{report}\n" }
    expect run_command("--least-data=yes firmware.txt").exit_code == 2
    expect run_command("--help").stdout.contains("--least-data")
  })
}

test "--least-data exits with 1 if the data can't fit" with scenarios {
  records = """
    data 399
    record Entry instances 50
      kind: u8 pinned
      time: u32
      note: u8[3]
    """

  with_tool(() => {
    expect run_command("--least-data", input: "{narrow_reaches}\n{records}") == CommandResult {
      exit_code: 1,
      stderr: "reach: the records need at least 400 data bytes, and 399 are allowed\n",
    }
  })
}

test "--least-data leaves padding in, unless the code that's saved pays for it" with scenarios {
  padded = trader.description([Trader {}])
  saver = "record Other\nlog: u8[4]\nuse Other.log[3] 1"
  with_tool(() => {
    expect run_command("--least-data", input: padded).stdout.contains("data bytes: 8 (was 8,")
    expect run_command("--least-data", input: "{padded}\n{saver}").stdout
      .contains("data bytes: 10 (was 12, allowed 12)\ncode bytes: 8 (was 8)\n")

    refused = run_command("--least-data", input: "data 6\n{padded}")
    expect refused.exit_code == 1 and refused == run_command("", input: "data 6\n{padded}")
  })
}

test "a record that ends with a `last` field stays at the end of its holder" with scenarios {
  input = """
    width 1 reach 0..0 short 2 long 4
    record Msg
      kind: u8
      body: u8 last
    record Frame aim_cost 100
      seq: u8
      count: u8
      msg: Msg
    use Frame.msg.kind 9
    use Frame.count 3
    use Frame.seq 2
    """

  expect_output(input, """
    record Msg: size 2 (was 2), aim 0 (was 0)
      offset  was  from aim  size  uses  short  field
           0    0         0     1     0      0  kind
           1    1         1     1     0      0  body last

    record Frame: size 4 (was 4), aim 0 (was 0)
      offset  was  from aim  size  uses  short  field
           0    1         0     1     3      3  count
           1    0         1     1     2      0  seq
           2    2         2     2     9      0  msg (Msg)

    data bytes: 4 (was 4, allowed 4)
    code bytes: 50 (was 52)
    code bytes saved: 2
    """)
}

test "so do an array of them and its holder, but not one that isn't last today" with scenarios {
  input = """
    width 1 reach 0..0 short 2 long 4
    record Msg
      kind: u8
      body: u8 last
    record Frame
      seq: u8
      msgs: Msg[2]
    record Link aim_cost 100
      state: u8
      retries: u8
      frame: Frame
    record Log aim_cost 100
      head: u8
      msg: Msg
      tail: u8 pinned
    use Link.frame.msgs[0].kind 9
    use Link.retries 3
    use Log.msg.kind 4
    """

  expect_output(input, """
    record Msg: size 2 (was 2), aim 0 (was 0)
      offset  was  from aim  size  uses  short  field
           0    0         0     1     0      0  kind
           1    1         1     1     0      0  body last

    record Frame: size 5 (was 5), aim 0 (was 0)
      offset  was  from aim  size  uses  short  field
           0    0         0     1     0      0  seq
           1    1         1     4     0      0  msgs[2] (Msg)

    record Link: size 7 (was 7), aim 0 (was 0)
      offset  was  from aim  size  uses  short  field
           0    1         0     1     3      3  retries
           1    0         1     1     0      0  state
           2    2         2     5     9      0  frame (Frame)

    record Log: size 4 (was 4), aim 0 (was 0)
      offset  was  from aim  size  uses  short  field
           0    1         0     2     4      4  msg (Msg)
           2    0         2     1     0      0  head
           3    3         3     1     0      0  tail pinned

    data bytes: 11 (was 11, allowed 11)
    code bytes: 50 (was 64)
    code bytes saved: 14
    """)
}

test "exits with 1 if the data would fit only with a field behind a nested tail" with scenarios {
  input = """
    data 8
    record Msg
      body: u8[3] last
    record Frame
      flag: u8 pinned
      id: u32
      msg: Msg
    """

  with_tool(() => {
    expect run_command("", input: input) == CommandResult {
      exit_code: 1,
      stderr: "reach: the records need at least 12 data bytes, and 8 are allowed\n",
    }
  })
}

test "a record of three runs and five other fields gets the exact answer" with scenarios {
  input = """
    width 1 reach 0..7 short 2 long 4
    width 2 reach 0..14 short 2 long 4 scaled
    width 4 reach 0..28 short 2 long 4 scaled
    record R aim_cost 2
      a: u16
      b: u8
      c: u16
      d: u8
      e: u16
      f: u32
      g: u8
      h: u16
      i: u8
      j: u32
      k: u8
      l: u8
      m: u8[5]
      n: u16
      o: u32
      p: u32
      q: u8
    together R a d
    together R h k
    together R n q
    data 44
    use R.a 3
    use R.b 5
    use R.c 2
    use R.d 6
    use R.e 3
    use R.f 1
    use R.g 7
    use R.h 7
    use R.i 2
    use R.j 2
    use R.k 3
    use R.l 6
    use R.m[0] 8
    use R.n 8
    use R.o 7
    use R.p 4
    use R.q 4
    """

  report = """
    record R: size 44 (was 52), aim 0 (was 0)
      offset  was  from aim  size  uses  short  field
           0    0         0     2     3      3  a together
           2    2         2     1     5      5  b together
           4    4         4     2     2      2  c together
           6    6         6     1     6      6  d together
           7   16         7     1     7      7  g
           8   36         8     2     8      8  n together
          12   40        12     4     7      7  o together
          16   44        16     4     4      4  p together
          20   48        20     1     4      0  q together
          21   29        21     1     6      0  l
          22   18        22     2     7      0  h together
          24   20        24     1     2      0  i together
          28   24        28     4     2      2  j together
          32   28        32     1     3      0  k together
          33   30        33     5     8      0  m[5]
          38    8        38     2     3      0  e
          40   12        40     4     1      0  f

    data bytes: 44 (was 52, allowed 44)
    code bytes: 224 (was 268)
    code bytes saved: 44
    """

  expect_output(input, report, each("", "--least-data --effort 1"))
}

// Each trader's instances, and the uses of its `total`.
const instances_and_uses: List<(Int, Int)> = [
  (40261, 40261),
  (48367, 48368),
  (51707, 51710),
  (54757, 54758),
  (42944, 42945),
  (34029, 34029),
  (54476, 54476),
  (50965, 50966),
  (16664, 16665),
  (4922, 4923),
  (11115, 11116),
  (24480, 24482),
  (56252, 56254),
  (25556, 25557),
  (7587, 7588),
  (16013, 16014),
  (47221, 47222),
  (27286, 27289),
  (12938, 12940),
  (56784, 56784),
  (25163, 25165),
  (49816, 49819),
]

test "23 small records that fit only one way get that proposal" with scenarios {
  traders = List.filled_by(instances_and_uses.size, at => {
    (instances, total_uses) = instances_and_uses[at]
    Trader { name: "R{at}", instances, aim_cost: 1_000_000, flag_uses: 100_000, total_uses }
  })

  saver = "record Saver\nlog: u8[4]\nuse Saver.log[3] 379665"
  input = "{trader.description(traders)}{saver}\ndata 5315114\n"
  with_tool(() => {
    result = run_command("", input: input)
    expect result.stderr == ""
    for at in 0..traders.size {
      size = if [2, 4, 7, 9, 10, 11, 12, 16, 17, 18, 21].has(at) { 8 } else { 6 }
      expect result.stdout.contains("record R{at}: size {size} (was 8), aim 0 (was 0)\n")
    }

    expect result.stdout.ends_with("""
      data bytes: 5315114 (was 6074428, allowed 5315114)
      code bytes: 7437322 (was 7437322)
      code bytes saved: 0

      """)
  })
}

fn answer_report(example: Example, least_data: Bool, effort: Effort = 1) -> Text? {
  firmware = reader.read_firmware(example.description())
  report.write(try answer(firmware, effort, least_data).proposal)
}

// Allows the data that --least-data takes and `spare` bytes more.
fn expect_same_refusals(example: Example, spare: Int) {
  lean = answer_report(example.with_limit(1 << 30), true) else panic("the original fits")
  snug = example.with_limit(example.totals_in(lean).data_bytes + spare)
  usual = answer_report(snug, false)
  expect (usual is none) == (answer_report(snug, true) is none)
  if usual is some(text) { _ = snug.audit(text) }
}

test "what fits with --least-data fits without it, and no order changes needlessly" (seed: u32) {
  expect_same_refusals(model.example(seed, 3, 14).with_holds(), each(0, 4))
}

test "so it does among too many choices to keep" {
  expect_same_refusals(model.close_trades(u32(each(0..6)), 26), each(0, 2))
}

test "two nested records that fit at the default effort fit at a greater one" with scenarios {
  records = """
    width 1 reach -8..7 short 2 long 4
    width 4 reach -32..28 short 2 long 4 scaled
    record Inner instances 2
      f6: i16
      f8: i16[11]
      f10: f32
      f11: f32
      f20: i16
      f21: f32
      f22: u8
      f23: u32
      f24: u32
    record Outer
      f0: u32
      f5: f32 pinned
      f6: u8
      f9: u32
      f10: u32
      f11: Inner
      f13: u32
      f14: u8
      f15: i16
      f16: u8
      f17: u32
      f19: u8
      f21: f32
      f22: u8
      f23: i16[10]
      f24: i16 pinned
    use Inner.f24 7
    use Inner.f10 1
    use Outer.f10 1
    use Outer.f6 1
    """

  effort = each("10", "30", "100")
  with_tool(() => {
    expect run_command("--effort {effort}", input: "{records}\ndata 216").exit_code == 0
    expect run_command("--effort {effort} --least-data", input: records).stdout
      .contains("data bytes: 216 (")
  })
}

test "more effort than the default never does worse, and keeps every rule" {
  example = model.example(u32(each(0..12)), 4, 50).with_holds().with_limit(1 << 30)
  least_data = each(false, true)
  [usual, longer] = [default_effort, default_effort + 1].map(effort => {
    text = answer_report(example, least_data, effort) else panic("the original fits")
    if not least_data { return (0, example.audit(text)) }
    totals = example.audit_data_first(text)
    (totals.data_bytes, totals.code)
  }) else panic("there are two efforts")

  expect longer <= usual
}

test "a held record of ten fields loses the padding that one free move takes out" with scenarios {
  record = """
    width 1 reach -8..7 short 2 long 4
    width 2 reach -16..14 short 2 long 4 scaled
    width 4 reach -32..28 short 2 long 4 scaled
    width 8 reach -64..56 short 2 long 4 scaled
    record R aim 56
      a: u8
      b: u64[5] pinned
      c: u16
      d: u8[5]
      e: u8
      f: u16[5]
      g: u16
      h: u16[3]
      i: u32
      j: u8 last
    use R.b[3] 3
    use R.c 8
    use R.d[4] 3
    use R.e 21
    use R.f[1] 2
    use R.f[4] 9
    use R.g 3
    use R.h[1] 6
    use R.i 5
    """

  (args, limit) = each(("", 80), ("--least-data", 80), ("--least-data", 88))
  with_tool(() => {
    expect run_command(args, input: "{record}\ndata {limit}").stdout
      .contains("data bytes: 80 (was 88, allowed {limit})\ncode bytes: 120 (was 120)\n")
  })
}

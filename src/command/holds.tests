// Tests the command on firmwares with holds: `fixed`, `pinned`, `last` and `together`.
import server/scenarios { CommandResult, run_command }
import ../main { expect_output, expect_report, with_tool }

const holds_example: [u8] = embed "../../examples/holds.txt"

const holds_report = """
  record Settings: size 4 (was 4), aim 0 (was 0), fixed
    offset  was  from aim  size  uses  short  field
         0    0         0     1     0      0  version
         2    2         2     2     0      0  span

  record State: size 34 (was 36), aim 4 (was 0)
    offset  was  from aim  size  uses  short  field
         0    0        -4     1     9      9  mode
         1   32        -3     1     8      8  unit
         2    2        -2     2     3      3  boot_flag pinned
         4   24         0     2     7      7  sum together
         6   26         2     1     5      5  count together
         8   28         4     4     4      4  settings (Settings)
        12    4         8    20     0      0  log[20]
        32   34        28     2     0      0  crc last

  data bytes: 34 (was 36, allowed 36)
  code bytes: 74 (was 120)
  code bytes saved: 46

  """

test "the example with every kind of hold gets its report" with scenarios {
  with_tool(() => {
    expect run_command("", input: holds_example.utf8_lossy())
      == CommandResult { stdout: holds_report }
  })
}

test "a fixed record keeps its offsets, and its pointer still moves" with scenarios {
  records = """
    record Settings fixed aim_cost 2
      version: u8
      span: i32
      name: u8[8]
      zero: i32
      unit: u8
    use Settings.span 5
    use Settings.zero 9
    use Settings.unit 7
    use Settings.version 3
    """

  expect_report(records, """
    record Settings: size 24 (was 24), aim 20 (was 0), fixed
      offset  was  from aim  size  uses  short  field
           0    0       -20     1     3      0  version
           4    4       -16     4     5      0  span
           8    8       -12     8     0      0  name[8]
          16   16        -4     4     9      9  zero
          20   20         0     1     7      7  unit

    data bytes: 24 (was 24, allowed 24)
    code bytes: 66 (was 80)
    code bytes saved: 14
    """)
}

test "what a fixed record nests is fixed wherever it appears" with scenarios {
  records = """
    record Point aim_cost 2
      flag: u8
      value: i32
      tag: u8
    record Curve
      points: Point[2]
    record Saved fixed
      curve: Curve
      crc: u16
    record Live aim_cost 2
      point: Point
      history: i32[8]
      net: i32
    use Point.flag 20
    use Point.tag 16
    use Point.value 5
    use Live.history[0] 19
    use Live.net 18
    use Live.point.value 4
    use Live.point.tag 11
    """

  expect_report(records, """
    record Point: size 12 (was 12), aim 0 (was 0), fixed
      offset  was  from aim  size  uses  short  field
           0    0         0     1    20     20  flag
           4    4         4     4     5      5  value
           8    8         8     1    16      0  tag

    record Curve: size 24 (was 24), aim 0 (was 0), fixed
      offset  was  from aim  size  uses  short  field
           0    0         0    24     0      0  points[2] (Point)

    record Saved: size 28 (was 28), aim 0 (was 0), fixed
      offset  was  from aim  size  uses  short  field
           0    0         0    24     0      0  curve (Curve)
          24   24        24     2     0      0  crc

    record Live: size 48 (was 48), aim 0 (was 0)
      offset  was  from aim  size  uses  short  field
           0   44         0     4    18     18  net
           4   12         4    32    19     19  history[8]
          36    0        36    12    15      0  point (Point)

    data bytes: 76 (was 76, allowed 76)
    code bytes: 248 (was 314)
    code bytes saved: 66
    """)
}

test "free fields pass a pinned one, and a last one stays last" with scenarios {
  records = """
    record Frame
      spare: u8[4]
      status: i32 pinned
      buffer: u8[12]
      net: i32
      tare: i32
      crc: i32 last
    use Frame.net 19
    use Frame.tare 14
    use Frame.status 10
    use Frame.crc 7
    use Frame.spare[0] 16
    use Frame.buffer[0] 17
    use Frame.buffer[10] 12
    """

  expect_report(records, """
    record Frame: size 32 (was 32), aim 20 (was 0)
      offset  was  from aim  size  uses  short  field
           0   24       -20     4    14      0  tare
           4    4       -16     4    10      0  status pinned
           8    8       -12    12    29     12  buffer[12]
          20    0         0     4    16     16  spare[4]
          24   20         4     4    19     19  net
          28   28         8     4     7      0  crc last

    data bytes: 32 (was 32, allowed 32)
    code bytes: 286 (was 328)
    code bytes saved: 42
    """)
}

test "a record that ends with a `last` field stays at the end of its holder" with scenarios {
  input = """
    width 1 reach 0..0 short 2 long 4
    record Msg
      kind: u8
      body: u8 last
    record Frame aim_cost 100
      seq: u8
      count: u8
      msg: Msg
    use Frame.msg.kind 9
    use Frame.count 3
    use Frame.seq 2
    """

  expect_output(input, """
    record Msg: size 2 (was 2), aim 0 (was 0)
      offset  was  from aim  size  uses  short  field
           0    0         0     1     0      0  kind
           1    1         1     1     0      0  body last

    record Frame: size 4 (was 4), aim 0 (was 0)
      offset  was  from aim  size  uses  short  field
           0    1         0     1     3      3  count
           1    0         1     1     2      0  seq
           2    2         2     2     9      0  msg (Msg)

    data bytes: 4 (was 4, allowed 4)
    code bytes: 50 (was 52)
    code bytes saved: 2
    """)
}

test "a nested `last` holds through arrays and at any depth, but only if it's last today"
    with scenarios {
  input = """
    width 1 reach 0..0 short 2 long 4
    record Msg
      kind: u8
      body: u8 last
    record Frame
      seq: u8
      msgs: Msg[2]
    record Link aim_cost 100
      state: u8
      retries: u8
      frame: Frame
    record Log aim_cost 100
      head: u8
      msg: Msg
      tail: u8 pinned
    use Link.frame.msgs[0].kind 9
    use Link.retries 3
    use Log.msg.kind 4
    """

  expect_output(input, """
    record Msg: size 2 (was 2), aim 0 (was 0)
      offset  was  from aim  size  uses  short  field
           0    0         0     1     0      0  kind
           1    1         1     1     0      0  body last

    record Frame: size 5 (was 5), aim 0 (was 0)
      offset  was  from aim  size  uses  short  field
           0    0         0     1     0      0  seq
           1    1         1     4     0      0  msgs[2] (Msg)

    record Link: size 7 (was 7), aim 0 (was 0)
      offset  was  from aim  size  uses  short  field
           0    1         0     1     3      3  retries
           1    0         1     1     0      0  state
           2    2         2     5     9      0  frame (Frame)

    record Log: size 4 (was 4), aim 0 (was 0)
      offset  was  from aim  size  uses  short  field
           0    1         0     2     4      4  msg (Msg)
           2    0         2     1     0      0  head
           3    3         3     1     0      0  tail pinned

    data bytes: 11 (was 11, allowed 11)
    code bytes: 50 (was 64)
    code bytes saved: 14
    """)
}

test "nothing goes into a run's padding" with scenarios {
  records = """
    record Channel
      ready: u8
      sum: i32
      log: u8[3]
      mode: u8
      gain: i32
    together Channel ready sum
    use Channel.ready 3
    use Channel.sum 4
    use Channel.mode 9
    use Channel.gain 6
    """

  expect_report(records, """
    record Channel: size 16 (was 16), aim 8 (was 0)
      offset  was  from aim  size  uses  short  field
           0    0        -8     1     3      0  ready together
           4    4        -4     4     4      4  sum together
           8   11         0     1     9      9  mode
           9    8         1     3     0      0  log[3]
          12   12         4     4     6      6  gain

    data bytes: 16 (was 16, allowed 16)
    code bytes: 50 (was 74)
    code bytes saved: 24
    """)
}

test "a run with a pinned field stays where it is, and fixes what it nests" with scenarios {
  records = """
    record Header aim_cost 2
      kind: u8
      length: u16
      flags: u8
    record Packet
      retries: u16
      header: Header pinned
      body: u8[2]
      log: u8[2]
      state: u16
    together Packet header body
    use Header.kind 6
    use Header.flags 4
    use Header.length 19
    use Packet.retries 15
    use Packet.state 10
    use Packet.log[0] 12
    use Packet.header.kind 3
    use Packet.body[1] 2
    """

  expect_report(records, """
    record Header: size 6 (was 6), aim 0 (was 0), fixed
      offset  was  from aim  size  uses  short  field
           0    0         0     1     6      6  kind
           2    2         2     2    19     19  length
           4    4         4     1     4      0  flags

    record Packet: size 14 (was 14), aim 10 (was 0)
      offset  was  from aim  size  uses  short  field
           0   12       -10     2    10      0  state
           2    2        -8     6     3      0  header (Header) pinned together
           8    8        -2     2     2      2  body[2] together
          10   10         0     2    12     12  log[2]
          12    0         2     2    15     15  retries

    data bytes: 14 (was 14, allowed 14)
    code bytes: 176 (was 204)
    code bytes saved: 28
    """)
}

test "runs that overlap move as one" with scenarios {
  records = """
    record Motor aim_cost 2
      id: u16 pinned
      kp: u16
      ki: u16
      kd: u16
      limit: u16
      log: u16[2]
      low: u16
      high: u16
      mean: u16
      crc: u16 last pinned
    together Motor kp kd
    together Motor ki limit
    together Motor low mean
    use Motor.id 5
    use Motor.kp 17
    use Motor.limit 12
    use Motor.log[0] 13
    use Motor.low 2
    use Motor.mean 6
    use Motor.kd 10
    use Motor.high 10
    use Motor.crc 15
    """

  expect_report(records, """
    record Motor: size 22 (was 22), aim 18 (was 0)
      offset  was  from aim  size  uses  short  field
           0    0       -18     2     5      0  id pinned
           2   14       -16     2     2      0  low together
           4   16       -14     2    10      0  high together
           6   18       -12     2     6      0  mean together
           8    2       -10     2    17      0  kp together
          10    4        -8     2     0      0  ki together
          12    6        -6     2    10      0  kd together
          14    8        -4     2    12     12  limit together
          16   10        -2     4    13     13  log[2]
          20   20         2     2    15     15  crc pinned last

    data bytes: 22 (was 22, allowed 22)
    code bytes: 282 (was 316)
    code bytes saved: 34
    """)
}

test "runs that are only next to each other may part" with scenarios {
  input = """
    width 1 reach 0..2 short 2 long 4
    record Motor aim_cost 50
      kp: u8
      ki: u8
      low: u8
      high: u8
      state: u8[2]
    together Motor kp ki
    together Motor low high
    use Motor.low 6
    use Motor.high 5
    use Motor.state[0] 4
    use Motor.kp 1
    """

  expect_output(input, """
    record Motor: size 6 (was 6), aim 0 (was 0)
      offset  was  from aim  size  uses  short  field
           0    2         0     1     6      6  low together
           1    3         1     1     5      5  high together
           2    4         2     2     4      4  state[2]
           4    0         4     1     1      0  kp together
           5    1         5     1     0      0  ki together

    data bytes: 6 (was 6, allowed 6)
    code bytes: 34 (was 50)
    code bytes saved: 16
    """)
}

test "a record of three runs and five other fields gets the exact answer" with scenarios {
  input = """
    width 1 reach 0..7 short 2 long 4
    width 2 reach 0..14 short 2 long 4 scaled
    width 4 reach 0..28 short 2 long 4 scaled
    record R aim_cost 2
      a: u16
      b: u8
      c: u16
      d: u8
      e: u16
      f: u32
      g: u8
      h: u16
      i: u8
      j: u32
      k: u8
      l: u8
      m: u8[5]
      n: u16
      o: u32
      p: u32
      q: u8
    together R a d
    together R h k
    together R n q
    data 44
    use R.a 3
    use R.b 5
    use R.c 2
    use R.d 6
    use R.e 3
    use R.f 1
    use R.g 7
    use R.h 7
    use R.i 2
    use R.j 2
    use R.k 3
    use R.l 6
    use R.m[0] 8
    use R.n 8
    use R.o 7
    use R.p 4
    use R.q 4
    """

  report = """
    record R: size 44 (was 52), aim 0 (was 0)
      offset  was  from aim  size  uses  short  field
           0    0         0     2     3      3  a together
           2    2         2     1     5      5  b together
           4    4         4     2     2      2  c together
           6    6         6     1     6      6  d together
           7   16         7     1     7      7  g
           8   36         8     2     8      8  n together
          12   40        12     4     7      7  o together
          16   44        16     4     4      4  p together
          20   48        20     1     4      0  q together
          21   29        21     1     6      0  l
          22   18        22     2     7      0  h together
          24   20        24     1     2      0  i together
          28   24        28     4     2      2  j together
          32   28        32     1     3      0  k together
          33   30        33     5     8      0  m[5]
          38    8        38     2     3      0  e
          40   12        40     4     1      0  f

    data bytes: 44 (was 52, allowed 44)
    code bytes: 224 (was 268)
    code bytes saved: 44
    """

  expect_output(input, report, each("", "--least-data --effort 1"))
}

test "exits with 1 if the data would fit only by breaking a hold" with scenarios {
  point = """
    width 1 reach -2..1 short 2 long 4
    data 8
    record Point
      flag: u8
      value: i32
      tag: u8 pinned
    use Point.tag 3
    """

  // This one is too large to try in every order, so it isn't known that nothing smaller exists.
  words = List.filled_by(12, at => "w{at}: u32").join("\n")
  frame = "data 52\nrecord Frame\nkind: u8 pinned\n{words}\ncrc: u8 last"
  with_tool(() => {
    expect run_command("", input: point) == CommandResult {
      exit_code: 1,
      stderr: "reach: the records need at least 12 data bytes, and 8 are allowed\n",
    }

    expect run_command("", input: frame) == CommandResult {
      exit_code: 1,
      stderr: "reach: found no way to fit in 52 data bytes without more code than the original"
        + " or a broken hold\n",
    }
  })
}

test "exits with 1 if the data would fit only with a field behind a nested tail" with scenarios {
  input = """
    data 8
    record Msg
      body: u8[3] last
    record Frame
      flag: u8 pinned
      id: u32
      msg: Msg
    """

  with_tool(() => {
    expect run_command("", input: input) == CommandResult {
      exit_code: 1,
      stderr: "reach: the records need at least 12 data bytes, and 8 are allowed\n",
    }
  })
}

test "exits with 2 for a `last` field that isn't the last" with scenarios {
  with_tool(() => {
    expect run_command("", input: "record Frame\n  kind: u8\n  crc: u16 last\n  body: u8[4]\n")
      == CommandResult {
        exit_code: 2,
        stderr: "reach: line 3: only a record's last field can be marked `last`\n",
      }
  })
}

// These tests run the real main on a simulated machine.
import server/scenarios { CommandResult, run_command, start_command }

// The orders here can't be bettered, so the whole saving comes from aiming into the middle.
const pan = """
  width 2 reach -2..0 short 2 long 4 scaled
  record Load
    gross: i16
  record Pan aim_cost 2
    log: i16[4]
    load: Load
  use Pan.log[3] 3
  use Pan.log[0] 1
  use Pan.load.gross 5
  use Load.gross 1
  """

const pan_report = """
  record Load: size 2 (was 2), aim 0 (was 0)
    offset  was  from aim  size  uses  short  field
         0    0         0     2     1      1  gross

  record Pan: size 10 (was 10), aim 8 (was 0)
    offset  was  from aim  size  uses  short  field
         0    0        -8     8     4      3  log[4]
         8    8         0     2     5      5  load (Load)

  data bytes: 10 (was 10, allowed 10)
  code bytes: 24 (was 36)
  code bytes saved: 12

  """

fn with_tool(scene: fn()) {
  scenarios.run(main, autostart: false, files: [("pan", pan)], scene)
}

test "prints the new offsets and the saving, from a file or standard input" with scenarios {
  with_tool(() => {
    expect run_command("pan") == CommandResult { stdout: pan_report }
    expect run_command("", input: pan) == CommandResult { stdout: pan_report }
    expect run_command("-", input: pan) == CommandResult { stdout: pan_report }
    expect run_command("--help").stdout.contains("usage")
  })
}

const balance: [u8] = embed "../examples/balance.txt"

// README.md shows this too.
const balance_ending = """
  record Balance: size 304 (was 316), aim 180 (was 0)
    offset  was  from aim  size  uses  short  field
         0  124      -180    80    12      0  coarse (Filter)
        80  212      -100    80    21     19  fine (Filter)
       160    0       -20    21     0      0  serial[21]
       181  120         1     1    17     17  unit
       182  312         2     1    14     14  errors
       183  208         3     1    26     26  is_stable
       184  306         4     2     8      8  temperature
       186  292         6    14     5      5  display[14]
       200  308        20     4    34     34  net
       204  204        24     4    21     21  tare
       208   24        28    96     3      3  calibration[24]

  data bytes: 304 (was 316, allowed 400)
  code bytes: 416 (was 758)
  code bytes saved: 342

  """

// This one is annealed, so a machine that did that differently would print something else.
test "the balance gets the same proposal everywhere" with scenarios {
  with_tool(() => {
    expect run_command("", input: balance.utf8_lossy()).stdout.ends_with(balance_ending)
  })
}

test "only one of two padded records is reordered, if that's enough to fit" with scenarios {
  fields = "a: u8\nb: u32\nc: u8\nd: u16\ne: u8\nf: u8\n"
  padded = "record Inner\n{fields}record Outer\n{fields}inner: Inner\nrecord Log\ntext: u8[20]\n"
  with_tool(() => {
    report = run_command("", input: "data 48\n{padded}").stdout
    expect report.contains("data bytes: 48 (was 52, allowed 48)\ncode bytes: 0 (was 0)\n")
    names = report.lines().filter_map(line => line.words().get(6)).filter(name => name.size == 1)
    expect names.size == 12 and names[..6].is_sorted() != names[6..].is_sorted()
  })
}

test "spare data is spent on code before it's spent on keeping an order" with scenarios {
  cold = List.filled_by(6, at => "a{at}: u8\nb{at}: u16").join("\n")
  input = """
    data 126
    width 1 reach 0..0 short 2 long 4
    width 2 reach 2..2 short 2 long 4
    record Hot aim_cost 1000
      total: u16
      flag: u8
      spare: u8[3]
    record Cold
    {cold}
    record Top
      hot: Hot
      cold: Cold
    record Log
      text: u8[100]
    use Hot.flag 100
    use Hot.total 100
    """

  // The least data is 124 bytes, and both uses are short if Hot gets the other 2 as padding.
  with_tool(() => {
    expect run_command("", input: input).stdout.ends_with("code bytes saved: 400\n")
  })
}

test "a tuned record that new fields have taken over the limit is closed up" with scenarios {
  input = """
    data 216
    width 1 reach -2..1 short 2 long 4
    width 2 reach -4..2 short 2 long 4 scaled
    width 4 reach -8..4 short 2 long 4 scaled
    width 8 reach -16..8 short 2 long 4 scaled
    record Pan aim 32
      limits: u32[3]
      recent: u32[5]
      unit: u8
      tare: u16
      total: u64
      fine: u32[16]
      serial: u64
      coarse: u32[16]
      display: u16[5]
      new_flag: u8
      new_start: u64
      new_mode: u8
      new_stop: u64
    use Pan.fine[2] 1
    use Pan.fine[15] 1
    use Pan.recent[3] 2
    use Pan.tare 1
    use Pan.total 4
    use Pan.coarse[2] 1
    use Pan.unit 2
    """

  // It's enough to put new_mode beside new_flag, and no instruction uses either.
  with_tool(() => {
    result = run_command("", input: input)
    expect result.stderr == ""
    expect result.stdout.contains("data bytes: 216 (was 224, allowed 216)\n")
  })
}

test "exits with 1 if the data can't fit" with scenarios {
  with_tool(() => {
    expect run_command("", input: "data 9\n{pan}") == CommandResult {
      exit_code: 1,
      stderr: "reach: the records need at least 10 data bytes, and 9 are allowed\n",
    }
  })
}

test "exits with 1 if fitting the data would cost code" with scenarios {
  padded = """
    data 6
    width 1 reach 0..0 short 2 long 4
    width 2 reach 2..2 short 2 long 4
    record R aim_cost 100
      flag: u8
      total: u16
      spare: u8[3]
    use R.flag 1
    use R.total 1
    """

  with_tool(() => {
    expect run_command("", input: padded) == CommandResult {
      exit_code: 1,
      stderr: "reach: found no way to fit in 6 data bytes without more code than the original\n",
    }
  })
}

test "exits with 2 for input that it can't use" with scenarios {
  with_tool(() => {
    expect run_command("pan --effort 0").exit_code == 2
    expect run_command("x")
      == CommandResult { exit_code: 2, stderr: "reach: \"x\": no such file or folder\n" }
    expect run_command("", input: "record A\n  b: B\n") == CommandResult {
      exit_code: 2,
      stderr: "reach: line 2: no record named `B` is declared above\n",
    }
  })
}

test "a reader that goes away ends the tool with 141" with scenarios {
  with_tool(() => {
    process = start_command("pan")
    process.close_output()
    expect process.wait_for_exit(1m) == 141
  })
}

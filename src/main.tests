// These tests run the real main on a simulated machine, and cover its input, output and exit codes.
// Those in command/ cover its rules, a file for each topic, with the helpers that are here.
import server/scenarios { CommandResult, run_command, start_command }

// The orders here can't be bettered, so the whole saving comes from aiming into the middle.
pub const pan = """
  width 2 reach -2..0 short 2 long 4 scaled
  record Load
    gross: i16
  record Pan aim_cost 2
    log: i16[4]
    load: Load
  use Pan.log[3] 3
  use Pan.log[0] 1
  use Pan.load.gross 5
  use Load.gross 1
  """

// The machine has the file `pan`.
pub fn with_tool(scene: fn()) {
  scenarios.run(main, autostart: false, files: [("pan", pan)], scene)
}

// Expects that the command succeeds, and prints just this report.
pub fn expect_output(input: Str, report: Str, args: Str = "") {
  with_tool(() => {
    expect run_command(args, input: input) == CommandResult { stdout: "{report}\n" }
  })
}

pub const narrow_reaches = """
  width 1 reach -2..1 short 2 long 4
  width 2 reach -4..2 short 2 long 4 scaled
  width 4 reach -4..4 short 2 long 4 scaled
  """

// Like `expect_output`, with `narrow_reaches` ahead of the records.
pub fn expect_report(records: Str, report: Str, args: Str = "") {
  expect_output("{narrow_reaches}\n{records}", report, args)
}

const pan_report = """
  record Load: size 2 (was 2), aim 0 (was 0)
    offset  was  from aim  size  uses  short  field
         0    0         0     2     1      1  gross

  record Pan: size 10 (was 10), aim 8 (was 0)
    offset  was  from aim  size  uses  short  field
         0    0        -8     8     4      3  log[4]
         8    8         0     2     5      5  load (Load)

  data bytes: 10 (was 10, allowed 10)
  code bytes: 24 (was 36)
  code bytes saved: 12

  """

test "prints the new offsets and the saving, from a file or standard input" with scenarios {
  with_tool(() => {
    expect run_command("pan") == CommandResult { stdout: pan_report }
    expect run_command("", input: pan) == CommandResult { stdout: pan_report }
    expect run_command("-", input: pan) == CommandResult { stdout: pan_report }
    expect run_command("--help").stdout.contains("usage")
  })
}

const channel: [u8] = embed "../examples/channel.txt"

test "README.md's example gets the report that it shows" with scenarios {
  expect_output(channel.utf8_lossy(), """
    record Filter: size 68 (was 68), aim 0 (was 0)
      offset  was  from aim  size  uses  short  field
           0   64         0     1     6      6  depth
           4    0         4    64     0      0  taps[16]

    record Channel: size 76 (was 76), aim 68 (was 0)
      offset  was  from aim  size  uses  short  field
           0    4       -68    68     3      3  filter (Filter)
          68    0         0     4     9      9  gain
          72   72         4     1     5      5  mode

    data bytes: 152 (was 152, allowed 200)
    code bytes: 48 (was 74)
    code bytes saved: 26
    """)
}

const balance: [u8] = embed "../examples/balance.txt"

const balance_ending = """
  record Balance: size 304 (was 316), aim 180 (was 0)
    offset  was  from aim  size  uses  short  field
         0  124      -180    80    12      0  coarse (Filter)
        80  212      -100    80    21     19  fine (Filter)
       160    0       -20    21     0      0  serial[21]
       181  120         1     1    17     17  unit
       182  312         2     1    14     14  errors
       183  208         3     1    26     26  is_stable
       184  306         4     2     8      8  temperature
       186  292         6    14     5      5  display[14]
       200  308        20     4    34     34  net
       204  204        24     4    21     21  tare
       208   24        28    96     3      3  calibration[24]

  data bytes: 304 (was 316, allowed 400)
  code bytes: 416 (was 758)
  code bytes saved: 342

  """

// This one is annealed, so a machine that did that differently would print something else.
test "the balance gets the same proposal everywhere" with scenarios {
  with_tool(() => {
    expect run_command("", input: balance.utf8_lossy()).stdout.ends_with(balance_ending)
  })
}

test "a pointer keeps its aim unless another saves code" with scenarios {
  input = """
    width 1 reach -2..1 short 2 long 4
    record Kept aim 6 aim_cost 2
      log: u8[10]
    record Moved aim 6 aim_cost 2
      log: u8[10]
    use Kept.log[5] 4
    use Moved.log[1] 4
    use Moved.log[6] 1
    """

  expect_output(input, """
    record Kept: size 10 (was 10), aim 6 (was 6)
      offset  was  from aim  size  uses  short  field
           0    0        -6    10     4      4  log[10]

    record Moved: size 10 (was 10), aim 0 (was 6)
      offset  was  from aim  size  uses  short  field
           0    0         0    10     5      4  log[10]

    data bytes: 20 (was 20, allowed 20)
    code bytes: 22 (was 30)
    code bytes saved: 8
    """)
}

test "line ends can be mixed, and the uses of one field add up" with scenarios {
  input = "# A keypad\r\nwidth 1 reach 0..0 short 2 long 4\rrecord Keys aim_cost 50  # dear\r"
    + "  held: u8\n  code: u8\r\n\r\nuse Keys.held 5\nuse Keys.code 3\ruse Keys.code 4"

  report = """
    record Keys: size 2 (was 2), aim 0 (was 0)
      offset  was  from aim  size  uses  short  field
           0    1         0     1     7      7  code
           1    0         1     1     5      0  held

    data bytes: 2 (was 2, allowed 2)
    code bytes: 34 (was 38)
    code bytes saved: 4
    """

  expect_output(input, report, "-")
}

test "exits with 2 for input that it can't use" with scenarios {
  with_tool(() => {
    expect run_command("pan --effort 0").exit_code == 2
    expect run_command("x")
      == CommandResult { exit_code: 2, stderr: "reach: \"x\": no such file or folder\n" }
    expect run_command("", input: "record A\n  b: B\n") == CommandResult {
      exit_code: 2,
      stderr: "reach: line 2: no record named `B` is declared above\n",
    }
  })
}

test "exits with 2 for an aim that's outside its record" with scenarios {
  input = """
    width 1 reach -2..1 short 2 long 4
    record Pan aim 8
      flag: u8
      net: i32
    """

  with_tool(() => {
    expect run_command("", input: input) == CommandResult {
      exit_code: 2,
      stderr: "reach: line 2: the aim is outside the record's 8 bytes\n",
    }
  })
}

test "a reader that goes away ends the tool with 141" with scenarios {
  with_tool(() => {
    process = start_command("pan")
    process.close_output()
    expect process.wait_for_exit(1m) == 141
  })
}

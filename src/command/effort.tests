// Tests the command with --effort.
import server/scenarios { run_command }
import ../main { with_tool }

test "two nested records that fit at the default effort fit at a greater one" with scenarios {
  records = """
    width 1 reach -8..7 short 2 long 4
    width 4 reach -32..28 short 2 long 4 scaled
    record Inner instances 2
      f6: i16
      f8: i16[11]
      f10: f32
      f11: f32
      f20: i16
      f21: f32
      f22: u8
      f23: u32
      f24: u32
    record Outer
      f0: u32
      f5: f32 pinned
      f6: u8
      f9: u32
      f10: u32
      f11: Inner
      f13: u32
      f14: u8
      f15: i16
      f16: u8
      f17: u32
      f19: u8
      f21: f32
      f22: u8
      f23: i16[10]
      f24: i16 pinned
    use Inner.f24 7
    use Inner.f10 1
    use Outer.f10 1
    use Outer.f6 1
    """

  effort = each("10", "30", "100")
  with_tool(() => {
    expect run_command("--effort {effort}", input: "{records}\ndata 216").exit_code == 0
    expect run_command("--effort {effort} --least-data", input: records).stdout
      .contains("data bytes: 216 (")
  })
}

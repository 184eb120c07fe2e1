import ./model { Example }
import ./model/advice
import ./model/audit
import ./model/draw
import ./reader
import ./report

fn answer_report(example: Example, priority: Priority, effort: Effort = 1) -> Text? {
  firmware = reader.read_firmware(example.description())
  report.write(try answer(firmware, effort, priority).proposal)
}

// Allows the data that --least-data takes and `spare` bytes more.
fn expect_same_refusals(example: Example, spare: Int) {
  smallest = answer_report(example.with_limit(1 << 30), :data_first) else panic("the original fits")
  snug = example.with_limit(advice.totals_in(example, smallest).data_bytes + spare)
  code_first = answer_report(snug, :code_first)
  expect (code_first is none) == (answer_report(snug, :data_first) is none)
  if code_first is some(text) { _ = audit.expect_no_needless_change(snug, text) }
}

test "what fits with --least-data fits without it, and no order changes needlessly" (seed: u32) {
  expect_same_refusals(draw.with_holds(draw.example(seed, 3, 14)), each(0, 4))
}

test "what fits with --least-data fits without it, even if the data is shared out roughly" {
  expect_same_refusals(draw.close_trades(u32(each(0..6)), 26), each(0, 2))
}

test "more effort than the default never does worse, and keeps every rule" {
  example = draw.with_holds(draw.example(u32(each(0..12)), 4, 50)).with_limit(1 << 30)
  priority = each(Priority.all)
  [at_default_effort, at_more_effort] = [default_effort, default_effort + 1].map(effort => {
    text = answer_report(example, priority, effort) else panic("the original fits")
    if priority is :code_first { return (0, audit.expect_no_needless_change(example, text)) }
    totals = audit.expect_no_needless_padding(example, text)
    (totals.data_bytes, totals.code)
  }) else panic("there are two efforts")

  expect at_more_effort <= at_default_effort
}

import random
import ./model/audit
import ./model/draw
import ./proposal
import ./reader

test "whatever is suggested, the report keeps the holds and marks them" (seed: u32) {
  example = draw.with_holds(draw.example(seed, 4, 6)).with_limit(1 << 30)
  firmware = reader.read_firmware(example.description())
  var rng = random.new(seed)
  for _ in 0..20 {
    var suggestion = firmware.records.map(record => record.original())
    edit order = suggestion[rng.below(suggestion.size)].order
    order.swap(rng.below(order.size), rng.below(order.size))
    audit.expect_true_and_safe(
      example,
      write(proposal.judge(firmware, suggestion) else panic("the original fits")),
    )
  }
}

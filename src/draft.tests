import random
import ./cost
import ./firmware { Firmware }
import ./group
import ./layout
import ./model/draw
import ./reader

fn random_exchange(edit rng: random.Rng, group: Group) -> Exchange {
  member = rng.below(group.members.size)
  items = group.members[member].items
  cuts = List.filled_by(4, _ => items.start + rng.below(items.size() + 1)).sorted()
  left = Span { start: cuts[0], end: cuts[1] }
  Exchange { member, left, right: Span { start: cuts[2], end: cuts[3] } }
}

// The code and the data that the plain count finds, with only this draft's group rearranged.
fn plain_totals(firmware: Firmware, draft: Draft) -> (Int, Int) {
  var arrangements = firmware.records.map(record => record.original())
  for member, arrangement in draft.candidate().arrangements {
    arrangements[draft.group.members[member].record] = arrangement
  }

  layouts = layout.lay_out(firmware.records, arrangements)
  (cost.code_bytes(firmware, layouts), cost.data_bytes(firmware, layouts))
}

test "the running gain and size agree with the plain count after every move" (seed: u32) {
  firmware = reader.read_firmware(draw.example(seed, 4, 8).description())
  group = copy group.split(firmware)[0]
  var draft = Draft(group), rng = random.new(seed)
  (first_code, first_data) = plain_totals(firmware, draft)
  (first_gain, first_size) = (draft.gain, draft.data_bytes)
  for _ in 0..30 {
    exchange = random_exchange(edit rng, group)
    Exchange { member, left, right } = exchange
    var order = copy draft.order
    swap_spans(edit order[left.start..right.end], left.size(), right.size())
    preview = draft.preview(exchange)
    if preview.growth == 0 {
      draft.commit(exchange, preview)
      expect draft.order == order
    } else {
      before = draft.candidate()
      items = group.members[member].items
      change = Reorder { member, order: copy order[items.start..items.end] }
      draft.try_orders([change], -4, first_size + 8)
      was_kept = draft.gain >= before.score.gain - 4 and draft.data_bytes <= first_size + 8
      expect if draft.order == order { was_kept } else { draft.candidate() == before }
    }

    expect plain_totals(firmware, draft)
      == (first_code + first_gain - draft.gain, first_data + draft.data_bytes - first_size)
  }
}

test "spans of different sizes swap around what's between them" {
  var items = [1, 2, 3, 4, 5, 6, 7]
  swap_spans(edit items, 2, 3)
  expect items == [5, 6, 7, 3, 4, 1, 2]
}

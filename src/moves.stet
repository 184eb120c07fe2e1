// Makes the exchanges that annealing tries. Most random ones would change nothing or add padding,
// so these carry a used item toward its pointer, and move spans that keep the rest aligned.
import random { Rng }
import ./draft { Draft, Exchange }
import ./group { Group, Span }

// A span takes in only so many neighbors, since a longer one seldom pays.
const max_growth = 8

// An access, and one of the items on its path. `reach` counts the offsets that are short for it.
pub data Handle { access: Int, item: Int, member: Int, reach: Int }

pub fn Handle.new(group: Group, access: Int, item: Int) -> Handle {
  reach = group.accesses[access].high - group.accesses[access].low + 1
  Handle { access, item, member: group.items[item].member, reach }
}

// Two slots in a member's order.
pub data Pull { member: Int, from: Int, to: Int }

// Goes from an item's slot to one that would bring its access to a random spot in reach.
pub inline fn pull(draft: Draft, handle: Handle, edit rng: Rng) -> Pull {
  member = handle.member
  offset = draft.offsets[handle.item]
  target = offset + draft.shift_to_reach(handle.access) + rng.below(handle.reach)
  Pull { member, from: draft.slot_at(member, offset), to: draft.slot_at(member, target) }
}

// Grows a span around each slot until the two can trade places without moving anything else.
pub fn even_swap(group: Group, draft: Draft, pull: Pull) -> Exchange? {
  if pull.from == pull.to { return none }
  items = group.members[pull.member].items
  var left = span_at(min(pull.from, pull.to)), right = span_at(max(pull.from, pull.to))
  var mask = mask_at(group, draft, pull.from) | mask_at(group, draft, pull.to)
  for _ in 0..max_growth {
    (left_start, right_start) = (draft.start_of(left.start), draft.start_of(right.start))
    left_bytes = draft.end_of(left.end - 1) - left_start
    right_bytes = draft.end_of(right.end - 1) - right_start

    // First the spans have to be aligned alike, and then they have to be the same size.
    var added = 0
    if (left_start & mask) > (right_start & mask) {
      left.start -= 1
      added = left.start
    } else if (left_start & mask) < (right_start & mask) {
      right.start -= 1
      added = right.start
    } else if left_bytes < right_bytes {
      added = left.end
      left.end += 1
    } else if left_bytes > right_bytes {
      added = right.end
      right.end += 1
    } else {
      return Exchange { member: pull.member, left, right }
    }

    if left.end > right.start or right.end > items.end { return none }
    mask |= mask_at(group, draft, added)
  }

  none
}

// Moves an item past the other slot, and shifts all that's between. It takes along enough
// neighbors to start and end on a multiple of `grain`.
pub fn insertion(group: Group, draft: Draft, pull: Pull, grain: Int) -> Exchange? {
  items = group.members[pull.member].items
  moved = span_around(draft, items, pull.from, grain)
  spot = span_around(draft, items, pull.to, grain)
  if spot.end <= moved.start {
    Exchange { member: pull.member, left: Span { ..spot, end: spot.start }, right: moved }
  } else if moved.end <= spot.start {
    Exchange { member: pull.member, left: moved, right: Span { ..spot, start: spot.end } }
  } else {
    none
  }
}

// Swaps two items whatever their sizes. The order may then have to be fitted to the holds.
pub fn trade(member: Int, a: Int, b: Int) -> Exchange? {
  if a == b { return none }
  Exchange { member, left: span_at(min(a, b)), right: span_at(max(a, b)) }
}

// Cuts the order near a slot and swaps the two parts, which can bring busy items to an end.
pub fn rotation(group: Group, draft: Draft, member: Int, slot: Int, grain: Int) -> Exchange {
  items = group.members[member].items
  cut = span_around(draft, items, slot, grain).start
  Exchange { member, left: Span { ..items, end: cut }, right: Span { ..items, start: cut } }
}

fn span_around(draft: Draft, items: Span, slot: Int, grain: Int) -> Span {
  var span = span_at(slot)
  for _ in 0..max_growth {
    if (draft.start_of(span.start) & (grain - 1)) == 0 { break }
    span.start -= 1
  }

  for _ in 0..max_growth {
    if span.end == items.end or (draft.start_of(span.end) & (grain - 1)) == 0 { break }
    span.end += 1
  }

  span
}

fn span_at(slot: Int) -> Span { Span { start: slot, end: slot + 1 } }

// The bits that can't change in the offset of the item in a slot.
fn mask_at(group: Group, draft: Draft, slot: Int) -> Int {
  group.items[draft.order[slot]].kept_bits
}

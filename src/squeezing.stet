// Padding can buy code, but a group doesn't know how much data the others will leave it. So this
// takes a draft's padding away a record at a time, and offers the sizes that it passes through.
import ./candidate { Candidate }
import ./draft { Draft, Reorder }
import ./group { Group }
import ./ordering

// This bounds the memory that the offers take. Only a group of thousands of items has to skip any.
const max_offered_items = 1 << 22

// A new order that makes a member smaller, with the gain that's lost and the data that's freed.
data Squeeze { change: Reorder, loss: Int, bytes: Int }

fn Squeeze.price(self) -> F64 { F64(@loss) / F64(@bytes) }

// The padding that buys least goes first. It stops once the `smallest` draft would save as much.
// If it's thorough, it also goes for the padding ahead of a record's short uses.
pub fn offers(
  group: Group,
  take draft: Draft,
  smallest: Draft,
  is_thorough: Bool = false,
) -> List<Candidate> {
  members = group.all_members()
  spacing = (draft.gain - smallest.gain) * group.items.size / max_offered_items
  var found: List<Candidate> = [draft.candidate()], next_offer = Int.max_value()

  // A record that shrinks can leave padding in those that hold it, so this goes round again.
  loop {
    plan = members.filter_map(member => best_squeeze(group, draft, smallest, member, is_thorough))
    if plan.is_empty() { break }
    for planned in plan.sorted_by(each => each.price()) {
      // If those before it have made it dearer, it waits for the next round.
      member = planned.change.member
      squeeze = best_squeeze(group, draft, smallest, member, is_thorough) else continue
      if squeeze.loss > max(planned.loss, 0) { continue }
      if squeeze.loss > 0 and draft.gain <= next_offer {
        found.push(draft.candidate())
        next_offer = draft.gain - spacing
      }

      if draft.gain - squeeze.loss <= smallest.gain { return found }
      draft.try_orders([squeeze.change], Int.min_value(), draft.data_bytes)
    }
  }

  found.push(draft.candidate())
  found
}

// Returns none unless the member takes up data, and has padding that it can do without.
fn best_squeeze(
  group: Group,
  draft: Draft,
  smallest: Draft,
  member: Int,
  is_thorough: Bool,
) -> Squeeze? {
  if draft.spare_bytes(member) == 0 { return none }

  // Closing up the order that it has keeps most of its tuning, and all of it if no short use moves.
  order = draft.order_of(member)
  last_busy = order.find_last_where(item => not draft.is_idle(item)) else -1
  var changes: List<Reorder> = [
    closed_up(group, draft, member, 0),
    closed_up(group, draft, member, last_busy + 1),
    smallest.reorder_of(member),
  ]

  if is_thorough { changes.push(idle_closed_up(group, draft, member)) }
  squeezes = changes.filter_map(change => squeeze_by(group, draft, change))
  squeezes.min_by(squeeze => squeeze.loss)
}

// Keeps a member's first items where they are, and takes the padding out of the rest.
fn closed_up(group: Group, draft: Draft, member: Int, kept: Int) -> Reorder {
  order = draft.order_of(member)
  start = draft.end_of_first(member, kept)
  rest = ordering.without_padding(group, order[kept..], draft.bytes, start)
  Reorder { member, order: order[..kept].list() + rest }
}

// Cuts an order at multiples of the record's alignment. The pieces with padding and no short use go
// to the end and are closed up, wherever they were, and the rest keep their layouts.
fn idle_closed_up(group: Group, draft: Draft, member: Int) -> Reorder {
  about = group.members[member]
  var kept = List<Int>(), moved = List<Int>(), start = about.items.start
  for stop in about.items.start + 1..=about.items.end {
    end = if stop < about.items.end { draft.start_of(stop) } else { draft.sizes[member] }
    if end % about.alignment != 0 { continue }
    piece = draft.order[start..stop]
    is_padded = piece.sum(item => draft.bytes[item]) < end - draft.start_of(start)
    if is_padded and piece.all(item => draft.is_idle(item)) {
      moved.extend(piece)
    } else {
      kept.extend(piece)
    }

    start = stop
  }

  kept_end = if kept.last() is some(last) { draft.offsets[last] + draft.bytes[last] } else { 0 }
  Reorder { member, order: kept + ordering.without_padding(group, moved, draft.bytes, kept_end) }
}

fn squeeze_by(group: Group, draft: Draft, take change: Reorder) -> Squeeze? {
  member = change.member
  var trial = copy draft
  trial.try_orders([change], Int.min_value(), draft.data_bytes)
  bytes = (draft.sizes[member] - trial.sizes[member]) * group.members[member].copies
  if bytes > 0 { Squeeze { change, loss: draft.gain - trial.gain, bytes } } else { none }
}

// Takes padding out of a lone record by moving one item at a time, where that costs no code. The
// other searches may miss such a move, but this one tries them all.
import ./candidate { Candidate }
import ./draft { Draft, Reorder, aligned }
import ./group { Group, Item }

// If the group is a lone record, no one move makes the result smaller without losing some gain.
pub fn with_less_padding(group: Group, candidate: Candidate) -> Candidate {
  if not group.is_lone() or candidate.score.data_bytes == group.data_lower_bound() {
    return candidate
  }

  // One move can make way for another, so this goes round until every item has been stuck.
  var draft = Draft.of(group, candidate), item = 0, stuck = 0
  while stuck < group.items.size and draft.spare_bytes(0) > 0 {
    stuck = if try_moving(group, edit draft, item) { 0 } else { stuck + 1 }
    item = (item + 1) % group.items.size
  }

  if draft.data_bytes < candidate.score.data_bytes { draft.candidate() } else { candidate }
}

// Returns false if there's no place for an item that saves data and loses no gain.
fn try_moving(group: Group, edit draft: Draft, item: Int) -> Bool {
  rest = draft.order.filter(other => other != item)
  before = draft.data_bytes
  for slot in slots_that_save_data(group, draft, item, rest) {
    var order = copy rest
    order.insert(slot, item)
    draft.try_orders([Reorder { member: 0, order }], 0, before)
    if draft.data_bytes < before { return true }
  }

  false
}

// The slots among the `rest` where an item would keep the holds and make the record smaller. Laying
// out each of those orders would take too long for a large record. So this works out where the
// items before each slot end, and where they'd have to end for the sake of those after it.
fn slots_that_save_data(group: Group, draft: Draft, item: Int, rest: [Int]) -> List<Int> {
  if group.items[item].is_tail { return [] }
  var ends: List<Int> = [0]
  for other in rest {
    if group.items[other].is_tail { break }
    ends.push(end_after(group.items[other], draft.bytes[other], ends[ends.size - 1]) else break)
  }

  var slots = List<Int>(), goal = Ends { low: 0, high: draft.sizes[0] - group.members[0].alignment }
  for slot in reverse 0..=rest.size {
    if slot < rest.size {
      goal = goal.before(group.items[rest[slot]], draft.bytes[rest[slot]])
    }

    start = ends.get(slot) else continue
    end = end_after(group.items[item], draft.bytes[item], start) else continue
    if goal.has(end) { slots.push(slot) }
  }

  slots
}

// Where an item ends if it follows the offset `end`, unless that would break a hold.
fn end_after(item: Item, bytes: Int, end: Int) -> Int? {
  offset = aligned(end, item.alignment)
  if item.may_start_at(offset) { offset + bytes } else { none }
}

// The offsets from `low` to `high` whose remainder by 8 has its bit set in `remainders`.
data Ends { low: Int, high: Int, remainders: Int = every_remainder }

const every_remainder = 0xff

fn Ends.has(self, end: Int) -> Bool { @low <= end <= @high and @has_remainder(end) }
fn Ends.has_remainder(self, end: Int) -> Bool { ((@remainders >> (end & 7)) & 1) == 1 }

// The offsets that an item can follow, if it's to keep its holds and end at one of these.
inline fn Ends.before(self, item: Item, bytes: Int) -> Ends {
  if item.is_pinned() {
    pin = item.original_offset
    remainders = if @has(pin + bytes) { every_remainder } else { 0 }
    return Ends { low: pin - item.alignment + 1, high: pin, remainders }
  }

  low = aligned(@low - bytes, item.alignment) - item.alignment + 1
  high = (@high - bytes) & -item.alignment

  // Only a run ever rules out a remainder.
  if @remainders == every_remainder and item.kept_bits < item.alignment {
    return Ends { low, high }
  }

  var remainders = 0
  for start in 0..8 {
    if end_after(item, bytes, start) is some(end) and @has_remainder(end) {
      remainders |= 1 << start
    }
  }

  Ends { low, high, remainders }
}

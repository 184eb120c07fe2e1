// Builds an order for one member, with its busiest items together or with the least padding.
import ./group { Group }

// Returns an order whose busiest items come about `lead` bytes from the start, with quieter ones
// on both sides. `bytes` has each item's size. Holds can force a record to keep some `padding`,
// which then goes among the quietest items.
pub fn busiest_together(
  group: Group,
  member: Int,
  bytes: [Int],
  lead: Int,
  padding: Int = 0,
) -> List<Int> {
  about = group.members[member]
  ranked = List
    .filled_by(about.items.size(), at => about.items.start + at)
    .sorted_by(item => { -F64(gain_through(group, item)) / F64(bytes[item]) })

  quiet = with_padding(group, ranked, bytes, padding, about.alignment)
  set_aside = Set.of(quiet)
  busy = ranked.filter(item => not set_aside.has(item))
  ordered = without_padding(group, busy, bytes, 0) + quiet

  // A block that's a multiple of the record's alignment can go on either side with no padding.
  var before = List<Int>(), after = List<Int>(), before_bytes = 0, after_bytes = 0
  var block = List<Int>(), block_bytes = 0
  for item in ordered {
    block.push(item)
    block_bytes = block_bytes.round_up(group.items[item].alignment) + bytes[item]
    if block_bytes % about.alignment != 0 { continue }
    if before_bytes < min(lead, after_bytes) {
      before.extend(block)
      before_bytes += block_bytes
    } else {
      after.extend(block)
      after_bytes += block_bytes
    }

    block.clear()
    block_bytes = 0
  }

  before.reversed() + after + block
}

// Pairs some of the last ranked items, each narrow one before a wide one, to make up an amount of
// padding. The end of the record makes up what's less than its alignment.
fn with_padding(
  group: Group,
  ranked: [Int],
  bytes: [Int],
  padding: Int,
  alignment: Int,
) -> List<Int> {
  wide_alignment = min(alignment, 4)
  var narrow = Deque<Int>(), wide = Deque<Int>()
  var order = List<Int>(), end = 0, missing = padding
  for item in reverse ranked {
    if missing < alignment { break }
    about = group.items[item]
    if about.is_held() { continue }
    if about.alignment >= wide_alignment { wide.push_back(item) }
    if bytes[item] % wide_alignment != 0 { narrow.push_back(item) }
    if narrow.is_empty() or wide.is_empty() { continue }
    for next in [narrow.pop_front(), wide.pop_front()] {
      each = next else panic("neither queue is empty")
      offset = end.round_up(group.items[each].alignment)
      missing -= offset - end
      end = offset + bytes[each]
      order.push(each)
    }
  }

  order
}

// From the offset `start`, takes the first of the ranked items that needs no padding, again and
// again. So there's padding only once the narrower items are used up, which no order could avoid.
pub fn without_padding(group: Group, ranked: [Int], bytes: [Int], start: Int) -> List<Int> {
  // For each alignment, the ranks of the items that are left, with the first one last.
  var waiting = List.filled(4, List<Int>())
  for rank, item in reverse ranked {
    waiting[u64(group.items[item].alignment).trailing_zeros()].push(rank)
  }

  var order = List<Int>(), end = start
  while order.size < ranked.size {
    fitting = [0, 1, 2, 3].filter(bits => end % (1 << bits) == 0 and not waiting[bits].is_empty())
    if fitting.min_by(bits => waiting[bits][waiting[bits].size - 1]) is some(bits) {
      item = ranked[waiting[bits].pop() else panic("a fitting list isn't empty")]
      order.push(item)
      end += bytes[item]
    } else {
      end += 1
    }
  }

  order
}

// Trades places only among items of one form, so that the busiest come nearest to the offset
// `center`. That keeps the record's size and its holds, however little room they leave.
pub fn busiest_near(
  group: Group,
  order: [Int],
  offsets: [Int],
  bytes: [Int],
  center: Int,
) -> List<Int> {
  var traded = copy order
  slots = List
    .filled_by(order.size, slot => slot)
    .sorted_by(slot => (offsets[order[slot]] - center).abs())
  for _, alike in slots.group_by(slot => group.items[order[slot]].form(bytes[order[slot]])) {
    items = alike.map(slot => order[slot]).sorted_by(item => -gain_through(group, item))
    for at, slot in alike { traded[slot] = items[at] }
  }

  traded
}

fn gain_through(group: Group, item: Int) -> Int {
  group.passing_through(item).sum(access => group.accesses[access].gain)
}

// The moves that the search makes on a Draft. Each swaps two spans of items in one member's order.
part of draft

// The spans are of slots in the order, and `left` ends before `right` starts. If one of them is
// empty, the other just moves there.
pub data Exchange { member: Int, left: Span, right: Span }

// What an exchange would do if the aims and the other members stayed as they are.
pub data Preview { gain: Int, growth: Int }

data Shift { item: Int, by: Int }

// Takes time only for the items whose offsets would change, so swapping spans of the same size is
// as quick in a large record as in a small one.
pub fn Draft.preview(edit self, exchange: Exchange) -> Preview {
  Exchange { member, left, right } = exchange
  about = @group.members[member]
  @shifts.clear()
  var end = if left.start == about.items.start { 0 } else { @end_of(left.start - 1) }
  end = @slide(right.start, right.end, end)
  end = @slide(left.end, right.start, end)
  end = @slide(left.start, left.end, end)
  end = @slide(right.end, about.items.end, end)

  var gain = 0
  for shift in @shifts {
    passing = @group.passing_through(shift.item)
    for access in passing {
      gain += @marks[access].gain(shift.by) - @marks[access].gain(0)
    }

    @work += 1 + passing.size
  }

  Preview { gain, growth: aligned(end, about.alignment) - @sizes[member] }
}

// Notes how a span's items would shift if it followed the offset `after`, and returns its new end.
inline fn Draft.slide(edit self, start: Int, stop: Int, after: Int) -> Int {
  var end = after
  for item in @order[start..stop] {
    offset = aligned(end, @group.items[item].alignment)
    if offset == @offsets[item] { return @end_of(stop - 1) }
    @shifts.push(Shift { item, by: offset - @offsets[item] })
    end = offset + @bytes[item]
  }

  end
}

// Whether the exchange that was last previewed keeps its own member's holds.
pub fn Draft.preview_keeps_holds(self, exchange: Exchange) -> Bool {
  about = @group.members[exchange.member]
  if not about.has_holds { return true }
  (exchange.right.end < about.items.end or not @group.items[about.items.end - 1].is_tail)
    and @shifts.all(shift => (shift.by & @group.items[shift.item].kept_bits) == 0)
}

pub fn Draft.start_of(self, slot: Int) -> Int { @offsets[@order[slot]] }
pub fn Draft.end_of(self, slot: Int) -> Int { @start_of(slot) + @bytes[@order[slot]] }

// Makes the exchange that was last previewed. It mustn't change the member's size.
pub fn Draft.commit(edit self, exchange: Exchange, preview: Preview) {
  require preview.growth == 0

  for shift in @shifts {
    @offsets[shift.item] += shift.by
    for access in @group.passing_through(shift.item) { @marks[access].past_low += shift.by }
  }

  @gain += preview.gain
  Exchange { left, right, .. } = exchange
  if left.size() == right.size() {
    for at in 0..left.size() { @order.swap(left.start + at, right.start + at) }
  } else {
    swap_spans(edit @order[left.start..right.end], left.size(), right.size())
    @work += (right.end - left.start) / 16
  }
}

// Swaps the first `left` items with the last `right`.
pub fn swap_spans(edit items: [Int], left: Int, right: Int) {
  items.reverse()
  items[..right].reverse()
  items[right..items.size - left].reverse()
  items[items.size - left..].reverse()
}

pub data Reorder { member: Int, order: List<Int> }

pub fn Draft.reorder_of(self, member: Int) -> Reorder {
  Reorder { member, order: copy @order_of(member) }
}

// Gives members any new orders, lays out all that holds them again, and aims their pointers afresh.
// An order that would then break a hold is fitted to it. This is undone unless that succeeds, the
// gain changes by at least `min_gain_change` and the data fits.
pub fn Draft.try_orders(edit self, changes: [Reorder], min_gain_change: Int, data_limit: Int) {
  affected = @group.with_holders(changes.map(change => change.member))
  var old_orders = changes.map(change => @reorder_of(change.member)), is_placed = true
  old_aims = affected.map(member => @aims[member])
  old_gain = @gain
  for change in changes { @set_order(change.member, change.order) }
  for member in affected {
    is_placed = @place_within_holds(member, edit old_orders)
    if not is_placed { break }
    @aim_best(member)
    about = @group.members[member]
    @work += 100 + 2 * about.items.size() + 10 * about.accesses.size()
  }

  if is_placed and @gain - old_gain >= min_gain_change and @data_bytes <= data_limit { return }
  for change in reverse old_orders { @set_order(change.member, change.order) }
  for at, member in affected {
    @place(member)
    @set_aim(member, old_aims[at], @windows(member))
  }
}

// Returns false if it found no order that keeps the holds. Any that it replaces joins `old_orders`.
fn Draft.place_within_holds(edit self, member: Int, edit old_orders: List<Reorder>) -> Bool {
  @place(member)
  if @keeps_holds(member) { return true }
  found = fitting.fit(@group, member, @order_of(member), @bytes)
  @work += found.work
  order = found.order else return false
  old_orders.push(@reorder_of(member))
  @set_order(member, order)
  @place(member)
  true
}

// Returns the slot of the member's last item that starts at or before an offset, or else its
// first.
pub fn Draft.slot_at(self, member: Int, offset: Int) -> Int {
  items = @group.members[member].items
  var slot = items.start, count = items.size()
  while count > 1 {
    half = count >> 1
    slot += half * Int(@start_of(slot + half) <= offset)
    count -= half
  }

  slot
}

// A group's arrangement while it's being searched, with its offsets and its gain kept up to date.
part exchange

import ./aims { Window }
import ./candidate { Candidate, Score }
import ./firmware { Arrangement }
import ./fitting
import ./group { Group, Span }

// Where an access stands. It saves `worth` bytes if `past_low` is from 0 to `limit`. An offset is
// always a multiple of its width, so whether a scaled instruction fits depends only on the aim, and
// `worth` is 0 if it doesn't.
data Mark { past_low: Int = 0, limit: Int = 0, worth: Int = 0 }

fn Mark.gain(self, shift: Int) -> Int {
  @worth * Int(u64.wrap(@past_low + shift) <= u64.wrap(@limit))
}

// A member's items fill the same span of `order` as they do of the group's list.
pub type Draft {
  group: read Group,
  pub readonly order: List<Int>,
  pub readonly offsets: List<Int>,  // by item
  pub readonly bytes: List<Int>,    // by item
  pub readonly sizes: List<Int>,    // by member
  pub readonly aims: List<Int>,     // by member
  marks: List<Mark>,                // by access
  pub readonly gain: Int = 0,
  pub readonly data_bytes: Int = 0,
  shifts: List<Shift> = [],  // what the last preview found
  // the time spent on moves, in rough steps that every machine counts alike
  pub readonly work: Int = 0,
}

// A budget allows for this many more things than there are, or a few would hardly be searched.
const budget_margin = 50

// The work that a search may spend on `count` items, hops or the like.
pub fn budget(work_for_each: Int, count: Int) -> Int { work_for_each * (count + budget_margin) }

// Starts from the original orders, with the best aims for them.
pub fn Draft.new(group: Group) -> Draft {
  var draft = Draft {
    group,
    order: List.filled_by(group.items.size, item => item),
    offsets: List.filled(group.items.size, 0),
    bytes: List.filled(group.items.size, 0),
    sizes: List.filled(group.members.size, 0),
    aims: List.filled(group.members.size, 0),
    marks: List.filled(group.accesses.size, Mark {}),
  }

  for member in 0..group.members.size { draft.refresh(member) }
  draft
}

// Takes up a candidate's orders again, with the best aims for them.
pub fn Draft.of(group: Group, candidate: Candidate) -> Draft {
  var draft = Draft(group)
  for member, arrangement in candidate.arrangements {
    first = group.members[member].items.start
    draft.set_order(member, arrangement.order.map(item => first + item))
    draft.refresh(member)
  }

  draft
}

// Gives a member a new order, which counts once it's been refreshed.
pub fn Draft.set_order(edit self, member: Int, order: [Int]) {
  items = @group.members[member].items
  @order[items.start..items.end].copy_from(order)
}

pub fn Draft.order_of(self, member: Int) -> [Int] {
  items = @group.members[member].items
  @order[items.start..items.end]
}

// Lays out a member and aims its pointer. Those that hold it have to be refreshed afterward.
pub fn Draft.refresh(edit self, member: Int) {
  @place(member)
  @aim_best(member)
}

// Works out a member's offsets from its order, and from the sizes of the members that it nests.
pub fn Draft.place(edit self, member: Int) {
  about = @group.members[member]
  var end = 0
  for slot in about.items.start..about.items.end {
    item = @order[slot]
    @bytes[item] = @group.items[item].count * @group.items[item].stride(@sizes)
    @offsets[item] = aligned(end, @group.items[item].alignment)
    end = @offsets[item] + @bytes[item]
  }

  size = aligned(end, about.alignment)
  @data_bytes += about.instances * (size - @sizes[member])
  @sizes[member] = size
}

// Whether a member keeps its holds, as it was last laid out.
pub fn Draft.keeps_holds(self, member: Int) -> Bool {
  about = @group.members[member]
  if not about.has_holds { return true }
  last = about.items.end - 1
  (@order[last] == last or not @group.items[last].is_tail)
    and @order_of(member).all(item => @group.items[item].may_start_at(@offsets[item]))
}

pub fn aligned(offset: Int, alignment: Int) -> Int { (offset + alignment - 1) & -alignment }

// Lists the aims that would make each of a member's accesses short.
fn Draft.windows(self, member: Int) -> List<Window> {
  accesses = @group.members[member].accesses
  @group.accesses[accesses.start..accesses.end].map(access => {
    var offset = 0
    for hop in @group.hops[access.hops.start..access.hops.end] {
      offset += @offsets[hop.item] + hop.index * @group.items[hop.item].stride(@sizes)
    }

    Window {
      first: offset - access.high,
      last: offset - access.low,
      step: access.step,
      gain: access.gain,
    }
  })
}

// Aims a member's pointer for the offsets that it has now, and brings the gain up to date.
pub fn Draft.aim_best(edit self, member: Int) {
  about = @group.members[member]
  windows = @windows(member)
  aim = aims.best(windows, @sizes[member], about.aim_cost, about.original_aim)
  @set_aim(member, aim.offset, windows)
}

fn Draft.set_aim(edit self, member: Int, aim: Int, windows: [Window]) {
  about = @group.members[member]
  @gain += about.aim_cost * (Int(@aims[member] != 0) - Int(aim != 0))
  @aims[member] = aim
  for at, window in windows {
    edit mark = @marks[about.accesses.start + at]
    worth = if (aim & (window.step - 1)) == 0 { window.gain } else { 0 }
    fresh = Mark { past_low: window.last - aim, limit: window.last - window.first, worth }
    @gain += fresh.gain(0) - mark.gain(0)
    mark = fresh
  }
}

// The least shift of its scalar that would put an access in reach.
pub fn Draft.shift_to_reach(self, access: Int) -> Int { -@marks[access].past_low }

// Whether no short access goes through an item.
pub fn Draft.is_idle(self, item: Int) -> Bool {
  @group.passing_through(item).all(access => @marks[access].gain(0) == 0)
}

// The most padding that a member could shed, or 0 if it takes up no data.
pub fn Draft.spare_bytes(self, member: Int) -> Int {
  if @group.members[member].copies == 0 { return 0 }
  @sizes[member] - @group.least_size(member, @bytes)
}

// Where a member's first `count` items end.
pub fn Draft.end_of_first(self, member: Int, count: Int) -> Int {
  if count == 0 { 0 } else { @end_of(@group.members[member].items.start + count - 1) }
}

pub fn Draft.score(self) -> Score {
  var moved = 0
  for member in 0..@group.members.size {
    var position = 0
    for item in @order_of(member) {
      declared = @group.items[item].declared
      if declared.start != position { moved += declared.size() }
      position += declared.size()
    }
  }

  Score { gain: @gain, moved, data_bytes: @data_bytes }
}

pub fn Draft.candidate(self) -> Candidate {
  arrangements = List.filled_by(@group.members.size, member => {
    first = @group.members[member].items.start
    Arrangement { order: @order_of(member).map(item => Size(item - first)), aim: @aims[member] }
  })

  Candidate { score: @score(), arrangements }
}

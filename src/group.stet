// Splits a firmware into groups of records that can be searched apart, and flattens each group into
// lists that are quick to walk. Records are in one group if nesting links them. A fixed record is
// only so many bytes to those that hold it, so it links nothing.
import graph
import ./firmware { Firmware, Record, Step }
import ./holds
import ./layout { Layout }
import ./paths

// Positions from `start` up to `end` in one of a Group's lists.
pub data Span { start: Int = 0, end: Int = 0 }

pub fn Span.size(self) -> Int { @end - @start }

// A record. `holders` are the members that nest it directly.
pub data Member {
  record: Size,
  items: Span,
  accesses: Span,  // those through its own pointer
  holders: List<Int> = [],
  alignment: Int,
  instances: Int,
  copies: Int,  // with those inside other records
  original_aim: Int,
  aim_cost: Int,
  has_holds: Bool,
}

// What the search moves as one: a field, a run or several that overlap, or all of a fixed record.
// It's `count` copies of the member `inner`, or else `count` plain bytes. The search's orders are
// of items, and "field" always means one that a record declares.
pub data Item {
  member: Int,
  inner: Int? = none,
  count: Int,
  alignment: Int,  // of its first field, which decides where it starts
  passing: Span = Span {},
  // These bits of its offset have to stay as they are. A run keeps its distances only if it moves
  // by a multiple of its widest alignment, and a pin can't move at all.
  kept_bits: Int,
  original_offset: Int,
  is_tail: Bool = false,
  declared: Span,  // the record's fields that it stands for
}

const every_bit = -1

pub fn Item.is_pinned(self) -> Bool { @kept_bits == every_bit }
pub fn Item.is_held(self) -> Bool { @is_pinned() or @is_tail or @declared.size() > 1 }

// The bytes in each of the `count` things that it's made of, if `sizes` has each member's size.
pub fn Item.stride(self, sizes: [Int]) -> Int {
  if @inner is some(inner) { sizes[inner] } else { 1 }
}

pub fn Item.may_start_at(self, offset: Int) -> Bool {
  ((offset - @original_offset) & @kept_bits) == 0
}

// Items of one form can trade places without moving anything else, or breaking a hold.
pub data Form { bytes: Int, alignment: Int, kept_bits: Int, kept: Int, is_tail: Bool }

pub fn Item.form(self, bytes: Int) -> Form {
  kept = @original_offset & @kept_bits
  Form { bytes, alignment: @alignment, kept_bits: @kept_bits, kept, is_tail: @is_tail }
}

// Where a record went in its group: its member, and the item for each of its fields.
data Place { member: Int, item_by_field: List<Int> }

// All the uses of one scalar through one pointer, which save `gain` bytes if they're short.
pub data Access { pointer: Int, hops: Span, low: Int, high: Int, step: Int, gain: Int }

// `index` counts the item's copies of a member, or its bytes.
pub data Hop { item: Int, index: Int }

// A member comes after those that it nests. `passing` lists the accesses whose paths go through
// each item, which are the ones that move when it does.
pub data Group {
  members: List<Member> = [],
  items: List<Item> = [],
  accesses: List<Access> = [],
  hops: List<Hop> = [],
  passing: List<Int> = [],
  possible_gain: Int = 0,  // if every access were short
  reach_behind: Int = 0,   // the farthest that any access reaches behind its pointer
}

pub fn Group.passing_through(self, item: Int) -> [Int] {
  @passing[@items[item].passing.start..@items[item].passing.end]
}

pub fn Group.all_members(self) -> List<Int> { List.filled_by(@members.size, member => member) }

// Whether it's one record, which nesting links to no other.
pub fn Group.is_lone(self) -> Bool { @members.size == 1 }

pub fn Group.has_holds(self) -> Bool { @members.any(member => member.has_holds) }

pub fn split(firmware: Firmware) -> List<Group> {
  fixed = holds.fixed_records(firmware.records)
  with_tail = holds.records_with_tails(firmware.records)
  var links = graph.UnionFind.new()
  for at, record in firmware.records {
    for field in record.fields {
      if field.element is :record(inner) and not fixed[inner] { _ = links.union(at, inner) }
    }
  }

  var uses_by_pointer = List.filled(firmware.records.size, Map<List<Step>, Access>())
  for use in firmware.uses {
    instructions = use.instructions
    gain = use.count * (instructions.long_bytes - instructions.short_bytes)
    if gain == 0 { continue }
    access = Access {
      pointer: 0,
      hops: Span {},
      low: instructions.low,
      high: instructions.high,
      step: if instructions.is_scaled { instructions.width } else { 1 },
      gain: 0,
    }

    uses_by_pointer[use.pointer].get_or_insert(use.path, access).gain += gain
  }

  layouts = layout.original(firmware.records)
  var groups = Map<Int, Group>(), places = List<Place>()
  for at, by_path in uses_by_pointer {
    edit group = groups.get_or_insert(links.find(at), Group {})
    place = group.add_member(firmware.records, at, layouts, fixed, with_tail[at], places)
    places.push(place)
    for path, access in by_path {
      hops = group.add_hops(firmware.records, layouts, places, path)
      group.add_access(access, hops)
    }
  }

  var finished = groups.values()
  for edit group in finished {
    group.index_passing()
    group.count_copies()
  }

  finished
}

// Adds the record `at` as a member. `places` has those before it.
fn Group.add_member(
  edit self,
  records: [Record],
  at: Size,
  layouts: [Layout],
  fixed: [Bool],
  has_tail: Bool,
  places: [Place],
) -> Place {
  (record, offsets, member) = (records[at], layouts[at].offsets, @members.size)
  first_item = @items.size
  var item_by_field = List<Int>()
  for position, field in record.fields {
    shape = layout.shape_of(field, layouts)
    if position > 0 and (fixed[at] or field.is_tied) {
      edit joined = @items[@items.size - 1]
      joined.declared.end += 1
      joined.count = offsets[position] + shape.size - joined.original_offset
      joined.kept_bits |= shape.alignment - 1
    } else {
      var item = Item {
        member,
        count: shape.size,
        alignment: shape.alignment,
        kept_bits: shape.alignment - 1,
        original_offset: offsets[position],
        declared: Span { start: position, end: position + 1 },
      }

      if field.element is :record(nested) and not fixed[nested] {
        inner = places[nested].member
        item = Item { ..item, inner, count: field.count }
        if @members[inner].holders.last() != member { @members[inner].holders.push(member) }
      }

      @items.push(item)
    }

    if field.is_pinned { @items[@items.size - 1].kept_bits = every_bit }
    item_by_field.push(@items.size - 1)
  }

  @items[@items.size - 1].is_tail = has_tail
  @members.push(Member {
    record: at,
    items: Span { start: first_item, end: @items.size },
    accesses: Span { start: @accesses.size, end: @accesses.size },
    alignment: layouts[at].alignment,
    instances: record.instances,
    copies: record.instances,
    original_aim: record.aim,
    aim_cost: record.aim_cost,
    has_holds: @items[first_item..].any(item => item.is_held()),
  })

  Place { member, item_by_field }
}

// Follows a path as far as its first item of plain bytes, inside which nothing moves.
fn Group.add_hops(
  edit self,
  records: [Record],
  layouts: [Layout],
  places: [Place],
  path: [Step],
) -> Span {
  start = @hops.size
  for depth, step in path {
    item = places[step.record].item_by_field[step.field]
    if @items[item].inner is none {
      offset = paths.offset_of(records, layouts, path[depth..])
      @hops.push(Hop { item, index: offset - @items[item].original_offset })
      break
    }

    @hops.push(Hop { item, index: step.index })
  }

  Span { start, end: @hops.size }
}

// Adds an access through the last member's pointer.
fn Group.add_access(edit self, access: Access, hops: Span) {
  pointer = @members.size - 1
  @accesses.push(Access { ..access, pointer, hops })
  @members[pointer].accesses.end = @accesses.size
  @possible_gain += access.gain
  @reach_behind = max(@reach_behind, -access.low)
}

// Turns an order of a member's items, counted from its first, into the order of its record's
// fields.
pub fn Group.record_order(self, member: Int, order: [Size]) -> List<Size> {
  first = @members[member].items.start
  order.flat_map(at => {
    declared = @items[first + at].declared
    List.filled_by(declared.size(), within => Size(declared.start + within))
  })
}

fn Group.count_copies(edit self) {
  for item in reverse @items {
    if item.inner is some(inner) {
      @members[inner].copies += item.count * @members[item.member].copies
    }
  }
}

fn Group.index_passing(edit self) {
  var by_item = List.filled(@items.size, List<Int>())
  for at, access in @accesses {
    for hop in @hops[access.hops.start..access.hops.end] { by_item[hop.item].push(at) }
  }

  for item, accesses in by_item {
    @items[item].passing = Span { start: @passing.size, end: @passing.size + accesses.size }
    @passing.extend(accesses)
  }
}

// Returns some members and all that hold them, at any depth, with inner ones first.
pub fn Group.with_holders(self, members: [Int]) -> List<Int> {
  var found = copy members, seen = Set.of(members), next = 0
  while next < found.size {
    for holder in @members[found[next]].holders {
      if seen.add(holder) { found.push(holder) }
    }

    next += 1
  }

  found.sort()
  found
}

// No order makes a member smaller than this, if `bytes` has each item's size. Without holds, some
// order makes it just this size.
pub fn Group.least_size(self, member: Int, bytes: [Int]) -> Int {
  about = @members[member]
  var reached = 0
  for item in about.items.start..about.items.end {
    if @items[item].is_pinned() {
      reached = @items[item].original_offset + bytes[item]
    } else if @items[item].is_tail {
      reached += bytes[item]
    }
  }

  max(bytes[about.items.start..about.items.end].sum(), reached).round_up(about.alignment)
}

// No orders take less data than this.
pub fn Group.data_lower_bound(self) -> Int {
  var bytes = List<Int>(), sizes = List<Int>()
  for member, about in @members {
    for item in @items[about.items.start..about.items.end] {
      bytes.push(item.count * item.stride(sizes))
    }

    sizes.push(@least_size(member, bytes))
  }

  List.filled_by(sizes.size, member => @members[member].instances * sizes[member]).sum()
}

// Splits a firmware into groups of records that can be searched apart, and flattens each group into
// lists that are quick to walk. Records are in one group if nesting links them.
import graph
import ./firmware { Firmware, Record, Step }
import ./layout { Layout }

// Positions from `start` up to `end` in one of a Group's lists.
pub data Span { start: Int = 0, end: Int = 0 }

pub fn Span.size(self) -> Int { @end - @start }

// A record. `holders` are the members that nest it directly.
pub data Member {
  record: Size,
  fields: Span,
  accesses: Span = Span {},  // those through its own pointer
  holders: List<Int> = [],
  alignment: Int,
  instances: Int,
  copies: Int,  // with those inside other records
  original_aim: Int,
  aim_cost: Int,
}

// A field. A scalar's alignment is also its width.
pub data Item { member: Int, inner: Int?, count: Int, alignment: Int, passing: Span = Span {} }

// All the uses of one scalar through one pointer, which save `gain` bytes if they're short.
pub data Access { pointer: Int, hops: Span, low: Int, high: Int, step: Int, gain: Int }

pub data Hop { field: Int, index: Int }

// A member comes after those that it nests. `passing` lists the accesses whose paths go through
// each field, which are the ones that move when it does.
pub data Group {
  members: List<Member> = [],
  fields: List<Item> = [],
  accesses: List<Access> = [],
  hops: List<Hop> = [],
  passing: List<Int> = [],
  possible_gain: Int = 0,  // if every access were short
  reach_behind: Int = 0,   // the farthest that any access reaches behind its pointer
}

pub fn Group.passing_through(self, field: Int) -> [Int] {
  @passing[@fields[field].passing.start..@fields[field].passing.end]
}

pub fn split(firmware: Firmware) -> List<Group> {
  var links = graph.UnionFind.new()
  for at, record in firmware.records {
    for field in record.fields {
      if field.element is :record(inner) { _ = links.union(at, inner) }
    }
  }

  var uses_by_pointer = List.filled(firmware.records.size, Map<List<Step>, Access>())
  for use in firmware.uses {
    instructions = use.instructions
    gain = use.count * (instructions.long_bytes - instructions.short_bytes)
    if gain == 0 { continue }
    access = Access {
      pointer: 0,
      hops: Span {},
      low: instructions.low,
      high: instructions.high,
      step: if instructions.is_scaled { instructions.width } else { 1 },
      gain: 0,
    }

    uses_by_pointer[use.pointer].get_or_insert(use.path, access).gain += gain
  }

  layouts = layout.original(firmware.records)
  var groups = Map<Int, Group>(), member_of = List<Int>()
  for at, record in firmware.records {
    edit group = groups.get_or_insert(links.find(at), Group {})
    member_of.push(group.members.size)
    group.add_member(record, layouts[at], member_of)
    group.add_accesses(uses_by_pointer[at], member_of)
  }

  var finished = groups.values()
  for edit group in finished {
    group.index_passing()
    group.count_copies()
  }

  finished
}

// `member_of` maps records to members, and ends with this one.
fn Group.add_member(edit self, record: Record, original: Layout, member_of: [Int]) {
  member = @members.size
  @members.push(Member {
    record: member_of.size - 1,
    fields: Span { start: @fields.size, end: @fields.size + record.fields.size },
    alignment: original.alignment,
    instances: record.instances,
    copies: record.instances,
    original_aim: record.aim,
    aim_cost: record.aim_cost,
  })

  for field in record.fields {
    match field.element {
      :scalar(width) => {
        @fields.push(Item { member, inner: none, count: field.count, alignment: width })
      }
      :record(nested) => {
        inner = member_of[nested]
        alignment = @members[inner].alignment
        @fields.push(Item { member, inner, count: field.count, alignment })
        if @members[inner].holders.last() != member { @members[inner].holders.push(member) }
      }
    }
  }
}

// Adds the accesses through the last member's pointer.
fn Group.add_accesses(edit self, by_path: Map<List<Step>, Access>, member_of: [Int]) {
  pointer = @members.size - 1
  @members[pointer].accesses = Span { start: @accesses.size, end: @accesses.size + by_path.size }
  for path, access in by_path {
    hops = Span { start: @hops.size, end: @hops.size + path.size }
    @accesses.push(Access { ..access, pointer, hops })
    @possible_gain += access.gain
    @reach_behind = max(@reach_behind, -access.low)
    for step in path {
      field = @members[member_of[step.record]].fields.start + step.field
      @hops.push(Hop { field, index: step.index })
    }
  }
}

fn Group.count_copies(edit self) {
  for field in reverse @fields {
    if field.inner is some(inner) {
      @members[inner].copies += field.count * @members[field.member].copies
    }
  }
}

fn Group.index_passing(edit self) {
  var by_field = List.filled(@fields.size, List<Int>())
  for at, access in @accesses {
    for hop in @hops[access.hops.start..access.hops.end] { by_field[hop.field].push(at) }
  }

  for field, accesses in by_field {
    @fields[field].passing = Span { start: @passing.size, end: @passing.size + accesses.size }
    @passing.extend(accesses)
  }
}

// Returns some members and all that hold them, at any depth, with inner ones first.
pub fn Group.with_holders(self, members: [Int]) -> List<Int> {
  var found = copy members, seen = Set.of(members), next = 0
  while next < found.size {
    for holder in @members[found[next]].holders {
      if seen.add(holder) { found.push(holder) }
    }

    next += 1
  }

  found.sort()
  found
}

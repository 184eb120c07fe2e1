// Follows a path such as `filter.taps[3]` down to its scalar, and shows that what holds for each
// record alone also holds through any depth of nesting.
import ./firmware { Element, Record, Step, Use }
import ./layout { Layout, are_sound, element_size, follow_orders }

// What a step comes to, unless it names a record, a field or an index that isn't there.
pub spec fn element_at(records: [Record], step: Step) -> Element? {
  record = try records.get(step.record)
  field = try record.fields.get(step.field)
  if step.index < field.count { field.element } else { none }
}

// The path starts in the record `from`, stays inside its arrays, and ends at a scalar.
pub spec fn is_path(records: [Record], from: Size, path: [Step]) -> Bool {
  path.size > 0
    and path[0].record == from
    and every at in 1..path.size {
      element_at(records, path[at - 1]) == :record(path[at].record)
    }
    and element_at(records, path[path.size - 1]) is some(:scalar(_))
}

spec fn width_at(records: [Record], path: [Step]) -> Int {
  claim result is 1 | 2 | 4 | 8

  step = path.last() else return 1
  if element_at(records, step) is some(:scalar(width)) { width } else { 1 }
}

// Each use's path leads from its pointer's record to a scalar of its instructions' width.
pub spec fn name_scalars(records: [Record], all_uses: [Use]) -> Bool {
  every use in all_uses {
    is_path(records, use.pointer, use.path)
      and width_at(records, use.path) == use.instructions.width
  }
}

pub spec fn step_offset(records: [Record], layouts: [Layout], step: Step) -> Int {
  record = records.get(step.record) else return 0
  field = record.fields.get(step.field) else return 0
  outer = layouts.get(step.record) else return 0
  (outer.offsets.get(step.field) else 0) + step.index * element_size(field, layouts)
}

pub spec fn offset_at(records: [Record], layouts: [Layout], path: [Step]) -> Int {
  path.sum(step => step_offset(records, layouts, step))
}

// Returns how far a path's scalar is from the start of the record where the path begins.
pub fn offset_of(records: [Record], layouts: [Layout], path: [Step]) -> Int {
  claim result == offset_at(records, layouts, path)

  var offset = 0
  for step in path {
    stride = match records[step.record].fields[step.field].element {
      :scalar(width) => width
      :record(inner) => layouts[inner].size
    }

    offset += layouts[step.record].offsets[step.field] + step.index * stride
  }

  offset
}

// Wherever a record is nested, its scalars are as far from its start as they are when it's alone.
pub proof fn nesting_keeps_the_layout(
  records: [Record],
  layouts: [Layout],
  outer: [Step],
  inner: [Step],
) {
  claim offset_at(records, layouts, outer + inner) - offset_at(records, layouts, outer)
    == offset_at(records, layouts, inner)
}

// No access, however deep, is misaligned or goes outside the record that it starts from.
pub proof fn scalars_are_aligned_and_inside(
  records: [Record],
  layouts: [Layout],
  from: Size,
  path: [Step],
) {
  require are_sound(records, layouts), is_path(records, from, path)
  claim offset_at(records, layouts, path) % width_at(records, path) == 0
  claim width_at(records, path) <= layouts[from].alignment
  claim 0 <= offset_at(records, layouts, path) <= layouts[from].size - width_at(records, path)

  if records[from].fields[path[0].field].element is :record(inner) {
    scalars_are_aligned_and_inside(records, layouts, inner, path[1..])
  }
}

// Writing one scalar never changes another, however deep either of them is.
pub proof fn scalars_share_no_byte(
  records: [Record],
  layouts: [Layout],
  from: Size,
  a: [Step],
  b: [Step],
) {
  require are_sound(records, layouts), is_path(records, from, a), is_path(records, from, b), a != b
  claim offset_at(records, layouts, a) + width_at(records, a) <= offset_at(records, layouts, b)
    or offset_at(records, layouts, b) + width_at(records, b) <= offset_at(records, layouts, a)

  if a[0] != b[0] {
    // Each scalar is inside the element where its path begins, and those two are apart.
    scalar_is_inside_first_element(records, layouts, from, a)
    scalar_is_inside_first_element(records, layouts, from, b)  // likewise
    elements_share_no_byte(records, layouts, a[0], b[0])
  } else if records[from].fields[a[0].field].element is :record(inner) {
    scalars_share_no_byte(records, layouts, inner, a[1..], b[1..])
  }
}

proof fn elements_share_no_byte(records: [Record], layouts: [Layout], a: Step, b: Step) {
  require are_sound(records, layouts), a.record == b.record, a != b
  require element_at(records, a) is not none, element_at(records, b) is not none

  spec fields = records[a.record].fields
  spec a_size = element_size(fields[a.field], layouts)
  spec b_size = element_size(fields[b.field], layouts)
  claim step_offset(records, layouts, a) + a_size <= step_offset(records, layouts, b)
    or step_offset(records, layouts, b) + b_size <= step_offset(records, layouts, a)

  prove 0 <= a.index * a_size <= fields[a.field].count * a_size - a_size
  prove 0 <= b.index * b_size <= fields[b.field].count * b_size - b_size
}

pub proof fn last_element_follows_the_rest(
  records: [Record],
  layouts: [Layout],
  other: Step,
  last: Step,
) {
  require are_sound(records, layouts), follow_orders(records, layouts)
  require other.record == last.record, other != last
  require element_at(records, other) is not none, element_at(records, last) is not none
  require layouts[last.record].order.last() == last.field
  require last.index == records[last.record].fields[last.field].count - 1

  spec fields = records[last.record].fields
  spec size = element_size(fields[other.field], layouts)
  claim step_offset(records, layouts, other) + size <= step_offset(records, layouts, last)

  prove 0 <= other.index * size <= fields[other.field].count * size - size
  layout.fields_end_before_the_next(
    records,
    layouts,
    last.record,
    layouts[last.record].order.size - 1,
  )
}

pub proof fn scalar_is_inside_first_element(
  records: [Record],
  layouts: [Layout],
  from: Size,
  path: [Step],
) {
  require are_sound(records, layouts), is_path(records, from, path)

  spec field = records[from].fields[path[0].field]
  spec within = offset_at(records, layouts, path) - step_offset(records, layouts, path[0])
  claim 0 <= within <= element_size(field, layouts) - width_at(records, path)

  if field.element is :record(inner) {
    scalars_are_aligned_and_inside(records, layouts, inner, path[1..])
  }
}

spec fn is_safe(records: [Record], layouts: [Layout], use: Use) -> Bool {
  outer = layouts.get(use.pointer) else return false
  offset = offset_at(records, layouts, use.path)
  offset % use.instructions.width == 0 and 0 <= offset <= outer.size - use.instructions.width
}

spec fn are_apart(records: [Record], layouts: [Layout], a: Use, b: Use) -> Bool {
  if a.pointer != b.pointer or a.path == b.path { return true }
  offset_at(records, layouts, a.path) + a.instructions.width <= offset_at(records, layouts, b.path)
    or offset_at(records, layouts, b.path) + b.instructions.width
      <= offset_at(records, layouts, a.path)
}

// Every access is aligned and inside its pointer's record, and uses of different scalars through
// one pointer share no byte.
pub spec fn are_safe(records: [Record], layouts: [Layout], all_uses: [Use]) -> Bool {
  every a in all_uses {
    is_safe(records, layouts, a) and every b in all_uses { are_apart(records, layouts, a, b) }
  }
}

pub proof fn uses_are_safe(records: [Record], layouts: [Layout], all_uses: [Use]) {
  require are_sound(records, layouts), name_scalars(records, all_uses)
  claim are_safe(records, layouts, all_uses)

  prove every use in all_uses { is_safe(records, layouts, use) } by {
    scalars_are_aligned_and_inside(records, layouts, use.pointer, use.path)
  }

  prove every a in all_uses {
    every b in all_uses { are_apart(records, layouts, a, b) }
  } by {
    if a.pointer == b.pointer and a.path != b.path {
      scalars_share_no_byte(records, layouts, a.pointer, a.path, b.path)
    }
  }
}

// Follows a path such as `filter.taps[3]` down to its scalar, and shows that what holds for each
// record alone also holds through any depth of nesting.
import ./firmware { Record, Step }
import ./layout { Layout, are_sound, element_size }

// The path starts in the record `from`, stays inside its arrays, and ends at a scalar.
spec fn is_path(records: [Record], from: Size, path: [Step]) -> Bool {
  step = path.first() else return false
  if step.record != from or from >= records.size { return false }
  field = records[from].fields.get(step.field) else return false
  step.index < field.count and match field.element {
    :scalar(_) => path.size == 1
    :record(inner) => is_path(records, inner, path[1..])
  }
}

spec fn width_at(records: [Record], path: [Step]) -> Int {
  claim result is 1 | 2 | 4 | 8

  step = path.last() else return 1
  record = records.get(step.record) else return 1
  field = record.fields.get(step.field) else return 1
  if field.element is :scalar(width) { width } else { 1 }
}

spec fn step_offset(records: [Record], layouts: [Layout], step: Step) -> Int {
  record = records.get(step.record) else return 0
  field = record.fields.get(step.field) else return 0
  outer = layouts.get(step.record) else return 0
  (outer.offsets.get(step.field) else 0) + step.index * element_size(field, layouts)
}

pub spec fn offset_at(records: [Record], layouts: [Layout], path: [Step]) -> Int {
  path.sum(step => step_offset(records, layouts, step))
}

// Returns how far a path's scalar is from the start of the record where the path begins.
pub fn offset_of(records: [Record], layouts: [Layout], path: [Step]) -> Int {
  claim result == offset_at(records, layouts, path)

  var offset = 0
  for step in path {
    stride = match records[step.record].fields[step.field].element {
      :scalar(width) => width
      :record(inner) => layouts[inner].size
    }

    offset += layouts[step.record].offsets[step.field] + step.index * stride
  }

  offset
}

// No access, however deep, is misaligned or goes outside the record that it starts from.
pub proof fn scalars_are_aligned_and_inside(
  records: [Record],
  layouts: [Layout],
  from: Size,
  path: [Step],
) {
  require are_sound(records, layouts), is_path(records, from, path)
  claim offset_at(records, layouts, path) % width_at(records, path) == 0
  claim width_at(records, path) <= layouts[from].alignment
  claim 0 <= offset_at(records, layouts, path) <= layouts[from].size - width_at(records, path)

  if records[from].fields[path[0].field].element is :record(inner) {
    scalars_are_aligned_and_inside(records, layouts, inner, path[1..])
  }
}

// Writing one scalar never changes another, however deep either of them is.
pub proof fn scalars_share_no_byte(
  records: [Record],
  layouts: [Layout],
  from: Size,
  a: [Step],
  b: [Step],
) {
  require are_sound(records, layouts), is_path(records, from, a), is_path(records, from, b), a != b
  claim offset_at(records, layouts, a) + width_at(records, a) <= offset_at(records, layouts, b)
    or offset_at(records, layouts, b) + width_at(records, b) <= offset_at(records, layouts, a)

  if records[from].fields[a[0].field].element is :record(inner) {
    scalars_are_aligned_and_inside(records, layouts, inner, a[1..])
    if a[0] == b[0] {
      scalars_share_no_byte(records, layouts, inner, a[1..], b[1..])
    }
  }

  if records[from].fields[b[0].field].element is :record(inner) {
    scalars_are_aligned_and_inside(records, layouts, inner, b[1..])
  }
}

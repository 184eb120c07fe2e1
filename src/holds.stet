// What the holds forbid, and the check that a set of layouts keeps them all.
import ./firmware { Field, Record, Step }
import ./layout { Layout, are_sound, element_size, follow_orders, nests_inward }
import ./paths { is_path, offset_at, step_offset }

// The rules are stated in these spec functions, which follow README.md. The code below is proved to
// agree with them, so keep the two apart.
spec fn is_held(fields: [Field], at: Int) -> Bool {
  field = fields.get(at) else return false
  field.is_pinned or field.is_tied or (fields.get(at + 1)?.is_tied else false)
}

// A record is fixed if it's declared so, or is inside a fixed record, a pinned field or a run.
pub spec fn is_fixed(records: [Record], at: Int) -> Bool {
  decreases records.size - at

  record = records.get(at) else return false
  record.is_declared_fixed or any outer in at + 1..records.size {
    any position, field in records[outer].fields {
      field.element is :record(inner)
        and inner == at
        and (is_held(records[outer].fields, position) or is_fixed(records, outer))
    }
  }
}

// A record's last field is a tail, which has to stay last, if it's marked `last` or if it's a
// record, or an array of them, that has a tail.
spec fn has_tail(records: [Record], at: Int) -> Bool {
  decreases at

  record = records.get(at) else return false
  record.has_declared_tail
    or (record.fields.last()?.element is some(:record(inner))
      and inner < at
      and has_tail(records, inner))
}

spec fn shift_of(layout: Layout, today: Layout, field: Int) -> Int {
  (layout.offsets.get(field) else 0) - (today.offsets.get(field) else 0)
}

spec fn keeps_own_holds(record: Record, layout: Layout, today: Layout) -> Bool {
  every slot, at in layout.order {
    if record.fields.get(at) is some(field) {
      (if field.is_pinned { shift_of(layout, today, at) == 0 })
        and (if field.is_tied and at > 0 {
          slot > 0
            and layout.order[slot - 1] == at - 1
            and shift_of(layout, today, at) == shift_of(layout, today, at - 1)
        })
    }
  }
}

pub spec fn are_kept(records: [Record], layouts: [Layout], today: [Layout]) -> Bool {
  layouts.size == records.size and today.size == records.size and every at, record in records {
    keeps_own_holds(record, layouts[at], today[at])
      and (if has_tail(records, at) { layouts[at].order.last() == record.fields.size - 1 })
      and (if is_fixed(records, at) {
        layouts[at].size == today[at].size and layouts[at].offsets == today[at].offsets
      })
  }
}

// Whether one of the first `count` fields of the record `outer` fixes the record `at`.
spec fn fixes(records: [Record], outer: Int, count: Int, at: Int) -> Bool {
  holder = records.get(outer) else return false
  at < outer and any position, field in holder.fields {
    position < count
      and field.element is :record(inner)
      and inner == at
      and (is_held(holder.fields, position) or is_fixed(records, outer))
  }
}

// Whether the record `at` is fixed, going only by the holders from `first` on.
spec fn is_fixed_from(records: [Record], first: Size, at: Int) -> Bool {
  record = records.get(at) else return false
  record.is_declared_fixed
    or any outer in first..records.size { fixes(records, outer, records[outer].fields.size, at) }
}

// Says of each record whether it's fixed, by its declaration or by nesting.
pub fn fixed_records(records: [Record]) -> List<Bool> {
  claim result.size == records.size
  claim every at in 0..records.size { result[at] == is_fixed(records, at) }

  var fixed = records.map(record => record.is_declared_fixed)
  for outer, record in reverse records {
    for at, field in record.fields {
      invariant every each in 0..records.size {
        fixed[each] == (is_fixed_from(records, outer + 1, each) or fixes(records, outer, at, each))
      }

      :record(inner) = field.element else continue
      if inner >= outer { panic("a nested record is declared before its holder") }
      if fixed[outer] or field.is_pinned or record.is_in_run(at) { fixed[inner] = true }
    }
  }

  fixed
}

// Says of each record whether it has a tail, by its declaration or by nesting.
pub fn records_with_tails(records: [Record]) -> List<Bool> {
  claim result.size == records.size
  claim every at in 0..records.size { result[at] == has_tail(records, at) }

  var with_tail = List<Bool>()
  for record in records {
    ends_with_tail = record.fields.last()?.element is some(:record(inner)) and with_tail[inner]
    with_tail.push(record.has_declared_tail or ends_with_tail)
  }

  with_tail
}

pub fn are_kept_by(records: [Record], layouts: [Layout], today: [Layout]) -> Bool {
  require layouts.size == records.size, today.size == records.size
  claim result == are_kept(records, layouts, today)

  (fixed, with_tail) = (fixed_records(records), records_with_tails(records))
  for at, record in records {
    (layout, was) = (layouts[at], today[at])
    if fixed[at] and (layout.size != was.size or layout.offsets != was.offsets) { return false }
    if with_tail[at] and layout.order.last() != record.fields.size - 1 { return false }
    if not are_own_kept_by(record, layout, was) { return false }
  }

  true
}

fn are_own_kept_by(record: Record, layout: Layout, today: Layout) -> Bool {
  claim result == keeps_own_holds(record, layout, today)

  Layout { order, offsets, .. } = layout
  for slot, at in order {
    field = record.fields[at]
    if field.is_pinned and offsets[at] != today.offsets[at] { return false }
    if field.is_tied and at > 0 {
      if slot == 0 or order[slot - 1] != at - 1 { return false }
      if offsets[at] - offsets[at - 1] != today.offsets[at] - today.offsets[at - 1] { return false }
    }
  }

  true
}

// The rules above go a record and a field at a time. What follows shows that they add up to what
// the firmware relies on.

// Whatever reads a fixed record or a pinned field at today's offsets finds each scalar, at any
// depth.
pub proof fn held_scalars_stay_put(
  records: [Record],
  layouts: [Layout],
  today: [Layout],
  from: Size,
  path: [Step],
) {
  require are_kept(records, layouts, today), follow_orders(records, layouts), nests_inward(records)
  require is_path(records, from, path)
  require is_fixed(records, from) or records[from].fields[path[0].field].is_pinned
  claim offset_at(records, layouts, path) == offset_at(records, today, path)

  held_scalars_move_with_their_field(records, layouts, today, from, path)
}

pub proof fn held_scalars_move_with_their_field(
  records: [Record],
  layouts: [Layout],
  today: [Layout],
  from: Size,
  path: [Step],
) {
  require are_kept(records, layouts, today), nests_inward(records), is_path(records, from, path)
  require is_fixed(records, from) or is_held(records[from].fields, path[0].field)
  claim offset_at(records, layouts, path) - offset_at(records, today, path)
    == shift_of(layouts[from], today[from], path[0].field)

  if records[from].fields[path[0].field].element is :record(inner) {
    held_scalars_move_with_their_field(records, layouts, today, inner, path[1..])
  }
}

// A sweep from a run's first field to its last finds them all as far apart as today, and no other.
pub proof fn a_run_moves_whole(
  records: [Record],
  layouts: [Layout],
  today: [Layout],
  at: Size,
  first: Size,
  last: Size,
) {
  require are_kept(records, layouts, today), follow_orders(records, layouts)
  require at < records.size, first <= last < records[at].fields.size
  require every field in first + 1..=last { records[at].fields[field].is_tied }
  claim every field in first..=last {
    shift_of(layouts[at], today[at], field) == shift_of(layouts[at], today[at], first)
  }

  claim any slot in 0..layouts[at].order.size {
    slot + last - first < layouts[at].order.size
      and every field in first..=last { layouts[at].order[slot + field - first] == field }
  }

  if first < last {
    a_run_moves_whole(records, layouts, today, at, first, last - 1)
  }
}

// The path goes from the record `from` through what's last today, and comes to a field that's
// marked `last`. In an array, it takes the last element.
spec fn is_tail(records: [Record], from: Size, path: [Step]) -> Bool {
  step = path.first() else return false
  record = records.get(from) else return false
  field = record.fields.last() else return false
  step.record == from
    and step.field == record.fields.size - 1
    and step.index == field.count - 1
    and if path.size == 1 {
      record.has_declared_tail
    } else {
      field.element is :record(inner) and is_tail(records, inner, path[1..])
    }
}

spec fn size_at(records: [Record], layouts: [Layout], step: Step) -> Int {
  record = records.get(step.record) else return 0
  field = record.fields.get(step.field) else return 0
  element_size(field, layouts)
}

spec fn end_at(records: [Record], layouts: [Layout], path: [Step]) -> Int {
  step = path.last() else return 0
  offset_at(records, layouts, path) + size_at(records, layouts, step)
}

// What runs past the end of a `last` field overwrites no scalar of a record that it ends today, at
// any depth.
pub proof fn nothing_follows_a_tail(
  records: [Record],
  layouts: [Layout],
  today: [Layout],
  from: Size,
  tail: [Step],
  scalar: [Step],
) {
  require are_kept(records, layouts, today), are_sound(records, layouts)
  require follow_orders(records, layouts), nests_inward(records)
  require is_tail(records, from, tail), is_path(records, from, scalar)
  claim end_at(records, layouts, scalar) <= end_at(records, layouts, tail)

  a_tail_is_held(records, from, tail)
  if scalar[0] != tail[0] {
    // The scalar is inside an element that ends before the tail's begins.
    paths.scalar_is_inside_first_element(records, layouts, from, scalar)
    paths.last_element_follows_the_rest(records, layouts, scalar[0], tail[0])
    a_tail_ends_past_its_first_step(records, layouts, from, tail)
  } else if tail.size > 1 and records[from].fields[tail[0].field].element is :record(inner) {
    nothing_follows_a_tail(records, layouts, today, inner, tail[1..], scalar[1..])
  }
}

proof fn a_tail_is_held(records: [Record], from: Size, tail: [Step]) {
  require nests_inward(records), is_tail(records, from, tail)
  claim has_tail(records, from)

  if tail.size > 1 and records[from].fields[tail[0].field].element is :record(inner) {
    a_tail_is_held(records, inner, tail[1..])
  }
}

proof fn a_tail_ends_past_its_first_step(
  records: [Record],
  layouts: [Layout],
  from: Size,
  tail: [Step],
) {
  require are_sound(records, layouts), is_tail(records, from, tail)
  claim 0 <= step_offset(records, layouts, tail[0]) <= end_at(records, layouts, tail)

  if tail.size > 1 and records[from].fields[tail[0].field].element is :record(inner) {
    a_tail_ends_past_its_first_step(records, layouts, inner, tail[1..])
  }
}

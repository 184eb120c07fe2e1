// What the holds forbid, and the check that a set of layouts keeps them all.
import ./firmware { Field, Record }
import ./layout { Layout }

// The rules are stated in these spec functions, which follow README.md. The code below is proved to
// agree with them, so keep the two apart.
spec fn is_held(fields: [Field], at: Int) -> Bool {
  field = fields.get(at) else return false
  field.is_pinned or field.is_tied or (fields.get(at + 1)?.is_tied else false)
}

// A record is fixed if it's declared so, or is inside a fixed record, a pinned field or a run.
pub spec fn is_fixed(records: [Record], at: Int) -> Bool {
  decreases records.size - at

  record = records.get(at) else return false
  record.is_declared_fixed or any outer in at + 1..records.size {
    any position, field in records[outer].fields {
      field.element is :record(inner)
        and inner == at
        and (is_held(records[outer].fields, position) or is_fixed(records, outer))
    }
  }
}

spec fn shift_of(layout: Layout, today: Layout, field: Int) -> Int {
  (layout.offsets.get(field) else 0) - (today.offsets.get(field) else 0)
}

spec fn keeps_own_holds(record: Record, layout: Layout, today: Layout) -> Bool {
  every slot, at in layout.order {
    if record.fields.get(at) is some(field) {
      (if field.is_pinned { shift_of(layout, today, at) == 0 })
        and (if field.is_tied and at > 0 {
          slot > 0
            and layout.order[slot - 1] == at - 1
            and shift_of(layout, today, at) == shift_of(layout, today, at - 1)
        })
        and (if record.keeps_last and at == record.fields.size - 1 {
          slot == layout.order.size - 1
        })
    }
  }
}

pub spec fn are_kept(records: [Record], layouts: [Layout], today: [Layout]) -> Bool {
  layouts.size == records.size and today.size == records.size and every at, record in records {
    keeps_own_holds(record, layouts[at], today[at])
      and (if is_fixed(records, at) {
        layouts[at].size == today[at].size and layouts[at].offsets == today[at].offsets
      })
  }
}

// Says of each record whether it's fixed, by its declaration or by nesting.
pub fn fixed_records(records: [Record]) -> List<Bool> {
  claim result.size == records.size
  claim every at in 0..records.size { result[at] == is_fixed(records, at) }

  var fixed = records.map(record => record.is_declared_fixed)
  for outer, record in reverse records {
    for at, field in record.fields {
      :record(inner) = field.element else continue
      if inner >= outer { panic("a nested record is declared before its holder") }
      if fixed[outer] or field.is_pinned or record.is_in_run(at) { fixed[inner] = true }
    }
  }

  fixed
}

pub fn are_kept_by(records: [Record], layouts: [Layout], today: [Layout]) -> Bool {
  require layouts.size == records.size, today.size == records.size
  claim result == are_kept(records, layouts, today)

  fixed = fixed_records(records)
  for at, record in records {
    (layout, was) = (layouts[at], today[at])
    if fixed[at] and (layout.size != was.size or layout.offsets != was.offsets) { return false }
    if not are_own_kept_by(record, layout, was) { return false }
  }

  true
}

fn are_own_kept_by(record: Record, layout: Layout, today: Layout) -> Bool {
  claim result == keeps_own_holds(record, layout, today)

  Layout { order, offsets, .. } = layout
  for slot, at in order {
    field = record.fields[at]
    if field.is_pinned and offsets[at] != today.offsets[at] { return false }
    if record.keeps_last and at == record.fields.size - 1 and slot != order.size - 1 {
      return false
    }

    if field.is_tied and at > 0 {
      if slot == 0 or order[slot - 1] != at - 1 { return false }
      if offsets[at] - offsets[at - 1] != today.offsets[at] - today.offsets[at - 1] { return false }
    }
  }

  true
}

// Turns field orders into offsets, as a C compiler does. Every offset that's printed comes from
// here, so whatever order the search suggests, the fields are aligned and apart.
import ./firmware { Arrangement, Field, Record, Width }

// There's one Layout for each record, which serves every place where that record is nested.
// `order` lists the fields as they're to be declared. `offsets` is indexed by field.
pub data Layout { order: List<Size>, offsets: List<Int>, size: Int, alignment: Width, aim: Size }

pub data Shape { size: Int, alignment: Width } where size >= 0

pub spec fn element_size(field: Field, layouts: [Layout]) -> Int {
  match field.element {
    :scalar(width) => width
    :record(inner) => if inner < layouts.size { layouts[inner].size } else { 0 }
  }
}

spec fn alignment_of(field: Field, layouts: [Layout]) -> Width {
  match field.element {
    :scalar(width) => width
    :record(inner) => if inner < layouts.size { layouts[inner].alignment } else { 1 }
  }
}

spec fn size_of(field: Field, layouts: [Layout]) -> Int {
  field.count * element_size(field, layouts)
}

// Every field is aligned, lies inside the record and overlaps no other. The record's own size and
// alignment keep that so in an array, or in another record.
spec fn is_sound(fields: [Field], layout: Layout, layouts: [Layout]) -> Bool {
  layout.offsets.size == fields.size
    and layout.size >= 0
    and layout.size % layout.alignment == 0
    and every i, field in fields {
      layout.offsets[i] >= 0
        and layout.offsets[i] % alignment_of(field, layouts) == 0
        and layout.offsets[i] + size_of(field, layouts) <= layout.size
        and alignment_of(field, layouts) <= layout.alignment
    }
    and every i in 0..fields.size {
      every j in 0..i {
        layout.offsets[i] + size_of(fields[i], layouts) <= layout.offsets[j]
          or layout.offsets[j] + size_of(fields[j], layouts) <= layout.offsets[i]
      }
    }
}

pub spec fn are_sound(records: [Record], layouts: [Layout]) -> Bool {
  layouts.size == records.size
    and every at, record in records { is_sound(record.fields, layouts[at], layouts) }
}

spec fn lists_each_field_once(order: [Size], field_count: Int) -> Bool {
  every field in order { field < field_count }
    and every field in 0..field_count {
      any listed in order { listed == field }
    }
    and every i in 0..order.size {
      every j in 0..i { order[i] != order[j] }
    }
}

spec fn end_of(fields: [Field], offsets: [Int], layouts: [Layout], field: Int) -> Int {
  declared = fields.get(field) else return 0
  (offsets.get(field) else 0) + size_of(declared, layouts)
}

// There's only one such offset for each end and alignment.
spec fn is_next_aligned(offset: Int, end: Int, alignment: Width) -> Bool {
  offset % alignment == 0 and end <= offset < end + alignment
}

// The layout is what a C compiler makes of the fields if they're declared in its order: each is at
// the first aligned offset after the one before it, and the record is as aligned as its most
// aligned field and ends at the next multiple of that.
spec fn follows_order(fields: [Field], layout: Layout, layouts: [Layout]) -> Bool {
  Layout { order, offsets, size, alignment, .. } = layout
  offsets.size == fields.size
    and lists_each_field_once(order, fields.size)
    and every slot, field in order {
      end = if slot == 0 { 0 } else { end_of(fields, offsets, layouts, order[slot - 1]) }
      is_next_aligned(offsets[field], end, alignment_of(fields[field], layouts))
    }
    and every field in fields { alignment_of(field, layouts) <= alignment }
    and (alignment == 1 or any field in fields { alignment_of(field, layouts) == alignment })
    and is_next_aligned(size, end_of(fields, offsets, layouts, order.last() else -1), alignment)
}

pub spec fn follow_orders(records: [Record], layouts: [Layout]) -> Bool {
  layouts.size == records.size
    and every at, record in records { follows_order(record.fields, layouts[at], layouts) }
}

// Each field ends before any that's later in its record's order.
pub proof fn fields_end_before_the_next(
  records: [Record],
  layouts: [Layout],
  at: Size,
  slot: Size,
) {
  require are_sound(records, layouts), follow_orders(records, layouts)
  require at < records.size, slot < layouts[at].order.size

  spec order = layouts[at].order
  spec offsets = layouts[at].offsets
  claim every earlier in 0..slot {
    end_of(records[at].fields, offsets, layouts, order[earlier]) <= offsets[order[slot]]
  }

  if slot > 0 { fields_end_before_the_next(records, layouts, at, slot - 1) }
}

// A record holds only those that are declared before it.
pub spec fn nests_inward(records: [Record]) -> Bool {
  every outer, record in records {
    every field in record.fields {
      if field.element is :record(inner) { inner < outer }
    }
  }
}

// An aim is never negative, by its type.
pub spec fn aim_inside(layouts: [Layout]) -> Bool {
  every layout in layouts { layout.aim < layout.size }
}

// The room that a field takes, given the layouts of the records that it may hold.
pub fn shape_of(field: Field, layouts: [Layout]) -> Shape {
  claim result.size == size_of(field, layouts) and result.alignment == alignment_of(field, layouts)
  claim if field.element is :record(inner) { inner < layouts.size }

  match field.element {
    :scalar(width) => Shape { size: field.count * width, alignment: width }
    :record(inner) => Shape {
      size: field.count * layouts[inner].size,
      alignment: layouts[inner].alignment,
    }
  }
}

const unplaced = -1

// Puts each field at the first aligned offset after the one before it.
fn place(fields: [Field], arrangement: Arrangement, layouts: [Layout]) -> Layout {
  claim is_sound(fields, result, layouts) and follows_order(fields, result, layouts)
  claim result.order == arrangement.order and result.aim == arrangement.aim
  claim every field in fields {
    if field.element is :record(inner) { inner < layouts.size }
  }

  Arrangement { order, aim } = arrangement
  var offsets = List.filled(fields.size, unplaced), end = 0, alignment: Width = 1
  for slot, field in order {
    invariant offsets.size == fields.size and end >= 0
    invariant every i in 0..fields.size {
      if offsets[i] != unplaced {
        offsets[i] >= 0
          and offsets[i] % alignment_of(fields[i], layouts) == 0
          and offsets[i] + size_of(fields[i], layouts) <= end
          and alignment_of(fields[i], layouts) <= alignment
          and (if fields[i].element is :record(inner) { inner < layouts.size })
      }
    }

    invariant every i in 0..fields.size {
      every j in 0..i {
        if offsets[i] != unplaced and offsets[j] != unplaced {
          offsets[i] + size_of(fields[i], layouts) <= offsets[j]
            or offsets[j] + size_of(fields[j], layouts) <= offsets[i]
        }
      }
    }

    invariant every i in 0..slot { order[i] < fields.size and offsets[order[i]] != unplaced }
    invariant every i in 0..slot {
      every j in 0..i { order[i] != order[j] }
    }

    invariant every i in 0..fields.size {
      if offsets[i] != unplaced {
        any j in 0..slot { order[j] == i }
      }
    }

    invariant end == if slot == 0 { 0 } else { end_of(fields, offsets, layouts, order[slot - 1]) }
    invariant every i in 0..slot {
      before = if i == 0 { 0 } else { end_of(fields, offsets, layouts, order[i - 1]) }
      is_next_aligned(offsets[order[i]], before, alignment_of(fields[order[i]], layouts))
    }

    invariant alignment == 1 or any each in fields { alignment_of(each, layouts) == alignment }

    shape = shape_of(fields[field], layouts)
    if offsets[field] != unplaced { panic("an order names a field twice") }
    offsets[field] = end.round_up(shape.alignment)
    end = offsets[field] + shape.size
    alignment = max(alignment, shape.alignment)
  }

  if offsets.has(unplaced) { panic("an order leaves out a field") }
  Layout { order, offsets, size: end.round_up(alignment), alignment, aim }
}

pub fn lay_out(records: [Record], arrangements: [Arrangement]) -> List<Layout> {
  require arrangements.size == records.size
  claim nests_inward(records)
  claim are_sound(records, result) and follow_orders(records, result)
  claim every at, layout in result {
    layout.order == arrangements[at].order and layout.aim == arrangements[at].aim
  }

  var layouts = List<Layout>()
  for at, record in records {
    invariant are_sound(records[..at], layouts) and follow_orders(records[..at], layouts)

    invariant every done in records[..at] {
      every field in done.fields {
        if field.element is :record(inner) { inner < at }
      }
    }

    layouts.push(place(record.fields, arrangements[at], layouts))
  }

  layouts
}

pub fn original(records: [Record]) -> List<Layout> {
  claim are_sound(records, result) and follow_orders(records, result)
  claim every at, layout in result {
    layout.aim == records[at].aim and every slot, field in layout.order { field == slot }
  }

  lay_out(records, records.map(record => record.original()))
}

// Turns field orders into offsets, as a C compiler does. Every offset that's printed comes from
// here, so whatever order the search suggests, the fields are aligned and apart.
import ./firmware { Arrangement, Field, Record, Width }

// There's one Layout for each record, which serves every place where that record is nested.
// `offsets` is indexed by field, in the order of declaration.
pub data Layout { offsets: List<Int>, size: Int, alignment: Width, aim: Size }

pub data Shape { size: Int, alignment: Width } where size >= 0

pub spec fn element_size(field: Field, layouts: [Layout]) -> Int {
  match field.element {
    :scalar(width) => width
    :record(inner) => if inner < layouts.size { layouts[inner].size } else { 0 }
  }
}

spec fn alignment_of(field: Field, layouts: [Layout]) -> Width {
  match field.element {
    :scalar(width) => width
    :record(inner) => if inner < layouts.size { layouts[inner].alignment } else { 1 }
  }
}

spec fn size_of(field: Field, layouts: [Layout]) -> Int {
  field.count * element_size(field, layouts)
}

// Every field is aligned, lies inside the record and overlaps no other. The record's own size and
// alignment keep that so in an array, or in another record.
spec fn is_sound(fields: [Field], layout: Layout, layouts: [Layout]) -> Bool {
  layout.offsets.size == fields.size
    and layout.size >= 0
    and layout.size % layout.alignment == 0
    and every i, field in fields {
      layout.offsets[i] >= 0
        and layout.offsets[i] % alignment_of(field, layouts) == 0
        and layout.offsets[i] + size_of(field, layouts) <= layout.size
        and alignment_of(field, layouts) <= layout.alignment
    }
    and every i in 0..fields.size {
      every j in 0..i {
        layout.offsets[i] + size_of(fields[i], layouts) <= layout.offsets[j]
          or layout.offsets[j] + size_of(fields[j], layouts) <= layout.offsets[i]
      }
    }
}

pub spec fn are_sound(records: [Record], layouts: [Layout]) -> Bool {
  layouts.size == records.size
    and every at, record in records { is_sound(record.fields, layouts[at], layouts) }
}

// The room that a field takes, given the layouts of the records that it may hold.
pub fn shape_of(field: Field, layouts: [Layout]) -> Shape {
  claim result.size == size_of(field, layouts) and result.alignment == alignment_of(field, layouts)
  claim if field.element is :record(inner) { inner < layouts.size }

  match field.element {
    :scalar(width) => Shape { size: field.count * width, alignment: width }
    :record(inner) => Shape {
      size: field.count * layouts[inner].size,
      alignment: layouts[inner].alignment,
    }
  }
}

const unplaced = -1

// Puts each field at the first aligned offset after the one before it.
fn place(fields: [Field], arrangement: Arrangement, layouts: [Layout]) -> Layout {
  claim is_sound(fields, result, layouts)
  claim every field in fields {
    if field.element is :record(inner) { inner < layouts.size }
  }

  var offsets = List.filled(fields.size, unplaced), end = 0, alignment: Width = 1
  for field in arrangement.order {
    invariant offsets.size == fields.size and end >= 0
    invariant every i in 0..fields.size {
      if offsets[i] != unplaced {
        offsets[i] >= 0
          and offsets[i] % alignment_of(fields[i], layouts) == 0
          and offsets[i] + size_of(fields[i], layouts) <= end
          and alignment_of(fields[i], layouts) <= alignment
          and (if fields[i].element is :record(inner) { inner < layouts.size })
      }
    }

    invariant every i in 0..fields.size {
      every j in 0..i {
        if offsets[i] != unplaced and offsets[j] != unplaced {
          offsets[i] + size_of(fields[i], layouts) <= offsets[j]
            or offsets[j] + size_of(fields[j], layouts) <= offsets[i]
        }
      }
    }

    shape = shape_of(fields[field], layouts)
    if offsets[field] != unplaced { panic("an order names a field twice") }
    offsets[field] = end.round_up(shape.alignment)
    end = offsets[field] + shape.size
    alignment = max(alignment, shape.alignment)
  }

  if offsets.has(unplaced) { panic("an order leaves out a field") }
  Layout { offsets, size: end.round_up(alignment), alignment, aim: arrangement.aim }
}

pub fn lay_out(records: [Record], arrangements: [Arrangement]) -> List<Layout> {
  require arrangements.size == records.size
  claim are_sound(records, result)

  var layouts = List<Layout>()
  for at, record in records {
    invariant are_sound(records[..at], layouts)
    invariant every done in records[..at] {
      every field in done.fields {
        if field.element is :record(inner) { inner < at }
      }
    }

    layouts.push(place(record.fields, arrangements[at], layouts))
  }

  layouts
}

pub fn original(records: [Record]) -> List<Layout> {
  lay_out(records, records.map(record => record.original()))
}

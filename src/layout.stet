// Turns field orders into offsets, as a C compiler does. Every offset that's printed comes from
// here, so whatever order the search suggests, the fields are aligned and apart.
import ./firmware { Arrangement, Field, Record, Width }

// There's one Layout for each record, which serves every place where that record is nested.
// `offsets` is indexed by field, in the order of declaration.
pub data Layout { offsets: List<Int>, size: Int, alignment: Width, aim: Size }

pub data Shape { size: Int, alignment: Width } where size >= 0

// The room that a field takes, given the layouts of the records that it may hold.
pub fn shape_of(field: Field, layouts: [Layout]) -> Shape {
  match field.element {
    :scalar(width) => Shape { size: field.count * width, alignment: width }
    :record(inner) => Shape {
      size: field.count * layouts[inner].size,
      alignment: layouts[inner].alignment,
    }
  }
}

const unplaced = -1

// Puts each field at the first aligned offset after the one before it.
fn place(shapes: [Shape], arrangement: Arrangement) -> Layout {
  var offsets = List.filled(shapes.size, unplaced), end = 0, alignment: Width = 1
  for field in arrangement.order {
    shape = shapes[field]
    if offsets[field] != unplaced { panic("an order names a field twice") }
    offsets[field] = end.round_up(shape.alignment)
    end = offsets[field] + shape.size
    alignment = max(alignment, shape.alignment)
  }

  if offsets.has(unplaced) { panic("an order leaves out a field") }
  Layout { offsets, size: end.round_up(alignment), alignment, aim: arrangement.aim }
}

pub fn lay_out(records: [Record], arrangements: [Arrangement]) -> List<Layout> {
  require arrangements.size == records.size

  var layouts = List<Layout>()
  for at, record in records {
    shapes = record.fields.map(field => shape_of(field, layouts))
    layouts.push(place(shapes, arrangements[at]))
  }

  layouts
}

pub fn original(records: [Record]) -> List<Layout> {
  lay_out(records, records.map(record => record.original()))
}

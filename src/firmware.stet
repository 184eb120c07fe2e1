// What the command is told about a firmware: its records, and the instructions that reach into
// them. Records and fields are referred to by their positions in the order of declaration.

// The bytes in a scalar, which is also the multiple that its offset has to be.
pub type Width = Int where it == 1 or it == 2 or it == 4 or it == 8

pub type Count = Int where it >= 1

// A nested record is always declared before the record that holds it.
pub type Element = scalar(Width) | record(Size)

// An array has `count` elements, and any other field has one.
pub data Field {
  name: Text,
  element: Element,
  count: Count = 1,
  is_pinned: Bool = false,
  is_tied: Bool = false,  // whether one run has both this field and the one before it
}

pub data Record {
  name: Text,
  fields: List<Field>,
  instances: Size = 1,  // the copies that take up data, apart from those inside other records
  aim: Size = 0,  // the offset that the base pointer aims at today
  aim_cost: Size = 0,  // the code bytes that it takes to aim anywhere but at offset 0
  is_declared_fixed: Bool = false,  // Nesting can fix it too, which holds.fixed_records finds.
  // A tail is a field that the hold `last` keeps at its record's end. Nesting can give a record one
  // too, which holds.records_with_tails finds.
  has_declared_tail: Bool = false,
}

pub fn Record.has_holds(self) -> Bool {
  @is_declared_fixed or @has_declared_tail or @fields.any(field => field.is_pinned or field.is_tied)
}

pub fn Record.is_in_run(self, field: Size) -> Bool {
  @fields[field].is_tied or (field + 1 < @fields.size and @fields[field + 1].is_tied)
}

// What the command may choose for one record.
pub data Arrangement { order: List<Size>, aim: Size }

pub fn Record.original(self) -> Arrangement {
  Arrangement { order: List.filled_by(@fields.size, field => field), aim: @aim }
}

// One part of a path such as `filter.taps[3]`. The index is 0 if the field isn't an array.
pub data Step { record: Size, field: Size, index: Size = 0 }

// The two instructions that load or store one width. The short one reaches from `low` to `high`
// bytes past the pointer. If it's scaled, it reaches only the multiples of its width.
pub data Instructions {
  width: Width,
  low: Int,
  high: Int,
  is_scaled: Bool = false,
  short_bytes: Size,
  long_bytes: Size,
} where low <= high, short_bytes <= long_bytes

// `count` instructions in the code reach this scalar from the base pointer of the record `pointer`.
pub data Use { pointer: Size, path: List<Step>, count: Size, instructions: Instructions }

// If there's no data limit, the records may take as much as they do today.
pub data Firmware { records: List<Record>, uses: List<Use>, data_limit: Size? = none }

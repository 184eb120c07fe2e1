// Reads a firmware's description, which has one declaration on each line. README.md has the format.
import ./firmware { Element, Field, Firmware, Instructions, Record, Step, Use, Width }
import ./layout { aim_inside }
import ./paths { element_at, name_scalars }

// The code, the data and each record have to fit in a 32-bit address space. No order can make a
// record more than 8 times the size of its scalars, so nothing that's worked out later overflows.
const max_bytes = 1 << 32

pub data Error { line: Int, message: Text }

// A mistake in the line that's being read, unless it names an earlier one.
data Mistake { message: Text, line: Int? = none }

fn mistake(message: Str) -> Mistake { Mistake { message } }

// What's kept about each record until the end of the file.
data Declared {
  line: Int,
  instances: Size?,
  field_ids: Map<Text, Size> = Map(),
  scalar_bytes: Int = 0,  // its size without any padding
  is_nested: Bool = false,
  last_line: Int? = none,  // where a field was marked `last`
}

type Reader {
  records: List<Record> = [],
  declared: List<Declared> = [],
  record_ids: Map<Text, Size> = Map(),
  takes_fields: Bool = false,  // whether the last line began a record or added to it
  instructions: Map<Int, Instructions> = Map(),
  uses: List<Use> = [],
  longest_code: Int = 0,
  data_limit: Size? = none,
}
  claim name_scalars(@records, @uses)
  claim every width, instructions in @instructions { instructions.width == width }

pub fn read_firmware(text: Str) -> Firmware {
  claim if succeeds { name_scalars(result.records, result.uses) }
  claim if succeeds { aim_inside(layout.original(result.records)) }

  // A lone CR ends a line too, as it does in an editor, or a comment could hide the line after it.
  with_lf = text.replace("\r\n", "\n").replace("\r", "\n")
  var reader = Reader {}
  for index, line in with_lf.trim_prefix("\u{feff}").lines() {
    (content, _) = line.cut('#')
    reader.add_line(index + 1, content) catch e {
      fail Error { line: e.line else (index + 1), message: e.message }
    }
  }

  reader.finish()
}

fn Reader.add_line(edit self, line: Int, content: Str) {
  if content.is_blank() { return }
  if content.cut(':') is (name, some(rest)) {
    return @add_field(line, name.trim(), rest.words().list())
  }

  words = content.words().list()
  match words[0] {
    "width" => @add_instructions(words[1..])
    "record" => @add_record(line, words[1..])
    "together" => @add_run(words[1..])
    "use" => @add_use(words[1..])
    "data" => @set_data_limit(words[1..])
    else => fail mistake("expected `width`, `record`, `together`, `use`, `data` or `NAME: TYPE`")
  }

  @takes_fields = words[0] == "record"
}

fn Reader.add_instructions(edit self, words: [Str]) {
  is_scaled = words.last() == "scaled"
  [width_text, "reach", reach, "short", short, "long", long] = words[..words.size - Int(is_scaled)]
    else fail mistake("expected `width BYTES reach LOW..HIGH short BYTES long BYTES [scaled]`")

  width = Width.of(number(width_text)) else fail mistake("a width is 1, 2, 4 or 8")
  if @instructions.has(width) { fail mistake("width {width} is given twice") }
  (low_text, some(high_text)) = reach.cut_text("..") else fail mistake("a reach is LOW..HIGH")
  low = number_from(-max_bytes, low_text)
  high = number_from(-max_bytes, high_text)
  if low > high { fail mistake("the reach {reach} ends before it starts") }
  short_bytes = number(short)
  long_bytes = number(long)
  if short_bytes > long_bytes {
    fail mistake("the short instruction is longer than the long one")
  }

  @instructions[width] = Instructions { width, low, high, is_scaled, short_bytes, long_bytes }
}

fn Reader.add_record(edit self, line: Int, words: [Str]) {
  expected = "expected `record NAME [instances COUNT] [aim OFFSET] [aim_cost BYTES] [fixed]`"
  name = words.first() else fail mistake(expected)
  check_name(name)
  if @record_ids.has(name) or scalar_width(name) is not none {
    fail mistake("there's already a type named {name}")
  }

  var options = Map<Text, Size>(), is_declared_fixed = false, next = 1
  while next < words.size {
    match words[next..] {
      ["fixed", ..] => {
        if is_declared_fixed { fail mistake("fixed is given twice") }
        is_declared_fixed = true
        next += 1
      }
      [option, value, ..] if option is "instances" | "aim" | "aim_cost" => {
        if options.has(option) { fail mistake("{option} is given twice") }
        options[option] = number(value)
        next += 2
      }
      else => fail mistake(expected)
    }
  }

  aim_cost = options.get("aim_cost") else 0
  @longest_code = grown(@longest_code, 1, aim_cost, "the code")
  @record_ids[name] = @records.size
  aim = options.get("aim") else 0
  @records.push(Record { name, fields: [], aim, aim_cost, is_declared_fixed })
  @declared.push(Declared { line, instances: options.get("instances") })
}

// `words` are the field's type and its holds.
fn Reader.add_field(edit self, line: Int, name: Str, words: [Str]) {
  if not @takes_fields {
    fail mistake("a field has to follow a `record` line or another field")
  }

  at = @records.size - 1
  if @declared[at].last_line is some(earlier) {
    fail Mistake { message: "only a record's last field can be marked `last`", line: earlier }
  }

  check_name(name)
  if @declared[at].field_ids.has(name) { fail mistake("there's already a field named {name}") }
  (element_name, brackets) = cut_brackets(words.first() else "")
  count = brackets else 1
  if count == 0 { fail mistake("an array needs at least one element") }

  element = @element_named(element_name)
  element_bytes = match element {
    :scalar(width) => width
    :record(inner) => {
      if inner == at { fail mistake("a record can't contain itself") }
      @declared[inner].is_nested = true
      @declared[inner].scalar_bytes
    }
  }

  marks = words[1..]
  for position, mark in marks {
    if mark is not "pinned" | "last" {
      fail mistake("expected `pinned` or `last` after the type, but found `{mark}`")
    }

    if marks[..position].has(mark) { fail mistake("{mark} is given twice") }
  }

  edit declared = @declared[at]
  declared.scalar_bytes = grown(declared.scalar_bytes, count, element_bytes, "the record")
  declared.field_ids[name] = @records[at].fields.size
  @records[at].fields.push(Field { name, element, count, is_pinned: marks.has("pinned") })
  if marks.has("last") {
    declared.last_line = line
    @records[at].has_declared_tail = true
  }
}

fn Reader.add_run(edit self, words: [Str]) {
  [record_name, first_name, last_name] =
    words else fail mistake("expected `together RECORD FIRST LAST`")

  record = @record_named(record_name)
  first = @field_named(record, first_name)
  last = @field_named(record, last_name)
  if first >= last { fail mistake("{first_name} doesn't come before {last_name}") }
  for field in first + 1..=last { @records[record].fields[field].is_tied = true }
}

fn Reader.element_named(self, name: Str) -> Element {
  if scalar_width(name) is some(width) { return :scalar(width) }
  :record(@record_named(name))
}

fn Reader.record_named(self, name: Str) -> Size {
  @record_ids.get(name) else fail mistake("no record named `{name}` is declared above")
}

fn Reader.field_named(self, record: Size, name: Str) -> Size {
  @declared[record].field_ids.get(name)
    else fail mistake("{@records[record].name} has no field named `{name}`")
}

fn Reader.add_use(edit self, words: [Str]) {
  [target, count_text] = words else fail mistake("expected `use RECORD.FIELD COUNT`")
  parts = target.split('.').list()
  pointer = @record_named(parts[0])
  var path = List<Step>(), element = Element.record(pointer)
  for part in parts[1..] {
    invariant if path.last() is some(last) {
      path[0].record == pointer and element_at(@records, last) == element
    } else {
      element == :record(pointer)
    }

    invariant every at in 1..path.size {
      element_at(@records, path[at - 1]) == :record(path[at].record)
    }

    :record(record) = element else fail mistake("{target} goes on past a scalar")
    step = @step_into(record, part)
    element = @records[record].fields[step.field].element
    path.push(step)
  }

  :scalar(width) = element else fail mistake("{target} is a record, so name a scalar inside it")
  instructions = @instructions.get(width) else fail mistake("no `width {width}` line is above")
  count = number(count_text)
  @longest_code = grown(@longest_code, count, instructions.long_bytes, "the code")
  @uses.push(Use { pointer, path, count, instructions })
}

fn Reader.step_into(self, record: Size, part: Str) -> Step {
  claim if succeeds {
    result.record == record and element_at(@records, result) is not none
  }

  (name, brackets) = cut_brackets(part)
  field = @field_named(record, name)
  count = @records[record].fields[field].count
  if brackets is none and count > 1 { fail mistake("{name} is an array, so give an index") }
  index = brackets else 0
  if index >= count { fail mistake("the last index of {name} is {count - 1}") }
  Step { record, field, index }
}

fn Reader.set_data_limit(edit self, words: [Str]) {
  [bytes] = words else fail mistake("expected `data BYTES`")
  if @data_limit is not none { fail mistake("the data size is given twice") }
  @data_limit = number(bytes)
}

// Checks what can only be known once every record is complete.
fn Reader.finish(take self) -> Firmware {
  claim if succeeds { name_scalars(result.records, result.uses) }
  claim if succeeds { aim_inside(layout.original(result.records)) }

  if @records.is_empty() { fail Error { line: 1, message: "there are no records" } }
  for at, declared in @declared {
    @records[at].instances = declared.instances else if declared.is_nested { 0 } else { 1 }
  }

  layouts = layout.original(@records)
  var data_bytes = 0
  for at, record in @records {
    declared = @declared[at]
    line = declared.line
    if record.fields.is_empty() { fail Error { line, message: "{record.name} has no fields" } }
    if record.aim >= layouts[at].size {
      fail Error { line, message: "the aim is outside the record's {layouts[at].size} bytes" }
    }

    data_bytes = grown(data_bytes, record.instances, declared.scalar_bytes, "the data") catch e {
      fail Error { line, message: e.message }
    }
  }

  Firmware { records: @records, uses: @uses, data_limit: @data_limit }
}

table scalar_width(name: Str) -> Width? {
  "u8" or "i8"            => 1
  "u16" or "i16"          => 2
  "u32" or "i32" or "f32" => 4
  "u64" or "i64" or "f64" => 8
  else                    => none
}

fn check_name(name: Str) {
  starts_well = name.get(0) is some(first) and not first.is_digit()
  if not starts_well or not name.bytes.all(c => c.is_letter() or c.is_digit() or c == '_') {
    fail mistake("`{name}` isn't a name: use letters, digits and _, with no digit first")
  }
}

// Splits `taps[8]` into its name and its number.
fn cut_brackets(text: Str) -> (Str, Size?) {
  (name, some(rest)) = text.cut('[') else return (text, none)
  digits = rest.strip_suffix("]") else fail mistake("expected ] at the end of {text}")
  (name, number(digits))
}

fn number(text: Str) -> Size { number_from(0, text) }

fn number_from(low: Int, text: Str) -> Int {
  if text.to_int() is some(value) and low <= value <= max_bytes { return value }
  fail mistake("expected a number from {low} to {max_bytes}, but found `{text}`")
}

// Adds `count` things of `bytes` each to a total.
fn grown(total: Int, count: Int, bytes: Int, what: Str) -> Int {
  if count.checked_mul(bytes) is some(more) and more <= max_bytes - total { return total + more }
  fail mistake("{what} would take more than 4 GiB")
}

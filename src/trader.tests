// A trader is the tests' sample of a record whose padding buys code. Its `flag` is short only at
// the pointer, and its `total` only 2 bytes past it. So both are short just in the padded order,
// which takes 8 bytes. An order without padding takes 6.

pub const widths = "width 1 reach 0..0 short 2 long 4\nwidth 2 reach 2..2 short 2 long 4"

pub table TraderField | width: Int | count: Int {
  flag                | 1          | 1
  total               | 2          | 1
  spare               | 1          | 3
}

pub const padded_order: List<TraderField> = [:flag, :total, :spare]

pub data Trader {
  name: Text = "R",
  order: List<TraderField> = padded_order,
  instances: Int? = none,
  aim_cost: Int = 100,
  flag_uses: Int = 1,
  total_uses: Int = 1,
}

// The record and its uses, which have to come after `widths`.
pub fn Trader.lines(self) -> Text {
  var text = "record {@name} aim_cost {@aim_cost}"
  if @instances is some(count) { text.add(" instances {count}") }
  for field in @order {
    text.add("\n{field.name}: u{8 * field.width}")
    if field.count > 1 { text.add("[{field.count}]") }
  }

  text + "\nuse {@name}.flag {@flag_uses}\nuse {@name}.total {@total_uses}\n"
}

// A firmware of just these records, to which more lines can be added.
pub fn description(traders: [Trader]) -> Text {
  "{widths}\n{traders.map(each => each.lines()).join("")}"
}

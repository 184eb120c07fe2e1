// Writes a proposal for people: a table for each record, and then the totals.
import unicode
import ./cost
import ./firmware { Firmware, Record }
import ./holds
import ./layout { Layout }
import ./proposal { Proposal }

// The instructions that go from a record's own pointer to one of its fields, or into it.
data Tally { uses: Int = 0, short: Int = 0 }

pub fn write(proposal: Proposal) -> Text {
  firmware = proposal.firmware
  before = layout.original(firmware.records)
  after = proposal.layouts
  tallies = tally_uses(firmware, after)
  fixed = holds.fixed_records(firmware.records)

  var report = ""
  for at, record in firmware.records {
    report.add("record {record.name}: size {after[at].size} (was {before[at].size}), ")
    report.add("aim {after[at].aim} (was {before[at].aim})")
    report.add(if fixed[at] { ", fixed\n" } else { "\n" })
    for line in field_table(firmware.records, at, before[at], after, tallies[at]).lines() {
      report.add("  {line}\n")
    }

    report.add("\n")
  }

  data_before = cost.data_bytes(firmware, before)
  data_after = cost.data_bytes(firmware, after)
  code_before = cost.code_bytes(firmware, before)
  code_after = cost.code_bytes(firmware, after)
  allowed = cost.allowed_data_bytes(firmware)
  report.add("data bytes: {data_after} (was {data_before}, allowed {allowed})\n")
  report.add("code bytes: {code_after} (was {code_before})\n")
  report.add("code bytes saved: {proposal.code_bytes_saved()}\n")
  report
}

fn tally_uses(firmware: Firmware, layouts: [Layout]) -> List<List<Tally>> {
  var tallies = firmware.records.map(record => List.filled(record.fields.size, Tally {}))
  for use in firmware.uses {
    edit tally = tallies[use.pointer][use.path[0].field]
    tally.uses += use.count
    if cost.is_short(firmware, layouts, use) { tally.short += use.count }
  }

  tallies
}

// Lists a record's fields in their new order.
fn field_table(
  records: [Record],
  at: Size,
  before: Layout,
  after: [Layout],
  tallies: [Tally],
) -> Text {
  fields = records[at].fields
  offsets = after[at].offsets
  var rows: List<List<Text>> = [["offset", "was", "from aim", "size", "uses", "short", "field"]]
  for field in after[at].order {
    rows.push([
      "{offsets[field]}",
      "{before.offsets[field]}",
      "{offsets[field] - after[at].aim}",
      "{layout.shape_of(fields[field], after).size}",
      "{tallies[field].uses}",
      "{tallies[field].short}",
      label(records, records[at], field),
    ])
  }

  unicode.format_table(rows, [:right, :right, :right, :right, :right, :right])
}

fn label(records: [Record], record: Record, at: Size) -> Text {
  field = record.fields[at]
  var text = copy field.name
  if field.count > 1 { text.add("[{field.count}]") }
  if field.element is :record(inner) { text.add(" ({records[inner].name})") }
  if field.is_pinned { text.add(" pinned") }
  if record.has_declared_tail and at == record.fields.size - 1 { text.add(" last") }
  if record.is_in_run(at) { text.add(" together") }
  text
}

// Checks a printed report against the model, byte by byte.
import ../model { Example, Totals, build }
import ./advice { Advice, advice_in, totals_in }
import ./solve

// Applies a report as its reader would, and expects that it's true and safe.
pub fn expect_true_and_safe(example: Example, report: Str) {
  advice = advice_in(report)
  expect advice.orders.map(order => order.sorted()) == example.declared_orders()
  expect report.lines().map(line => line.words().list().join(" ")) == report_lines(example, advice)

  all = example.build_all(advice.orders)
  for at, built in all {
    expect 0 <= advice.aims[at] < built.size
    var is_taken = List.filled(built.size, false)
    for _, (offset, width) in built.scalars {
      expect offset % width == 0 and not is_taken[offset..offset + width].has(true)
      is_taken[offset..offset + width].fill(true)
    }
  }

  after = example.totals(all, advice.aims)
  expect after.code <= example.original().code and after.data_bytes <= example.limit
  expect example.keeps_holds(advice.orders)
}

// Expects that a report is true and safe, that its aims are the best, and that each record's change
// is needed. Returns the code that it takes.
pub fn expect_no_needless_change(example: Example, report: Str) -> Int {
  expect_true_and_safe(example, report)
  advice = advice_in(report)
  after = example.totals(example.build_all(advice.orders), advice.aims)
  expect after.code == solve.aimed_best(example, advice.orders).code
  expect_each_change_needed(example, advice)
  after.code
}

// The same audit for a report with data first, where a change is needed if undoing it would take
// more code or any more data. It also expects that no free move takes padding out of a lone record.
pub fn expect_no_needless_padding(example: Example, report: Str) -> Totals {
  expect_true_and_safe(example, report)
  (advice, after) = (advice_in(report), totals_in(example, report))
  expect after.code == solve.aimed_best(example, advice.orders).code
  expect_each_change_needed(example.with_limit(after.data_bytes), advice)
  expect_no_free_single_move(example, advice, after)
  after
}

// Expects that not even several records together could keep their orders.
pub fn expect_no_needless_joint_change(example: Example, report: Str) {
  advice = advice_in(report)
  code = example.totals(example.build_all(advice.orders), advice.aims).code
  var sets: List<List<Int>> = [[]]
  for id, order in advice.orders {
    if not order.is_sorted() { sets = sets.flat_map(set => [copy set, set + [id]]) }
  }

  for ids in sets[1..] { expect not can_keep_orders(example, advice, ids, code) }
}

// The whole report that goes with some advice, with single spaces between its columns.
fn report_lines(example: Example, advice: Advice) -> List<Text> {
  (were, all) = (example.build_all(example.declared_orders()), example.build_all(advice.orders))
  var lines = List<Text>()
  for id, struct in example.structs {
    (was, built, aim) = (were[id], all[id], advice.aims[id])
    heading = "record R{id}: size {built.size} (was {was.size}), aim {aim} (was {struct.aim})"
    lines.push(if example.is_fixed(id) { "{heading}, fixed" } else { heading })
    lines.push("offset was from aim size uses short field")
    for at in advice.orders[id] {
      part = struct.parts[at]
      offset = built.offsets[at]
      size = part.count * if part.inner is some(inner) { all[inner].size } else { part.width }
      sites = example.sites.filter(site => site.pointer == id and site.path.starts_with(".f{at}["))
      uses = sites.sum(site => site.count)
      short = sites.filter(site => example.is_short(site, built, aim)).sum(site => site.count)
      var line = "{offset} {was.offsets[at]} {offset - aim} {size} {uses} {short} f{at}"
      if part.count > 1 { line.add("[{part.count}]") }
      if part.inner is some(inner) { line.add(" (R{inner})") }
      if part.is_pinned { line.add(" pinned") }
      if part.is_declared_tail { line.add(" last") }
      if struct.is_in_run(at) { line.add(" together") }
      lines.push(line)
    }

    lines.push("")
  }

  (before, after) = (example.original(), example.totals(all, advice.aims))
  lines.push("data bytes: {after.data_bytes} (was {before.data_bytes}, allowed {example.limit})")
  lines.push("code bytes: {after.code} (was {before.code})")
  lines.push("code bytes saved: {before.code - after.code}")
  lines
}

// Expects that each change to a record is needed, given the rest of the advice.
fn expect_each_change_needed(example: Example, advice: Advice) {
  all = example.build_all(advice.orders)
  code = example.totals(all, advice.aims).code
  for id, declared in example.declared_orders() {
    if advice.orders[id] != declared { expect not can_keep_orders(example, advice, [id], code) }
    old_aim = example.structs[id].aim
    if advice.aims[id] != old_aim and old_aim < all[id].size {
      expect example.code_through(id, all[id], advice.aims[id])
        < example.code_through(id, all[id], old_aim)
    }
  }
}

// Whether these records could go back to their declared orders, and still fit with no more code.
fn can_keep_orders(example: Example, advice: Advice, ids: [Int], code: Int) -> Bool {
  var orders = copy advice.orders
  for id in ids { orders[id].sort() }
  totals = solve.aimed_best(example, orders)
  totals.code <= code and totals.data_bytes <= example.limit and example.keeps_holds(orders)
}

// Expects that no lone record would take less data, and no more code, with one part or run moved.
fn expect_no_free_single_move(example: Example, advice: Advice, after: Totals) {
  all = example.build_all(advice.orders)
  for id, order in advice.orders {
    struct = example.structs[id]
    if not is_lone(example, id) or struct.instances == 0 { continue }
    for (first, last) in List.filled_by(order.size, at => (at, at)) + struct.runs {
      (moved, rest) =
        (order.filter(at => first <= at <= last), order.filter(at => not (first <= at <= last)))
      for slot in 0..=rest.size {
        var orders = copy advice.orders
        orders[id] = rest[..slot].list() + moved + rest[slot..].list()
        if build(struct, orders[id], all).size < all[id].size and example.keeps_holds(orders) {
          expect solve.aimed_best(example, orders).code > after.code
        }
      }
    }
  }
}

// Whether nesting links a record to no other. A fixed one links nothing.
fn is_lone(example: Example, id: Int) -> Bool {
  not example.is_nested(id) and example.structs[id].parts.all(part => if part.inner is some(inner) {
    example.is_fixed(inner)
  } else {
    true
  })
}

// Finds an example's best answers the slow way, mostly by trying every order and every aim.
import ../model { Example, Totals }

// The least code of any orders and aims whose data fits.
pub fn least_code(example: Example) -> Int? {
  orders_that_keep_holds(example)
    .filter_map(orders => {
      totals = aimed_best(example, orders)
      if totals.data_bytes <= example.limit { totals.code } else { none }
    })
    .min()
}

// With data first: the least data that fits and costs no more code than the original, and the least
// code that goes with it.
pub fn least_data_then_code(example: Example) -> Totals? {
  original_code = example.original().code
  allowed = orders_that_keep_holds(example)
    .map(orders => aimed_best(example, orders))
    .filter(totals => totals.data_bytes <= example.limit and totals.code <= original_code)
  allowed.min_by(totals => (totals.data_bytes, totals.code))
}

// Tries every order, so it's only for small firmwares.
pub fn least_data_keeping_holds(example: Example) -> Int {
  no_aims = example.structs.map(_ => 0)
  sizes = orders_that_keep_holds(example)
    .map(orders => example.totals(example.build_all(orders), no_aims).data_bytes)
  sizes.min() else panic("the original keeps its holds")
}

// With the most aligned fields first, the only padding is at a record's end.
pub fn least_data_ignoring_holds(example: Example) -> Int {
  declared = example.build_all(example.declared_orders())
  var orders = example.declared_orders()
  for at, edit order in orders {
    order.sort_by(field => {
      part = example.structs[at].parts[field]
      -(if part.inner is some(inner) { declared[inner].alignment } else { part.width })
    })
  }

  example.totals(example.build_all(orders), orders.map(_ => 0)).data_bytes
}

// The least code without reordering anything.
pub fn code_by_aiming(example: Example) -> Int {
  aimed_best(example, example.declared_orders()).code
}

// The totals for some orders, with each pointer aimed at the best of its record's bytes.
pub fn aimed_best(example: Example, orders: [List<Int>]) -> Totals {
  all = example.build_all(orders)
  aims = List.filled_by(all.size, at => {
    codes = List.filled_by(all[at].size, aim => example.code_through(at, all[at], aim))
    codes.find_min_by(code => code) else panic("a record has a byte")
  })

  example.totals(all, aims)
}

fn orders_that_keep_holds(example: Example) -> List<List<List<Int>>> {
  var choices: List<List<List<Int>>> = [[]]
  for struct in example.structs {
    choices = choices.flat_map(start => permutations(struct.parts.size).map(last => start + [last]))
  }

  choices.filter(orders => example.keeps_holds(orders))
}

fn permutations(count: Int) -> List<List<Int>> {
  if count == 0 { return [[]] }
  permutations(count - 1).flat_map(rest => {
    List.filled_by(count, at => rest[..at].list() + [count - 1] + rest[at..].list())
  })
}

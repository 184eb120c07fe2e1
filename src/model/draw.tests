// Draws examples from a seed, and varies them. Each use of the seed has its own random stream.
import random
import ../model { Built, Example, Form, Part, Site, Struct, build }
import ../trader

// Has up to `records` records of up to `fields` fields, with odd reaches and a tight data limit.
pub fn example(seed: u32, records: Int, fields: Int) -> Example {
  var rng = random.new(seed), made = Example { forms: Map(), structs: [], sites: [], wording: seed }
  for width in [1, 2, 4, 8] {
    low = rng.between(-2 * width, width)
    short = rng.below(3)
    high = low + rng.below(fields * width)
    is_scaled = rng.chance(0.5)
    made.forms[width] = Form { low, high, is_scaled, short, long: short + rng.below(5) }
  }

  var all = List<Built>()
  for pointer in 0..1 + rng.below(records) {
    var struct = Struct { parts: [], instances: rng.below(3), aim_cost: rng.below(3) * 3 }
    for _ in 0..max(1 + rng.below(fields), 1 + rng.below(fields)) {
      inner: Int? = if pointer > 0 and rng.below(fields) == 0 { rng.below(pointer) } else { none }
      count = if rng.chance(0.3) { 2 + rng.below(2) } else { 1 }
      struct.parts.push(Part { width: 1 << rng.below(4), inner, count })
    }

    built = build(struct, List.filled_by(struct.parts.size, at => at), all)
    if rng.chance(0.3) { struct.aim = rng.below(built.size) }
    paths = built.scalars.keys()
    for _ in 0..rng.below(2 * fields) {
      made.sites.push(Site { pointer, path: paths[rng.below(paths.size)], count: rng.below(9) })
    }

    made.structs.push(struct)
    all.push(built)
  }

  made.limit = max(0, made.original().data_bytes + [0, 0, 0, -4, -16, 8, 1000][rng.below(7)])
  made
}

// Traders whose 2 bytes of padding buy code at nearly the same price, with so many instances that
// few choices come to the same data. One more record saves enough code for about half of it to go.
pub fn close_trades(seed: u32, count: Int) -> Example {
  var rng = random.stream(seed, 6)
  var made = Example { forms: Map(), structs: [], sites: [], wording: seed }
  made.forms[1] = Form { low: 0, high: 0, is_scaled: false, short: 2, long: 4 }
  made.forms[2] = Form { low: 2, high: 2, is_scaled: false, short: 2, long: 4 }
  parts =
    trader.padded_order.map(field => Part { width: field.width, inner: none, count: field.count })
  for pointer in 0..count {
    instances = 1 + rng.below(60_000)
    made.structs.push(Struct { parts, instances, aim_cost: 1_000_000 })
    made.sites.push(Site { pointer, path: ".f0[0]", count: 100_000 })
    made.sites.push(Site { pointer, path: ".f1[0]", count: instances + rng.below(4) })
  }

  saved = made.structs.sum(struct => struct.instances) / 2
  made.structs.push(Struct { parts: [parts[2]], instances: 1, aim_cost: 0 })
  made.sites.push(Site { pointer: count, path: ".f0[2]", count: saved })
  made.with_limit(made.original().data_bytes)
}

// Adds a few holds of every kind, which may overlap.
pub fn with_holds(take example: Example) -> Example {
  var rng = random.stream(example.wording, 2)
  for edit struct in example.structs {
    count = struct.parts.size
    struct.is_fixed = rng.chance(0.1)
    struct.parts[count - 1].is_declared_tail = rng.chance(0.3)
    for _ in 0..rng.below(2 + min(count / 4, 2)) { struct.parts[rng.below(count)].is_pinned = true }
    for _ in 0..rng.below(2 + min(count / 4, 2)) {
      first = rng.below(count)
      last = min(first + 1 + rng.below(1 + count / 5), count - 1)
      if first < last { struct.runs.push((first, last)) }
    }
  }

  example
}

// Ends the first record with a `last` part, and most of the others with an earlier record.
pub fn with_tails(take example: Example) -> Example {
  var rng = random.stream(example.wording, 4)
  spare = example.limit - example.original().data_bytes
  for id, edit struct in example.structs {
    struct.parts[struct.parts.size - 1].is_declared_tail = id == 0
    if id > 0 and rng.chance(0.8) {
      struct.parts.push(Part { width: 1, inner: rng.below(id), count: 1 + rng.below(2) })
    }
  }

  example.with_limit(max(0, example.original().data_bytes + spare))
}

// Aims each pointer anywhere, and uses most of the scalars in its reach and no others. So no order
// saves any code, and most lose some.
pub fn all_short(take example: Example) -> Example {
  var rng = random.stream(example.wording, 7)
  example.sites.clear()
  for pointer, built in example.build_all(example.declared_orders()) {
    aim = rng.below(built.size)
    example.structs[pointer] = Struct { ..example.structs[pointer], aim, aim_cost: 0 }
    for path, _ in built.scalars {
      site = Site { pointer, path, count: 1 + rng.below(9) }
      if example.is_short(site, built, aim) and rng.chance(0.8) { example.sites.push(site) }
    }
  }

  example
}

// Takes away the uses and aims.
pub fn unused(take example: Example) -> Example {
  example.sites.clear()
  for edit struct in example.structs { struct.aim = 0 }
  example
}

// Takes away the uses and aims, and allows only the least data that a random walk through the
// orders comes across.
pub fn unused_with_tight_limit(take example: Example) -> Example {
  example = unused(example)
  var rng = random.stream(example.wording, 3), orders = example.declared_orders()
  example.limit = example.original().data_bytes
  for _ in 0..150 {
    var next = copy orders
    edit order = next[rng.below(next.size)]
    moved = order.remove(rng.below(order.size))
    order.insert(rng.below(order.size + 1), moved)
    data_bytes = example.totals(example.build_all(next), next.map(_ => 0)).data_bytes
    if data_bytes <= example.limit and example.keeps_holds(next) {
      orders = next
      example.limit = data_bytes
    }
  }

  example
}

// A slow model of the spec, which calls none of the command's code. It makes up firmwares, writes
// their descriptions, and audits the printed reports byte by byte.
import random
import ./trader

pub data Form { low: Int, high: Int, is_scaled: Bool, short: Int, long: Int }

// A part is a scalar of `width` bytes unless it has an `inner` record.
pub data Part {
  width: Int,
  inner: Int?,
  count: Int,
  is_pinned: Bool = false,
  is_declared_tail: Bool = false,
}

pub data Struct {
  parts: List<Part>,
  instances: Int,
  aim: Int = 0,
  aim_cost: Int,
  is_fixed: Bool = false,
  runs: List<(Int, Int)> = [],  // the first and last part of each
}

pub data Site { pointer: Int, path: Text, count: Int }

pub data Example {
  forms: Map<Int, Form>,
  structs: List<Struct>,
  sites: List<Site>,
  limit: Int = 0,
  wording: u32,  // the seed that picks among the ways to describe it
}

// A record as a compiler would build it, with the offset and width of each scalar by its path.
pub data Built { offsets: List<Int>, size: Int, alignment: Int, scalars: Map<Text, (Int, Int)> }

pub data Totals { code: Int, data_bytes: Int }

pub fn build(struct: Struct, order: [Int], earlier: [Built]) -> Built {
  var built = Built { offsets: order.map(_ => 0), size: 0, alignment: 1, scalars: Map() }
  for at in order {
    part = struct.parts[at]
    element = if part.inner is some(inner) { earlier[inner] } else { scalar(part.width) }
    while built.size % element.alignment != 0 { built.size += 1 }
    built.offsets[at] = built.size
    built.alignment = max(built.alignment, element.alignment)
    for index in 0..part.count {
      for path, (offset, width) in element.scalars {
        built.scalars[".f{at}[{index}]{path}"] = (built.size + offset, width)
      }

      built.size += element.size
    }
  }

  while built.size % built.alignment != 0 { built.size += 1 }
  built
}

fn scalar(width: Int) -> Built {
  Built { offsets: [], size: width, alignment: width, scalars: Map.of_pairs([("", (0, width))]) }
}

pub fn Example.build_all(self, orders: [List<Int>]) -> List<Built> {
  var all = List<Built>()
  for at, struct in @structs { all.push(build(struct, orders[at], all)) }
  all
}

pub fn Example.declared_orders(self) -> List<List<Int>> {
  @structs.map(struct => List.filled_by(struct.parts.size, at => at))
}

pub fn Example.form_of(self, site: Site, built: Built) -> Form {
  (_, width) = built.scalars.get(site.path) else panic("a site names a scalar")
  @forms.get(width) else panic("every width has a form")
}

pub fn Example.is_short(self, site: Site, built: Built, aim: Int) -> Bool {
  (offset, width) = built.scalars.get(site.path) else panic("a site names a scalar")
  form = @form_of(site, built)
  is_near = aim + form.low <= offset <= aim + form.high
  is_near and (not form.is_scaled or (offset - aim).abs() % width == 0)
}

pub fn Example.code_through(self, pointer: Int, built: Built, aim: Int) -> Int {
  var code = if aim == 0 { 0 } else { @structs[pointer].aim_cost }
  for site in @sites {
    if site.pointer != pointer { continue }
    form = @form_of(site, built)
    code += site.count * if @is_short(site, built, aim) { form.short } else { form.long }
  }

  code
}

pub fn Example.totals(self, all: [Built], aims: [Int]) -> Totals {
  var totals = Totals { code: 0, data_bytes: 0 }
  for at, built in all {
    totals.code += @code_through(at, built, aims[at])
    totals.data_bytes += @structs[at].instances * built.size
  }

  totals
}

pub fn Example.original(self) -> Totals {
  @totals(@build_all(@declared_orders()), @structs.map(struct => struct.aim))
}

pub fn Example.allowed(self) -> Int { @limit }

pub fn Example.with_limit(self, limit: Int) -> Example { Example { ..self, limit } }

// Has up to `records` records of up to `fields` fields, with odd reaches and a tight data limit.
pub fn example(seed: u32, records: Int, fields: Int) -> Example {
  var rng = random.new(seed), made = Example { forms: Map(), structs: [], sites: [], wording: seed }
  for width in [1, 2, 4, 8] {
    low = rng.between(-2 * width, width)
    short = rng.below(3)
    high = low + rng.below(fields * width)
    is_scaled = rng.chance(0.5)
    made.forms[width] = Form { low, high, is_scaled, short, long: short + rng.below(5) }
  }

  var all = List<Built>()
  for pointer in 0..1 + rng.below(records) {
    var struct = Struct { parts: [], instances: rng.below(3), aim_cost: rng.below(3) * 3 }
    for _ in 0..max(1 + rng.below(fields), 1 + rng.below(fields)) {
      inner: Int? = if pointer > 0 and rng.below(fields) == 0 { rng.below(pointer) } else { none }
      count = if rng.chance(0.3) { 2 + rng.below(2) } else { 1 }
      struct.parts.push(Part { width: 1 << rng.below(4), inner, count })
    }

    built = build(struct, List.filled_by(struct.parts.size, at => at), all)
    if rng.chance(0.3) { struct.aim = rng.below(built.size) }
    paths = built.scalars.keys()
    for _ in 0..rng.below(2 * fields) {
      made.sites.push(Site { pointer, path: paths[rng.below(paths.size)], count: rng.below(9) })
    }

    made.structs.push(struct)
    all.push(built)
  }

  made.limit = max(0, made.original().data_bytes + [0, 0, 0, -4, -16, 8, 1000][rng.below(7)])
  made
}

// Traders whose 2 bytes of padding buy code at nearly the same price, with so many instances that
// few choices come to the same data. One more record saves enough code for about half of it to go.
pub fn close_trades(seed: u32, count: Int) -> Example {
  var rng = random.stream(seed, 6)
  var made = Example { forms: Map(), structs: [], sites: [], wording: seed }
  made.forms[1] = Form { low: 0, high: 0, is_scaled: false, short: 2, long: 4 }
  made.forms[2] = Form { low: 2, high: 2, is_scaled: false, short: 2, long: 4 }
  parts =
    trader.padded_order.map(field => Part { width: field.width, inner: none, count: field.count })
  for pointer in 0..count {
    instances = 1 + rng.below(60_000)
    made.structs.push(Struct { parts, instances, aim_cost: 1_000_000 })
    made.sites.push(Site { pointer, path: ".f0[0]", count: 100_000 })
    made.sites.push(Site { pointer, path: ".f1[0]", count: instances + rng.below(4) })
  }

  saved = made.structs.sum(struct => struct.instances) / 2
  made.structs.push(Struct { parts: [parts[2]], instances: 1, aim_cost: 0 })
  made.sites.push(Site { pointer: count, path: ".f0[2]", count: saved })
  made.with_limit(made.original().data_bytes)
}

// Adds a few holds of every kind, which may overlap.
pub fn Example.with_holds(take self) -> Example {
  var rng = random.stream(@wording, 2)
  for edit struct in @structs {
    count = struct.parts.size
    struct.is_fixed = rng.chance(0.1)
    struct.parts[count - 1].is_declared_tail = rng.chance(0.3)
    for _ in 0..rng.below(2 + min(count / 4, 2)) { struct.parts[rng.below(count)].is_pinned = true }
    for _ in 0..rng.below(2 + min(count / 4, 2)) {
      first = rng.below(count)
      last = min(first + 1 + rng.below(1 + count / 5), count - 1)
      if first < last { struct.runs.push((first, last)) }
    }
  }

  self
}

// Ends the first record with a `last` part, and most of the others with an earlier record.
pub fn Example.with_tails(take self) -> Example {
  var rng = random.stream(@wording, 4)
  spare = @limit - @original().data_bytes
  for id, edit struct in @structs {
    struct.parts[struct.parts.size - 1].is_declared_tail = id == 0
    if id > 0 and rng.chance(0.8) {
      struct.parts.push(Part { width: 1, inner: rng.below(id), count: 1 + rng.below(2) })
    }
  }

  @with_limit(max(0, @original().data_bytes + spare))
}

pub fn Example.has_holds(self) -> Bool {
  @structs.any(struct => {
    struct.is_fixed
      or struct.runs.size > 0
      or struct.parts.any(part => part.is_pinned or part.is_declared_tail)
  })
}

pub fn Struct.is_in_run(self, at: Int) -> Bool { @runs.any(((first, last)) => first <= at <= last) }

pub fn Example.is_fixed(self, id: Int) -> Bool {
  for outer, struct in @structs {
    for at, part in struct.parts {
      if part.inner == id and (part.is_pinned or struct.is_in_run(at) or @is_fixed(outer)) {
        return true
      }
    }
  }

  @structs[id].is_fixed
}

// A tail is a part that's marked `last`, or else a last part whose own record has a tail.
fn Example.is_tail(self, id: Int, at: Int) -> Bool {
  parts = @structs[id].parts
  if parts[at].is_declared_tail { return true }
  inner = parts[at].inner else return false
  at == parts.size - 1 and @is_tail(inner, @structs[inner].parts.size - 1)
}

pub fn Example.keeps_holds(self, orders: [List<Int>]) -> Bool {
  (were, all) = (@build_all(@declared_orders()), @build_all(orders))
  for id, struct in @structs {
    (was, offsets) = (were[id].offsets, all[id].offsets)
    if @is_fixed(id) and all[id] != were[id] { return false }
    for at, part in struct.parts {
      if part.is_pinned and offsets[at] != was[at] { return false }
      if @is_tail(id, at) and offsets[at] != offsets.max() { return false }
      for (first, last) in struct.runs {
        if first <= at <= last {
          if offsets[at] - offsets[first] != was[at] - was[first] { return false }
        } else if offsets[first] <= offsets[at] <= offsets[last] {
          return false
        }
      }
    }
  }

  true
}

// Usually leaves out a value that's the same as README.md's default.
fn option(edit rng: random.Rng, name: Str, value: Int, default: Int) -> Text {
  if value == default and rng.chance(0.7) { "" } else { " {name} {value}" }
}

pub fn Example.is_nested(self, id: Int) -> Bool {
  @structs.any(struct => struct.parts.any(part => part.inner == id))
}

pub fn Example.description(self) -> Text {
  var rng = random.stream(@wording, 1)
  var text = option(edit rng, "data", @limit, @original().data_bytes) + "\n"
  for width, form in @forms {
    text.add("width {width} reach {form.low}..{form.high} short {form.short} long {form.long}")
    text.add(if form.is_scaled { " scaled\n" } else { "\n" })
  }

  for id, struct in @structs {
    var options = [
      option(edit rng, "instances", struct.instances, if @is_nested(id) { 0 } else { 1 }),
      option(edit rng, "aim", struct.aim, 0),
      option(edit rng, "aim_cost", struct.aim_cost, 0),
    ].list()

    if struct.is_fixed { options.push(" fixed") }
    rng.shuffle(edit options)
    text.add("record R{id}{options.join("")}\n")
    for at, part in struct.parts {
      letter = ["u", "i", "f"][rng.below(if part.width >= 4 { 3 } else { 2 })]
      element = if part.inner is some(inner) { "R{inner}" } else { "{letter}{8 * part.width}" }
      brackets = if part.count == 1 and rng.chance(0.7) { "" } else { "[{part.count}]" }
      var marks = List<Text>()
      if part.is_pinned { marks.push(" pinned") }
      if part.is_declared_tail { marks.insert(rng.below(marks.size + 1), " last") }
      text.add("f{at}: {element}{brackets}{marks.join("")}\n")
    }

    for (first, last) in struct.runs { text.add("together R{id} f{first} f{last}\n") }
  }

  for site in @sites { text.add("use R{site.pointer}{site.path} {site.count}\n") }
  text
}

// Takes away the uses and aims.
pub fn Example.unused(take self) -> Example {
  @sites.clear()
  for edit struct in @structs { struct.aim = 0 }
  self
}

// Aims each pointer anywhere, and uses most of the scalars in its reach and no others. So no order
// saves any code, and most lose some.
pub fn Example.all_short(take self) -> Example {
  var rng = random.stream(@wording, 7)
  @sites.clear()
  for pointer, built in @build_all(@declared_orders()) {
    aim = rng.below(built.size)
    @structs[pointer] = Struct { ..@structs[pointer], aim, aim_cost: 0 }
    for path, _ in built.scalars {
      site = Site { pointer, path, count: 1 + rng.below(9) }
      if @is_short(site, built, aim) and rng.chance(0.8) { @sites.push(site) }
    }
  }

  self
}

// Also allows only the least data that a random walk comes across.
pub fn Example.unused_and_shrunk(take self) -> Example {
  self = @unused()
  var rng = random.stream(@wording, 3), orders = @declared_orders()
  @limit = @original().data_bytes
  for _ in 0..150 {
    var next = copy orders
    edit order = next[rng.below(next.size)]
    moved = order.remove(rng.below(order.size))
    order.insert(rng.below(order.size + 1), moved)
    data_bytes = @totals(@build_all(next), next.map(_ => 0)).data_bytes
    if data_bytes <= @limit and @keeps_holds(next) {
      orders = next
      @limit = data_bytes
    }
  }

  self
}

pub fn number(word: Str) -> Int { word.to_int() else panic("{word} isn't a number") }

// A slow model of the spec, which calls none of the command's code. This file has its firmwares:
// how they're laid out, what they cost, what their holds forbid and how they're described. The
// files in model/ draw them, solve them and audit the reports on them.
import random

pub data Form { low: Int, high: Int, is_scaled: Bool, short: Int, long: Int }

// A part is a scalar of `width` bytes unless it has an `inner` record.
pub data Part {
  width: Int,
  inner: Int?,
  count: Int,
  is_pinned: Bool = false,
  is_declared_tail: Bool = false,
}

pub data Struct {
  parts: List<Part>,
  instances: Int,
  aim: Int = 0,
  aim_cost: Int,
  is_fixed: Bool = false,
  runs: List<(Int, Int)> = [],  // the first and last part of each
}

pub data Site { pointer: Int, path: Text, count: Int }

pub data Example {
  forms: Map<Int, Form>,
  structs: List<Struct>,
  sites: List<Site>,
  limit: Int = 0,
  wording: u32,  // the seed that picks among the ways to describe it
}

// A record as a compiler would build it, with the offset and width of each scalar by its path.
pub data Built { offsets: List<Int>, size: Int, alignment: Int, scalars: Map<Text, (Int, Int)> }

pub data Totals { code: Int, data_bytes: Int }

pub fn build(struct: Struct, order: [Int], earlier: [Built]) -> Built {
  var built = Built { offsets: order.map(_ => 0), size: 0, alignment: 1, scalars: Map() }
  for at in order {
    part = struct.parts[at]
    element = if part.inner is some(inner) { earlier[inner] } else { scalar(part.width) }
    while built.size % element.alignment != 0 { built.size += 1 }
    built.offsets[at] = built.size
    built.alignment = max(built.alignment, element.alignment)
    for index in 0..part.count {
      for path, (offset, width) in element.scalars {
        built.scalars[".f{at}[{index}]{path}"] = (built.size + offset, width)
      }

      built.size += element.size
    }
  }

  while built.size % built.alignment != 0 { built.size += 1 }
  built
}

fn scalar(width: Int) -> Built {
  Built { offsets: [], size: width, alignment: width, scalars: Map.of_pairs([("", (0, width))]) }
}

pub fn Example.build_all(self, orders: [List<Int>]) -> List<Built> {
  var all = List<Built>()
  for at, struct in @structs { all.push(build(struct, orders[at], all)) }
  all
}

pub fn Example.declared_orders(self) -> List<List<Int>> {
  @structs.map(struct => List.filled_by(struct.parts.size, at => at))
}

pub fn Example.form_of(self, site: Site, built: Built) -> Form {
  (_, width) = built.scalars.get(site.path) else panic("a site names a scalar")
  @forms.get(width) else panic("every width has a form")
}

pub fn Example.is_short(self, site: Site, built: Built, aim: Int) -> Bool {
  (offset, width) = built.scalars.get(site.path) else panic("a site names a scalar")
  form = @form_of(site, built)
  is_near = aim + form.low <= offset <= aim + form.high
  is_near and (not form.is_scaled or (offset - aim).abs() % width == 0)
}

pub fn Example.code_through(self, pointer: Int, built: Built, aim: Int) -> Int {
  var code = if aim == 0 { 0 } else { @structs[pointer].aim_cost }
  for site in @sites {
    if site.pointer != pointer { continue }
    form = @form_of(site, built)
    code += site.count * if @is_short(site, built, aim) { form.short } else { form.long }
  }

  code
}

pub fn Example.totals(self, all: [Built], aims: [Int]) -> Totals {
  var totals = Totals { code: 0, data_bytes: 0 }
  for at, built in all {
    totals.code += @code_through(at, built, aims[at])
    totals.data_bytes += @structs[at].instances * built.size
  }

  totals
}

pub fn Example.original(self) -> Totals {
  @totals(@build_all(@declared_orders()), @structs.map(struct => struct.aim))
}

pub fn Example.with_limit(self, limit: Int) -> Example { Example { ..self, limit } }

pub fn Example.has_holds(self) -> Bool {
  @structs.any(struct => {
    struct.is_fixed
      or struct.runs.size > 0
      or struct.parts.any(part => part.is_pinned or part.is_declared_tail)
  })
}

pub fn Struct.is_in_run(self, at: Int) -> Bool { @runs.any(((first, last)) => first <= at <= last) }

pub fn Example.is_fixed(self, id: Int) -> Bool {
  for outer, struct in @structs {
    for at, part in struct.parts {
      if part.inner == id and (part.is_pinned or struct.is_in_run(at) or @is_fixed(outer)) {
        return true
      }
    }
  }

  @structs[id].is_fixed
}

// A tail is a part that's marked `last`, or else a last part whose own record has a tail.
fn Example.is_tail(self, id: Int, at: Int) -> Bool {
  parts = @structs[id].parts
  if parts[at].is_declared_tail { return true }
  inner = parts[at].inner else return false
  at == parts.size - 1 and @is_tail(inner, @structs[inner].parts.size - 1)
}

pub fn Example.keeps_holds(self, orders: [List<Int>]) -> Bool {
  (were, all) = (@build_all(@declared_orders()), @build_all(orders))
  for id, struct in @structs {
    (was, offsets) = (were[id].offsets, all[id].offsets)
    if @is_fixed(id) and all[id] != were[id] { return false }
    for at, part in struct.parts {
      if part.is_pinned and offsets[at] != was[at] { return false }
      if @is_tail(id, at) and offsets[at] != offsets.max() { return false }
      for (first, last) in struct.runs {
        if first <= at <= last {
          if offsets[at] - offsets[first] != was[at] - was[first] { return false }
        } else if offsets[first] <= offsets[at] <= offsets[last] {
          return false
        }
      }
    }
  }

  true
}

// Usually leaves out a value that's the same as README.md's default.
fn option(edit rng: random.Rng, name: Str, value: Int, default: Int) -> Text {
  if value == default and rng.chance(0.7) { "" } else { " {name} {value}" }
}

pub fn Example.is_nested(self, id: Int) -> Bool {
  @structs.any(struct => struct.parts.any(part => part.inner == id))
}

pub fn Example.description(self) -> Text {
  var rng = random.stream(@wording, 1)
  var text = option(edit rng, "data", @limit, @original().data_bytes) + "\n"
  for width, form in @forms {
    text.add("width {width} reach {form.low}..{form.high} short {form.short} long {form.long}")
    text.add(if form.is_scaled { " scaled\n" } else { "\n" })
  }

  for id, struct in @structs {
    var options = [
      option(edit rng, "instances", struct.instances, if @is_nested(id) { 0 } else { 1 }),
      option(edit rng, "aim", struct.aim, 0),
      option(edit rng, "aim_cost", struct.aim_cost, 0),
    ].list()

    if struct.is_fixed { options.push(" fixed") }
    rng.shuffle(edit options)
    text.add("record R{id}{options.join("")}\n")
    for at, part in struct.parts {
      letter = ["u", "i", "f"][rng.below(if part.width >= 4 { 3 } else { 2 })]
      element = if part.inner is some(inner) { "R{inner}" } else { "{letter}{8 * part.width}" }
      brackets = if part.count == 1 and rng.chance(0.7) { "" } else { "[{part.count}]" }
      var marks = List<Text>()
      if part.is_pinned { marks.push(" pinned") }
      if part.is_declared_tail { marks.insert(rng.below(marks.size + 1), " last") }
      text.add("f{at}: {element}{brackets}{marks.join("")}\n")
    }

    for (first, last) in struct.runs { text.add("together R{id} f{first} f{last}\n") }
  }

  for site in @sites { text.add("use R{site.pointer}{site.path} {site.count}\n") }
  text
}

pub fn number(word: Str) -> Int { word.to_int() else panic("{word} isn't a number") }

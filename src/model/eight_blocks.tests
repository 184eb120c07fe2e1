// Draws records at the edge of what README.md calls small, and solves them exactly. They have too
// many orders for solve.tests. A block is a run, or a part that's in no run.
import random
import ../model { Built, Example, Form, Part, Site, Struct, number }

// One record of 8 blocks, with up to 64 used scalars.
pub fn draw(seed: u32) -> Example {
  var rng = random.stream(seed, 5), parts = List<Part>(), runs = List<(Int, Int)>()
  for _ in 0..8 {
    length = if rng.chance(0.3) { 2 + rng.below(3) } else { 1 }
    if length > 1 { runs.push((parts.size, parts.size + length - 1)) }
    for _ in 0..length {
      count = if rng.chance(0.5) { 2 + rng.below(12) } else { 1 }
      parts.push(Part { width: 1 << rng.below(3), inner: none, count })
    }
  }

  parts[parts.size - 1].is_declared_tail = rng.chance(0.2)
  parts[rng.below(parts.size)].is_pinned = rng.chance(0.2)
  struct = Struct { parts, instances: 1, aim_cost: 2, runs }
  var made = Example { forms: Map(), structs: [struct], sites: [], wording: seed }
  for width in [1, 2, 4] {
    made.forms[width] = Form {
      low: -8 * width,
      high: 7 * width,
      is_scaled: true,
      short: 2,
      long: 4,
    }
  }

  var paths = made.build_all(made.declared_orders())[0].scalars.keys()
  rng.shuffle(edit paths)
  for path in paths.first_items(if rng.chance(0.5) { 64 } else { 17 + rng.below(47) }) {
    made.sites.push(Site { pointer: 0, path, count: 1 + rng.below(9) })
  }

  made.with_limit(made.original().data_bytes)
}

// The least code for each size that a record from `draw` can have. For each aim, this keeps the
// least code of each way to start.
pub fn least_code_by_size(example: Example) -> Map<Int, Int> {
  (struct, was) = (example.structs[0], example.build_all(example.declared_orders())[0])
  blocks = List
      .filled_by(struct.parts.size, at => (at, at))
      .filter(((at, _)) => not struct.is_in_run(at))
    + struct.runs
  var least = Map<Int, Int>()
  for aim in 0..was.size + blocks.size * was.alignment {
    var codes =
      Map.of_pairs([(Start { blocks: 0, end: 0 }, if aim == 0 { 0 } else { struct.aim_cost })])
    var known = Map<(Int, Int), Int>()
    for placed in 1..=blocks.size {
      var next = Map<Start, Int>()
      for start, code in codes {
        for bit, (first, last) in blocks {
          part = struct.parts[last]
          if (start.blocks & (1 << bit)) != 0 or (part.is_declared_tail and placed < blocks.size) {
            continue
          }

          offset = offset_after(struct, was, (first, last), start.end) else continue
          shift = offset - was.offsets[first]
          total = code + known.get_or_insert_by(
            (bit, shift),
            () => code_into(example, was, first, last, aim - shift),
          )
          end = was.offsets[last] + shift + part.count * part.width
          edit best = next.get_or_insert(Start { blocks: start.blocks | (1 << bit), end }, total)
          best = min(best, total)
        }
      }

      codes = next
    }

    for start, code in codes {
      size = start.end.round_up(was.alignment)
      if aim < size { least[size] = min(code, least.get(size) else code) }
    }
  }

  least
}

// Some of a record's blocks, as a set of bits, and where they end when they come first.
data Start { blocks: Int, end: Int }

// Where a block goes after the offset `end`, unless that would break a hold.
fn offset_after(struct: Struct, was: Built, block: (Int, Int), end: Int) -> Int? {
  (first, last) = block
  offset = end.round_up(struct.parts[first].width)
  shift = offset - was.offsets[first]
  is_held_back = struct.parts[first..last + 1].any(part => {
    shift % part.width != 0 or (part.is_pinned and shift != 0)
  })

  if is_held_back { none } else { offset }
}

// The code that reaches some of the first record's parts, if they're where they are today.
fn code_into(example: Example, was: Built, first: Int, last: Int, aim: Int) -> Int {
  example.sites.filter(site => first <= number(site.path[2..].cut('[').0) <= last).sum(site => {
    form = example.form_of(site, was)
    site.count * if example.is_short(site, was, aim) { form.short } else { form.long }
  })
}

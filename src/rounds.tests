import random
import ./exhaustive
import ./helpers { first_group_in, groups_in }
import ./model/draw
import ./search { default_effort }

fn best_gain(candidates: [Candidate], data_limit: Int) -> Int? {
  candidates.filter(each => each.score.data_bytes <= data_limit).map(each => each.score.gain).max()
}

// Annealing can't promise this for every firmware, so the seeds are fixed.
test "annealing finds what trying every order does" {
  var misses = List<Int>()
  for seed in 0..200 {
    group = first_group_in(draw.example(u32(seed), 2, 5).description())
    limit = Draft(group).data_bytes
    if best_gain(search(group, default_effort), limit)
        != best_gain(exhaustive.search(group), limit) {
      misses.push(seed)
    }
  }

  expect misses == []
}

// Adds a record of 120 fields in a random order. Its used ones take `used_bytes`, and the rest
// none.
fn add_record(edit text: Text, name: Str, used_bytes: Int, edit rng: random.Rng) -> List<Text> {
  var fields = List<Text>(), used = List<Text>(), left = used_bytes
  while fields.size < 120 {
    var width = 1 << rng.below(3)
    if left > 0 {
      while width > left { width /= 2 }
      left -= width
      used.push("f{fields.size}")
    }

    fields.push("f{fields.size}: u{8 * width}\n")
  }

  rng.shuffle(edit fields)
  text.add("record {name}\n{fields.join("")}")
  used
}

// The used fields exactly fill the reach. They can all be short only if the outer record's own lie
// between the two nested records, and those have their used fields at the ends that face them.
test "annealing finds the one way to make every use of three large records short" {
  var rng = random.new(each(1, 2, 3, 4, 5)), text = ""
  for width in [1, 2, 4] {
    text.add("width {width} reach -64..{64 - width} short 2 long 4 scaled\n")
  }

  left = add_record(edit text, "Left", 40, edit rng).map(field => "left.{field}")
  right = add_record(edit text, "Right", 56, edit rng).map(field => "right.{field}")
  own = add_record(edit text, "Outer", 32, edit rng)
  text.add("left: Left\nright: Right\n")
  for path in left + right + own { text.add("use Outer.{path} {1 + rng.below(20)}\n") }

  group = first_group_in(text)
  limit = Draft(group).data_bytes
  expect best_gain(search(group, default_effort), limit) == group.possible_gain
}

test "annealing finds what trying every order does, with holds" {
  var misses = List<Int>()
  for seed in 0..200 {
    text = draw.with_holds(draw.example(u32(seed), 2, 6)).description()
    for group in groups_in(text) {
      limit = Draft(group).data_bytes
      if best_gain(search(group, default_effort), limit)
          != best_gain(exhaustive.search(group), limit) {
        misses.push(seed)
      }
    }
  }

  expect misses == []
}

// The used fields exactly fill the reach around the used pin, and many start beyond other pins.
// Returns the gain that's found, as a percentage of what making them all short would give.
fn percent_gathered(seed: Int, ending: Str) -> Int {
  var rng = random.new(seed), text = ""
  for width in [1, 2, 4] {
    text.add("width {width} reach -32..{32 - width} short 2 long 4 scaled\n")
  }

  used = add_record(edit text, "R", 52, edit rng) + ["status", "low", "high"]
  var lines = text.lines().map(line => copy line)
  lines.insert(110, "low: u32\nhigh: u32")
  lines.insert(95, "version: u8 pinned\nlog: u8[40]")
  lines.insert(64, "status: u32 pinned")
  lines.insert(20, "first: u8\nsecond: u32\nthird: u16\nid: u16 pinned")
  text = lines.join("\n") + "\n{ending}\ntogether R low high\ntogether R first third\n"
  for path in used { text.add("use R.{path} {1 + rng.below(20)}\n") }

  group = first_group_in(text)
  gain = best_gain(search(group, default_effort), Draft(group).data_bytes) else panic("it fits")
  100 * gain / group.possible_gain
}

test "free fields pass pins and runs, to gather around a pin that's used" {
  expect percent_gathered(each(1..=5), "crc: u16 last") == 100
}

// A pin at the end leaves no way to shed padding, and annealing can leave a little of it in reach.
test "nearly all free fields gather around a used pin, even if the padding has to stay" {
  expect percent_gathered(each(1..=5), "crc: u16 pinned") >= 97
}

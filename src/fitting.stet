// Turns an order that breaks a record's holds into a similar one that keeps them. The space before
// a pin has to be filled exactly, and a run has to start at the right remainder, so this has to
// backtrack. It does that for a few passes' worth of steps, and may miss an order that exists.
import ./group { Form, Group }

const steps_per_item = 4
const spare_steps = 100

// `work` is the time that was spent, in the units of a Draft's.
pub data Fit { order: List<Int>?, work: Int }

// Where a partial order stands. Two that agree on this are taken to have the same prospects, though
// they may have used different items. That's what lets backtracking get far in few steps.
data State { end: Int = 0, padding: Int = 0 }

// Puts a queue's first item next. `rank` is that item's slot in the wanted order, and `excess` is
// the padding so far beyond what the wanted order has by then.
data Step { queue: Int, rank: Int, excess: Int, state: State }

fn Step.is_tried_before(self, other: Step) -> Bool { (@excess, @rank) < (other.excess, other.rank) }

// The queue of pinned items. Each of the others has the items of one form.
const pins = 0

type Fitter {
  group: read Group,
  wanted: [Int],
  bytes: [Int],               // by item
  wanted_padding: List<Int>,  // up to each slot
  queues: List<List<Int>>,    // the ranks of the items that are left, with the first one last
  steps: List<Step> = [],
  dead_ends: Set<State> = Set(),
  max_padding: Int = Int.max_value(),
}

// Returns the first order that it finds whose size is at most `goal`, or else the smallest.
pub fn fit(
  group: Group,
  member: Int,
  wanted: [Int],
  bytes: [Int],
  goal: Int = Int.max_value(),
) -> Fit {
  alignment = group.members[member].alignment
  unpadded = wanted.sum(item => bytes[item])
  var fitter = Fitter(group, wanted, bytes), found = Fit { order: none, work: 10 * wanted.size }
  var undone: Step? = none
  for _ in 0..steps_per_item * wanted.size + spare_steps {
    found.work += 4 + fitter.queues.size / 2
    if fitter.next_step(undone) is some(step) {
      fitter.advance(step)
      undone = none
      if fitter.steps.size < wanted.size { continue }
      found.order = fitter.steps.map(each => wanted[each.rank])
      size = step.state.end.round_up(alignment)
      fitter.max_padding = size - alignment - unpadded
      if size <= goal or fitter.max_padding < 0 { break }
    }

    if fitter.steps.is_empty() { break }
    undone = fitter.retreat()
  }

  found
}

fn Fitter.new(group: Group, wanted: [Int], bytes: [Int]) -> Fitter {
  var end = 0, padding = 0
  wanted_padding = wanted.map(item => {
    offset = end.round_up(group.items[item].alignment)
    padding += offset - end
    end = offset + bytes[item]
    padding
  })

  var pinned = List<Int>(), by_form = Map<Form, List<Int>>()
  for rank, item in reverse wanted {
    about = group.items[item]
    if about.is_pinned() {
      pinned.push(rank)
    } else {
      by_form.get_or_insert(about.form(bytes[item]), []).push(rank)
    }
  }

  pinned.sort_by_int(rank => -group.items[wanted[rank]].original_offset)
  Fitter { group, wanted, bytes, wanted_padding, queues: [pinned].list() + by_form.values() }
}

fn Fitter.state(self) -> State { @steps.last()?.state else State {} }

// Returns the next step to try from here, after the one that has just been undone.
fn Fitter.next_step(self, undone: Step?) -> Step? {
  before = @state()
  next_pin = @queues[pins].last().map(rank => @group.items[@wanted[rank]].original_offset)
  var best: Step? = none
  for queue, ranks in @queues {
    rank = ranks.last() else continue
    about = @group.items[@wanted[rank]]
    offset = before.end.round_up(about.alignment)
    end = offset + @bytes[@wanted[rank]]
    padding = before.padding + offset - before.end
    if not about.may_start_at(offset) or padding > @max_padding { continue }
    if queue != pins and next_pin is some(pin) and end > pin { continue }
    if about.is_tail and @steps.size + 1 < @wanted.size { continue }

    excess = max(padding - @wanted_padding[@steps.size], 0)
    step = Step { queue, rank, excess, state: State { end, padding } }
    if undone is some(tried) and not tried.is_tried_before(step) { continue }
    if best is some(other) and other.is_tried_before(step) { continue }
    if not @dead_ends.has(step.state) { best = step }
  }

  best
}

fn Fitter.advance(edit self, step: Step) {
  _ = @queues[step.queue].pop()
  @steps.push(step)
}

// Undoes a step, and any more that left too much padding, and returns the last that it undid.
fn Fitter.retreat(edit self) -> Step {
  loop {
    step = @steps.pop() else panic("with no steps, there's no padding")
    @queues[step.queue].push(step.rank)
    _ = @dead_ends.add(step.state)
    if @state().padding <= @max_padding { return step }
  }
}

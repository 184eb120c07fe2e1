// Improves a draft by simulated annealing: it tries many moves, and takes some that lose a little,
// fewer and fewer as it cools. It counts work and not time, so the result is always the same.
import random { Rng }
import ./draft { Draft, Exchange, Reorder, budget, swap_spans }
import ./group { Group }
import ./moves { Handle, Pull }
import ./ordering

// Swaps are the cheapest moves, and insertions shift many items. A bold move also aims the
// pointers afresh. Each kind gets its share of the work.
table Kind  | percent: Int {
  swap      | 50
  insertion | 35
  bold      | 15
}

const work_per_draw = 10
const cooling_steps = 64

// A shake disturbs at most this many levels of nesting.
const max_shaken = 4

// The last temperature, as a part of the smallest gain. Hardly any loss is taken by then.
const final_heat = 0.12

// A move may lose the temperature times one of these, which follow the exponential distribution.
const tolerances: List<F64> = List.filled_by(1024, at => -((F64(at) + 0.5) / 1024.0).ln())

pub type Annealer {
  group: read Group,
  pub readonly draft: Draft,
  rng: Rng,
  data_limit: Int,
  has_holds: Bool,  // anywhere in the group
  temperature: F64 = 0.0,
  draws: Int = 0,
}

pub fn Annealer.new(group: Group, take draft: Draft, rng: Rng, data_limit: Int) -> Annealer {
  Annealer { group, draft, rng, data_limit, has_holds: group.has_holds() }
}

// Starts from orders with the least padding, and doesn't let the data grow. A member keeps the
// draft's order if the holds don't allow a fresh one that's as small.
pub fn Annealer.with_fresh_orders(group: Group, take draft: Draft, rng: Rng) -> Annealer {
  var annealer = Annealer(group, draft, rng, 0)
  for member in 0..group.members.size {
    annealer.draft.refresh(member)  // What it nests may have shrunk.
    order = annealer.fresh_order(member)
    if annealer.has_holds {
      annealer.data_limit = annealer.draft.data_bytes
      annealer.try_order(member, order, Int.min_value())
    } else {
      annealer.draft.set_order(member, order)
      annealer.draft.refresh(member)
    }
  }

  annealer.data_limit = annealer.draft.data_bytes
  annealer
}

// A nested record's busy items may go at either end, to be near those of the record around it.
// With holds they may go anywhere, to join a busy pin or to find room between idle ones.
fn Annealer.fresh_order(edit self, member: Int) -> List<Int> {
  about = @group.members[member]
  size = @draft.sizes[member]
  var lead = @group.reach_behind * @rng.below(3) / 2, padding = 0
  if about.has_holds and @rng.chance(0.5) { lead = @rng.below(size / 2 + 1) }

  // A pin, here or in a holder, may leave the record no way to shed its padding.
  if @has_holds and @rng.chance(0.5) {
    padding = size - @draft.bytes[about.items.start..about.items.end].sum()
  }

  var order = ordering.busiest_together(@group, member, @draft.bytes, lead, padding)
  if (about.has_holds or not about.holders.is_empty()) and @rng.chance(0.5) { order.reverse() }
  order
}

// A used item that can't come to the others is a good place for them to gather.
fn Annealer.gathered_order(edit self, member: Int) -> List<Int> {
  order = @draft.order_of(member)
  anchors = order.filter(item => {
    about = @group.items[item]
    (about.is_pinned() or about.is_tail) and about.passing.size() > 0
  })

  center = if @rng.chance(0.7) and @rng.choice(anchors) is some(anchor) {
    @draft.offsets[anchor] + @rng.below(@draft.bytes[anchor])
  } else {
    @rng.below(@draft.sizes[member])
  }

  ordering.busiest_near(@group, order, @draft.offsets, @draft.bytes, center)
}

// Which nested records lie near a pointer, and which way round, is too large a change for annealing
// to make, since the first steps lose so much. So this forces an access into reach whatever that
// costs, and returns the members that it disturbed.
pub fn Annealer.shake(edit self, access: Int) -> List<Int> {
  hops = @group.accesses[access].hops
  start = hops.start + @rng.below(max(hops.size() - max_shaken, 0) + 1)
  var members = List<Int>()
  for hop in reverse start..min(start + max_shaken, hops.end) {
    handle = Handle(@group, access, @group.hops[hop].item)
    member = handle.member
    members.push(member)
    if @rng.chance(0.6) {
      order = if @has_holds and @rng.chance(0.5) {
        @gathered_order(member)
      } else {
        @fresh_order(member)
      }

      @try_order(member, order, Int.min_value())
    }

    pull = moves.pull(@draft, handle, edit @rng)
    if moves.insertion(@group, @draft, pull, @group.members[member].alignment) is some(exchange) {
      @try_afresh(exchange, Int.min_value())
    }
  }

  members
}

pub fn Annealer.work(self) -> Int { @draft.work + work_per_draw * @draws }

// Reorders only these members. `heat` is the first temperature, as a part of a large gain.
pub fn Annealer.anneal(edit self, members: [Int], heat: F64, work_per_handle: Int) {
  handles = handles_in(@group, members)
  if handles.is_empty() { return }
  gains = handles.map(handle => @group.accesses[handle.access].gain).sorted()
  hot = heat * F64(gains[gains.size * 9 / 10])
  cold = final_heat * F64(gains[0])

  // The handles are taken in turn, which keeps a large group's reads in the cache.
  var spent = [0; 3], next = 0
  for step in 1..=cooling_steps {
    if @draft.gain == @group.possible_gain { return }
    @temperature = hot * (cold / hot).pow(F64(step) / F64(cooling_steps))
    work_limit = budget(work_per_handle, handles.size) * step / cooling_steps
    for kind in Kind.all {
      while spent[Int(kind)] < work_limit * kind.percent / 100 {
        before = @work()
        @try_move(kind, handles[next])
        spent[Int(kind)] += @work() - before
        next = if next + 1 == handles.size { 0 } else { next + 1 }
      }
    }
  }
}

fn handles_in(group: Group, members: [Int]) -> List<Handle> {
  var handles = List<Handle>()
  for member in members {
    items = group.members[member].items
    for item in items.start..items.end {
      for access in group.passing_through(item) { handles.push(Handle(group, access, item)) }
    }
  }

  handles
}

inline fn Annealer.try_move(edit self, kind: Kind, handle: Handle) {
  @draws += 1
  pull = moves.pull(@draft, handle, edit @rng)
  match kind {
    :swap => @try_exchange(moves.even_swap(@group, @draft, pull) else return)
    :insertion => {
      grain = @random_grain(pull.member)
      @try_exchange(moves.insertion(@group, @draft, pull, grain) else return)
    }
    :bold => @try_bold(pull)
  }
}

fn Annealer.try_exchange(edit self, exchange: Exchange) {
  preview = @draft.preview(exchange)
  min_gain_change = @random_min_gain_change()
  if preview.gain < min_gain_change or not @draft.preview_keeps_holds(exchange) { return }
  if preview.growth == 0 {
    @draft.commit(exchange, preview)
  } else if preview.growth < 0 {
    @try_afresh(exchange, min_gain_change)
  } else if preview.gain > 0 {
    @try_growing(exchange, preview.growth)
  }
}

fn Annealer.try_bold(edit self, pull: Pull) {
  member = pull.member
  items = @group.members[member].items
  (from, to) = (@rng.between(items.start, items.end - 1), @rng.between(items.start, items.end - 1))
  grain = @random_grain(member)
  min_gain_change = @random_min_gain_change()

  // Two items often have to cross a pin together, in opposite directions.
  has_holds = @group.members[member].has_holds
  if has_holds and @rng.chance(0.25) {
    return @try_afresh(moves.trade(member, pull.from, to) else return, min_gain_change)
  }

  exchange = match @rng.below(8) {
    0 => return @try_order(member, @draft.order_of(member).reversed(), min_gain_change)
    1 => moves.rotation(@group, @draft, member, from, grain)
    2..=4 => moves.insertion(@group, @draft, Pull { member, from, to }, grain) else return
    else => moves.insertion(@group, @draft, pull, grain) else return
  }

  // Fitting may take away padding that the preview shows, and a run may need some in order to move.
  growth = if has_holds { 0 } else { @draft.preview(exchange).growth }
  if growth > 0 { @try_growing(exchange, growth) } else { @try_afresh(exchange, min_gain_change) }
}

// Padding is only added if it saves code at once.
fn Annealer.try_growing(edit self, exchange: Exchange, growth: Int) {
  more_data = growth * @group.members[exchange.member].copies
  if @draft.data_bytes + more_data <= @data_limit { @try_afresh(exchange, 1) }
}

fn Annealer.try_afresh(edit self, exchange: Exchange, min_gain_change: Int) {
  Exchange { member, left, right } = exchange
  first = @group.members[member].items.start
  var order = copy @draft.order_of(member)
  swap_spans(edit order[left.start - first..right.end - first], left.size(), right.size())
  @try_order(member, order, min_gain_change)
}

fn Annealer.try_order(edit self, member: Int, take order: List<Int>, min_gain_change: Int) {
  @draft.try_orders([Reorder { member, order }], min_gain_change, @data_limit)
}

fn Annealer.random_grain(edit self, member: Int) -> Int {
  min(@group.members[member].alignment, [1, 2, 4, 4, 8, 8, 8, 8][@rng.below(8)])
}

// The least that the next move may change the gain by, which is 0 or less.
fn Annealer.random_min_gain_change(edit self) -> Int {
  loss = @temperature * tolerances[@rng.below(tolerances.size)]
  -(loss.to_int() else panic("a temperature is a part of a gain"))
}

// Finds the best place for a base pointer, once the offsets are known. It sweeps over the edges of
// the uses' reaches, so its time doesn't depend on the record's size.

// Aiming from `first` to `last`, at a multiple of `step`, makes a use short and saves `gain` bytes.
// The step is 1, 2, 4 or 8.
pub data Window { first: Int, last: Int, step: Int, gain: Int }

pub data Aim { offset: Int, gain: Int }

data Edge { offset: Int, step_bits: Int, change: Int }

// Returns the aim that saves most, less its own cost. A tie goes to `preferred`, and then to the
// lowest.
pub fn best(windows: [Window], record_size: Int, aim_cost: Int, preferred: Int = 0) -> Aim {
  var edges = List<Edge>(), gain_at_start = 0, preferred_gain = -aim_cost
  edges.reserve(2 * windows.size)
  for window in windows {
    if window.first <= 0 <= window.last { gain_at_start += window.gain }
    if window.first <= preferred <= window.last and (preferred & (window.step - 1)) == 0 {
      preferred_gain += window.gain
    }

    first = max(window.first, 0)
    end = min(window.last + 1, record_size)
    if first >= end { continue }
    step_bits = Int(u64(window.step).trailing_zeros())
    edges.push(Edge { offset: first, step_bits, change: window.gain })
    edges.push(Edge { offset: end, step_bits, change: -window.gain })
  }

  edges.sort_by_int(edge => edge.offset)

  var chosen = Aim { offset: 0, gain: gain_at_start }, open_by_step = [0; 4]
  for at in 0..edges.size - 1 {
    edge = edges[at]
    open_by_step[edge.step_bits] += edge.change

    // Up to the next edge, only the first multiple of each step is worth trying.
    var gain = -aim_cost
    for bits in 0..4 {
      mask = (1 << bits) - 1
      offset = (edge.offset + mask) & ~mask
      if offset >= edges[at + 1].offset { break }
      gain += open_by_step[bits]
      if gain > chosen.gain { chosen = Aim { offset, gain } }
    }
  }

  if preferred < record_size and preferred_gain == chosen.gain { chosen.offset = preferred }
  chosen
}

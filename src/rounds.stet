// Searches a group that's too large to try in every order, with several annealers side by side.
import parallel
import random
import ./annealing { Annealer }
import ./candidate { Candidate }
import ./draft { Draft }
import ./group { Group }

// This doesn't follow the number of cores, or the result would depend on the machine.
const lanes = 4

const starting_heat = 1.0
const polishing_heat = 0.15

// Offers the original orders, the best that it finds with the least data, and the best within the
// limit.
pub fn search(group: Group, data_limit: Int, effort: Int) -> List<Candidate> {
  original = Draft(group)
  members = List.filled_by(group.members.size, member => member)
  starts = parallel.filled_by(lanes, lane => {
    var annealer = Annealer.packed(group, random.stream(0, lane))
    annealer.anneal(members, starting_heat, 100 * effort)
    annealer.draft
  })

  start = best_of(starts)
  tight = polished(group, start, start.data_bytes, effort)

  // The original may have been tuned already, by hand or by an earlier run.
  is_original_better = original.gain > tight.gain and original.data_bytes <= data_limit
  loose = polished(group, if is_original_better { original } else { tight }, data_limit, effort)
  [original.candidate(), tight.candidate(), loose.candidate()]
}

// Anneals the whole group gently. The result is never worse than the start.
fn polished(group: Group, start: Draft, data_limit: Int, effort: Int) -> Draft {
  members = List.filled_by(group.members.size, member => member)
  ends = parallel.filled_by(lanes, lane => {
    var annealer = Annealer(group, start, random.stream(1, lane), data_limit)
    annealer.anneal(members, polishing_heat, 200 * effort)
    annealer.draft
  })

  best = best_of(ends)
  if best.gain > start.gain { best } else { start }
}

fn best_of(take drafts: List<Draft>) -> Draft {
  best = drafts.find_min_by(draft => (-draft.gain, draft.data_bytes)) else panic("there's a lane")
  drafts.swap_remove(best)
}

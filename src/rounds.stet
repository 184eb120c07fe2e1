// Searches a group that's too large to try in every order, with several annealers side by side.
import parallel
import ./annealing { Annealer }
import ./candidate { Candidate }
import ./draft { Draft, Reorder, budget }
import ./group { Group }
import ./held_start
import ./squeezing
import ./streams { Stream }
import ./tidying { tidied }

// This doesn't follow the number of cores, or the result would depend on the machine.
const lanes = 4
const shakes_per_round = 8

// These budgets are in a Draft's units of work, for each hop of an access, at an effort of 1.
// Shaking gets by far the most, since only it can bring another nested record near a pointer. A
// start has only to be worth shaking. Polishing gets more than that, since its result is offered.
const starting_work = 100
const shaking_work = 4000
const polishing_work = 200

// This is for each hop through the few members that one shake disturbed, which have to recover
// before the shake is judged. More effort buys more shakes, and doesn't make them longer.
const work_after_shake = 700

const starting_heat = 1.0
const shaking_heat = 0.25
const polishing_heat = 0.15

const any_size = Int.max_value()

data Trial { changes: List<Reorder>, gain: Int, work: Int }

// Offers the original orders, the best that it finds with the least data, the best with any amount,
// and the sizes in between. It isn't told the data limit, since that's shared with other groups.
pub fn search(group: Group, effort: Int) -> List<Candidate> {
  original = Draft(group)
  members = group.all_members()
  has_holds = group.has_holds()
  compact = if has_holds { held_start.smallest_draft(group, effort) } else { copy original }
  starts = parallel.filled_by(lanes, lane => {
    var annealer = Annealer.with_fresh_orders(group, compact, Stream.starting.rng(lane))
    annealer.anneal(members, starting_heat, starting_work * effort)
    annealer.draft
  })

  // Holds can leave so few of the smallest orders that none is good. So half of the shaking then
  // starts from the original, and may use all the data that it does.
  work = shaking_work * effort / if has_holds { 2 } else { 1 }
  start = shaken(group, best_of(starts), work)
  tight = polished(group, start, start.data_bytes, effort)
  var roomy = copy original
  if has_holds {
    end = shaken(group, original, work, original.data_bytes)
    if end.gain > original.gain { roomy = tidied(group, end) }
  }

  // The original may have been tuned already, in whole or in part, by hand or by this command.
  var loose = polished(group, if roomy.gain > tight.gain { roomy } else { tight }, any_size, effort)
  tidying.restore_orders(group, edit loose, 1, any_size)

  smallest = tidied(group, tight)
  var offers: List<Candidate> = [original.candidate(), smallest.candidate()]
  if loose.gain > smallest.gain {
    offers.append(squeezing.offers(group, tidied(group, loose), smallest))
  }

  // What polishing added to a tuned original may need more data, so that's squeezed as it was too.
  if loose.gain > original.gain > smallest.gain {
    offers.append(squeezing.offers(group, original, smallest))
  }

  if loose.gain > roomy.gain > max(original.gain, smallest.gain) {
    offers.append(squeezing.offers(group, roomy, smallest))
  }

  offers
}

// In each round, several copies of the draft are shaken in different places and annealed there. The
// changes that pay are then kept, as far as they go together. The data can only shrink, unless
// it's given `room`.
fn shaken(group: Group, take draft: Draft, work_per_hop: Int, room: Int? = none) -> Draft {
  weights = running_weights(group)
  var work_left = budget(work_per_hop, group.hops.size), round = 0
  while work_left > 0 and draft.gain < group.possible_gain {
    trials = parallel.filled_by(shakes_per_round, lane => {
      var rng = Stream.shaking.rng(round * shakes_per_round + lane)
      ticket = rng.below(weights[weights.size - 1])
      var annealer = Annealer(group, draft, rng, room else draft.data_bytes)
      members = annealer.shake(weights.partition_point(weight => weight <= ticket))
      annealer.anneal(members, shaking_heat, work_after_shake)
      Trial {
        changes: members.map(member => annealer.draft.reorder_of(member)),
        gain: annealer.draft.gain - draft.gain,
        work: annealer.work() - draft.work + group.items.size + group.accesses.size,
      }
    })

    for trial in trials.sorted_by(trial => -trial.gain) {
      if trial.gain >= 0 {
        draft.try_orders(trial.changes, 0, room else draft.data_bytes)
      }

      work_left -= trial.work
    }

    round += 1
  }

  draft
}

// An access is picked for a shake by its gain, and more often if it goes into a nested record.
fn running_weights(group: Group) -> List<Int> {
  var total = 0
  group.accesses.map(access => {
    total += access.gain * if access.hops.size() > 1 { 10 } else { 1 }
    total
  })
}

// Anneals the whole group gently. The result is never worse than the start.
fn polished(group: Group, start: Draft, data_limit: Int, effort: Int) -> Draft {
  members = group.all_members()
  ends = parallel.filled_by(lanes, lane => {
    var annealer = Annealer(group, start, Stream.polishing.rng(lane), data_limit)
    annealer.anneal(members, polishing_heat, polishing_work * effort)
    annealer.draft
  })

  best = best_of(ends)
  if best.gain > start.gain { best } else { start }
}

fn best_of(take drafts: List<Draft>) -> Draft {
  best = drafts.find_min_by(draft => (-draft.gain, draft.data_bytes)) else panic("there's a lane")
  drafts.swap_remove(best)
}

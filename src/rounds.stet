// Searches a group that's too large to try in every order, with several annealers side by side.
import parallel
import ./annealing { Annealer }
import ./candidate { Candidate }
import ./draft { Draft, Reorder, budget }
import ./group { Group }
import ./held_start
import ./squeezing
import ./streams { Stream }
import ./tidying { tidied }

// This doesn't follow the number of cores, or the result would depend on the machine.
const lanes = 4
const shakes_per_round = 8

// These budgets are in a Draft's units of work, for each hop of an access, at an effort of 1.
// Shaking gets by far the most, since only it can bring another nested record near a pointer. A
// start has only to be worth shaking. Polishing gets more than that, since its result is offered.
const starting_work = 100
const shaking_work = 4000
const polishing_work = 200

// This is for each hop through the few members that one shake disturbed, which have to recover
// before the shake is judged. More effort buys more shakes, and doesn't make them longer.
const work_after_shake = 700

const starting_heat = 1.0
const shaking_heat = 0.25
const polishing_heat = 0.15

const any_size = Int.max_value()

// The drafts that are found before the data is allowed to grow. The original is among them, since
// it may have been tuned already, in whole or in part, by hand or by this command.
data Leads {
  with_least_data: Draft,
  from_original: List<Draft>,  // the original, and then any that gains more with no more data
}

fn Leads.best(self) -> read Draft {
  if @from_original.last() is some(draft) and draft.gain > @with_least_data.gain { return draft }
  @with_least_data
}

// Offers the original orders, the best that it finds with the least data, the best with any amount,
// and the sizes in between. It isn't told the data limit, since that's shared with other groups.
pub fn search(group: Group, effort: Int) -> List<Candidate> {
  original = Draft(group)
  leads = if group.has_holds() {
    leads_with_holds(group, original, effort)
  } else {
    leads_without_holds(group, original, effort)
  }

  best = best_with_any_data(group, leads.best(), effort)
  smallest = tidied(group, leads.with_least_data)
  var offers: List<Candidate> = [original.candidate(), smallest.candidate()]
  if best.gain <= smallest.gain { return offers }

  // What polishing added to a tuned original may need more data, so that's squeezed as it was too.
  unpolished = leads.from_original.filter(draft => smallest.gain < draft.gain < best.gain)
  for draft in [tidied(group, best)].list() + unpolished {
    offers.append(squeezing.offers(group, draft, smallest))
  }

  offers
}

fn leads_without_holds(group: Group, original: Draft, effort: Int) -> Leads {
  with_least_data = best_with_least_data(group, original, shaking_work * effort, effort)
  Leads { with_least_data, from_original: [original] }
}

// Holds can leave so few of the smallest orders that none is good. So half of the shaking starts
// from the original, and may use all the data that it does.
fn leads_with_holds(group: Group, original: Draft, effort: Int) -> Leads {
  half_work = shaking_work * effort / 2
  start = held_start.smallest_draft(group, effort)
  with_least_data = best_with_least_data(group, start, half_work, effort)

  var from_original: List<Draft> = [original]
  shaken_original = shaken(group, original, half_work, room: original.data_bytes)
  if shaken_original.gain > original.gain { from_original.push(tidied(group, shaken_original)) }
  Leads { with_least_data, from_original }
}

// Anneals fresh orders with the least padding in each lane, and then shakes and polishes the best.
fn best_with_least_data(group: Group, take start: Draft, work_per_hop: Int, effort: Int) -> Draft {
  members = group.all_members()
  annealed = parallel.filled_by(lanes, lane => {
    var annealer = Annealer.with_fresh_orders(group, start, Stream.starting.rng(lane))
    annealer.anneal(members, starting_heat, starting_work * effort)
    annealer.draft
  })

  draft = shaken(group, best_of(annealed), work_per_hop)
  data_limit = draft.data_bytes
  polished(group, draft, data_limit, effort)
}

// A record also gets its declared order back here, if that gains more.
fn best_with_any_data(group: Group, start: Draft, effort: Int) -> Draft {
  var draft = polished(group, start, any_size, effort)
  tidying.restore_orders(group, edit draft, min_gain_change: 1, data_limit: any_size)
  draft
}

// What came of one shake.
data Trial { changes: List<Reorder>, gain: Int, work: Int }

// In each round, several copies of the draft are shaken in different places and annealed there. The
// changes that pay are then kept, as far as they go together. The data can only shrink, unless
// it's given `room`.
fn shaken(group: Group, take draft: Draft, work_per_hop: Int, room: Int? = none) -> Draft {
  weights = running_weights(group)
  var work_left = budget(work_per_hop, group.hops.size), round = 0
  while work_left > 0 and draft.gain < group.possible_gain {
    trials = parallel.filled_by(shakes_per_round, lane => {
      var rng = Stream.shaking.rng(round * shakes_per_round + lane)
      ticket = rng.below(weights[weights.size - 1])
      var annealer = Annealer(group, draft, rng, room else draft.data_bytes)
      members = annealer.shake(weights.partition_point(weight => weight <= ticket))
      annealer.anneal(members, shaking_heat, work_after_shake)
      Trial {
        changes: members.map(member => annealer.draft.reorder_of(member)),
        gain: annealer.draft.gain - draft.gain,
        work: annealer.work() - draft.work + group.items.size + group.accesses.size,
      }
    })

    for trial in trials.sorted_by(trial => -trial.gain) {
      if trial.gain >= 0 {
        draft.try_orders(trial.changes, 0, room else draft.data_bytes)
      }

      work_left -= trial.work
    }

    round += 1
  }

  draft
}

// An access is picked for a shake by its gain, and more often if it goes into a nested record.
fn running_weights(group: Group) -> List<Int> {
  var total = 0
  group.accesses.map(access => {
    total += access.gain * if access.hops.size() > 1 { 10 } else { 1 }
    total
  })
}

// Anneals the whole group gently. The result is never worse than the start.
fn polished(group: Group, take start: Draft, data_limit: Int, effort: Int) -> Draft {
  members = group.all_members()
  ends = parallel.filled_by(lanes, lane => {
    var annealer = Annealer(group, start, Stream.polishing.rng(lane), data_limit)
    annealer.anneal(members, polishing_heat, polishing_work * effort)
    annealer.draft
  })

  best = best_of(ends)
  if best.gain > start.gain { best } else { start }
}

fn best_of(take drafts: List<Draft>) -> Draft {
  best = drafts.find_min_by(draft => (-draft.gain, draft.data_bytes)) else panic("there's a lane")
  drafts.swap_remove(best)
}

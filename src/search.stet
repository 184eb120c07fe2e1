// Looks for the arrangement with the least code, or with the least data. What it returns is only a
// suggestion, which proposal.stet judges. answering.stet decides which of these steps are taken.
//
// `suggest` always comes first:
//   1. group.stet splits the firmware into groups that can be searched apart.
//   2. Each group makes an offer, which is a list of candidates of different data sizes. A small
//      group gets it from exhaustive.stet, and a large one from rounds.stet, which calls in turn:
//      - held_start.stet, only with holds, for the smallest orders to start from
//      - annealing.stet, to find orders that save code
//      - tidying.stet, to put back what moved for no gain
//      - squeezing.stet, to take padding out bit by bit, for the sizes below the best order's
//   3. candidate.stet takes a candidate from each offer, so that the data goes where it saves most.
//   4. tidying.stet spends any data that's left on giving records their orders back.
//
// `suggest_smallest` follows if data comes first, or if nothing fitted. It's in data_first.stet:
//   5. squeezing.stet goes over each large group again, more thoroughly.
//   6. candidate.stet takes the smallest candidates that the code can pay for.
//   7. single_moves.stet tries each item of a lone record in every place. If that or tidying finds
//      a new candidate, step 6 is taken again.
//
// `relax` comes last, and only if nothing had fitted before step 5. It takes step 4 again.
//
// These steps work on a Draft (draft.stet), and build orders with ordering.stet and fitting.stet.
import parallel
import ./candidate { Candidate, Score }
import ./cost
import ./data_first
import ./exhaustive
import ./firmware { Arrangement, Firmware }
import ./group { Group }
import ./layout
import ./rounds
import ./tidying

// The time that a large group gets grows in step with this.
pub type Effort = Int where 1 <= it <= 10_000

pub const default_effort = 10

// A choice among the groups' offers. It keeps the offers, so that another choice can be made.
pub type Suggestion {
  groups: List<Group>,
  offers: List<List<Candidate>>,  // by group
  chosen: List<Candidate>?,       // by group, or none if nothing fits the allowed data size
  // No orders that keep the holds take fewer data bytes than this.
  pub readonly data_lower_bound: Int,
}

// Suggests the least code that fits the allowed data size. It may use no port, since a clock, fresh
// random numbers or the count of cores would keep the result from being the same every time.
pub fn suggest(firmware: Firmware, effort: Effort) -> Suggestion uses nothing {
  groups = group.split(firmware)
  data_limit = cost.allowed_data_bytes(firmware)
  offers = parallel.map(groups, each => {
    if exhaustive.is_small(each) { exhaustive.search(each) } else { rounds.search(each, effort) }
  })

  chosen = candidate.choose(offers, data_limit).map(choices => {
    tidying.settled(groups, offers, candidate.taken(offers, choices), data_limit)
  })

  // With holds, a large group may have smaller orders than any that it found.
  var least_sizes = candidate.smallest_sizes(offers)
  for at, each in groups {
    if not exhaustive.is_small(each) { least_sizes[at] = each.data_lower_bound() }
  }

  Suggestion { groups, offers, chosen, data_lower_bound: least_sizes.sum() }
}

// Goes on from what `suggest` gave to the least data that costs no more code than the original, and
// then to the least code. That may still be over the allowed data size.
pub fn suggest_smallest(firmware: Firmware, code_first: Suggestion) -> Suggestion uses nothing {
  original_gain =
    longest_code(firmware) - cost.code_bytes(firmware, layout.original(firmware.records))
  chosen = data_first.choose(code_first.groups, code_first.offers, code_first.chosen, original_gain)
  Suggestion { ..code_first, chosen }
}

// Goes on from a smallest suggestion that fits, and spends the data that's left on saving code and
// on giving records their orders back.
pub fn relax(firmware: Firmware, take suggestion: Suggestion) -> Suggestion uses nothing {
  data_limit = cost.allowed_data_bytes(firmware)
  suggestion.chosen = suggestion.chosen.map(chosen => {
    tidying.settled(suggestion.groups, suggestion.offers, chosen, data_limit)
  })

  suggestion
}

// An arrangement for each record, which is its original one if nothing fits.
pub fn Suggestion.arrangements(self, firmware: Firmware) -> List<Arrangement> uses nothing {
  var arrangements = firmware.records.map(record => record.original())
  chosen = @chosen else return arrangements
  for at, each in chosen {
    for member, arrangement in each.arrangements {
      order = @groups[at].record_order(member, arrangement.order)
      arrangements[@groups[at].members[member].record] = Arrangement { ..arrangement, order }
    }
  }

  if not is_true_score(firmware, arrangements, candidate.total(chosen)) {
    panic("the search miscounted")
  }

  arrangements
}

fn longest_code(firmware: Firmware) -> Int {
  firmware.uses.sum(use => use.count * use.instructions.long_bytes)
}

// Whether the search's own quick count agrees with the plain one. A miscount can't break a rule,
// since the original would be proposed instead, but that would look like having nothing to save.
fn is_true_score(firmware: Firmware, arrangements: [Arrangement], score: Score) -> Bool {
  layouts = layout.lay_out(firmware.records, arrangements)
  cost.code_bytes(firmware, layouts) == longest_code(firmware) - score.gain
    and cost.data_bytes(firmware, layouts) == score.data_bytes
}

// Looks for the arrangement with the least code, or with the least data. What it returns is only a
// suggestion.
import parallel
import ./candidate { Candidate, Score }
import ./cost
import ./exhaustive
import ./firmware { Arrangement, Firmware }
import ./group { Group }
import ./layout
import ./rounds
import ./shrinking
import ./tidying

// The time that a large group gets grows in step with this.
pub type Effort = Int where 1 <= it <= 10_000

pub const default_effort = 10

// No orders that keep the holds take less data than `least_data_bytes`.
pub type Suggestion {
  pub readonly arrangements: List<Arrangement>,
  pub readonly least_data_bytes: Int,
  groups: List<Group>,
  offers: List<List<Candidate>>,
  chosen: List<Candidate>,  // empty if nothing fits
}

// If nothing fits the allowed data size, this suggests the original. It may use no port, since a
// clock, fresh random numbers or the count of cores would make the result differ between runs.
pub fn suggest(firmware: Firmware, effort: Effort) -> Suggestion uses nothing {
  groups = group.split(firmware)
  data_limit = cost.allowed_data_bytes(firmware)
  offers = parallel.map(groups, each => {
    if exhaustive.is_small(each) { exhaustive.search(each) } else { rounds.search(each, effort) }
  })

  var arrangements = firmware.records.map(record => record.original()), chosen = List<Candidate>()
  if candidate.choose(offers, data_limit) is some(choices) {
    chosen = tidying.settled(groups, offers, candidate.taken(offers, choices), data_limit)
    arrangements = arrangements_of(firmware, groups, chosen)
  }

  // With holds, a large group may have smaller orders than any that it found.
  var least_sizes = candidate.smallest_sizes(offers)
  for at, each in groups {
    if not exhaustive.is_small(each) { least_sizes[at] = each.least_data_bytes() }
  }

  Suggestion { arrangements, least_data_bytes: least_sizes.sum(), groups, offers, chosen }
}

// Goes on from the usual suggestion to the least data that costs no more code than the original,
// and then to the least code. That may still be over the allowed data size.
pub fn suggest_smallest(firmware: Firmware, usual: Suggestion) -> Suggestion uses nothing {
  least_gain = longest_code(firmware) - cost.code_bytes(firmware, layout.original(firmware.records))
  chosen = shrinking.smallest(usual.groups, usual.offers, usual.chosen, least_gain)
  Suggestion { ..usual, arrangements: arrangements_of(firmware, usual.groups, chosen), chosen }
}

// Goes on from a smallest suggestion that fits, and spends the data that's left on saving code and
// on giving records their orders back.
pub fn relax(firmware: Firmware, smallest: Suggestion) -> List<Arrangement> uses nothing {
  Suggestion { groups, offers, chosen, .. } = smallest
  data_limit = cost.allowed_data_bytes(firmware)
  arrangements_of(firmware, groups, tidying.settled(groups, offers, chosen, data_limit))
}

// Turns a candidate for each group into an arrangement for each record.
fn arrangements_of(firmware: Firmware, groups: [Group], chosen: [Candidate]) -> List<Arrangement> {
  var arrangements = firmware.records.map(record => record.original()), score = Score {}
  for at, each in chosen {
    score = score.plus(each.score)
    for member, arrangement in each.arrangements {
      order = groups[at].record_order(member, arrangement.order)
      arrangements[groups[at].members[member].record] = Arrangement { ..arrangement, order }
    }
  }

  if not is_true_score(firmware, arrangements, score) { panic("the search miscounted") }
  arrangements
}

fn longest_code(firmware: Firmware) -> Int {
  firmware.uses.sum(use => use.count * use.instructions.long_bytes)
}

// Whether the search's own quick count agrees with the plain one. A miscount can't break a rule,
// since the original would be proposed instead, but that would look like having nothing to save.
fn is_true_score(firmware: Firmware, arrangements: [Arrangement], score: Score) -> Bool {
  layouts = layout.lay_out(firmware.records, arrangements)
  cost.code_bytes(firmware, layouts) == longest_code(firmware) - score.gain
    and cost.data_bytes(firmware, layouts) == score.data_bytes
}

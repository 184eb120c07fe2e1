// Looks for the arrangement with the least code. What it returns is only a suggestion.
import parallel
import ./candidate { Score }
import ./cost
import ./exhaustive
import ./firmware { Arrangement, Firmware }
import ./group
import ./layout
import ./rounds
import ./tidying

// The time that a large group gets grows in step with this.
pub type Effort = Int where 1 <= it <= 10_000

pub const default_effort = 10

// No orders that keep the holds take less data than `least_data_bytes`.
pub data Suggestion { arrangements: List<Arrangement>, least_data_bytes: Int }

// If nothing fits the allowed data size, this suggests the original. It may use no port, since a
// clock, fresh random numbers or the count of cores would make the result differ between runs.
pub fn suggest(firmware: Firmware, effort: Effort) -> Suggestion uses nothing {
  groups = group.split(firmware)
  data_limit = cost.allowed_data_bytes(firmware)
  offers = parallel.map(groups, each => {
    if exhaustive.is_small(each) { exhaustive.search(each) } else { rounds.search(each, effort) }
  })

  var arrangements = firmware.records.map(record => record.original())
  if candidate.choose(offers, data_limit) is some(choices) {
    var score = Score {}
    for at, chosen in tidying.settled(groups, offers, choices, data_limit) {
      score = score.plus(chosen.score)
      for member, arrangement in chosen.arrangements {
        order = groups[at].record_order(member, arrangement.order)
        arrangements[groups[at].members[member].record] = Arrangement { ..arrangement, order }
      }
    }

    if not is_true_score(firmware, arrangements, score) { panic("the search miscounted") }
  }

  // With holds, a large group may have smaller orders than any that it found.
  var least_sizes = candidate.smallest_sizes(offers)
  for at, each in groups {
    if not exhaustive.is_small(each) { least_sizes[at] = each.least_data_bytes() }
  }

  Suggestion { arrangements, least_data_bytes: least_sizes.sum() }
}

// Whether the search's own quick count agrees with the plain one. A miscount can't break a rule,
// since the original would be proposed instead, but that would look like having nothing to save.
fn is_true_score(firmware: Firmware, arrangements: [Arrangement], score: Score) -> Bool {
  layouts = layout.lay_out(firmware.records, arrangements)
  longest_code = firmware.uses.sum(use => use.count * use.instructions.long_bytes)
  cost.code_bytes(firmware, layouts) == longest_code - score.gain
    and cost.data_bytes(firmware, layouts) == score.data_bytes
}

// Looks for the arrangement with the least code. What it returns is only a suggestion.
import parallel
import ./candidate
import ./cost
import ./exhaustive
import ./firmware { Arrangement, Firmware }
import ./group
import ./rounds

// The time that a large group gets grows in step with this.
pub type Effort = Int where 1 <= it <= 10_000

pub const default_effort = 10

// No orders at all take less data than `least_data_bytes`.
pub data Suggestion { arrangements: List<Arrangement>, least_data_bytes: Int }

// If nothing fits the allowed data size, this suggests the original.
pub fn suggest(firmware: Firmware, effort: Effort) -> Suggestion {
  groups = group.split(firmware)
  data_limit = cost.allowed_data_bytes(firmware)
  offers = parallel.map(groups, each => {
    if exhaustive.is_small(each) {
      exhaustive.search(each)
    } else {
      rounds.search(each, data_limit, effort)
    }
  })

  var arrangements = firmware.records.map(record => record.original())
  if candidate.choose(offers, data_limit) is some(choices) {
    for at, choice in choices {
      for member, arrangement in offers[at][choice].arrangements {
        arrangements[groups[at].members[member].record] = arrangement
      }
    }
  }

  Suggestion { arrangements, least_data_bytes: candidate.smallest_sizes(offers).sum() }
}

// Looks for the arrangement with the least code. What it returns is only a suggestion.
import parallel
import ./candidate { Candidate }
import ./cost
import ./draft { Draft }
import ./exhaustive
import ./firmware { Arrangement, Firmware }
import ./group { Group }

// If nothing fits the allowed data size, this suggests the original.
pub fn suggest(firmware: Firmware) -> List<Arrangement> {
  groups = group.split(firmware)
  offers = parallel.map(groups, group => search_group(group))
  var arrangements = firmware.records.map(record => record.original())
  choices = candidate.choose(offers, cost.allowed_data_bytes(firmware)) else return arrangements
  for at, choice in choices {
    for member, arrangement in offers[at][choice].arrangements {
      arrangements[groups[at].members[member].record] = arrangement
    }
  }

  arrangements
}

// A large group keeps its orders, and only has its pointers aimed.
fn search_group(group: Group) -> List<Candidate> {
  if exhaustive.is_small(group) { exhaustive.search(group) } else { [Draft(group).candidate()] }
}

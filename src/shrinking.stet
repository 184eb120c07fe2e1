// Picks the groups' arrangements when data comes first. Taking padding out can cost code, and all
// the groups together may lose only what they've gained over the original.
import ./candidate { Candidate, Score }
import ./draft { Draft }
import ./exhaustive
import ./group { Group }
import ./squeezing
import ./tidying

// Returns a candidate for each group. They gain at least `least_gain` with as little data as it
// can find.
pub fn smallest(
  groups: [Group],
  take offers: List<List<Candidate>>,
  least_gain: Int,
) -> List<Candidate> {
  for at, group in groups {
    if not exhaustive.is_small(group) { offers[at].append(squeezed(group, offers[at])) }
  }

  var best = picked(groups, offers, least_gain)

  // Giving a record its order back can save data or code as well, which may change the choice.
  loop {
    if not add_new(edit offers, best) { return best }
    next = picked(groups, offers, least_gain)
    if rank(next) >= rank(best) { return best }
    best = next
  }
}

// If the code can't pay for a large group's least data, what matters is the sizes just above that.
fn squeezed(group: Group, offer: [Candidate]) -> List<Candidate> {
  tight = offer.min_by(each => (each.score.data_bytes, -each.score.gain))
    else panic("a group offers nothing")
  loose = offer.min_by(each => (-each.score.gain, each.score.data_bytes))
    else panic("a group offers nothing")
  if loose.score.gain == tight.score.gain { return [] }
  squeezing.offers(group, Draft.of(group, loose), Draft.of(group, tight), is_thorough: true)
}

fn picked(groups: [Group], offers: [List<Candidate>], least_gain: Int) -> List<Candidate> {
  chosen = candidate.taken(offers, candidate.choose_smallest(offers, least_gain))

  // No data is spare, so a record gets its order back only if that's free.
  tidying.settled(groups, offers, chosen, chosen.sum(each => each.score.data_bytes))
}

// Adds a candidate to each group's offer. Returns false if every one had been offered already.
pub fn add_new(edit offers: [List<Candidate>], candidates: [Candidate]) -> Bool {
  var is_any_new = false
  for at, each in candidates {
    if offers[at].any(known => known.score == each.score) { continue }
    offers[at].push(each)
    is_any_new = true
  }

  is_any_new
}

// Lower is better.
fn rank(chosen: [Candidate]) -> (Int, Int, Int) {
  var total = Score {}
  for each in chosen { total = total.plus(each.score) }
  (total.data_bytes, -total.gain, total.moved)
}

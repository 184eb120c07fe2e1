// Picks the groups' arrangements when data comes first. Taking padding out can cost code, and all
// the groups together may lose only what they've gained over the original.
import parallel
import ./candidate { Candidate, Score }
import ./draft { Draft }
import ./exhaustive
import ./group { Group }
import ./single_moves
import ./squeezing
import ./tidying

// Returns a candidate for each group. They gain at least `min_total_gain` with as little data as
// it can find. `code_first` is the choice that put code first, if any fitted.
pub fn choose(
  groups: [Group],
  take offers: List<List<Candidate>>,
  code_first: List<Candidate>?,
  min_total_gain: Int,
) -> List<Candidate> {
  if code_first is some(chosen) { _ = add_new(edit offers, chosen) }
  originals = groups.map(group => Draft(group).candidate())
  for at, group in groups {
    if exhaustive.is_small(group) { continue }
    offers[at].append(squeezed_offers(group, offers[at]))
    if not is_outdone(group, offers[at], originals[at]) {
      offers[at].push(single_moves.with_less_padding(group, originals[at]))
    }
  }

  // Among many groups the pick is only approximate. If one of these were smaller, it would be
  // proposed with its padding still in.
  var best = picked(groups, offers, min_total_gain)
  if rank(originals) < rank(best) { best = originals }
  if code_first is some(chosen)
      and candidate.total(chosen).gain >= min_total_gain
      and rank(chosen) < rank(best) {
    best = chosen
  }

  // Moving an item or giving a record its order back can save data or code as well, which may
  // change the choice.
  loop {
    best =
      parallel.filled_by(groups.size, at => single_moves.with_less_padding(groups[at], best[at]))
    if not add_new(edit offers, best) { return best }
    next = picked(groups, offers, min_total_gain)
    if rank(next) >= rank(best) { return best }
    best = next
  }
}

// Whether an offer gains as much as this candidate, with the least data that any order could take.
fn is_outdone(group: Group, offer: [Candidate], other: Candidate) -> Bool {
  least = group.data_lower_bound()
  offer.any(each => each.score.data_bytes == least and each.score.gain >= other.score.gain)
}

// If the code can't pay for a large group's least data, what matters is the sizes just above that.
fn squeezed_offers(group: Group, offer: [Candidate]) -> List<Candidate> {
  smallest = candidate.smallest(offer)
  best = candidate.most_gainful(offer)
  if best.score.gain == smallest.score.gain { return [] }
  squeezing.offers(group, Draft.of(group, best), Draft.of(group, smallest), is_thorough: true)
}

fn picked(groups: [Group], offers: [List<Candidate>], min_total_gain: Int) -> List<Candidate> {
  chosen = candidate.taken(offers, candidate.choose_smallest(offers, min_total_gain))

  // No data is spare, so a record gets its order back only if that's free.
  tidying.settled(groups, offers, chosen, candidate.total(chosen).data_bytes)
}

// Adds a candidate to each group's offer. Returns false if every one had been offered already.
fn add_new(edit offers: [List<Candidate>], candidates: [Candidate]) -> Bool {
  var is_any_new = false
  for at, each in candidates {
    if offers[at].any(known => known.score == each.score) { continue }
    offers[at].push(each)
    is_any_new = true
  }

  is_any_new
}

// Lower is better.
fn rank(chosen: [Candidate]) -> (Int, Int, Int) {
  Score { data_bytes, gain, moved } = candidate.total(chosen)
  (data_bytes, -gain, moved)
}

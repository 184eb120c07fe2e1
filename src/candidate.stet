// Picks one arrangement for each group. The groups share only the allowed data size, so each offers
// its best for several sizes, and the bytes go where they save most.
import ./firmware { Arrangement }

// `gain` is the code bytes saved against using long instructions everywhere. `moved` counts the
// places in the orders that hold a different field than they did.
pub data Score { gain: Int = 0, moved: Int = 0, data_bytes: Int = 0 }

// More gain comes first, and then less disturbance.
pub fn Score.beats(self, other: Score) -> Bool { (@gain, -@moved) > (other.gain, -other.moved) }

pub fn Score.plus(self, other: Score) -> Score {
  Score {
    gain: @gain + other.gain,
    moved: @moved + other.moved,
    data_bytes: @data_bytes + other.data_bytes,
  }
}

// There's an arrangement for each member of the group, whose order is of the member's items.
pub data Candidate { score: Score, arrangements: List<Arrangement> }

pub fn total(chosen: [Candidate]) -> Score {
  var sum = Score {}
  for each in chosen { sum = sum.plus(each.score) }
  sum
}

// A choice for each group so far: `choice` for the last, and entry `previous` of the round before.
data Chain { score: Score, previous: Int, choice: Int }

// This bounds the memory and time that choosing takes. Each group gets an equal part of it, and the
// choice is only approximate if the data can add up to more totals than that.
const max_chains = 1 << 21

// The candidate with the least data, and of those the one that gains most.
pub fn smallest(offer: [Candidate]) -> read Candidate {
  lowest(offer, score => (score.data_bytes, -score.gain))
}

// The candidate that gains most, and of those the one with the least data.
pub fn most_gainful(offer: [Candidate]) -> read Candidate {
  lowest(offer, score => (-score.gain, score.data_bytes))
}

fn lowest(offer: [Candidate], key: fn(Score) -> (Int, Int)) -> read Candidate {
  offer.min_by(candidate => key(candidate.score)) else panic("a group offers nothing")
}

pub fn smallest_sizes(offers: [List<Candidate>]) -> List<Int> {
  offers.map(offer => smallest(offer).score.data_bytes)
}

// Returns the position of a candidate for each group, or none if the smallest ones don't fit.
pub fn choose(offers: [List<Candidate>], data_limit: Int) -> List<Int>? {
  if smallest_sizes(offers).sum() > data_limit { return none }
  rounds = chained(offers, data_limit, (_, chains, count) => thinned(chains, count))
  choices_of(rounds, rounds[offers.size].size - 1)
}

// Chooses the least data that gains at least `min_total_gain`, and then the best score. The groups'
// best candidates have to gain that much.
pub fn choose_smallest(offers: [List<Candidate>], min_total_gain: Int) -> List<Int> {
  guide = greedy_sizes(offers, min_total_gain)
  var guide_bytes = 0
  rounds = chained(offers, guide.sum(), (group, chains, count) => {
    guide_bytes += guide[group]
    around(chains, guide_bytes, count)
  })

  enough = rounds[offers.size].find_where(chain => chain.score.gain >= min_total_gain)
  choices_of(rounds, enough else panic("a chain that's as good as the guide is always kept"))
}

// Turns a position in each group's offer into the candidate that's there.
pub fn taken(offers: [List<Candidate>], choices: [Int]) -> List<Candidate> {
  List.filled_by(offers.size, at => offers[at][choices[at]])
}

// A group's move from one candidate to a larger one that gains more.
data Upgrade { group: Int, to: Score, gain: Int, bytes: Int }

fn Upgrade.price(self) -> F64 { F64(@bytes) / F64(@gain) }

// Starts from the smallest candidates, and buys the gain that takes least data until it has enough.
// Returns each group's size. Only the last upgrade can waste any data.
fn greedy_sizes(offers: [List<Candidate>], min_total_gain: Int) -> List<Int> {
  var sizes = List<Int>(), gain = 0, upgrades = List<Upgrade>()
  for group, offer in offers {
    scores = offer.map(candidate => candidate.score)
    var from = smallest(offer).score
    sizes.push(from.data_bytes)
    gain += from.gain
    loop {
      possible = scores.filter(to => to.gain > from.gain).map(to => {
        Upgrade { group, to, gain: to.gain - from.gain, bytes: to.data_bytes - from.data_bytes }
      })

      cheapest = possible.min_by(upgrade => upgrade.price()) else break
      upgrades.push(cheapest)
      from = cheapest.to
    }
  }

  // A group's upgrades never get cheaper, so they stay in their order.
  for upgrade in upgrades.sorted_by(each => each.price()) {
    if gain >= min_total_gain { break }
    sizes[upgrade.group] = upgrade.to.data_bytes
    gain += upgrade.gain
  }

  sizes
}

// Keeps at most `count` chains that gain more than all smaller ones. The best with no more than
// `data_bytes` is in their middle.
fn around(take chains: List<Chain>, data_bytes: Int, count: Int) -> List<Chain> {
  chains.dedup_by(chain => chain.score.gain)
  fitting = chains.partition_point(chain => chain.score.data_bytes <= data_bytes)
  start = max(0, min(fitting - count / 2, chains.size - count))
  chains[start..].first_items(count).list()
}

// Returns the unbeaten chains that fit, for no groups, for the first, for the first two and so on.
// `trim` is given each group's position and chains in turn, and how many it may keep.
fn chained(
  offers: [List<Candidate>],
  data_limit: Int,
  trim: fn(Int, take List<Chain>, Int) -> List<Chain>,
) -> List<List<Chain>> {
  least_sizes = smallest_sizes(offers)

  // Each round leaves room for the smallest candidates of the groups after it.
  var room = data_limit - least_sizes.sum()
  var rounds: List<List<Chain>> = [[Chain { score: Score {}, previous: 0, choice: 0 }]]
  for group, offer in offers {
    room += least_sizes[group]
    var chains = List<Chain>()
    for choice, candidate in offer {
      for previous, chain in rounds[group] {
        score = chain.score.plus(candidate.score)
        if score.data_bytes <= room { chains.push(Chain { score, previous, choice }) }
      }
    }

    rounds.push(trim(group, unbeaten(chains), max(2, max_chains / offers.size)))
  }

  rounds
}

// Follows a chain back from its position in the last round.
fn choices_of(rounds: [List<Chain>], last: Int) -> List<Int> {
  var choices = List.filled(rounds.size - 1, 0), at = last
  for group in reverse 0..choices.size {
    chain = rounds[group + 1][at]
    choices[group] = chain.choice
    at = chain.previous
  }

  choices
}

// Keeps the chains that beat all that are no larger, from the smallest to the best.
fn unbeaten(take chains: List<Chain>) -> List<Chain> {
  chains.sort_by_int(chain => chain.score.data_bytes)
  var kept = List<Chain>()
  for chain in chains {
    if kept.last() is some(last) {
      if not chain.score.beats(last.score) { continue }
      if chain.score.data_bytes == last.score.data_bytes { _ = kept.pop() }
    }

    kept.push(chain)
  }

  kept
}

// Keeps an even spread of at most `count` items, with the first and the last among them.
fn thinned<T: Copy>(take items: List<T>, count: Int) -> List<T> {
  require count >= 2

  if items.size <= count { return items }
  List.filled_by(count, at => items[at * (items.size - 1) / (count - 1)])
}

import random

type Small = Int where 0 <= it <= 5
type Offer = List<(Small, Small, Small)> where 1 <= it.size <= 3

fn offer_of(scores: [(Small, Small, Small)]) -> List<Candidate> {
  scores.map(((gain, moved, data_bytes)) => {
    Candidate { score: Score { gain, moved, data_bytes }, arrangements: [] }
  })
}

test "the choice that gains most agrees with trying every one" (a: Offer, b: Offer, c: Offer) {
  limit = each(0, 4, 8, 15)
  var fitting = List<(Int, Int, Int)>()
  for x in a {
    for y in b {
      for z in c {
        size = x.2 + y.2 + z.2
        if size <= limit { fitting.push((x.0 + y.0 + z.0, -(x.1 + y.1 + z.1), -size)) }
      }
    }
  }

  chosen = choose([offer_of(a), offer_of(b), offer_of(c)], limit).map(choices => {
    (x, y, z) = (a[choices[0]], b[choices[1]], c[choices[2]])
    (x.0 + y.0 + z.0, -(x.1 + y.1 + z.1), -(x.2 + y.2 + z.2))
  })

  expect chosen == fitting.max()
}

test "the smallest choice agrees with trying every one" (a: Offer, b: Offer, c: Offer) {
  var totals = List<(Int, Int, Int)>()
  for x in a {
    for y in b {
      for z in c {
        totals.push((x.2 + y.2 + z.2, -(x.0 + y.0 + z.0), x.1 + y.1 + z.1))
      }
    }
  }

  most_gain = totals.map(total => -total.1).max() else panic("each group offers something")
  min_total_gain = most_gain - each(0, 1, 3, 6, 15)
  choices = choose_smallest([offer_of(a), offer_of(b), offer_of(c)], min_total_gain)
  (x, y, z) = (a[choices[0]], b[choices[1]], c[choices[2]])
  expect totals.filter(total => -total.1 >= min_total_gain).min()
    == (x.2 + y.2 + z.2, -(x.0 + y.0 + z.0), x.1 + y.1 + z.1)
}

// There are too many groups to keep every chain. Each can buy some gain with 2 bytes.
test "among thousands of groups, only the data that gains most is kept" {
  var rng = random.new(1)
  gains = List.filled_by(5000, _ => 1 + rng.below(100))
  offers = gains.map(gain => {
    [Score { data_bytes: 6 }, Score { gain, data_bytes: 8 }].map(score => Candidate {
      score,
      arrangements: [],
    })
  })

  padded = each(0, 1, 1500, 4999, 5000)
  min_total_gain = gains.sorted().last_items(padded).sum()
  choices = choose_smallest(offers, min_total_gain)
  expect choices.sum() == padded
  expect List.filled_by(gains.size, at => choices[at] * gains[at]).sum() == min_total_gain
}

test "thinning keeps the smallest and the best" {
  expect thinned([1, 2, 3, 4, 5, 6, 7], 3) == [1, 4, 7]
  expect thinned([1, 2, 3], 2) == [1, 3]
  expect thinned([1, 2], 5) == [1, 2]
}

import ./exhaustive
import ./group
import ./model
import ./reader
import ./search { default_effort }

fn best_gain(candidates: [Candidate], data_limit: Int) -> Int? {
  candidates.filter(each => each.score.data_bytes <= data_limit).map(each => each.score.gain).max()
}

// Annealing can't promise this for every firmware, so the seeds are fixed.
test "finds what trying every order does" {
  var misses = List<Int>()
  for seed in 0..200 {
    group = copy group.split(reader.read_firmware(model.example(u32(seed), 2, 5).description()))[0]
    limit = Draft(group).data_bytes
    if best_gain(search(group, limit, default_effort), limit)
        != best_gain(exhaustive.search(group), limit) {
      misses.push(seed)
    }
  }

  expect misses == []
}

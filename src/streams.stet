// The random numbers that the search draws. The seeds are fixed so that the same input always gets
// the same proposal, and each step has its own so that it doesn't repeat another's draws. Changing
// one changes the proposals for large groups.
import random { Rng }

pub table Stream | seed: Int {
  starting       | 0
  polishing      | 1
  shaking        | 2
  held_start     | 3
}

// Tries that go side by side each take their own `index`.
pub fn Stream.rng(self, index: Int = 0) -> Rng { random.stream(@seed, index) }

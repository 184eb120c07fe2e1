// Tries every order of a small group's items.
import ./candidate { Candidate }
import ./draft { Draft }
import ./group { Group }

// This allows a record of 8 items, or two of 5, and takes some tens of milliseconds.
const max_work = 1_000_000

// README.md promises the exact answer for a record that's within these, however long it takes.
const lone_items = 8
const lone_accesses = 64

pub fn is_small(group: Group) -> Bool {
  if group.is_lone() and group.items.size <= lone_items and group.accesses.size <= lone_accesses {
    return true
  }

  var work = group.items.size + group.hops.size
  for member in group.members {
    for factor in 1..=member.items.size() {
      work *= factor
      if work > max_work { return false }
    }
  }

  true
}

// Returns the best arrangement for each data size that the group can have with its holds kept.
pub fn search(group: Group) -> List<Candidate> {
  members = group.all_members()
  var draft = Draft(group), best = Map<Int, Candidate>(), first_unaimed = members.size
  loop {
    // Aiming takes most of the time, and runs and pins rule out most orders.
    if members.all(member => draft.keeps_holds(member)) {
      for member in first_unaimed..members.size { draft.aim_best(member) }
      first_unaimed = members.size

      // Most orders lose on their gain, which is quicker to compare than the whole score.
      is_bettered = best.get(draft.data_bytes) is some(known)
        and (draft.gain < known.score.gain or not draft.score().beats(known.score))
      if not is_bettered { best[draft.data_bytes] = draft.candidate() }
    }

    first_changed = advance(edit draft, members.size) else return best.values()
    first_unaimed = min(first_unaimed, first_changed)
  }
}

// Steps through the members' orders as an odometer does, and lays them out. Returns the first
// member that changed, or none after the last orders.
fn advance(edit draft: Draft, member_count: Int) -> Int? {
  for member in reverse 0..member_count {
    var order = copy draft.order_of(member)
    has_next = next_permutation(edit order)
    draft.set_order(member, order)
    if has_next {
      for changed in member..member_count { draft.place(changed) }
      return member
    }
  }

  none
}

// After the last permutation, this goes back to the first and returns false.
fn next_permutation(edit order: [Int]) -> Bool {
  var suffix = order.size - 1
  while suffix > 0 and order[suffix - 1] > order[suffix] { suffix -= 1 }
  order[suffix..].reverse()
  if suffix == 0 { return false }
  var larger = suffix
  while order[larger] < order[suffix - 1] { larger += 1 }
  order.swap(suffix - 1, larger)
  true
}

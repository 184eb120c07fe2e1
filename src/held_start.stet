// Looks for the smallest orders of a group with holds, for annealing to start from. Without holds
// any order can be closed up, but with them only some can be fitted, so this tries many.
import random { Rng }
import ./draft { Draft, Reorder, budget }
import ./fitting
import ./group { Group }
import ./ordering
import ./streams { Stream }

const work_per_item = 300

pub fn smallest_draft(group: Group, effort: Int) -> Draft {
  var draft = Draft(group), rng = Stream.held_start.rng(), fitting_work = 0
  members = group.all_members()
  work_limit = budget(work_per_item * effort, group.items.size)
  while draft.work + fitting_work < work_limit
      and members.any(member => draft.spare_bytes(member) > 0) {
    for member in members {
      spare = draft.spare_bytes(member)
      if spare == 0 { continue }

      // The holds, or those of its holders, may let it shed only some.
      shed = if rng.chance(0.6) { spare } else { 1 + rng.below(spare) }
      wanted = shuffled(group, draft, member, shed, edit rng)
      found = fitting.fit(group, member, wanted, draft.bytes, draft.sizes[member] - shed)
      fitting_work += found.work
      order = found.order else continue
      draft.try_orders([Reorder { member, order }], Int.min_value(), draft.data_bytes)
    }
  }

  draft
}

// Shuffles and closes up enough of a member's last items to shed some bytes of padding. It often
// leaves the rest alone, since a pin may need the padding that's ahead of it.
fn shuffled(group: Group, draft: Draft, member: Int, shed: Int, edit rng: Rng) -> List<Int> {
  order = draft.order_of(member)
  var kept = order.size, moved_bytes = 0
  while kept > 0 and draft.sizes[member] - draft.end_of_first(member, kept) - moved_bytes < shed {
    kept -= 1
    moved_bytes += draft.bytes[order[kept]]
  }

  if rng.chance(0.5) { kept = rng.below(kept + 1) }
  var rest = order[kept..].list()
  rng.shuffle(edit rest)
  order[..kept].list()
    + ordering.without_padding(group, rest, draft.bytes, draft.end_of_first(member, kept))
}

// Annealing shuffles fields that it has no reason to move. This undoes as much of that as is free,
// so that a proposal is easier to read and to apply.
import ./draft { Draft, Reorder }
import ./group { Group }

// Never loses any gain, or takes the data past the limit.
pub fn tidied(group: Group, take draft: Draft, data_limit: Int) -> Draft {
  changes = List.filled_by(group.members.size, member => idle_fields_sorted(group, draft, member))
  draft.try_orders(changes, 0, data_limit)
  for member, about in group.members {
    declared = List.filled_by(about.fields.size(), at => about.fields.start + at)
    if draft.order_of(member) == declared { continue }
    draft.try_orders([Reorder { member, order: declared }], 0, data_limit)
  }

  draft
}

// Fields with no short use can trade places with others of their shape, so they go back into the
// order in which they were declared.
fn idle_fields_sorted(group: Group, draft: Draft, member: Int) -> Reorder {
  var order = copy draft.order_of(member)
  idle_slots = List.filled_by(order.size, slot => slot).filter(slot => draft.is_idle(order[slot]))
  by_shape =
    idle_slots.group_by(slot => (draft.bytes[order[slot]], group.fields[order[slot]].alignment))
  for _, slots in by_shape {
    fields = slots.map(slot => order[slot]).sorted()
    for at, slot in slots { order[slot] = fields[at] }
  }

  Reorder { member, order }
}

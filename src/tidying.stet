// Annealing shuffles items that it has no reason to move. This undoes as much of that as is free,
// so that a proposal is easier to read and to apply.
import ./candidate { Candidate, Score }
import ./draft { Draft, Reorder }
import ./group { Group }

// Never loses any gain, or takes more data.
pub fn tidied(group: Group, take draft: Draft) -> Draft {
  data_limit = draft.data_bytes
  changes = List.filled_by(group.members.size, member => idle_items_sorted(group, draft, member))
  draft.try_orders(changes, 0, data_limit)
  restore_orders(group, edit draft, 0, data_limit)
  draft
}

// Gives each record in turn its declared order back, if that changes the gain by at least
// `min_gain_change` and the data fits.
pub fn restore_orders(group: Group, edit draft: Draft, min_gain_change: Int, data_limit: Int) {
  // Only a group with holds needs its score, which takes a pass over all of its items.
  var score_to_beat: Score? = if group.has_holds() { draft.score() } else { none }
  for member, about in group.members {
    declared = List.filled_by(about.items.size(), at => about.items.start + at)
    if draft.order_of(member) == declared { continue }
    change = Reorder { member, order: declared }
    if score_to_beat is some(best) {
      // Orders may have to be fitted to the new sizes, which could move more than it puts back.
      var trial = copy draft
      trial.try_orders([change], min_gain_change, data_limit)
      score = trial.score()
      if score.beats(best) {
        draft = trial
        score_to_beat = score
      }
    } else {
      draft.try_orders([change], min_gain_change, data_limit)
    }
  }
}

// How much data is spare is only known once each group has a candidate. This spends it on keeping
// orders, until no record can have its own back. One that does may make way for another, so this
// goes round again after any change. That ends, since each change beats what it replaces.
pub fn settled(
  groups: [Group],
  offers: [List<Candidate>],
  take chosen: List<Candidate>,
  data_limit: Int,
) -> List<Candidate> {
  var spare = data_limit - chosen.sum(candidate => candidate.score.data_bytes)
  loop {
    var has_changed = false
    for at, group in groups {
      room = chosen[at].score.data_bytes + spare
      if bettered(group, offers[at], chosen[at], room) is some(better) {
        spare = room - better.score.data_bytes
        chosen[at] = better
        has_changed = true
      }
    }

    if not has_changed { return chosen }
  }
}

// Looks for a candidate that beats the current one, and takes at most `room` data bytes.
fn bettered(group: Group, offer: [Candidate], current: Candidate, room: Int) -> Candidate? {
  // The choice among the groups' offers may have been only approximate.
  for other in offer {
    if other.score.data_bytes <= room and other.score.beats(current.score) { return other }
  }

  if current.score.moved == 0 { return none }
  var draft = Draft.of(group, current)
  restore_orders(group, edit draft, 0, room)
  if draft.score().beats(current.score) { draft.candidate() } else { none }
}

// Items with no short use can trade places with others of their form, so they go back into the
// order in which they were declared.
fn idle_items_sorted(group: Group, draft: Draft, member: Int) -> Reorder {
  var order = copy draft.order_of(member)
  idle_slots = List.filled_by(order.size, slot => slot).filter(slot => draft.is_idle(order[slot]))
  by_form = idle_slots.group_by(slot => group.items[order[slot]].form(draft.bytes[order[slot]]))
  for _, slots in by_form {
    items = slots.map(slot => order[slot]).sorted()
    for at, slot in slots { order[slot] = items[at] }
  }

  Reorder { member, order }
}

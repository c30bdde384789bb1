// Brings the preferences up to date with a new description. A restore comes this way too, since the
// preferences may have been saved under another.
//
// There are four stages. Each changes the preferences, so that what it decides will last, and the
// slots are always worked out from those.
// 1. forget_open_places unplaces the columns that came while others were away. It goes first, so
//    that a place which was only a guess makes no group look split.
// 2. place_returning_columns moves those that would split their groups.
// 3. save_table gives a place to each column that has none. Those go beside the others, so the
//    returning ones have to be placed by then.
// 4. mend_limit_splits joins the groups that only locks and default regions have split. It goes
//    last, since it needs a place for every column, and to know which new ones are members.

import ./catalog { Catalog }
import ./history { histories_of }
import ./limit_splits { may_have_limit_splits, mend_limit_splits }
import ./membership { note_comings_and_goings }
import ./open_places { forget_open_places }
import ./preferences { Membership, Preferences }
import ./restoring { restored_slots }
import ./returning { place_returning_columns }
import ./saving { save_table }
import ./slots { Slot, columns_are_sound, groups_are_together }

pub fn settled_slots(catalog: Catalog, edit preferences: Preferences) -> List<Slot> {
  claim columns_are_sound(catalog, result) and groups_are_together(catalog, result)

  // Until the user moves or freezes something, there's no order to keep up to date.
  if preferences.order.is_empty() { return restored_slots(catalog, preferences, Membership {}) }

  had_membership = preferences.membership is not none
  var membership = preferences.membership.take() else Membership { present: preferences.order }
  slots = run_stages(catalog, edit preferences, edit membership)

  has_absent = preferences.order.size > slots.size
  if had_membership or has_absent or not membership.groups.is_empty() {
    preferences.membership = membership
  }

  slots
}

fn run_stages(
  catalog: Catalog,
  edit preferences: Preferences,
  edit membership: Membership,
) -> List<Slot> {
  claim columns_are_sound(catalog, result) and groups_are_together(catalog, result)

  histories = histories_of(catalog, preferences, membership)
  slots = if histories.any(history => history.presence == :returned) {
    forget_open_places(catalog, edit preferences, membership, histories)
    place_returning_columns(catalog, edit preferences, membership, histories)
  } else {
    restored_slots(catalog, preferences, membership)
  }

  note_comings_and_goings(catalog, edit membership, histories)
  save_table(catalog, edit preferences, edit membership, histories, slots)

  if not may_have_limit_splits(membership, histories) { return slots }
  mend_limit_splits(catalog, edit preferences, membership, histories, slots)
}

// Brings the preferences up to date with a table that may have gained and lost columns.

import ./catalog { Catalog }
import ./history { histories_of }
import ./membership { note_comings_and_goings }
import ./preferences { Membership, Preferences }
import ./rejoining { rejoined_slots }
import ./reopening { reopen_places }
import ./restoring { restored_slots }
import ./reuniting { reunited }
import ./saving { save_table }
import ./slots { Slot, columns_are_sound, groups_are_together }

pub fn settled_slots(catalog: Catalog, edit preferences: Preferences) -> List<Slot> {
  claim columns_are_sound(catalog, result) and groups_are_together(catalog, result)

  if preferences.order.is_empty() { return restored_slots(catalog, preferences, Membership {}) }

  had_membership = preferences.membership is not none
  var membership = preferences.membership.take() else Membership { present: preferences.order }
  histories = histories_of(catalog, preferences, membership)

  var slots = if histories.any(history => history.presence == :returned) {
    reopen_places(catalog, edit preferences, membership, histories)
    rejoined_slots(catalog, edit preferences, membership, histories)
  } else {
    restored_slots(catalog, preferences, membership)
  }

  note_comings_and_goings(catalog, edit membership, histories)
  save_table(catalog, edit preferences, edit membership, histories, slots)

  if reunited(catalog, preferences, membership, histories, slots) is some(mended) {
    preferences.order = mended.order
    preferences.columns = mended.columns
    slots = restored_slots(catalog, preferences, membership)
  }

  if had_membership or not membership.groups.is_empty() or preferences.order.size > slots.size {
    preferences.membership = membership
  }

  slots
}

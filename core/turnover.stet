// Brings the preferences up to date with a table that may have gained and lost columns.

import ./catalog { Catalog }
import ./membership { listed_in, stayed_in }
import ./preferences { Limit, Membership, Preferences, by_column, limit_of, ranks_of }
import ./rejoining { rejoined_slots }
import ./reopening { reopen_places }
import ./restoring { restored_slots }
import ./reuniting { Status, reunited }
import ./saving { save_table }
import ./slots { Slot, columns_are_sound, groups_are_together }

pub fn settled_slots(catalog: Catalog, edit preferences: Preferences) -> List<Slot> {
  claim columns_are_sound(catalog, result) and groups_are_together(catalog, result)

  if preferences.order.is_empty() { return restored_slots(catalog, preferences, Membership {}) }

  had_membership = preferences.membership is not none
  var membership = preferences.membership.take() else Membership { present: preferences.order }
  presence = presence_of(catalog, preferences, membership)
  released = changed_limits(catalog, membership, presence)

  // Only a column that returns among others that it wasn't seen with may need another place.
  is_familiar = released.is_empty() and were_together(catalog, membership, presence)
  is_mixing = presence.has(:returned) and not is_familiar
  if is_mixing or not released.is_empty() {
    membership.earlier.clear()
  } else {
    note_departures(edit membership, presence, is_familiar)
  }

  var slots = if is_mixing {
    reopen_places(catalog, edit preferences, membership, presence)
    rejoined_slots(catalog, edit preferences, membership)
  } else {
    restored_slots(catalog, preferences, membership)
  }

  for number, column in catalog.columns {
    if presence[number] != :stayed { membership.latecomers.add(column.id) }
  }

  save_table(catalog, edit preferences, edit membership, slots)
  statuses = List.filled_by(presence.size, column => {
    if released.get(column) is some(limit) {
      return Status.released(former: limit, has_returned: presence[column] == :returned)
    }

    match presence[column] {
      :new => :new
      :returned if is_mixing => :returned
      else => :steady
    }
  })

  if reunited(catalog, preferences, membership, slots, statuses) is some(mended) {
    preferences.order = mended.order
    preferences.columns = mended.columns
    slots = restored_slots(catalog, preferences, membership)
  }

  if had_membership or not membership.groups.is_empty() or preferences.order.size > slots.size {
    preferences.membership = membership
  }

  slots
}

// How a column comes to be in the table.
pub type Presence = stayed | returned | new

fn presence_of(
  catalog: Catalog,
  preferences: Preferences,
  membership: Membership,
) -> List<Presence> {
  stayed = stayed_in(catalog, membership)
  if not stayed.has(false) { return List.filled(stayed.size, Presence.stayed) }

  (ranks, saved) = (ranks_of(catalog, preferences), by_column(catalog, preferences))
  List.filled_by(stayed.size, column => {
    if stayed[column] { return Presence.stayed }
    is_known = ranks[column] is not none
      or saved[column].region is not none
      or catalog.paths[column].any(group => {
        membership.groups.get(catalog.nodes[group].id)?.has(catalog.columns[column].id) == true
      })

    if is_known { :returned } else { :new }
  })
}

// Returns the former limit of each column whose lock or default region has changed.
fn changed_limits(
  catalog: Catalog,
  membership: Membership,
  presence: [Presence],
) -> Map<Size, Limit> {
  var changed = Map<Size, Limit>()
  limits = membership.limits else return changed
  for number, column in catalog.columns {
    former = limits.get(column.id) else Limit {}
    if presence[number] != :new and former != limit_of(column) { changed[number] = former }
  }

  // A lock also held all that are inseparable from its column.
  were_locked = changed.keys().filter(column => not changed[column].can_move)
  for block in Set.of(were_locked.map(column => catalog.block(column, none))) {
    for column in catalog.nodes[block].first..catalog.nodes[block].end {
      if presence[column] == :new { continue }
      changed.get_or_insert(column, limit_of(catalog.columns[column])).can_move = false
    }
  }

  changed
}

// Whether all the columns that aren't new were in the earlier table.
fn were_together(catalog: Catalog, membership: Membership, presence: [Presence]) -> Bool {
  for column, was_there in listed_in(catalog, membership.earlier) {
    if not was_there and presence[column] != :new { return false }
  }

  true
}

// Remembers the table that columns have left, until they're all back. `is_familiar` says that it
// has all of today's columns that aren't new.
fn note_departures(edit membership: Membership, presence: [Presence], is_familiar: Bool) {
  earlier = Set.of(membership.earlier.map(id => id[..]))
  has_left = presence.count(each => each == :stayed) < membership.present.size
  if has_left and not membership.present.all(id => earlier.has(id)) {
    membership.earlier = membership.present
  } else if is_familiar and earlier.size == presence.count(each => each != :new) {
    membership.earlier.clear()
  }
}

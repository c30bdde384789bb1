// Brings the preferences up to date with a table that may have gained and lost columns.
//
// Each new column's place and region are saved at once, so no column moves because another leaves.
// But nothing says on which side of an absent column a new one belongs. Its place is then open, and
// is worked out again when columns return.

import ./catalog { Catalog, Region }
import ./membership { listed_in, stayed_in }
import ./preferences { Membership, Preferences, by_column, ranks_of }
import ./rejoining { rejoined_slots }
import ./restoring { restored_slots }
import ./saving { places, save_table }
import ./slots { Slot, columns_are_sound, groups_are_together }

pub fn settled_slots(catalog: Catalog, edit preferences: Preferences) -> List<Slot> {
  claim columns_are_sound(catalog, result) and groups_are_together(catalog, result)

  if preferences.order.is_empty() { return restored_slots(catalog, preferences, Membership {}) }

  had_membership = preferences.membership is not none
  var membership = preferences.membership.take() else Membership { present: preferences.order }
  presence = presence_of(catalog, preferences, membership)
  is_mixing = note_departures(catalog, edit membership, presence)
  slots = if is_mixing {
    reopen_places(catalog, edit preferences, membership, presence)
    rejoined_slots(catalog, edit preferences, membership)
  } else {
    restored_slots(catalog, preferences, membership)
  }

  for number, column in catalog.columns {
    if presence[number] != :stayed { membership.latecomers.add(column.id) }
  }

  save_table(catalog, edit preferences, edit membership, slots)
  if had_membership or not membership.groups.is_empty() or preferences.order.size > slots.size {
    preferences.membership = membership
  }

  slots
}

// How a column comes to be in the table.
type Presence = stayed | returned | new

fn presence_of(
  catalog: Catalog,
  preferences: Preferences,
  membership: Membership,
) -> List<Presence> {
  stayed = stayed_in(catalog, membership)
  if not stayed.has(false) { return List.filled(stayed.size, Presence.stayed) }

  ranks = ranks_of(catalog, preferences)
  List.filled_by(stayed.size, column => {
    if stayed[column] { return Presence.stayed }
    is_known = ranks[column] is not none or catalog.paths[column].any(group => {
      membership.groups.get(catalog.nodes[group].id)?.has(catalog.columns[column].id) == true
    })

    if is_known { :returned } else { :new }
  })
}

// Remembers the table that columns have left. Returns true if any has returned among others that it
// may not have been seen with, since only then may a place have to change.
fn note_departures(catalog: Catalog, edit membership: Membership, presence: [Presence]) -> Bool {
  is_within_earlier = not listed_in(catalog, membership.earlier).has(false)
  if presence.has(:returned) and not is_within_earlier {
    membership.earlier.clear()
    return true
  }

  earlier = Set.of(membership.earlier.map(id => id[..]))
  has_left = presence.count(each => each == :stayed) < membership.present.size
  if has_left and not membership.present.all(id => earlier.has(id)) {
    membership.earlier = membership.present
  } else if is_within_earlier and earlier.size == presence.size {
    membership.earlier.clear()
  }

  false
}

// Takes the open places out of the order, so that those columns are placed as new ones. It leaves
// any that can't be worked out again, because the columns that they went by have left.
fn reopen_places(
  catalog: Catalog,
  edit preferences: Preferences,
  membership: Membership,
  presence: [Presence],
) {
  var open = Set<Text>(), back = Set<Text>()
  for number, column in catalog.columns {
    if membership.open.has(column.id) { open.add(column.id) }
    if presence[number] == :returned { back.add(column.id) }
  }

  if open.is_empty() { return }

  // Those that stayed may move for the sake of those that are back, and for no other reason.
  saved = restored_slots(catalog, preferences, membership)
  stayers = places(saved).filter(place => presence[place.0] == :stayed)
  if trials(catalog, preferences, membership, open, back).all(slots => {
    places(slots).filter(place => presence[place.0] == :stayed) != stayers
  }) {
    open = open.intersection(back)
  }

  // The same goes for one that's back, among the columns that it was surely seen with.
  is_landmark = List.filled_by(presence.size, column => {
    presence[column] == :stayed and not membership.latecomers.has(catalog.columns[column].id)
  })

  gaps = gaps_of(saved, is_landmark)
  tried =
    trials(catalog, preferences, membership, open, back).map(slots => gaps_of(slots, is_landmark))
  needed = List.filled_by(gaps.size, column => {
    path = catalog.paths[column]
    is_needed =
      open.has(catalog.columns[column].id) and tried.all(each => each[column] != gaps[column])
    if is_needed { some((gaps[column], path.get(path.size - 2))) } else { none }
  })

  // Of a run that needs the same gap in the same group, the first is enough to place the rest.
  preferences.order.retain(id => {
    column = catalog.find_column(id) else return true
    not open.has(id)
      or (needed[column] is not none and (column == 0 or needed[column - 1] != needed[column]))
  })
}

// Returns the slots with the open columns taken as new, and with those that are back taken so too.
fn trials(
  catalog: Catalog,
  preferences: Preferences,
  membership: Membership,
  open: Set<Text>,
  back: Set<Text>,
) -> List<List<Slot>> {
  [Set<Text>(), back].map(unsaved => {
    order = preferences.order.filter(id => not open.has(id) and not unsaved.has(id))
    columns = preferences.columns.filter(saved => not unsaved.has(saved.id))
    restored_slots(catalog, Preferences { order, columns }, membership)
  })
}

// Returns each column's region, and the number of visible landmarks before it.
fn gaps_of(slots: [Slot], is_landmark: [Bool]) -> List<(Region, Int)> {
  var gaps = List.filled(slots.size, (Region.scrolling, 0)), count = 0
  for slot in slots {
    gaps[slot.column] = (slot.region, count)
    if is_landmark[slot.column] and not slot.is_hidden { count += 1 }
  }

  gaps
}

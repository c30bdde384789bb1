// Works out the open places again when columns return to the table.
//
// Each new column's place and region are saved at once, so no column moves because another leaves.
// But nothing says on which side of an absent column a new one belongs, so its place is then open.

import ./catalog { Catalog, Region }
import ./history { History }
import ./preferences { Membership, Preferences }
import ./restoring { restored_slots }
import ./saving { places }
import ./slots { Slot }

// Takes the open places out of the order, so that those columns are placed as new ones. It leaves
// any that can't be worked out again, because the columns that they went by have left.
pub fn forget_open_places(
  catalog: Catalog,
  edit preferences: Preferences,
  membership: Membership,
  histories: [History],
) {
  var open = Set<Text>(), back = Set<Text>()
  for number, column in catalog.columns {
    if membership.open.has(column.id) { open.add(column.id) }
    if histories[number].presence == :returned { back.add(column.id) }
  }

  if open.is_empty() { return }

  // Those that stayed may move for the sake of those that are back, and for no other reason.
  last_seen = trial(catalog, preferences, membership, Set(), back)
  stayers = places(last_seen).filter(place => histories[place.0].has_stayed())
  if trials(catalog, preferences, membership, open, back).all(slots => {
    places(slots).filter(place => histories[place.0].has_stayed()) != stayers
  }) {
    open = open.intersection(back)
  }

  // The same goes for one that's back, among the columns that it was surely seen with.
  is_landmark = List.filled_by(histories.size, column => {
    histories[column].has_stayed() and not membership.latecomers.has(catalog.columns[column].id)
  })

  gaps = gaps_of(restored_slots(catalog, preferences, membership), is_landmark)
  tried =
    trials(catalog, preferences, membership, open, back).map(slots => gaps_of(slots, is_landmark))

  // Of a run that needs the same gap in the same group, the first is enough to place the rest.
  var last: ((Region, Int), Size?)? = none
  for column, path in catalog.paths {
    id = catalog.columns[column].id[..]
    is_needed = open.has(id) and back.has(id) and tried.all(each => each[column] != gaps[column])
    if histories[column].presence == :new or (open.has(id) and not is_needed) { continue }
    needed = if is_needed { some((gaps[column], path.get(path.size - 2))) } else { none }
    if is_needed and needed != last { _ = open.swap_remove(id) }
    last = needed
  }

  preferences.order.retain(id => not open.has(id))
}

// Returns the slots with the open columns taken as new, and with those that are back taken so too.
fn trials(
  catalog: Catalog,
  preferences: Preferences,
  membership: Membership,
  open: Set<Text>,
  back: Set<Text>,
) -> List<List<Slot>> {
  [Set<Text>(), back].map(unsaved => trial(catalog, preferences, membership, open, unsaved))
}

// Returns the slots if some columns had no saved place, and others had nothing saved at all.
fn trial(
  catalog: Catalog,
  preferences: Preferences,
  membership: Membership,
  unplaced: Set<Text>,
  unsaved: Set<Text>,
) -> List<Slot> {
  order = preferences.order.filter(id => not unplaced.has(id) and not unsaved.has(id))
  columns = preferences.columns.filter(saved => not unsaved.has(saved.id))
  restored_slots(catalog, Preferences { order, columns }, membership)
}

// Returns each column's region, and the number of visible landmarks before it.
fn gaps_of(slots: [Slot], is_landmark: [Bool]) -> List<(Region, Int)> {
  var gaps = List.filled(slots.size, (Region.scrolling, 0)), count = 0
  for slot in slots {
    gaps[slot.column] = (slot.region, count)
    if is_landmark[slot.column] and not slot.is_hidden { count += 1 }
  }

  gaps
}

// Works out the preferences to save, from the ones that were restored and what has changed since.

import ./catalog { Catalog, Region }
import ./hiding { closer_kin }
import ./preferences { ColumnPreference, Preferences, by_column, ranks_of }
import ./slots { Slot }
import ./sorting { SortKey }

// The preferences that were last restored, and what came of them. Whatever the user hasn't changed
// since is saved again as it was, even if today's columns can't honor it.
pub data Baseline { preferences: Preferences, slots: List<Slot>, sort: List<SortKey> }

pub fn current(
  catalog: Catalog,
  baseline: Baseline,
  slots: [Slot],
  sort: [SortKey],
) -> Preferences {
  var now = baseline.preferences
  if sort != baseline.sort { now.sort = copy sort }
  if slots == baseline.slots { return with_joined_regions(catalog, now, slots) }

  // After a move, an absent column's old place might be far from its group, so it's forgotten.
  ids = slots.map(slot => catalog.columns[slot.column].id)
  if places(slots) != places(baseline.slots) {
    now.order = ids
  } else if not now.order.is_empty() {
    now.order = with_absent(catalog, ids, now.order)
  }

  saved = by_column(catalog, baseline.preferences)
  restored = baseline.slots.sorted_by(slot => slot.column)
  now.columns.retain(preference => catalog.find_column(preference.id) is none)
  kin = closer_kin(catalog, slots)
  shows_one = slots.count(slot => not slot.is_hidden) == 1
  for at, slot in slots {
    var preference = updated(catalog, saved[slot.column], restored[slot.column], slot, shows_one)
    preference.is_apart = if kin[at] is none { none } else { true }
    if preference != (ColumnPreference { id: preference.id }) { now.columns.push(preference) }
  }

  now
}

// Saves the region of each new column that joined its group away from where it was described, so
// that it stays there if the columns that it joined leave the table.
fn with_joined_regions(
  catalog: Catalog,
  take preferences: Preferences,
  slots: [Slot],
) -> Preferences {
  away = slots.filter(slot => slot.region != catalog.columns[slot.column].region)
  if away.is_empty() { return preferences }

  ranks = ranks_of(catalog, preferences)
  saved = by_column(catalog, preferences)
  joined = away
    .filter(slot => ranks[slot.column] is none and saved[slot.column].region is none)
    .map(slot => ColumnPreference { ..saved[slot.column], region: slot.region })
  ids = Set.of(joined.map(preference => preference.id))
  preferences.columns.retain(preference => not ids.has(preference.id))
  preferences.columns.append(joined)
  preferences
}

fn places(slots: [Slot]) -> List<(Size, Region)> { slots.map(slot => (slot.column, slot.region)) }

// Adds the ids of a saved order that aren't in the table now, each after the one that it followed.
fn with_absent(catalog: Catalog, ids: [Text], saved: [Text]) -> List<Text> {
  var order = List<Text>(), followers = Map<Text, List<Text>>(), last_present: Text? = none
  for id in saved {
    if catalog.find_column(id) is not none {
      last_present = id
    } else if last_present is some(present) {
      followers.get_or_insert(present, []).push(id)
    } else {
      order.push(id)
    }
  }

  for id in ids {
    order.push(id)
    if followers.get(id) is some(absent) { order.extend(absent) }
  }

  order
}

fn updated(
  catalog: Catalog,
  saved: ColumnPreference,
  restored: Slot,
  slot: Slot,
  shows_one: Bool,
) -> ColumnPreference {
  column = catalog.columns[slot.column]
  var now = saved
  if slot.width != restored.width { now.width = slot.width }
  if saved.region is not none or slot.region != column.region { now.region = slot.region }

  // A column that had to be shown is still saved as hidden, for as long as it can't be hidden.
  is_forced =
    saved.is_hidden == true and not restored.is_hidden and (shows_one or not column.can_hide)
  if not is_forced and (saved.is_hidden is not none or slot.is_hidden != column.is_hidden) {
    now.is_hidden = slot.is_hidden
  }

  now.neighbor = slot.neighbor.map(neighbor => catalog.columns[neighbor].id)
  now.inside = slot.inside.map(group => catalog.nodes[group].id)
  now
}

// Works out the preferences to save, from the ones that were restored and what has changed since.

import ./catalog { Catalog, Region }
import ./hiding { closer_kin }
import ./preferences { ColumnPreference, Preferences, by_column, ranks_of }
import ./restoring { ordered_slots, restored_slots }
import ./slots { Slot }
import ./sorting { SortKey }

// The preferences that were last restored, and what came of them. Whatever the user hasn't changed
// since is saved again as it was, even if today's columns can't honor it.
pub data Baseline { preferences: Preferences, slots: List<Slot>, sort: List<SortKey> }

pub fn current(
  catalog: Catalog,
  baseline: Baseline,
  slots: [Slot],
  sort: [SortKey],
) -> Preferences {
  var now = baseline.preferences
  if sort != baseline.sort { now.sort = copy sort }
  if slots == baseline.slots { return with_joined_regions(catalog, now, slots) }

  change = change_between(baseline.slots, slots)
  saved = updated(catalog, baseline, slots, change)
  now.columns.retain(preference => catalog.find_column(preference.id) is none)
  for slot in slots {
    preference = saved[slot.column]
    if preference != (ColumnPreference { id: preference.id }) { now.columns.push(preference) }
  }

  match change {
    :widths => return with_joined_regions(catalog, now, slots)
    // A new column's place depends on the hidden ones, so it may have to be saved to stay as it is.
    :visibility => if would_shift(catalog, now, slots) {
      now.order = with_new_columns(catalog, baseline.preferences)
    }
    // After a move, an absent column's old place might be far from its group, so it's forgotten.
    :places => now.order = slots.map(slot => catalog.columns[slot.column].id)
  }

  now
}

// The most that the user has changed. Each case may include the ones before it.
type Change = widths | visibility | places

fn change_between(before: [Slot], after: [Slot]) -> Change {
  if places(before) != places(after) { return :places }
  for at, slot in after {
    if slot != (Slot { ..before[at], width: slot.width }) { return :visibility }
  }

  :widths
}

fn places(slots: [Slot]) -> List<(Size, Region)> { slots.map(slot => (slot.column, slot.region)) }

// Returns a preference for each of the catalog's columns.
fn updated(
  catalog: Catalog,
  baseline: Baseline,
  slots: [Slot],
  change: Change,
) -> List<ColumnPreference> {
  var saved = by_column(catalog, baseline.preferences)
  restored = baseline.slots.sorted_by(slot => slot.column)
  for slot in slots {
    if slot.width != restored[slot.column].width { saved[slot.column].width = slot.width }
  }

  if change == :widths { return saved }
  if change == :places {
    note_regions(catalog, edit saved, slots)
  } else {
    ranks = ranks_of(catalog, baseline.preferences)
    note_regions(catalog, edit saved, slots.filter(slot => ranks[slot.column] is none))
  }

  note_hiding(catalog, edit saved, restored, slots, change)
  saved
}

// A column that's held in its described region keeps the one that the user chose, for later.
fn note_regions(catalog: Catalog, edit saved: List<ColumnPreference>, slots: [Slot]) {
  held = catalog.held_blocks()
  for slot in slots {
    edit preference = saved[slot.column]
    if preference.region is none and slot.region == catalog.columns[slot.column].region { continue }
    if not held.has(catalog.block(slot.column, none)) { preference.region = slot.region }
  }
}

fn note_hiding(
  catalog: Catalog,
  edit saved: List<ColumnPreference>,
  restored: [Slot],
  slots: [Slot],
  change: Change,
) {
  kin = closer_kin(catalog, slots)
  shows_one = slots.count(slot => not slot.is_hidden) == 1
  for at, slot in slots {
    column = catalog.columns[slot.column]
    edit preference = saved[slot.column]

    // A column that had to be shown is still saved as hidden, for as long as it can't be hidden.
    is_forced = preference.is_hidden == true
      and not restored[slot.column].is_hidden
      and (shows_one or not column.can_hide)
    if is_forced and change != :places { continue }
    if not is_forced and (preference.is_hidden is not none or slot.is_hidden != column.is_hidden) {
      preference.is_hidden = slot.is_hidden
    }

    preference.neighbor = slot.neighbor.map(neighbor => catalog.columns[neighbor].id)
    preference.inside = slot.inside.map(group => catalog.nodes[group].id)
    preference.is_apart = if kin[at] is none { none } else { true }
  }
}

// Saves the region of each new column that joined its group away from where it was described, so
// that it stays there if the columns that it joined leave the table.
fn with_joined_regions(
  catalog: Catalog,
  take preferences: Preferences,
  slots: [Slot],
) -> Preferences {
  away = slots.filter(slot => slot.region != catalog.columns[slot.column].region)
  if away.is_empty() { return preferences }

  ranks = ranks_of(catalog, preferences)
  saved = by_column(catalog, preferences)
  joined = away
    .filter(slot => ranks[slot.column] is none and saved[slot.column].region is none)
    .map(slot => ColumnPreference { ..saved[slot.column], region: slot.region })
  ids = Set.of(joined.map(preference => preference.id))
  preferences.columns.retain(preference => not ids.has(preference.id))
  preferences.columns.append(joined)
  preferences
}

// Whether restoring these preferences would put a new column somewhere else than it is.
fn would_shift(catalog: Catalog, preferences: Preferences, slots: [Slot]) -> Bool {
  not preferences.order.is_empty()
    and ranks_of(catalog, preferences).has(none)
    and places(restored_slots(catalog, preferences)) != places(slots)
}

// Returns the saved order, with each new column where these preferences put it. The others are left
// as they are, even if they're absent or today's limits have displaced them.
fn with_new_columns(catalog: Catalog, preferences: Preferences) -> List<Text> {
  ranks = ranks_of(catalog, preferences)
  var gaps = List.filled(preferences.order.size + 1, List<Text>())
  for run in ordered_slots(catalog, preferences, by_column(catalog, preferences))
      .chunks_by(slot => slot.region) {
    var waiting = List<Text>()
    for slot in run {
      match ranks[slot.column] {
        none => waiting.push(catalog.columns[slot.column].id)
        some(rank) => gaps[rank] = replace(edit waiting, [])
      }
    }

    gaps[preferences.order.size].append(waiting)
  }

  for rank, id in preferences.order { gaps[rank].push(id) }
  gaps.flat_map(ids => ids)
}

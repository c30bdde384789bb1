// Arranges today's columns by preferences that may have been saved for other columns, with other
// groups and limits. Any preferences will do, and where they clash with the description, it wins.

import ./catalog { Catalog, Region, nearest_width }
import ./gathering { gathered }
import ./hiding { closer_kin, hidden_kin, hosts_of }
import ./membership { has_only_strays }
import ./ordering { in_order }
import ./preferences { ColumnPreference, Membership, Preferences, by_column, ranks_of }
import ./slots {
  Slot, columns_are_sound, groups_are_together, index_by_column, is_within_limits, reordered,
  stays_sound, widths_of,
}
import ./sorting { SortList }

pub fn restored_sort(catalog: Catalog, preferences: Preferences) -> SortList {
  SortList.new(preferences.sort.filter(key => {
    catalog.find_column(key.id) is some(column) and catalog.columns[column].can_sort
  }))
}

// Returns the nodes of the groups that are collapsed.
pub fn restored_collapsed(catalog: Catalog, preferences: Preferences) -> Set<Size> {
  var collapsed = Set<Size>()
  for number, node in catalog.nodes {
    if node.summary is none { continue }
    is_collapsed = preferences.collapsed?.get(node.id) else node.starts_collapsed
    if is_collapsed { collapsed.add(number) }
  }

  collapsed
}

pub fn restored_slots(
  catalog: Catalog,
  preferences: Preferences,
  membership: Membership,
) -> List<Slot> {
  claim columns_are_sound(catalog, result) and groups_are_together(catalog, result)

  saved = by_column(catalog, preferences)
  ordered = ordered_slots(catalog, preferences, membership, saved)
  var slots = gathered(catalog, ordered)
  proof stays_sound(catalog, ordered, slots)

  // A hidden column whose neighbor has left takes the very next one, and one that never had any
  // takes its host. There may be a better one below.
  index = index_by_column(slots)
  for at, host in hosts_of(catalog, slots) {
    if not slots[at].is_hidden or slots[at].neighbor is not none { continue }
    step = (index[host else continue] - at).sign()
    next = slots[at + step]

    // If that one follows it, the two would be left following only each other.
    leads_back = next.neighbor is some(other) and (index[other] - (at + step)).sign() != step
    takes_host = saved[slots[at].column].neighbor is none or leads_back
    slots[at].neighbor = if takes_host { host } else { next.column }
  }

  // A hidden column's group may have gained a visible column since its neighbor was chosen.
  for at, kin in closer_kin(catalog, slots) {
    if kin is not none and saved[slots[at].column].is_apart != true { slots[at].neighbor = kin }
  }

  // Or it may have gained a hidden one, which has another neighbor.
  for at, kin in hidden_kin(catalog, slots) {
    if kin is not none and saved[slots[at].column].keeps_neighbor != true {
      slots[at].neighbor = kin
    }
  }

  slots
}

// Returns the slots in the user's order, in which an inseparable group may still be in pieces.
// `saved` has each column's preference.
pub fn ordered_slots(
  catalog: Catalog,
  preferences: Preferences,
  membership: Membership,
  saved: [ColumnPreference],
) -> List<Slot> {
  claim columns_are_sound(catalog, result)

  var slots =
    List.filled_by(catalog.columns.size, column => restored_slot(catalog, column, saved[column]))

  // The user's visible columns may all have left the table.
  if slots.all(slot => slot.is_hidden)
      and catalog.columns.find_where(column => not column.is_hidden) is some(first) {
    slots[first] = Slot { ..slots[first], is_hidden: false, neighbor: none }
  }

  proof sound_as_described(catalog, slots)
  spec described = slots
  ranks = ranks_of(catalog, preferences)
  settle_regions(catalog, edit slots, ranks, saved)
  if not preferences.order.is_empty() {
    join_groups(
      catalog,
      preferences,
      membership,
      edit slots,
      column => ranks[column] is none and saved[column].region is none,
    )
  }

  proof stays_sound(catalog, described, slots)
  ordered = Region.all.flat_map(region => {
    in_order(catalog, slots.filter(slot => slot.region == region), ranks)
  })

  proof reordered(ordered, slots)
  proof stays_sound(catalog, slots, ordered)
  ordered
}

proof fn sound_as_described(catalog: Catalog, slots: [Slot]) {
  require slots.size == catalog.columns.size
  require every at, slot in slots {
    slot.column == at and is_within_limits(catalog, at, slot.width)
  }

  claim columns_are_sound(catalog, slots)
}

fn restored_slot(catalog: Catalog, number: Size, saved: ColumnPreference) -> Slot {
  column = catalog.columns[number]
  width = if column.can_resize { saved.width else column.width } else { column.width }
  is_hidden = (saved.is_hidden else column.is_hidden) and (column.can_hide or column.is_hidden)
  Slot {
    column: number,
    width: nearest_width(column, width),
    region: saved.region else column.region,
    is_hidden,
    neighbor: if is_hidden { restored_neighbor(catalog, saved) } else { none },
    inside: if is_hidden and saved.inside is some(id) { catalog.find(id) } else { none },
  }
}

fn restored_neighbor(catalog: Catalog, saved: ColumnPreference) -> Size? {
  if saved.old_neighbor is some(id) and catalog.find_column(id) is some(column) { return column }
  catalog.find_column(try saved.neighbor)
}

// Puts each inseparable group in the region of whichever of its columns the user had first. One
// with a column that can't move stays where it was described. The slots are in described order.
fn settle_regions(
  catalog: Catalog,
  edit slots: List<Slot>,
  ranks: [Size?],
  saved: [ColumnPreference],
) {
  claim widths_of(slots) == widths_of(old slots)

  for first in 0..slots.size {
    block = catalog.nodes[catalog.block(first, none)]
    if first != block.first { continue }

    members = slots[first..block.end]
    region = if members.all(slot => catalog.columns[slot.column].can_move) {
      // A column may have a saved region though it has no place in the order.
      members.min_by(slot => {
        (ranks[slot.column] else Int.max_value(), saved[slot.column].region is none)
      })?.region
    } else {
      none
    }

    for edit slot in slots[first..block.end] {
      slot.region = region else catalog.columns[first].region
    }
  }
}

// Whether all of a group's old columns were described in one region, and are now in one.
type Shift = no_old_columns | all(from: Region, to: Region) | mixed

// Puts each new column in the region that the user took its innermost group with old columns to, if
// they started in the same one and weren't frozen apart from it. The slots are in described order.
fn join_groups(
  catalog: Catalog,
  preferences: Preferences,
  membership: Membership,
  edit slots: List<Slot>,
  is_new: fn(Size) -> Bool,
) {
  claim widths_of(slots) == widths_of(old slots)

  if not slots.any(slot => is_new(slot.column)) { return }
  if slots.all(slot => slot.region == catalog.columns[slot.column].region) { return }

  var shifts = List.filled(catalog.nodes.size, Shift.no_old_columns)
  for slot in slots {
    if is_new(slot.column) { continue }

    own = Shift.all(from: catalog.columns[slot.column].region, to: slot.region)
    for node in catalog.paths[slot.column] {
      shifts[node] = if shifts[node] == :no_old_columns or shifts[node] == own {
        own
      } else {
        :mixed
      }
    }
  }

  chosen = Map.of(preferences.columns, saved => (saved.id, saved))
  absent = Set.of(preferences.order.filter(id => catalog.find_column(id) is none))
  for number, edit shift in shifts {
    :all(from, to) = shift else continue
    group = catalog.nodes[number]
    members = membership.groups.get(group.id) else continue
    older = slots[group.first..group.end].filter(slot => not is_new(slot.column))
    if has_only_strays(
      catalog,
      members,
      older,
      absent,
      id => (chosen.get(id)?.region else from) == to,
    ) {
      shift = :mixed
    }
  }

  for edit slot in slots {
    if not is_new(slot.column) or catalog.is_region_locked(slot.column) { continue }
    group =
      catalog.paths[slot.column].last_where(node => shifts[node] != :no_old_columns) else continue
    if shifts[group] is :all(from, to) and from == catalog.columns[slot.column].region {
      slot.region = to
    }
  }
}

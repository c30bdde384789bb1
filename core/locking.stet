// A locked column stays in its described region, and keeps the one that the user chose for later.

import ./catalog { Catalog, Node, Region }
import ./moves { extent, region_by_line }
import ./parting { Moved }
import ./preferences { Preferences, by_column, own_region, ranks_of }
import ./slots { Side, Slot, index_of }

// Returns the columns that a lock keeps out of the region that the user chose.
pub fn displaced_columns(catalog: Catalog, preferences: Preferences) -> Set<Size> {
  if not catalog.has_locks() { return Set() }
  Set.of(preferences.columns.filter_map(saved => {
    column = try catalog.find_column(saved.id)
    is_elsewhere = (try saved.region) != catalog.columns[column].region
    if is_elsewhere and catalog.is_region_locked(column) { column } else { none }
  }))
}

// Replaces the chosen region of each locked column that a move or a freeze would have taken along.
pub fn take_back(
  catalog: Catalog,
  edit preferences: Preferences,
  before: [Slot],
  after: [Slot],
  moved: Moved,
) {
  if not catalog.has_locks() { return }

  regions = match moved {
    :node(node) => regions_with_node(catalog, preferences, after, node)
    :freeze_line(side) => regions_by_line(catalog, preferences, before, after, side)
  }

  for edit saved in preferences.columns {
    column = catalog.find_column(saved.id) else continue
    if saved.region is none or not catalog.is_region_locked(column) { continue }
    saved.region = regions.get(column) else continue
  }
}

// Whether a node that's in one region is a member of a group whose other columns belong in another.
pub fn would_part(catalog: Catalog, preferences: Preferences, node: Node, region: Region) -> Bool {
  saved = by_column(catalog, preferences)
  catalog.groups_above(node).map(above => catalog.nodes[above]).any(group => {
    members = preferences.membership?.groups.get(group.id) else return false
    if members.get(catalog.columns[node.first].id) != true { return false }
    for column in group.first..group.end {
      if not node.has(column) and own_region(catalog, saved, column) != region { return true }
    }

    false
  })
}

// Returns a node's region for each of its columns, apart from hidden ones that are parted from it.
// A move inside an inseparable group says nothing about that one's region.
fn regions_with_node(
  catalog: Catalog,
  preferences: Preferences,
  slots: [Slot],
  node: Node,
) -> Map<Size, Region> {
  if catalog.outermost_block(node) != node { return Map() }
  own = slots.filter(slot => node.has(slot.column))
  lead = own.first_where(slot => not slot.is_hidden) else panic("what was moved is visible")
  members = preferences.membership?.groups.get(node.id)
  taken =
    own.filter(slot => not slot.is_hidden or members?.get(catalog.columns[slot.column].id) != false)
  Map.of(taken, slot => (slot.column, lead.region))
}

// Returns what a side's new line makes of each column's chosen region.
fn regions_by_line(
  catalog: Catalog,
  preferences: Preferences,
  before: [Slot],
  after: [Slot],
  side: Side,
) -> Map<Size, Region> {
  (frozen, inward) = if side == :left { (Region.left, 1) } else { (Region.right, -1) }
  (first, end) = extent(after, slot => not slot.is_hidden and slot.region == frozen)
  innermost = after[if side == :left { end - 1 } else { first }].column
  line = index_of(before, innermost)

  (saved, ranks) = (by_column(catalog, preferences), ranks_of(catalog, preferences))
  is_pulled_back = before[line].region == frozen
  var regions = Map<Size, Region>()
  for at, slot in before {
    chosen = own_region(catalog, saved, slot.column)

    // A frozen one may only be beyond the line because of its lock, so its saved place decides.
    is_within = if chosen == frozen {
      not is_pulled_back
        or ((ranks[slot.column] else at) - (ranks[innermost] else line)) * inward <= 0
    } else {
      (at - line) * inward <= 0
    }

    regions[slot.column] = region_by_line(side, is_within, chosen)
  }

  regions
}

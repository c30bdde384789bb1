// Arranges today's columns by preferences that may have been saved for other columns, with other
// groups and limits. Any preferences will do, and where they clash with the description, it wins.

import ./catalog { Catalog, Region, nearest_width }
import ./gathering { gathered }
import ./hiding { closer_kin }
import ./preferences { ColumnPreference, Preferences, by_column, ranks_of }
import ./slots {
  Side, Slot, columns_are_sound, groups_are_together, same_places, stays_together, is_within_limits,
  reordered, stays_sound, widths_of,
}
import ./sorting { SortList }

pub fn restored_sort(catalog: Catalog, preferences: Preferences) -> SortList {
  SortList.new(preferences.sort.filter(key => {
    catalog.find_column(key.id) is some(column) and catalog.columns[column].can_sort
  }))
}

pub fn restored_slots(catalog: Catalog, preferences: Preferences) -> List<Slot> {
  claim columns_are_sound(catalog, result) and groups_are_together(catalog, result)

  saved = by_column(catalog, preferences)
  ordered = ordered_slots(catalog, preferences, saved)
  var slots = gathered(catalog, ordered)
  proof stays_sound(catalog, ordered, slots)
  spec together = slots

  // A hidden column's group may have gained a visible column since its neighbor was chosen.
  for at, kin in closer_kin(catalog, slots) {
    if kin is not none and saved[slots[at].column].is_apart != true { slots[at].neighbor = kin }
  }

  proof stays_together(catalog, together, slots)
  slots
}

// Returns the slots in the user's order, in which an inseparable group may still be in pieces.
// `saved` has each column's preference.
pub fn ordered_slots(
  catalog: Catalog,
  preferences: Preferences,
  saved: [ColumnPreference],
) -> List<Slot> {
  claim columns_are_sound(catalog, result)

  var slots =
    List.filled_by(catalog.columns.size, column => restored_slot(catalog, column, saved[column]))

  // The user's visible columns may all have left the table.
  if slots.all(slot => slot.is_hidden)
      and catalog.columns.find_where(column => not column.is_hidden) is some(first) {
    slots[first] = Slot { ..slots[first], is_hidden: false, neighbor: none }
  }

  proof sound_as_described(catalog, slots)
  spec described = slots
  ranks = ranks_of(catalog, preferences)
  settle_regions(catalog, edit slots, ranks)
  if not preferences.order.is_empty() {
    join_groups(
      catalog,
      edit slots,
      column => ranks[column] is none and saved[column].region is none,
    )
  }

  proof stays_sound(catalog, described, slots)
  ordered = Region.all.flat_map(region => {
    in_order(catalog, slots.filter(slot => slot.region == region), ranks)
  })

  proof reordered(ordered, slots)
  proof stays_sound(catalog, slots, ordered)
  ordered
}

proof fn sound_as_described(catalog: Catalog, slots: [Slot]) {
  require slots.size == catalog.columns.size
  require every at, slot in slots {
    slot.column == at and is_within_limits(catalog, at, slot.width)
  }

  claim columns_are_sound(catalog, slots)
}

fn restored_slot(catalog: Catalog, number: Size, saved: ColumnPreference) -> Slot {
  column = catalog.columns[number]
  width = if column.can_resize { saved.width else column.width } else { column.width }
  is_hidden = (saved.is_hidden else column.is_hidden) and (column.can_hide or column.is_hidden)
  Slot {
    column: number,
    width: nearest_width(column, width),
    region: saved.region else column.region,
    is_hidden,
    neighbor: if is_hidden and saved.neighbor is some(id) { catalog.find_column(id) } else { none },
    inside: if is_hidden and saved.inside is some(id) { catalog.find(id) } else { none },
  }
}

// Puts each inseparable group in the region of whichever of its columns the user had first. One
// with a column that can't move stays where it was described. The slots are in described order.
fn settle_regions(catalog: Catalog, edit slots: List<Slot>, ranks: [Size?]) {
  claim widths_of(slots) == widths_of(old slots)

  for first in 0..slots.size {
    block = catalog.nodes[catalog.block(first, none)]
    if first != block.first { continue }

    members = slots[first..block.end]
    region = if members.all(slot => catalog.columns[slot.column].can_move) {
      members.min_by(slot => ranks[slot.column] else Int.max_value())?.region
    } else {
      none
    }

    for edit slot in slots[first..block.end] {
      slot.region = region else catalog.columns[first].region
    }
  }
}

// Whether all of a group's old columns were described in one region, and are now in one.
type Shift = no_old_columns | all(from: Region, to: Region) | mixed

// Puts each new column in the region that the user took its innermost group with old columns to, if
// they started in the same one. The slots are in described order.
fn join_groups(catalog: Catalog, edit slots: List<Slot>, is_new: fn(Size) -> Bool) {
  claim widths_of(slots) == widths_of(old slots)

  if slots.all(slot => slot.region == catalog.columns[slot.column].region) { return }

  var shifts = List.filled(catalog.nodes.size, Shift.no_old_columns)
  for slot in slots {
    if is_new(slot.column) { continue }

    own = Shift.all(from: catalog.columns[slot.column].region, to: slot.region)
    for node in catalog.paths[slot.column] {
      shifts[node] = if shifts[node] == :no_old_columns or shifts[node] == own {
        own
      } else {
        :mixed
      }
    }
  }

  held = catalog.held_blocks()
  for edit slot in slots {
    if not is_new(slot.column) or held.has(catalog.block(slot.column, none)) { continue }
    group =
      catalog.paths[slot.column].last_where(node => shifts[node] != :no_old_columns) else continue
    if shifts[group] is :all(from, to) and from == catalog.columns[slot.column].region {
      slot.region = to
    }
  }
}

// Takes one region's slots in described order, and puts those that have a rank in that order. Each
// of the others is new, and goes beside the nearest ranked one that it was described beside.
fn in_order(catalog: Catalog, slots: [Slot], ranks: [Size?]) -> List<Slot> {
  claim is_permutation(result, slots)

  known = slots.filter(slot => ranks[slot.column] is not none)
  placed = known.sorted_by(slot => ranks[slot.column] else 0)
  var index = Map<Size, Size>()
  for at, slot in placed { index[slot.column] = at }

  // Many new columns may have to pass the same large group, so each search is only made once.
  var gaps = Map<(Size, Side, Size), (Size, Side)>(), partings = Map<Size, List<Int>>()

  // In a gap, those that hold on to its left come first, and then those that hold on to its right.
  // On each side, those that share more groups with it are nearer.
  keyed = slots.map(slot => {
    if index.get(slot.column) is some(at) { return (Int(at), (2, 0), slot) }
    (anchor, side) = anchor_for(catalog, known, slot.column) else return (0, (0, 0), slot)
    depth = catalog.shared_groups(anchor, slot.column).size
    (gap, final_side) = gaps.get_or_insert_by((anchor, side, depth), () => {
      nearest = gap_beside(catalog, placed, index, anchor, side, depth)
      parted = partings.get_or_insert_by(depth, () => parted_by_gap(catalog, placed, index, depth))
      clear_gap(catalog, placed, parted, nearest, anchor, depth) else (nearest, side)
    })

    (Int(gap), if final_side == :right { (0, -depth) } else { (1, depth) }, slot)
  })

  prove keyed.map(each => each.2) == slots
  spec unsorted = keyed
  sorted = keyed.sorted_by(((gap, turn, _)) => (gap, turn))
  proof permutation_map(sorted, unsorted, each => each.2)
  sorted.map(((_, _, slot)) => slot)
}

// Returns the known column that a new one should stay with, and the side of it to go on. As for a
// hidden column, that's the neighbor that shares more of its groups, or else the left one.
fn anchor_for(catalog: Catalog, known: [Slot], column: Size) -> (Size, Side)? {
  at = known.partition_point(slot => slot.column < column)
  left = known.get(at - 1) else return ((try known.get(at)).column, :left)
  right = known.get(at) else return (left.column, :right)
  if catalog.shared_groups(right.column, column).size
      > catalog.shared_groups(left.column, column).size {
    (right.column, :left)
  } else {
    (left.column, :right)
  }
}

// Returns the first gap on one side of an anchor where a new column neither cuts a group that it
// isn't in, nor parts a hidden column of the same groups from the anchor. The new column shares
// `depth` groups with the anchor.
fn gap_beside(
  catalog: Catalog,
  placed: [Slot],
  index: Map<Size, Size>,
  anchor: Size,
  side: Side,
  depth: Size,
) -> Size {
  step = if side == :left { -1 } else { 1 }

  var passed = Set.of([anchor]), next = index[anchor] + step
  while placed.get(next) is some(slot) {
    decreases if side == :left { next + 1 } else { placed.size - next }

    shared = catalog.shared_groups(anchor, slot.column).size
    is_follower = slot.neighbor is some(neighbor)
      and index.get(neighbor) is some(at)
      and (next - at).sign() == step
      and (passed.has(neighbor) or catalog.shared_groups(anchor, neighbor).size > depth)
    if shared < depth { break }
    if shared == depth and not is_follower {
      // Once a group has been entered, the rest of it is passed too.
      with_last = catalog.shared_groups(placed[next - step].column, slot.column).size
      if with_last == depth { break }
    }

    passed.add(slot.column)
    next += step
  }

  if side == :left { next + 1 } else { next }
}

// Returns the number of hidden columns that each gap parts from their neighbors. It only counts
// those that stand inside `depth` of their neighbor's groups, since the others return beside one.
fn parted_by_gap(
  catalog: Catalog,
  placed: [Slot],
  index: Map<Size, Size>,
  depth: Size,
) -> List<Int> {
  shown = placed.filter(slot => not slot.is_hidden)
  var parted = List.filled(placed.size + 1, 0), seen = 0
  for at, slot in placed {
    if not slot.is_hidden { seen += 1 }
    neighbor = slot.neighbor else continue
    other = index.get(neighbor) else continue
    beyond = shown.get(if other < at { seen } else { seen - 1 }) else slot
    if [slot, beyond].all(each => catalog.shared_groups(each.column, neighbor).size < depth) {
      continue
    }

    parted[min(at, other) + 1] += 1
    parted[max(at, other) + 1] -= 1
  }

  for gap in 1..parted.size { parted[gap] += parted[gap - 1] }
  parted
}

// If `start` parts neighbors, returns a gap that parts none and cuts no other group, beside a
// column that shares `depth` groups with the anchor. It also returns which side of that column it's
// on. A new column passes as few visible ones as it can to get there.
fn clear_gap(
  catalog: Catalog,
  placed: [Slot],
  parted: [Int],
  start: Size,
  anchor: Size,
  depth: Size,
) -> (Size, Side)? {
  if parted[start] == 0 { return none }

  var found = List<(Int, (Size, Side))>()
  for side in Side.all {
    step = if side == :left { -1 } else { 1 }
    var visible = 0
    for distance in 1..=placed.size {
      gap = start + step * distance
      at = if side == :left { gap } else { gap - 1 }
      passed = placed.get(at) else break
      is_kin = catalog.shared_groups(anchor, passed.column).size >= depth
      if not passed.is_hidden {
        if not is_kin { break }
        visible += 1
      }

      fits = match placed.get(at + step) {
        none => is_kin
        some(next) if is_kin => catalog.shared_groups(passed.column, next.column).size <= depth
        some(next) => catalog.shared_groups(anchor, next.column).size >= depth
      }

      if parted[gap] == 0 and fits {
        found.push((visible, (gap, if is_kin == (side == :left) { :left } else { :right })))
        break
      }
    }
  }

  found.min_by(((visible, _)) => visible)?.1
}

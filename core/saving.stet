// Keeps the preferences up to date as the user makes choices.

import ./catalog { Catalog, Node, Region }
import ./hiding { closer_kin, hidden_kin }
import ./history { History, histories_of }
import ./locking { displaced_columns, take_back, would_part }
import ./membership { note_table }
import ./parting { Moved, note_move }
import ./preferences { ColumnPreference, Membership, Preferences, by_column, ranks_of }
import ./restoring { ordered_slots }
import ./slots { Slot, kinship }
import ./sorting { SortKey }

// The preferences and the arrangement after the user's last finished change. Whatever a change
// doesn't touch stays as it was saved, even if today's columns can't honor it.
pub type Baseline { pub readonly preferences: Preferences, slots: List<Slot> }

// The slots are those that the saved preferences gave.
pub fn Baseline.new(take saved: Preferences, slots: [Slot]) -> Baseline {
  Baseline { preferences: saved, slots: copy slots }
}

pub fn Baseline.note_sort(edit self, keys: [SortKey]) { @preferences.sort = copy keys }

pub fn Baseline.note_collapsed(edit self, group: Str, is_collapsed: Bool) {
  var chosen = @preferences.collapsed.take() else Map()
  chosen[group] = is_collapsed
  @preferences.collapsed = chosen
}

pub fn Baseline.note_columns(edit self, catalog: Catalog, slots: [Slot]) {
  if slots == @slots { return }
  change = change_between(@slots, slots)
  saved = updated(catalog, self, slots, change)
  store_columns(catalog, edit @preferences, saved, slots)
  @slots = copy slots

  // After a move, an absent column's old place might be far from its group, so it's forgotten.
  if change == :places {
    @preferences.order = slots.map(slot => catalog.columns[slot.column].id)
  }

  edit membership = @preferences.membership else return
  if change == :places {
    membership.earlier.clear()
    membership.open.clear()
    membership.latecomers.clear()
  } else if change == :visibility and is_tied_to_open(catalog, slots, membership.open) {
    close_places(catalog, edit membership)
  }
}

pub fn Baseline.note_move(edit self, catalog: Catalog, slots: [Slot], moved: Moved) {
  if slots == @slots { return }
  take_back(catalog, edit @preferences, @slots, slots, moved)
  if @preferences.order.is_empty() and catalog.nodes.any(node => node.is_group) {
    var membership = @preferences.membership.take() else Membership {}
    histories = histories_of(catalog, @preferences, membership)
    note_table(catalog, @preferences, edit membership, histories, @slots)
    @preferences.membership = membership
  }

  displaced = displaced_columns(catalog, @preferences)
  if edit @preferences.membership is some(membership) {
    note_move(catalog, edit membership, @slots, slots, moved, displaced)
  }

  @note_columns(catalog, slots)
}

// Takes in a freeze that moved nothing, since a lock may be all that had put the node there. It
// mustn't split a group, which the user wouldn't see until the lock was gone.
pub fn Baseline.note_idle_freeze(edit self, catalog: Catalog, node: Node, region: Region) {
  if not displaced_columns(catalog, @preferences).any(column => node.has(column)) { return }
  if would_part(catalog, @preferences, node, region) { return }
  take_back(catalog, edit @preferences, @slots, @slots, :node(node))
}

// Replaces the preferences of the catalog's columns, and leaves those of absent ones.
pub fn store_columns(
  catalog: Catalog,
  edit preferences: Preferences,
  saved: [ColumnPreference],
  slots: [Slot],
) {
  preferences.columns.retain(preference => catalog.find_column(preference.id) is none)
  for slot in slots {
    preference = saved[slot.column]
    if preference != (ColumnPreference { id: preference.id }) {
      preferences.columns.push(preference)
    }
  }
}

// A column's new region, which is its slot's, and its new place. That's the rank of another in the
// saved order, and how far after or before that one it goes. With none, its place is left open.
pub data Placement {
  slot: Slot,
  place: (Size, Int)?,
  // The region is only its default, so it isn't saved as the user's choice.
  is_default: Bool = false,
}

pub fn relocate(
  catalog: Catalog,
  edit preferences: Preferences,
  slots: [Slot],
  placements: [Placement],
) {
  var saved = by_column(catalog, preferences)
  note_regions(catalog, edit saved, placements.map(placement => placement.slot))

  // With neither a place nor a region it would count as new, and might follow some other column.
  for Placement { slot, place, is_default } in placements {
    if place is none { saved[slot.column].region = slot.region }
    if is_default { saved[slot.column].region = none }
  }

  store_columns(catalog, edit preferences, saved, slots)

  moved = Set.of(placements.map(placement => catalog.columns[placement.slot.column].id))
  var placed = placements.filter_map(placement => {
    (try placement.place, catalog.columns[placement.slot.column].id)
  })

  for rank, id in preferences.order {
    if not moved.has(id) { placed.push(((rank, 0), id)) }
  }

  // An empty order would say that nothing was ever moved, and these are then all that it has.
  if placed.is_empty() { return }
  preferences.order = placed.sorted_by(((place, _)) => place).map(((_, id)) => id)
}

// The most that the user has changed. Each case may include the ones before it.
type Change = widths | visibility | places

fn change_between(before: [Slot], after: [Slot]) -> Change {
  if places(before) != places(after) { return :places }
  for at, slot in after {
    if slot != (Slot { ..before[at], width: slot.width }) { return :visibility }
  }

  :widths
}

pub fn places(slots: [Slot]) -> List<(Size, Region)> {
  slots.map(slot => (slot.column, slot.region))
}

// Returns a preference for each of the catalog's columns.
fn updated(
  catalog: Catalog,
  baseline: Baseline,
  slots: [Slot],
  change: Change,
) -> List<ColumnPreference> {
  var saved = by_column(catalog, baseline.preferences)
  before = baseline.slots.sorted_by(slot => slot.column)
  for slot in slots {
    if slot.width != before[slot.column].width { saved[slot.column].width = slot.width }
  }

  if change == :widths { return saved }
  if change == :places { note_regions(catalog, edit saved, slots) }
  note_hiding(catalog, edit saved, before, slots, change)
  saved
}

// A column whose region is locked keeps the one that the user chose, for later.
fn note_regions(catalog: Catalog, edit saved: List<ColumnPreference>, slots: [Slot]) {
  for slot in slots {
    edit preference = saved[slot.column]
    if preference.region is none and slot.region == catalog.columns[slot.column].region { continue }
    if not catalog.is_region_locked(slot.column) { preference.region = slot.region }
  }
}

fn note_hiding(
  catalog: Catalog,
  edit saved: List<ColumnPreference>,
  before: [Slot],
  slots: [Slot],
  change: Change,
) {
  (closer, hidden) = (closer_kin(catalog, slots), hidden_kin(catalog, slots))
  shows_one = slots.count(slot => not slot.is_hidden) == 1
  for at, slot in slots {
    column = catalog.columns[slot.column]
    edit preference = saved[slot.column]

    // A column that had to be shown is still saved as hidden, for as long as it can't be hidden.
    is_forced = preference.is_hidden == true
      and not before[slot.column].is_hidden
      and (shows_one or not column.can_hide)
    if is_forced and change != :places { continue }
    if not is_forced and (preference.is_hidden is not none or slot.is_hidden != column.is_hidden) {
      preference.is_hidden = slot.is_hidden
    }

    // A move forgets an absent neighbor's place, and so the tie to it.
    keeps_tie = slot.is_hidden and before[slot.column].is_hidden and change != :places
    preference.old_neighbor = if keeps_tie { absent_neighbor(catalog, preference) } else { none }
    preference.neighbor = slot.neighbor.map(neighbor => catalog.columns[neighbor].id)
    preference.inside = slot.inside.map(group => catalog.nodes[group].id)
    preference.is_apart = if closer[at] is none { none } else { true }
    preference.keeps_neighbor = if hidden[at] is none { none } else { true }
  }
}

fn absent_neighbor(catalog: Catalog, preference: ColumnPreference) -> Text? {
  id = try (preference.old_neighbor else preference.neighbor)
  if catalog.find_column(id) is none { id } else { none }
}

// Saves a table's groups, and where the columns that the saved order lacks have been put, so that
// they stay there if the ones that they joined leave the table.
pub fn save_table(
  catalog: Catalog,
  edit preferences: Preferences,
  edit membership: Membership,
  histories: [History],
  slots: [Slot],
) {
  ranks = ranks_of(catalog, preferences)
  added = slots.filter(slot => ranks[slot.column] is none)
  has_absent = preferences.order.size + added.size > slots.size
    and preferences.order.any(id => catalog.find_column(id) is none and not membership.open.has(id))
  order = if added.is_empty() {
    none
  } else {
    some(full_order(catalog, preferences, membership, has_absent))
  }

  note_table(catalog, preferences, edit membership, histories, slots)
  if order is some(ids) {
    preferences.order = ids
    var saved = by_column(catalog, preferences)
    share_regions(catalog, edit saved, slots, ranks)
    note_regions(catalog, edit saved, added)
    store_columns(catalog, edit preferences, saved, slots)
  }

  if not has_absent { return close_places(catalog, edit membership) }
  for slot in added { membership.open.add(catalog.columns[slot.column].id) }
}

// Any column of an inseparable group may come to decide its region. So a new one takes the region
// that the user chose for the group, even while a lock overrules that or a default gives the same.
fn share_regions(
  catalog: Catalog,
  edit saved: List<ColumnPreference>,
  slots: [Slot],
  ranks: [Size?],
) {
  for block in slots.chunks_by(slot => catalog.block(slot.column, none)) {
    first = block.first_where(slot => ranks[slot.column] is not none) else continue
    region = saved[first.column].region else continue
    for slot in block {
      if ranks[slot.column] is none and saved[slot.column].region is none {
        saved[slot.column].region = region
      }
    }
  }
}

// Makes the open places of the catalog's columns as firm as those that the user chose.
fn close_places(catalog: Catalog, edit membership: Membership) {
  membership.open.retain(id => catalog.find_column(id) is none)
}

// Whether a column with an open place is hidden beside a neighbor, or is the neighbor of one that
// is.
fn is_tied_to_open(catalog: Catalog, slots: [Slot], open: Set<Text>) -> Bool {
  slots.any(slot => {
    slot.neighbor is some(other)
      and [slot.column, other].any(each => open.has(catalog.columns[each].id))
  })
}

// Returns the saved order, with each new column where these preferences put it. The others are left
// as they are, even if they're absent or today's limits have displaced them.
fn full_order(
  catalog: Catalog,
  preferences: Preferences,
  membership: Membership,
  is_open: Bool,
) -> List<Text> {
  ranks = ranks_of(catalog, preferences)
  ordered = ordered_slots(catalog, preferences, membership, by_column(catalog, preferences))
  last_gap = preferences.order.size

  // Each id has a gap and a turn in it. Two regions may share a gap, and those that hold on to the
  // column on one side of it have to be nearest to that.
  var keyed = List.filled_by(last_gap, rank => ((Int(rank), 3), preferences.order[rank]))
  var start = 0
  for region in ordered.chunks_by(slot => slot.region) {
    (least, most) = if is_open {
      gaps_for(ordered, start, start + region.size, ranks, last_gap)
    } else {
      (0, Int(last_gap))
    }

    start += region.size
    var end = 0
    for run in region.chunks_by(slot => ranks[slot.column] is none) {
      first = end
      end += run.size
      if ranks[run[0].column] is not none { continue }

      // Any absent columns that were here are left where they'd cut the fewest groups.
      cuts = List.filled_by(run.size + 1, i => {
        region.get(first + i).map(slot => kinship(catalog, slot, region.get(first + i - 1))) else 0
      })

      seam = cuts.find_min_by(count => count) else panic("a run has a gap at each end")
      after = rank_at(region, first - 1, ranks).map(rank => rank + 1) else least
      before = rank_at(region, end, ranks).map(rank => (Int(rank), 2)) else (most, 1)
      for i, slot in run {
        keyed.push((if i < seam { (after, 0) } else { before }, catalog.columns[slot.column].id))
      }
    }
  }

  keyed.sort_by(((key, _)) => key)
  keyed.map(((_, id)) => id)
}

// Returns the first and last gaps of the saved order that belong to the region at first..end. A
// lock may bring two regions together, so an open place keeps its described side of the others.
fn gaps_for(slots: [Slot], first: Size, end: Size, ranks: [Size?], last_gap: Size) -> (Int, Int) {
  own = slots[first..end].filter_map(slot => ranks[slot.column])
  least = slots[..first]
      .filter(slot => slot.column < slots[first].column)
      .filter_map(slot => ranks[slot.column])
      .filter(rank => rank < (own.first() else last_gap))
      .max()
    else -1
  most = slots[end..]
      .filter(slot => slot.column > slots[end - 1].column)
      .filter_map(slot => ranks[slot.column])
      .filter(rank => rank > (own.last() else least))
      .min()
    else last_gap
  (least + 1, most)
}

fn rank_at(slots: [Slot], at: Int, ranks: [Size?]) -> Size? { ranks[(try slots.get(at)).column] }

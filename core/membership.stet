// Remembers which columns the user has left with their groups.
//
// This has to be saved as it happens. Once a column is out of the table nothing says what its
// groups were, and the next move forgets its place.

import ./catalog { Catalog, Node }
import ./hiding { hosts_of }
import ./pieces { Piece, pieces_of }
import ./preferences { ColumnPreference, Membership, Preferences, by_column, own_region, ranks_of }
import ./slots { Side, Slot, index_of }

// Returns whether each of the catalog's columns was in the last table too.
pub fn stayed_in(catalog: Catalog, membership: Membership) -> List<Bool> {
  listed_in(catalog, membership.present)
}

// Returns whether each of the catalog's columns is among these.
pub fn listed_in(catalog: Catalog, ids: [Text]) -> List<Bool> {
  var listed = List.filled(catalog.columns.size, false)
  for id in ids {
    if catalog.find_column(id) is some(column) { listed[column] = true }
  }

  listed
}

// Takes in a table's new groups and columns, before those are added to the saved order.
pub fn note_table(
  catalog: Catalog,
  preferences: Preferences,
  edit membership: Membership,
  slots: [Slot],
) {
  (ranks, saved) = (ranks_of(catalog, preferences), by_column(catalog, preferences))
  stayed = stayed_in(catalog, membership)
  forget_regrouped(catalog, edit membership)
  membership.present = catalog.columns.map(column => column.id)
  for number, pieces in pieces_of(catalog, slots) {
    group = catalog.nodes[number]
    has_arrival = stayed[group.first..group.end].has(false)
    if pieces.is_empty() or (membership.groups.has(group.id) and not has_arrival) { continue }

    edit members = membership.groups.get_or_insert(group.id, Map())
    is_first_sight = members.is_empty()
    for piece in pieces {
      run = piece.of(slots)
      if run.all(slot => is_member(catalog, members, slot)) { continue }

      has_member = run.any(slot => is_member(catalog, members, slot))

      is_in_doubt = not is_saved_whole(catalog, run, ranks, saved)
      for slot in run {
        id = catalog.columns[slot.column].id
        has_place = ranks[slot.column] is not none
        is_new = not has_place and saved[slot.column].region is none
        belongs = has_member or (pieces.size == 1 and (is_first_sight or is_new))
        if members.has(id) {
          // A parted column may have lost its place, and come back in the midst of its group.
          if belongs and not has_place and not stayed[slot.column] { members[id] = true }
        } else if not (belongs and has_place and is_in_doubt) {
          members[id] = belongs
        }
      }
    }

    part_stragglers(catalog, edit members, pieces.map(piece => piece.of(slots)), stayed)
  }
}

// A member that arrives in a parted piece of a split group is parted too. Otherwise the group would
// count as one that was never split, as soon as the rest of that piece left.
fn part_stragglers(
  catalog: Catalog,
  edit members: Map<Text, Bool>,
  runs: [[Slot]],
  stayed: [Bool],
) {
  if runs.count(run => run.any(slot => is_member(catalog, members, slot))) <= 1 { return }
  for run in runs {
    stayers = run.filter(slot => stayed[slot.column])
    if stayers.is_empty() or stayers.any(slot => is_member(catalog, members, slot)) { continue }
    for slot in run { members[catalog.columns[slot.column].id] = false }
  }
}

// A column that's described outside a group is no longer its member. One that was parted from it
// stays so, or a later description could make it a member, and undo what the user chose.
fn forget_regrouped(catalog: Catalog, edit membership: Membership) {
  var emptied = List<Text>()
  for group, edit members in membership.groups {
    if members.is_empty() { continue }
    node = catalog.find(group).map(number => catalog.nodes[number])
    members.retain((id, belongs) => {
      column = catalog.find_column(id) else return true
      not belongs or (node is some(found) and found.has(column))
    })

    if members.is_empty() { emptied.push(group) }
  }

  for group in emptied { _ = membership.groups.swap_remove(group) }
}

// A run may only be whole because a column is out of the table, or because a limit applies.
fn is_saved_whole(
  catalog: Catalog,
  run: [Slot],
  ranks: [Size?],
  saved: [ColumnPreference],
) -> Bool {
  placed = run.filter(slot => ranks[slot.column] is not none)
  places = placed.filter_map(slot => ranks[slot.column])
  (places.max() else return true) - (places.min() else return true) < places.size
    and placed.all(slot => slot.region == own_region(catalog, saved, slot.column))
}

// What the user has moved or frozen.
pub type Moved = node(Node) | freeze_line(Side)

// Takes in a move or a freeze.
pub fn note_move(
  catalog: Catalog,
  edit membership: Membership,
  before: [Slot],
  after: [Slot],
  moved: Moved,
) {
  (pieces_before, pieces_after) = (pieces_of(catalog, before), pieces_of(catalog, after))
  has_split = pieces_after.any(pieces => pieces.size > 1)
  carried = if has_split { carried_columns(catalog, before, after, moved) } else { Set() }
  held = catalog.held_blocks()
  for number, pieces in pieces_after {
    group = catalog.nodes[number]
    is_moved = moved is :node(node) and node.depth <= group.depth and node.has(group.first)

    // A group may only look whole because the rest of it is out of the table. So it takes back its
    // strays only when the user brings it together, or moves it as one.
    takes_back = is_moved or pieces.size < pieces_before[number].size
    if pieces.is_empty() or (pieces.size == 1 and not takes_back) { continue }

    edit members = membership.groups.get_or_insert(group.id, Map())
    runs = pieces.map(piece => piece.of(after))

    // A piece that was left behind because it can't move doesn't split the group.
    is_counted =
      runs.map(run => runs.size == 1 or not run.all(slot => is_stuck(catalog, held, slot)))
    is_whole = is_counted.count(each => each) == 1
    body = if is_whole {
      is_counted.find(true)
    } else {
      kept = runs.map(run => run.filter(slot => is_member(catalog, members, slot)))

      // A line that passes over all of a split group doesn't change which piece is the group.
      is_passed = moved is :freeze_line(_)
        and runs.all(run => run.all(slot => slot.is_hidden or carried.has(slot.column)))
      body_of(kept, slot => is_moved or is_passed or not carried.has(slot.column))
    }

    for at, run in runs {
      if at == body and not (is_whole and takes_back) { continue }
      for slot in run { members[catalog.columns[slot.column].id] = at == body }
    }
  }

  // Such a column has to return frozen, so an outer group that it has made whole can't claim it.
  if moved is :node(node) and is_frozen_apart(catalog, before, after, pieces_after, node) {
    for group in catalog.groups_above(node) {
      membership.groups.get_or_insert(catalog.nodes[group].id, Map())[node.id] = false
    }
  }
}

// Whether a node is a column that has just been frozen by itself, apart from its innermost group.
fn is_frozen_apart(
  catalog: Catalog,
  before: [Slot],
  after: [Slot],
  pieces_after: [List<Piece>],
  node: Node,
) -> Bool {
  if node.is_group or catalog.outermost_block(node) != node { return false }
  group = catalog.groups_above(node).last() else return false
  region = after[index_of(after, node.first)].region
  region != :scrolling
    and region != before[index_of(before, node.first)].region
    and pieces_after[group].count(piece => piece.of(after).any(slot => not slot.is_hidden)) > 1
}

// Whether a column is hidden and can't follow its group. `held` has the catalog's held blocks.
fn is_stuck(catalog: Catalog, held: Set<Size>, slot: Slot) -> Bool {
  slot.is_hidden and held.has(catalog.block(slot.column, none))
}

pub fn is_left_behind(
  catalog: Catalog,
  membership: Membership,
  held: Set<Size>,
  slot: Slot,
) -> Bool {
  id = catalog.columns[slot.column].id[..]
  is_stuck(catalog, held, slot) and catalog.paths[slot.column].any(group => {
    membership.groups.get(catalog.nodes[group].id)?.get(id) == false
  })
}

// Returns the columns that a move took: the node's own, the hidden ones that follow them, and any
// whose region changed.
fn carried_columns(catalog: Catalog, before: [Slot], after: [Slot], moved: Moved) -> Set<Size> {
  earlier = before.sorted_by(slot => slot.column)
  var carried = Set<Size>()
  for at, host in hosts_of(catalog, after) {
    slot = after[at]
    is_taken = moved is :node(node) and node.has(host else slot.column)
    if is_taken or slot.region != earlier[slot.column].region { carried.add(slot.column) }
  }

  carried
}

// Given the members in each piece of a split group, returns the piece that's still the group. It's
// the one with the most that weren't moved. There's none in a tie, or if that one is alone.
fn body_of(pieces: [List<Slot>], is_unmoved: fn(Slot) -> Bool) -> Size? {
  counts = pieces.map(members => members.count(slot => is_unmoved(slot)))
  most = try counts.max()
  at = try counts.find(most)
  if pieces[at].size > 1 and counts.count(count => count == most) == 1 { at } else { none }
}

// Whether a group's old columns, which are in one region, were all frozen or unfrozen apart from
// it. `is_with_them` says whether any column that has been in the group was left in that region.
pub fn has_only_strays(
  catalog: Catalog,
  members: Map<Text, Bool>,
  older: [Slot],
  is_with_them: fn(Str) -> Bool,
) -> Bool {
  verdicts = older.filter_map(slot => members.get(catalog.columns[slot.column].id))
  if verdicts.is_empty() or verdicts.has(true) { return false }

  // A move can part all of a group's columns and leave them in one region.
  members.size == 1 or members.any((id, _) => not is_with_them(id))
}

pub fn is_member(catalog: Catalog, members: Map<Text, Bool>, slot: Slot) -> Bool {
  members.get(catalog.columns[slot.column].id) == true
}

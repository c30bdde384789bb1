// Remembers which columns the user has left with their groups.
//
// This has to be saved as it happens. Once a column is out of the table nothing says what its
// groups were, and the next move forgets its place. This module takes in descriptions, and
// parting.stet takes in the user's moves.

import ./catalog { Catalog, Node }
import ./history { History, were_together }
import ./pieces { pieces_of }
import ./preferences {
  ColumnPreference, Limit, Membership, Preferences, by_column, limit_of, own_region, ranks_of,
}
import ./slots { Slot }

// Remembers which columns have just come, and the table that others have left, until they're all
// back. This has to come before note_table, which forgets the last table.
pub fn note_comings_and_goings(
  catalog: Catalog,
  edit membership: Membership,
  histories: [History],
) {
  for number, column in catalog.columns {
    if not histories[number].has_stayed() { membership.latecomers.add(column.id) }
  }

  // After either of these, no column can simply come back.
  if histories.any(history => history.presence == :returned or history.has_changed_limit()) {
    return membership.earlier.clear()
  }

  earlier = Set.of(membership.earlier.map(id => id[..]))
  has_left = histories.count(history => history.has_stayed()) < membership.present.size
  if has_left and not membership.present.all(id => earlier.has(id)) {
    membership.earlier = membership.present
  } else if earlier.size == histories.count(history => history.presence != :new)
      and were_together(catalog, membership, histories) {
    membership.earlier.clear()
  }
}

// Takes in a table's new groups and columns, before those are added to the saved order.
pub fn note_table(
  catalog: Catalog,
  preferences: Preferences,
  edit membership: Membership,
  histories: [History],
  slots: [Slot],
) {
  (ranks, saved) = (ranks_of(catalog, preferences), by_column(catalog, preferences))
  forget_regrouped(catalog, edit membership)
  note_limits(catalog, edit membership)
  membership.present = catalog.columns.map(column => column.id)
  for number, pieces in pieces_of(catalog, slots) {
    group = catalog.nodes[number]
    has_arrival = histories[group.first..group.end].any(history => not history.has_stayed())
    if pieces.is_empty() or (membership.groups.has(group.id) and not has_arrival) { continue }

    edit members = membership.groups.get_or_insert(group.id, Map())
    is_first_sight = members.is_empty()

    // If it has only members and new columns, then no more than a lock or a default has split it.
    is_unsplit = pieces.all(piece => piece.of(slots).all(slot => {
      members.get(catalog.columns[slot.column].id)
        else (ranks[slot.column] is none and saved[slot.column].region is none)
    }))

    for piece in pieces {
      run = piece.of(slots)
      if run.all(slot => is_member(catalog, members, slot)) { continue }

      has_member = run.any(slot => is_member(catalog, members, slot))

      is_in_doubt = not is_saved_whole(catalog, run, ranks, saved)
      for slot in run {
        id = catalog.columns[slot.column].id
        has_place = ranks[slot.column] is not none
        is_new = not has_place and saved[slot.column].region is none
        belongs = is_unsplit or has_member or (pieces.size == 1 and (is_first_sight or is_new))
        if members.has(id) {
          // A parted column may have lost its place, and come back in the midst of its group.
          if belongs and not has_place and not histories[slot.column].has_stayed() {
            members[id] = true
          }
        } else if not (belongs and has_place and is_in_doubt) {
          members[id] = belongs
        }
      }
    }

    part_stragglers(catalog, edit members, pieces.map(piece => piece.of(slots)), histories)
  }
}

// A member that arrives in a parted piece of a split group is parted too. Otherwise the group would
// count as one that was never split, as soon as the rest of that piece left.
fn part_stragglers(
  catalog: Catalog,
  edit members: Map<Text, Bool>,
  runs: [[Slot]],
  histories: [History],
) {
  if runs.count(run => run.any(slot => is_member(catalog, members, slot))) <= 1 { return }
  for run in runs {
    stayers = run.filter(slot => histories[slot.column].has_stayed())
    if stayers.is_empty() or stayers.any(slot => is_member(catalog, members, slot)) { continue }
    for slot in run { members[catalog.columns[slot.column].id] = false }
  }
}

fn note_limits(catalog: Catalog, edit membership: Membership) {
  var limits = membership.limits.take() else Map()
  limits.retain((id, _) => catalog.find_column(id) is none)
  for column in catalog.columns {
    if limit_of(column) != (Limit {}) { limits[column.id] = limit_of(column) }
  }

  membership.limits = limits
  membership.left_behind.retain(
    id => catalog.is_region_locked(catalog.find_column(id) else return true)
  )
}

// A column that's described outside a group is no longer its member. One that was parted from it
// stays so, or a later description could make it a member, and undo what the user chose.
fn forget_regrouped(catalog: Catalog, edit membership: Membership) {
  var emptied = List<Text>()
  for group, edit members in membership.groups {
    if members.is_empty() { continue }
    node = catalog.find(group).map(number => catalog.nodes[number])
    members.retain((id, belongs) => {
      column = catalog.find_column(id) else return true
      not belongs or (node is some(found) and found.has(column))
    })

    if members.is_empty() { emptied.push(group) }
  }

  for group in emptied { _ = membership.groups.swap_remove(group) }
}

// A run may only be whole because a column is out of the table, or because a limit applies.
fn is_saved_whole(
  catalog: Catalog,
  run: [Slot],
  ranks: [Size?],
  saved: [ColumnPreference],
) -> Bool {
  placed = run.filter(slot => ranks[slot.column] is not none)
  places = placed.filter_map(slot => ranks[slot.column])
  (places.max() else return true) - (places.min() else return true) < places.size
    and placed.all(slot => slot.region == own_region(catalog, saved, slot.column))
    and run.all(slot => (saved[slot.column].region else slot.region) == slot.region)
}

pub fn is_left_behind(catalog: Catalog, membership: Membership, slot: Slot) -> Bool {
  id = catalog.columns[slot.column].id[..]
  if membership.left_behind.has(id) { return true }
  slot.is_hidden_and_locked(catalog) and catalog.paths[slot.column].any(group => {
    membership.groups.get(catalog.nodes[group].id)?.get(id) == false
  })
}

// Whether a group's old columns, which are in one region, were all frozen or unfrozen apart from
// it. `is_with_them` says whether any column that has been in the group was left in that region.
// `absent` has the columns of the saved order that are out of the table.
pub fn has_only_strays(
  catalog: Catalog,
  members: Map<Text, Bool>,
  older: [Slot],
  absent: Set<Text>,
  is_with_them: fn(Str) -> Bool,
) -> Bool {
  verdicts = older.filter_map(slot => members.get(catalog.columns[slot.column].id))
  if verdicts.is_empty() or verdicts.has(true) { return false }

  // A move can part all of a group's columns and leave them in one region. Those that have left
  // since the last move say best where the rest of it is.
  recent = members.keys().filter(id => absent.has(id))
  if not recent.is_empty() { return recent.any(id => not is_with_them(id)) }
  members.size == 1 or members.any((id, _) => not is_with_them(id))
}

// Whether all of a group's columns are its members.
pub fn is_intact(catalog: Catalog, membership: Membership, node: Node) -> Bool {
  members = membership.groups.get(node.id) else return false
  catalog.columns[node.first..node.end].all(column => members.get(column.id) == true)
}

pub fn is_member(catalog: Catalog, members: Map<Text, Bool>, slot: Slot) -> Bool {
  members.get(catalog.columns[slot.column].id) == true
}

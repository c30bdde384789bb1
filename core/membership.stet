// Remembers which columns the user has left with their groups.
//
// This has to be saved as it happens. Once a column is out of the table nothing says what its
// groups were, and the next move forgets its place. This module takes in descriptions, and
// parting.stet takes in the user's moves.

import ./catalog { Catalog, Node }
import ./history { History, were_together }
import ./pieces { pieces_of }
import ./preferences { Limit, Membership, Preferences, SavedPlace, limit_of, saved_places }
import ./slots { Slot }

// Remembers which columns have just come, and the table that others have left, until they're all
// back. This has to come before note_table, which forgets the last table.
pub fn note_comings_and_goings(
  catalog: Catalog,
  edit membership: Membership,
  histories: [History],
) {
  for number, column in catalog.columns {
    if not histories[number].has_stayed() { membership.latecomers.add(column.id) }
  }

  // After either of these, no column can simply come back.
  if histories.any(history => history.presence == :returned or history.has_changed_limit()) {
    return membership.earlier.clear()
  }

  earlier = Set.of(membership.earlier.map(id => id[..]))
  has_left = histories.count(history => history.has_stayed()) < membership.present.size
  if has_left and not membership.present.all(id => earlier.has(id)) {
    membership.earlier = membership.present
  } else if earlier.size == histories.count(history => history.presence != :new)
      and were_together(catalog, membership, histories) {
    membership.earlier.clear()
  }
}

// Takes in a table's new groups and columns, before those are added to the saved order.
pub fn note_table(
  catalog: Catalog,
  preferences: Preferences,
  edit membership: Membership,
  histories: [History],
  slots: [Slot],
) {
  forget_regrouped(catalog, edit membership)
  note_limits(catalog, edit membership)
  membership.present = catalog.columns.map(column => column.id)

  saved = saved_places(catalog, preferences)
  for number, pieces in pieces_of(catalog, slots) {
    if pieces.is_empty() { continue }
    group = catalog.nodes[number]
    has_arrival = histories[group.first..group.end].any(history => not history.has_stayed())
    if membership.groups.has(group.id) and not has_arrival { continue }

    edit members = membership.groups.get_or_insert(group.id, Map())
    runs = pieces.map(piece => piece.of(slots))
    for at, admission in admissions_of(catalog, members, runs, saved) {
      admit(catalog, edit members, runs[at], admission, saved, histories)
    }

    part_stragglers(catalog, edit members, runs, histories)
  }
}

// Which columns become members of a group by turning up in one of its pieces.
type Admission = anyone | only_new | nobody

// Returns whom each of a group's pieces admits.
fn admissions_of(
  catalog: Catalog,
  members: Map<Text, Bool>,
  runs: [[Slot]],
  saved: [SavedPlace],
) -> List<Admission> {
  // If it has only members and new columns, then no more than a lock or a default has split it.
  is_unsplit = runs.all(run => run.all(slot => {
    members.get(catalog.columns[slot.column].id) else saved[slot.column].is_empty()
  }))

  runs.map(run => {
    if is_unsplit or has_member(catalog, members, run) { return Admission.anyone }
    if runs.size > 1 { return :nobody }

    // Unless this is the first sight of the group, its members may all be out of the table.
    if members.is_empty() { :anyone } else { :only_new }
  })
}

// Notes whether each column of a piece is a member of its group.
fn admit(
  catalog: Catalog,
  edit members: Map<Text, Bool>,
  run: [Slot],
  admission: Admission,
  saved: [SavedPlace],
  histories: [History],
) {
  if run.all(slot => is_member(catalog, members, slot)) { return }
  is_in_doubt = not is_saved_whole(catalog, run, saved)
  for slot in run {
    id = catalog.columns[slot.column].id
    has_place = saved[slot.column].rank is not none
    is_admitted = admission == :anyone or (admission == :only_new and saved[slot.column].is_empty())
    if members.has(id) {
      // A parted column may have lost its place, and come back in the midst of its group.
      is_back_unplaced = not has_place and not histories[slot.column].has_stayed()
      if is_admitted and is_back_unplaced { members[id] = true }
    } else if not is_admitted {
      members[id] = false
    } else if not (has_place and is_in_doubt) {
      members[id] = true
    }
  }
}

// A run may only be whole because a column is out of the table, or because a limit applies. Whether
// its old columns are members is then left for a later table to show.
fn is_saved_whole(catalog: Catalog, run: [Slot], saved: [SavedPlace]) -> Bool {
  ranks = run.filter_map(slot => saved[slot.column].rank)
  (first, last) = (ranks.min() else return true, ranks.max() else return true)
  last - first < ranks.size and run.all(slot => {
    place = saved[slot.column]
    place.is_empty() or slot.region == (place.region else catalog.columns[slot.column].region)
  })
}

// A member that arrives in a parted piece of a split group is parted too. Otherwise the group would
// count as one that was never split, as soon as the rest of that piece left.
fn part_stragglers(
  catalog: Catalog,
  edit members: Map<Text, Bool>,
  runs: [[Slot]],
  histories: [History],
) {
  if runs.count(run => has_member(catalog, members, run)) <= 1 { return }
  for run in runs {
    stayers = run.filter(slot => histories[slot.column].has_stayed())
    if stayers.is_empty() or has_member(catalog, members, stayers) { continue }
    for slot in run { members[catalog.columns[slot.column].id] = false }
  }
}

fn note_limits(catalog: Catalog, edit membership: Membership) {
  var limits = membership.limits.take() else Map()
  limits.retain((id, _) => catalog.find_column(id) is none)
  for column in catalog.columns {
    if limit_of(column) != (Limit {}) { limits[column.id] = limit_of(column) }
  }

  membership.limits = limits
  membership.left_behind.retain(
    id => catalog.is_region_locked(catalog.find_column(id) else return true)
  )
}

// A column that's described outside a group is no longer its member. One that was parted from it
// stays so, or a later description could make it a member, and undo what the user chose.
fn forget_regrouped(catalog: Catalog, edit membership: Membership) {
  var emptied = List<Text>()
  for group, edit members in membership.groups {
    if members.is_empty() { continue }
    node = catalog.find(group).map(number => catalog.nodes[number])
    members.retain((id, belongs) => {
      column = catalog.find_column(id) else return true
      not belongs or (node is some(found) and found.has(column))
    })

    if members.is_empty() { emptied.push(group) }
  }

  for group in emptied { _ = membership.groups.swap_remove(group) }
}

pub fn is_left_behind(catalog: Catalog, membership: Membership, slot: Slot) -> Bool {
  id = catalog.columns[slot.column].id[..]
  if membership.left_behind.has(id) { return true }
  slot.is_hidden_and_locked(catalog) and catalog.paths[slot.column].any(group => {
    membership.groups.get(catalog.nodes[group].id)?.get(id) == false
  })
}

// Whether a group's old columns, which are in one region, were all frozen or unfrozen apart from
// it. `is_with_them` says whether any column that has been in the group was left in that region.
// `absent` has the columns of the saved order that are out of the table.
pub fn has_only_strays(
  catalog: Catalog,
  members: Map<Text, Bool>,
  older: [Slot],
  absent: Set<Text>,
  is_with_them: fn(Str) -> Bool,
) -> Bool {
  verdicts = older.filter_map(slot => members.get(catalog.columns[slot.column].id))
  if verdicts.is_empty() or verdicts.has(true) { return false }

  // A move can part all of a group's columns and leave them in one region. Those that have left
  // since the last move say best where the rest of it is.
  recent = members.keys().filter(id => absent.has(id))
  if not recent.is_empty() { return recent.any(id => not is_with_them(id)) }
  members.size == 1 or members.any((id, _) => not is_with_them(id))
}

// Whether all of a group's columns are its members.
pub fn is_intact(catalog: Catalog, membership: Membership, node: Node) -> Bool {
  members = membership.groups.get(node.id) else return false
  catalog.columns[node.first..node.end].all(column => members.get(column.id) == true)
}

pub fn is_member(catalog: Catalog, members: Map<Text, Bool>, slot: Slot) -> Bool {
  members.get(catalog.columns[slot.column].id) == true
}

fn has_member(catalog: Catalog, members: Map<Text, Bool>, run: [Slot]) -> Bool {
  run.any(slot => is_member(catalog, members, slot))
}

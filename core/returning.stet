// Keeps a group whole when columns return to the table.
//
// The preferences are first taken as they are. If that splits a group that the user hasn't, the
// returning columns get other places and regions. Those go into the preferences, so that they last.

import ./catalog { Catalog, Node }
import ./drafts { Draft, Joining, placements_of }
import ./history { History }
import ./membership { is_left_behind, is_member }
import ./pieces { pieces_of }
import ./preferences { Membership, Preferences }
import ./restoring { restored_slots }
import ./saving { Placement }
import ./slots { Slot, columns_are_sound, groups_are_together }

pub fn place_returning_columns(
  catalog: Catalog,
  edit preferences: Preferences,
  membership: Membership,
  histories: [History],
) -> List<Slot> {
  claim columns_are_sound(catalog, result) and groups_are_together(catalog, result)

  slots = restored_slots(catalog, preferences, membership)
  var draft = Draft.new(catalog, preferences, slots)
  if draft.seen.is_whole() and draft.listed.is_whole() { return slots }
  mend_groups(catalog, edit preferences, membership, histories, edit draft)
  restored_slots(catalog, preferences, membership)
}

fn mend_groups(
  catalog: Catalog,
  edit preferences: Preferences,
  membership: Membership,
  histories: [History],
  edit draft: Draft,
) {
  // The residents stay put, and the others go by them. One that a lock left behind doesn't count,
  // since the user didn't split its group.
  var is_resident = List.filled(histories.size, false)
  for slot in draft.seen.slots {
    is_resident[slot.column] =
      histories[slot.column].has_stayed() and not is_left_behind(catalog, membership, slot)
  }

  homes = homes_of(catalog, preferences, membership, draft, is_resident)
  levels = homes.sorted_by(home => home.group.depth).chunks_by(home => home.group.depth)

  // An outer group goes first, since it may decide where an inner one is. But mending an inner one
  // can split an outer one that had looked whole, so each level may take a pass of its own.
  for _ in 0..2 * levels.size {
    before = draft.revision
    for level in levels {
      joinings = level.filter_map(home => joining(catalog, draft, is_resident, home))
      draft.apply(catalog, edit preferences, membership, placements_of(catalog, draft, joinings))
      outsiders = level.flat_map(home => making_way(catalog, draft, is_resident, home))
      draft.apply(catalog, edit preferences, membership, outsiders)
    }

    if draft.revision > before { continue }
    for level in levels {
      gathered = level.flat_map(home => gathering(catalog, draft, home))
      draft.apply(catalog, edit preferences, membership, gathered)
    }

    if draft.revision == before { break }
  }
}

// A group that isn't split among its residents, as they're seen or saved.
data Home {
  number: Size,
  group: Node,
  members: Map<Text, Bool>,
  // Its residents, as they'd be if none had returned.
  residents: List<Slot>,
}

fn homes_of(
  catalog: Catalog,
  preferences: Preferences,
  membership: Membership,
  draft: Draft,
  is_resident: [Bool],
) -> List<Home> {
  // The others are taken as new, so that they move nothing.
  without = Preferences {
    order: preferences.order.filter(id => not is_nonresident(catalog, is_resident, id)),
    columns: preferences.columns.filter(
      saved => not is_nonresident(catalog, is_resident, saved.id)
    ),
  }

  residents = restored_slots(catalog, without, membership).filter(slot => is_resident[slot.column])
  listed = pieces_of(catalog, draft.listed.slots.filter(slot => is_resident[slot.column]))

  var homes = List<Home>()
  for number, pieces in pieces_of(catalog, residents) {
    group = catalog.nodes[number]
    members = membership.groups.get(group.id) else continue
    run = pieces.flat_map(piece => piece.of(residents))
    if pieces.size <= 1
        and listed[number].size <= 1
        and run.all(slot => is_member(catalog, members, slot)) {
      homes.push(Home { number, group, members, residents: run })
    }
  }

  homes
}

// This is false for a column that's out of the table.
fn is_nonresident(catalog: Catalog, is_resident: [Bool], id: Str) -> Bool {
  catalog.find_column(id) is some(column) and not is_resident[column]
}

// Returns a group's members that are back in the table, and that nothing keeps from joining it.
fn returners(catalog: Catalog, draft: Draft, is_resident: [Bool], home: Home) -> List<Slot> {
  draft.seen.runs(home.number).flat_map(run => {
    // One that came back earlier may still have an open place, beside one that was left behind.
    is_adrift = run.any(slot => slot.is_hidden_and_locked(catalog))
      and not run.any(slot => is_resident[slot.column] and draft.ranks[slot.column] is not none)
    run.filter(slot => {
      (is_adrift or not is_resident[slot.column])
        and is_member(catalog, home.members, slot)
        and not catalog.is_region_locked(slot.column)
        and draft.saved[slot.column].is_apart != true
    })
  })
}

// A piece that has only parted or new columns doesn't count.
fn is_split(catalog: Catalog, draft: Draft, home: Home) -> Bool {
  pieces = draft.seen.runs(home.number)
    .count(run => { run.any(slot => is_member(catalog, home.members, slot)) })

  pieces > 1
}

fn joining(catalog: Catalog, draft: Draft, is_resident: [Bool], home: Home) -> Joining? {
  if not is_split(catalog, draft, home) { return none }
  back = returners(catalog, draft, is_resident, home)
  is_back = Set.of(back.map(slot => slot.column))

  runs = draft.listed.runs(home.number).map(run => {
    run.filter(slot => is_resident[slot.column] or is_back.has(slot.column))
  })

  // If the group has no residents, it goes where most of it would.
  settled = if home.residents.is_empty() {
    runs.max_by(run => run.size) else []
  } else {
    runs.filter(run => run.any(slot => is_resident[slot.column])).flat_map(run => run)
  }

  lead = home.residents.first() else settled.first() else back.first() else return none
  hosts = home.residents + [lead]
  is_chosen = hosts.any(slot => draft.saved[slot.column].region == lead.region)
  is_default = not is_chosen
    and (lead.region != :scrolling or hosts.any(slot => catalog.is_region_locked(slot.column)))
  is_settled = Set.of(settled.map(slot => slot.column))
  joiners = back.filter(slot => {
    // The description itself may put a column in another region than its group.
    described = catalog.columns[slot.column].region
    chosen = draft.saved[slot.column].region
    is_described_apart = (chosen is none or (not is_chosen and chosen != lead.region))
      and described != lead.region
      and described != catalog.columns[lead.column].region
    not is_settled.has(slot.column) and not is_described_apart
  })

  Joining {
    settled,
    joiners: joiners.map(slot => Slot { ..slot, region: lead.region }),
    is_default,
  }
}

// Another column's saved place may have come to be in the midst of a group while it was out of the
// table. Puts any such columns right after the group.
fn making_way(catalog: Catalog, draft: Draft, is_resident: [Bool], home: Home) -> List<Placement> {
  if not is_split(catalog, draft, home) { return [] }
  listed = draft.listed.slots
  pieces = draft.listed.pieces[home.number].filter(piece => {
    piece.of(listed).any(slot => is_resident[slot.column])
  })

  first = pieces.first() else return []
  last = pieces[pieces.size - 1]
  end = draft.rank_of(listed[last.end - 1])
  listed[first.first..last.end]
    .filter(slot => {
      not home.group.has(slot.column)
        and not is_resident[slot.column]
        and not catalog.is_region_locked(slot.column)
    })
    .map(slot => Placement { slot, place: (end, 1 + draft.rank_of(slot)) })
}

// An inseparable group is gathered at its first column, so it never looks split. This saves it
// there, or else the rest would go back to their own places when that column left.
fn gathering(catalog: Catalog, draft: Draft, home: Home) -> List<Placement> {
  if not home.group.is_inseparable or draft.listed.pieces[home.number].size <= 1 { return [] }
  placed = draft.seen.runs(home.number)[0].filter(slot => draft.ranks[slot.column] is not none)
  if not placed.all(slot => is_member(catalog, home.members, slot)) { return [] }

  first = placed.map(slot => draft.rank_of(slot)).min() else panic("it has pieces")
  List.filled_by(placed.size, at => Placement { slot: placed[at], place: (first, at) })
}

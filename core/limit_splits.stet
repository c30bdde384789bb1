// Makes a group whole again that only locks and default regions have split.
//
// The columns that are free to move are kept together all along, so that the group is also whole if
// the locked ones leave the table. Each of the others joins them when its lock or its default
// changes. A group that has a parted column is left alone.

import ./catalog { Catalog, Node, Region }
import ./drafts { Draft, Joining, placements_of }
import ./history { History }
import ./membership { is_intact }
import ./pieces { Piece }
import ./preferences { ColumnPreference, Membership, Preferences, own_region }
import ./restoring { restored_slots }
import ./saving { Placement, store_columns }
import ./slots { Slot, columns_are_sound, groups_are_together }

// What's known of each column, in described order.
data Standing {
  column: Size,
  history: History,
  is_hidden: Bool,
  is_free: Bool,
  // The region that it was seen in under the last description.
  former: Region,
  // Whether it has come to its group from another region, so that its saved place means nothing.
  has_crossed: Bool = false,
  // Whether it's in a group that became inseparable while it was split. Its saved place and region
  // are then overruled, and are kept for later.
  is_gathered: Bool = false,
}

pub fn may_have_limit_splits(membership: Membership, histories: [History]) -> Bool {
  has_limits = membership.limits?.is_empty() == false
  histories.any(history => history.has_changed_limit() or (has_limits and not history.is_steady()))
}

// The preferences gave these slots, and have a place for each. Returns those that they give now.
pub fn mend_limit_splits(
  catalog: Catalog,
  edit preferences: Preferences,
  membership: Membership,
  histories: [History],
  slots: [Slot],
) -> List<Slot> {
  claim columns_are_sound(catalog, result) and groups_are_together(catalog, result)

  has_changed_limit = histories.any(history => history.has_changed_limit())
  var draft = Draft.new(catalog, preferences, slots)
  var standings = slots
    .sorted_by(slot => slot.column)
    .map(slot => standing_of(catalog, draft, slot, histories[slot.column]))
  groups = intact_groups(catalog, membership, edit standings)

  var saved = copy draft.saved
  for node in groups.map(group => catalog.nodes[group]) {
    is_mixed = is_described_apart(catalog, node)
      or catalog.columns[node.first..node.end].any(each => membership.left_behind.has(each.id))
    join_regions(
      catalog,
      edit saved,
      edit standings[node.first..node.end],
      is_mixed,
      has_changed_limit,
    )
    hand_on_choice(catalog, edit saved, standings[node.first..node.end])
  }

  if saved != draft.saved {
    store_columns(catalog, edit preferences, saved, slots)
    draft = Draft.new(catalog, preferences, restored_slots(catalog, preferences, membership))
  }

  for level in groups.chunks_by(group => catalog.nodes[group].depth) {
    var plan = Plan { counts: counts_before(draft, standings) }
    for group in level {
      moves_steady = has_changed_limit and not is_described_apart(catalog, catalog.nodes[group])
      listed = draft.listed
      for pieces in listed.pieces[group].chunks_by(piece => listed.slots[piece.first].region) {
        plan.join_places(draft, standings, pieces, moves_steady)
      }
    }

    placements = placements_of(catalog, draft, plan.joinings) + plan.pulled
    draft.apply(catalog, edit preferences, membership, placements)
  }

  restored_slots(catalog, preferences, membership)
}

// Returns the groups that have no parted column, and marks the gathered columns. An outer group
// comes first, since it may decide where an inner one is.
fn intact_groups(
  catalog: Catalog,
  membership: Membership,
  edit standings: [Standing],
) -> List<Size> {
  var groups = List<Size>()
  for number, node in catalog.nodes {
    if not node.is_group or node.first == node.end or standings[node.first].is_gathered { continue }
    if is_intact(catalog, membership, node) {
      groups.push(number)
    } else if node.is_inseparable {
      for edit each in standings[node.first..node.end] {
        each.is_gathered = true
        each.is_free = false
      }
    }
  }

  groups.sorted_by(group => catalog.nodes[group].depth)
}

fn is_described_apart(catalog: Catalog, group: Node) -> Bool {
  columns = catalog.columns[group.first..group.end]
  columns.any(column => column.region != columns[0].region)
}

fn standing_of(catalog: Catalog, draft: Draft, slot: Slot, history: History) -> Standing {
  former = match history.former_limit {
    some(limit) if limit.can_move => draft.saved[slot.column].region else limit.region
    some(limit) => limit.region
    none => slot.region
  }

  Standing {
    column: slot.column,
    history,
    is_hidden: slot.is_hidden,
    is_free: not catalog.is_region_locked(slot.column),
    former,
  }
}

// The least of these has the most say in a group's region. One that the user chose wins over a
// default, and one that they could see over one that they couldn't.
fn say_of(saved: [ColumnPreference], each: Standing) -> (Bool, Bool, Bool, Bool) {
  was_unseen = each.is_hidden or each.history.presence is :new | :returned
  (saved[each.column].region is none, not each.is_free, was_unseen, not each.history.is_steady())
}

// Brings a group's free columns into one region, apart from any that the description puts in
// another. A mixed group is described in two regions or has left a column behind, so a new column
// is meant to start in its described region, and only a changed limit moves anything.
fn join_regions(
  catalog: Catalog,
  edit saved: List<ColumnPreference>,
  edit group: [Standing],
  is_mixed: Bool,
  moves_steady: Bool,
) {
  free = group.filter(each => each.is_free)
  lead = free.min_by(each => (moves_steady or not each.history.is_steady(), say_of(saved, each)))
    else return
  (chosen, region) = (saved[lead.column].region, own_region(catalog, saved, lead.column))
  for edit each in group {
    if not each.is_free or own_region(catalog, saved, each.column) == region { continue }

    may_move = if is_mixed {
      each.history.has_changed_limit() or lead.history.has_changed_limit()
    } else {
      moves_steady or not each.history.is_steady()
    }

    are_chosen = chosen is not none and saved[each.column].region is not none
    are_described_alike = catalog.columns[each.column].region == catalog.columns[lead.column].region
    if may_move and (are_chosen or are_described_alike) {
      saved[each.column].region = chosen
      each.has_crossed = each.former != lead.former
    }
  }
}

// Saves the region that the user chose for a group for its columns that can't have it yet, or that
// are new and have it by default. That moves nothing, but the older ones may leave first.
fn hand_on_choice(catalog: Catalog, edit saved: List<ColumnPreference>, group: [Standing]) {
  giver = group.min_by(each => say_of(saved, each)) else panic("a group has a column")
  chosen = saved[giver.column].region else return
  described = catalog.columns[giver.column].region
  for each in group.filter(each => catalog.columns[each.column].region == described) {
    if each.is_gathered { continue }
    takes_it = if saved[each.column].region is not none {
      // One that's locked when it returns may have a region that the rest have left.
      not each.is_free
        and not each.history.is_steady()
        and (giver.history.is_steady() or catalog.bond(giver.column, each.column) > 0)
    } else if chosen == described {
      each.history.presence == :new and chosen != :scrolling
    } else {
      not each.is_free
    }

    if takes_it { saved[each.column].region = chosen }
  }
}

// For each gap among the listed slots, the number of free columns before it, and the number of
// those that are steady or new.
fn counts_before(draft: Draft, standings: [Standing]) -> List<(Int, Int)> {
  var counts: List<(Int, Int)> = [(0, 0)], free = 0, firm = 0
  for slot in draft.listed.slots {
    standing = standings[slot.column]
    if standing.is_free {
      free += 1
      if standing.history.is_steady() or standing.history.presence == :new { firm += 1 }
    }

    counts.push((free, firm))
  }

  counts
}

// Those that are `pulled` come to their group in the order that they have.
data Plan { counts: List<(Int, Int)>, joinings: List<Joining> = [], pulled: List<Placement> = [] }

// Brings together the free columns of a group's pieces in one region.
fn Plan.join_places(
  edit self,
  draft: Draft,
  standings: [Standing],
  pieces: [Piece],
  moves_steady: Bool,
) {
  // A run goes on past columns that can't move. Each is paired with the firm columns that part it
  // from the first.
  var runs = List<(List<Slot>, Int)>(), parting = 0
  for at, piece in pieces {
    (free, firm) = @counts[pieces.get(at - 1)?.end else piece.first]
    parting += @counts[piece.first].1 - firm
    if at == 0 or @counts[piece.first].0 > free { runs.push(([], parting)) }
    runs[runs.size - 1].0.extend(piece.of(draft.listed.slots))
  }

  // The group is where its first steady column is, or else where most of it is.
  weights = runs.map(((run, _)) => {
    placed =
      run.map(slot => standings[slot.column]).filter(each => each.is_free and not each.has_crossed)
    if placed.any(each => each.history.is_steady()) { (true, 0) } else { (false, Int(placed.size)) }
  })

  main = weights.find_max_by(weight => weight) else panic("there's a piece")
  if weights[main] == (false, 0) { return }
  settled = runs[main].0.filter(slot => not standings[slot.column].has_crossed)
  end = draft.rank_of(settled[settled.size - 1])

  var joiners = List<Slot>()
  for at, (run, distance) in runs {
    for slot in run.filter(each => standings[each.column].is_free) {
      if standings[slot.column].has_crossed or (at != main and not weights[at].0) {
        joiners.push(slot)
      } else if at != main and (moves_steady or distance == runs[main].1) {
        @pulled.push(Placement { slot, place: (end, standings.size + draft.rank_of(slot)) })
      }
    }
  }

  if not joiners.is_empty() { @joinings.push(Joining { settled, joiners }) }
}

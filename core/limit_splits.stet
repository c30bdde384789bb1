// Makes a group whole again that only locks and default regions have split.
//
// The columns that aren't locked are kept together all along, so that the group is also whole if
// the locked ones leave the table. Each of the others joins them when its limit changes, which is
// its lock or its default region. A group that has a parted column is left alone.

import ./catalog { Catalog, Node, Region }
import ./drafts { Draft, Joining, placements_of }
import ./history { History }
import ./membership { is_intact }
import ./pieces { Piece }
import ./preferences { ColumnPreference, Membership, Preferences, own_region }
import ./restoring { restored_slots }
import ./saving { Placement, store_columns }
import ./slots { Slot, columns_are_sound, groups_are_together }

// What's known of each column, in described order.
data Standing {
  column: Size,
  history: History,
  is_hidden: Bool,
  is_region_locked: Bool,
  // The region that it was seen in under the last description.
  former: Region,
  // Whether it has come to its group from another region, so that its saved place means nothing.
  has_crossed: Bool = false,
  // Whether it's in a group that became inseparable while it was split. Its saved place and region
  // are then overruled, and are kept for later.
  is_gathered: Bool = false,
}

// Whether a column may be given another place or region, to join its group.
fn Standing.can_join(self) -> Bool { not @is_region_locked and not @is_gathered }

pub fn may_have_limit_splits(membership: Membership, histories: [History]) -> Bool {
  has_limits = membership.limits?.is_empty() == false
  histories.any(history => history.has_changed_limit() or (has_limits and not history.is_steady()))
}

// The preferences gave these slots, and have a place for each. Returns those that they give now.
pub fn mend_limit_splits(
  catalog: Catalog,
  edit preferences: Preferences,
  membership: Membership,
  histories: [History],
  slots: [Slot],
) -> List<Slot> {
  claim columns_are_sound(catalog, result) and groups_are_together(catalog, result)

  has_changed_limit = histories.any(history => history.has_changed_limit())
  var draft = Draft.new(catalog, preferences, slots)
  var standings = slots
    .sorted_by(slot => slot.column)
    .map(slot => standing_of(catalog, draft, slot, histories[slot.column]))
  groups = intact_groups(catalog, membership, edit standings)

  // First each group comes into one region.
  var saved = copy draft.saved
  for node in groups.map(group => catalog.nodes[group]) {
    is_mixed = is_described_apart(catalog, node)
      or catalog.columns[node.first..node.end].any(each => membership.left_behind.has(each.id))
    join_regions(
      catalog,
      edit saved,
      edit standings[node.first..node.end],
      is_mixed,
      has_changed_limit,
    )
    hand_on_choice(catalog, edit saved, standings[node.first..node.end])
  }

  if saved != draft.saved {
    store_columns(catalog, edit preferences, saved, slots)
    draft = Draft.new(catalog, preferences, restored_slots(catalog, preferences, membership))
  }

  // Then its pieces there come together.
  for level in groups.chunks_by(group => catalog.nodes[group].depth) {
    var plan = Plan { counts: counts_before(draft, standings) }
    for group in level {
      moves_steady = has_changed_limit and not is_described_apart(catalog, catalog.nodes[group])
      listed = draft.listed
      for pieces in listed.pieces[group].chunks_by(piece => listed.slots[piece.first].region) {
        plan.join_places(draft, standings, pieces, moves_steady)
      }
    }

    placements = placements_of(catalog, draft, plan.joinings) + plan.pulled
    draft.apply(catalog, edit preferences, membership, placements)
  }

  restored_slots(catalog, preferences, membership)
}

// Returns the groups that have no parted column, and marks the gathered columns. An outer group
// comes first, since it may decide where an inner one is.
fn intact_groups(
  catalog: Catalog,
  membership: Membership,
  edit standings: [Standing],
) -> List<Size> {
  var groups = List<Size>()
  for number, node in catalog.nodes {
    if not node.is_group or node.first == node.end or standings[node.first].is_gathered { continue }
    if is_intact(catalog, membership, node) {
      groups.push(number)
    } else if node.is_inseparable {
      for edit each in standings[node.first..node.end] { each.is_gathered = true }
    }
  }

  groups.sorted_by(group => catalog.nodes[group].depth)
}

fn is_described_apart(catalog: Catalog, group: Node) -> Bool {
  columns = catalog.columns[group.first..group.end]
  columns.any(column => column.region != columns[0].region)
}

fn standing_of(catalog: Catalog, draft: Draft, slot: Slot, history: History) -> Standing {
  former = match history.former_limit {
    some(limit) if limit.can_move => draft.saved[slot.column].region else limit.region
    some(limit) => limit.region
    none => slot.region
  }

  Standing {
    column: slot.column,
    history,
    is_hidden: slot.is_hidden,
    is_region_locked: catalog.is_region_locked(slot.column),
    former,
  }
}

// How much say a column has in its group's region. Each field outweighs those after it.
data Say is Ordered { has_chosen_region: Bool, can_join: Bool, was_seen: Bool, is_steady: Bool }

fn say_of(saved: [ColumnPreference], each: Standing) -> Say {
  Say {
    has_chosen_region: saved[each.column].region is not none,
    can_join: each.can_join(),
    was_seen: not each.is_hidden and each.history.presence is :stayed | :came_straight_back,
    is_steady: each.history.is_steady(),
  }
}

// Brings into one region those of a group's columns that can join it, apart from any that the
// description puts in another. A mixed group is described in two regions or has left a column
// behind, so a new column is meant to start in its described region, and only a changed limit moves
// anything.
fn join_regions(
  catalog: Catalog,
  edit saved: List<ColumnPreference>,
  edit group: [Standing],
  is_mixed: Bool,
  moves_steady: Bool,
) {
  // The rest go to the lead, which is a steady column if those have to stay put.
  candidates = group.filter(each => each.can_join())
  lead = candidates.max_by(each => {
    stays_put = each.history.is_steady() and not moves_steady
    (stays_put, say_of(saved, each))
  }) else return

  (chosen, region) = (saved[lead.column].region, own_region(catalog, saved, lead.column))
  for edit each in group {
    if not each.can_join() or own_region(catalog, saved, each.column) == region { continue }

    may_move = if is_mixed {
      each.history.has_changed_limit() or lead.history.has_changed_limit()
    } else {
      moves_steady or not each.history.is_steady()
    }

    are_chosen = chosen is not none and saved[each.column].region is not none
    are_described_alike = catalog.columns[each.column].region == catalog.columns[lead.column].region
    if may_move and (are_chosen or are_described_alike) {
      saved[each.column].region = chosen
      each.has_crossed = each.former != lead.former
    }
  }
}

// Saves the region that the user chose for a group for its columns that can't have it yet, or that
// are new and have it by default. That moves nothing, but the older ones may leave first.
fn hand_on_choice(catalog: Catalog, edit saved: List<ColumnPreference>, group: [Standing]) {
  giver = group.max_by(each => say_of(saved, each)) else panic("a group has a column")
  chosen = saved[giver.column].region else return
  described = catalog.columns[giver.column].region
  for each in group.filter(each => catalog.columns[each.column].region == described) {
    if each.is_gathered { continue }
    takes_it = if saved[each.column].region is not none {
      // One that's locked when it returns may have a region that the rest have left.
      not each.can_join()
        and not each.history.is_steady()
        and (giver.history.is_steady() or catalog.bond(giver.column, each.column) > 0)
    } else if chosen == described {
      each.history.presence == :new and chosen != :scrolling
    } else {
      not each.can_join()
    }

    if takes_it { saved[each.column].region = chosen }
  }
}

// Counts the columns that can join their groups, and the firm ones among those, which are steady or
// new.
data Counts { joinable: Int = 0, firm: Int = 0 }

// Returns the counts before each gap among the listed slots.
fn counts_before(draft: Draft, standings: [Standing]) -> List<Counts> {
  var so_far = Counts {}
  var counts: List<Counts> = [so_far]
  for slot in draft.listed.slots {
    standing = standings[slot.column]
    if standing.can_join() {
      so_far.joinable += 1
      if standing.history.is_steady() or standing.history.presence == :new { so_far.firm += 1 }
    }

    counts.push(so_far)
  }

  counts
}

// Pieces of a group that have nothing between them but locked or gathered columns.
data Cluster {
  slots: List<Slot> = [],
  // The number of firm columns that part it from the group's first cluster.
  firm_before: Int,
}

// Returns the cluster that the others join. That's the first with a steady column, or else the
// largest. Only the columns that can join and haven't crossed count, so there may be none.
fn main_cluster(clusters: [Cluster], standings: [Standing]) -> Size? {
  if clusters.find_where(cluster => cluster.has_steady(standings)) is some(first) { return first }
  sizes = clusters.map(cluster => cluster.slots.count(slot => standings[slot.column].is_in_place()))
  largest = sizes.find_max_by(size => size) else panic("there's a piece")
  if sizes[largest] > 0 { largest } else { none }
}

// Whether a column's saved place says anything of where its group is.
fn Standing.is_in_place(self) -> Bool { @can_join() and not @has_crossed }

fn Cluster.has_steady(self, standings: [Standing]) -> Bool {
  @slots.any(slot => {
    standings[slot.column].is_in_place() and standings[slot.column].history.is_steady()
  })
}

// Those that are `pulled` come to their group in the order that they have.
data Plan { counts: List<Counts>, joinings: List<Joining> = [], pulled: List<Placement> = [] }

fn Plan.clusters_of(self, pieces: [Piece], listed: [Slot]) -> List<Cluster> {
  var clusters = List<Cluster>(), firm_before = 0
  for at, piece in pieces {
    // These differ by what's between this piece and the last.
    (from, to) = (@counts[pieces.get(at - 1)?.end else piece.first], @counts[piece.first])
    firm_before += to.firm - from.firm
    if at == 0 or to.joinable > from.joinable { clusters.push(Cluster { firm_before }) }
    clusters[clusters.size - 1].slots.extend(piece.of(listed))
  }

  clusters
}

// Brings together those columns that can join, from a group's pieces in one region.
fn Plan.join_places(
  edit self,
  draft: Draft,
  standings: [Standing],
  pieces: [Piece],
  moves_steady: Bool,
) {
  clusters = @clusters_of(pieces, draft.listed.slots)
  main = main_cluster(clusters, standings) else return
  settled = clusters[main].slots.filter(slot => not standings[slot.column].has_crossed)
  end = draft.rank_of(settled[settled.size - 1])

  var joiners = List<Slot>()
  for at, cluster in clusters {
    // One with a steady column keeps its order, and passes a firm one only if steady ones may move.
    is_placed_anew = at != main and not cluster.has_steady(standings)
    is_pulled = at != main and (moves_steady or cluster.firm_before == clusters[main].firm_before)
    for slot in cluster.slots.filter(each => standings[each.column].can_join()) {
      if is_placed_anew or standings[slot.column].has_crossed {
        joiners.push(slot)
      } else if is_pulled {
        @pulled.push(Placement { slot, place: (end, standings.size + draft.rank_of(slot)) })
      }
    }
  }

  if not joiners.is_empty() { @joinings.push(Joining { settled, joiners }) }
}

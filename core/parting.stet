// Decides which columns a move or a freeze parts from their groups, and which it makes members
// again.

import ./catalog { Catalog, Node }
import ./hiding { hosts_of }
import ./membership { is_intact, is_member }
import ./pieces { Piece, pieces_of }
import ./preferences { Membership }
import ./slots { Side, Slot, index_of }

// What the user has moved or frozen.
pub type Moved = node(Node) | freeze_line(Side)

// What a move or a freeze has done. The pieces are by each group's node.
data Move {
  moved: Moved,
  before: [Slot],
  after: [Slot],
  pieces_before: List<List<Piece>>,
  pieces_after: List<List<Piece>>,
  // The columns that it took, and the groups that it split with no lock to blame. These are only
  // worked out if some group is in pieces.
  carried: Set<Size> = Set(),
  split: Set<Size> = Set(),
}

fn Move.new(catalog: Catalog, before: [Slot], after: [Slot], moved: Moved) -> Move {
  (pieces_before, pieces_after) = (pieces_of(catalog, before), pieces_of(catalog, after))
  var move = Move { moved, before, after, pieces_before, pieces_after }
  if move.pieces_after.any(pieces => pieces.size > 1) {
    move.carried = carried_columns(catalog, before, after, moved)
    move.split = split_on_screen(catalog, before, after, moved).union(move.split_unseen(catalog))
  }

  move
}

// Takes in a move or a freeze. A column is displaced if a lock keeps it out of the user's region.
pub fn note_move(
  catalog: Catalog,
  edit membership: Membership,
  before: [Slot],
  after: [Slot],
  moved: Moved,
  displaced: Set<Size>,
) {
  move = Move.new(catalog, before, after, moved)
  forget_caught_up(catalog, edit membership, move)
  for group, pieces in move.pieces_after {
    if pieces.is_empty() or (pieces.size == 1 and not move.readmits(catalog, group)) { continue }

    node = catalog.nodes[group]
    if is_intact(catalog, membership, node) and not move.split.has(group) {
      note_left_behind(catalog, edit membership, move.runs(group))
    } else {
      edit members = membership.groups.get_or_insert(node.id, Map())
      note_members(catalog, edit members, move, group, displaced)
    }
  }

  // Such a column has to return frozen, so an outer group that it has made whole can't claim it.
  if moved is :node(node) and move.has_frozen_apart(catalog, node) {
    for group in catalog.groups_above(node) {
      membership.groups.get_or_insert(catalog.nodes[group].id, Map())[node.id] = false
    }
  }
}

// A column is no longer left behind once all of its groups are whole.
fn forget_caught_up(catalog: Catalog, edit membership: Membership, move: Move) {
  membership.left_behind.retain(id => {
    column = catalog.find_column(id) else return true
    catalog.paths[column].any(group => move.pieces_after[group].size > 1)
  })
}

// The user hasn't split this group, so the columns that couldn't follow it are still its members.
fn note_left_behind(catalog: Catalog, edit membership: Membership, runs: [[Slot]]) {
  if runs.size == 1 { return }
  for run in runs {
    if can_follow(catalog, run) { continue }
    membership.left_behind.extend(run.map(slot => catalog.columns[slot.column].id))
  }
}

fn can_follow(catalog: Catalog, run: [Slot]) -> Bool {
  run.any(slot => not slot.is_hidden_and_locked(catalog))
}

// Parts all of a group's pieces from it but its body, which is the one that's still the group. If
// the user has made it whole, the strays in the body are its members again.
fn note_members(
  catalog: Catalog,
  edit members: Map<Text, Bool>,
  move: Move,
  group: Size,
  displaced: Set<Size>,
) {
  runs = move.runs(group)
  whole = only_piece(catalog, runs)
  body = whole else move.body_of(catalog, members, group)

  // It may look whole only because a lock has brought its pieces together.
  is_made_whole = whole is some(only)
    and move.readmits(catalog, group)
    and not runs[only].any(slot => displaced.has(slot.column))
  for at, run in runs {
    if at == body and not is_made_whole { continue }
    for slot in run { members[catalog.columns[slot.column].id] = at == body }
  }
}

// Returns a group's only piece. One that a lock has left behind doesn't split the group.
fn only_piece(catalog: Catalog, runs: [[Slot]]) -> Size? {
  if runs.size == 1 { return 0 }
  if runs.count(run => can_follow(catalog, run)) > 1 { return none }
  try runs.find_where(run => can_follow(catalog, run))
}

// Returns the piece of a split group that has the most members that weren't moved. There's none in
// a tie, or if that piece has only one member.
fn Move.body_of(self, catalog: Catalog, members: Map<Text, Bool>, group: Size) -> Size? {
  pieces = @runs(group).map(run => run.filter(slot => is_member(catalog, members, slot)))

  // A move that takes all of the group says nothing of which piece is the group.
  takes_all = @has_moved_whole(catalog.nodes[group]) or @has_passed_over(group)
  counts = pieces.map(piece => piece.count(slot => takes_all or not @carried.has(slot.column)))
  most = try counts.max()
  at = try counts.find(most)
  if pieces[at].size > 1 and counts.count(count => count == most) == 1 { at } else { none }
}

// Returns the slots in each of a group's pieces, after the move.
fn Move.runs(self, group: Size) -> List<[Slot]> {
  @pieces_after[group].map(piece => piece.of(@after))
}

// Whether the user took hold of a group, or of one that it's in.
fn Move.has_moved_whole(self, group: Node) -> Bool {
  @moved is :node(node) and node.depth <= group.depth and node.has(group.first)
}

// Whether a freeze line has passed over all of a split group's visible columns.
fn Move.has_passed_over(self, group: Size) -> Bool {
  @moved is :freeze_line(_)
    and @runs(group).all(run => run.all(slot => slot.is_hidden or @carried.has(slot.column)))
}

// A group may only look whole because the rest of it is out of the table. So it readmits its strays
// only when the user brings it together, or moves it as one.
fn Move.readmits(self, catalog: Catalog, group: Size) -> Bool {
  @has_moved_whole(catalog.nodes[group]) or @pieces_after[group].size < @pieces_before[group].size
}

// Whether a node is a column that has just been frozen by itself, apart from its innermost group.
fn Move.has_frozen_apart(self, catalog: Catalog, node: Node) -> Bool {
  if node.is_group or catalog.outermost_block(node) != node { return false }
  group = catalog.groups_above(node).last() else return false
  region = @after[index_of(@after, node.first)].region
  region != :scrolling
    and region != @before[index_of(@before, node.first)].region
    and @runs(group).count(run => run.any(slot => not slot.is_hidden)) > 1
}

// Returns the groups that a move has split on the screen. It has cut one of their pieces, or has
// frozen or unfrozen a part of one by itself.
fn split_on_screen(catalog: Catalog, before: [Slot], after: [Slot], moved: Moved) -> Set<Size> {
  (earlier, later) =
    (before.filter(slot => not slot.is_hidden), after.filter(slot => not slot.is_hidden))
  var index = List<Size>.filled(after.size, 0)
  for at, slot in later { index[slot.column] = at }

  pieces_before = pieces_of(catalog, earlier)
  var split = Set<Size>()
  for number, pieces in pieces_of(catalog, later) {
    if pieces.size <= 1 { continue }
    for run in pieces_before[number].map(piece => piece.of(earlier)) {
      now = pieces[pieces.partition_point(piece => piece.end <= index[run[0].column])]
      for slot in run {
        at = index[slot.column]
        is_part = moved is :node(node)
          and node.has(slot.column)
          and node.depth > catalog.nodes[number].depth
        if not (now.first <= at < now.end) or (is_part and later[at].region != slot.region) {
          split.add(number)
        }
      }
    }
  }

  split
}

// A hidden column may follow its neighbor out of a group. So this returns the groups that were
// whole and are now in pieces, if no lock in them or between their pieces is to blame.
fn Move.split_unseen(self, catalog: Catalog) -> Set<Size> {
  followers = @after.filter(slot => not slot.is_hidden_and_locked(catalog))
  var split = Set<Size>()
  for group, pieces in pieces_of(catalog, followers) {
    if pieces.size <= 1 or @pieces_before[group].size > 1 { continue }
    has_lock = @runs(group).any(run => run.any(slot => catalog.is_region_locked(slot.column)))
    if not has_lock { split.add(group) }
  }

  split
}

// Returns the columns that a move took: the node's own, the hidden ones that follow them, and any
// whose region changed.
fn carried_columns(catalog: Catalog, before: [Slot], after: [Slot], moved: Moved) -> Set<Size> {
  earlier = before.sorted_by(slot => slot.column)
  var carried = Set<Size>()
  for at, host in hosts_of(catalog, after) {
    slot = after[at]
    is_taken = moved is :node(node) and node.has(host else slot.column)
    if is_taken or slot.region != earlier[slot.column].region { carried.add(slot.column) }
  }

  carried
}

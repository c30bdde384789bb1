// Hides and shows columns.
//
// A hidden column keeps its slot, so showing columns in any order puts them back as they were. It
// also names a neighbor, which was the visible column beside it and may have been hidden since.
// Following neighbors leads to a visible column, its leader, which takes it along on every move.
// The visible column that it stands beside is its host. That's its leader too, unless the leader
// has moved deeper into a group that the hidden column is outside of.

import ./catalog { Catalog, Node }
import ./pieces { pieces_of }
import ./refusal { Refusal }
import ./slots { Side, Slot, index_by_column, kinship, same_places }

pub fn after_hiding(catalog: Catalog, slots: [Slot], node: Node) -> List<Slot> fails Refusal {
  claim if succeeds { same_places(result, slots) }

  var after = copy slots
  visible = slots.filter(slot => not slot.is_hidden)
  index = index_by_column(slots)

  var first = 0
  for run in visible.chunks_by(slot => (node.has(slot.column), slot.region)) {
    end = first + run.size
    if node.has(run[0].column) {
      side = closer_side(catalog, visible, first, end)
      for position in first..end {
        column = catalog.columns[visible[position].column]
        if not column.can_hide { fail :not_allowed(column.id) }

        edit slot = after[index[visible[position].column]]
        slot.is_hidden = true
        slot.neighbor = next_to(visible, position, side)
      }
    }

    first = end
  }

  // With no cell left, there'd be nothing to open a menu on.
  if after.all(slot => slot.is_hidden) and not visible.is_empty() { fail :last_column }
  after
}

pub fn after_showing(catalog: Catalog, slots: [Slot], node: Node) -> List<Slot> {
  claim same_places(result, slots)

  var after = slots.map(slot => {
    if not node.has(slot.column) { return slot }
    Slot { ..slot, is_hidden: false, neighbor: none, inside: none }
  })

  var visible_before: List<Int> = [0]
  for at, slot in slots {
    visible_before.push(visible_before[at] + if slot.is_hidden { 0 } else { 1 })
  }

  // A column that returns between a hidden one and its neighbor is its new neighbor, unless there
  // was a visible one between them already.
  hosts = hosts_of(catalog, after)
  index = index_by_column(slots)
  for at, edit slot in after {
    other = index[slot.neighbor else continue]
    host = hosts[at] else continue
    (low, high) = (min(at, other), max(at, other))
    if low < index[host] < high and visible_before[low + 1] == visible_before[high] {
      slot.neighbor = host
    }
  }

  // The rest of a returning column's group holds on to it.
  for at, kin in closer_kin(catalog, after) {
    if kin is some(column) and slots[index[column]].is_hidden { after[at].neighbor = column }
  }

  after
}

// For each hidden column, returns a visible one that would be a better neighbor than the one it
// has. The two are in an unbroken run of a group, and its neighbor is outside that group or region.
pub fn closer_kin(catalog: Catalog, slots: [Slot]) -> List<Size?> {
  var kin = List<Size?>.filled(slots.size, none)
  index = index_by_column(slots)
  for start, visible in slots {
    if visible.is_hidden { continue }
    for step in [-1, 1] {
      var shared = catalog.paths[visible.column].size
      for distance in 1..slots.size {
        at = start + step * distance
        slot = slots.get(at) else break
        if not slot.is_hidden or slot.region != visible.region { break }

        shared = min(shared, catalog.shared_groups(visible.column, slot.column).size)
        best = kin[at] else slot.neighbor
        if best is some(other) and shared > kinship(catalog, slot, slots[index[other]]) {
          kin[at] = visible.column
        }
      }
    }
  }

  kin
}

// A hidden group's columns may have different neighbors outside it, which could pull it apart. The
// one that shares more of their groups wins, or else the left one. For each column that has
// another, this returns one that has the winner.
pub fn hidden_kin(catalog: Catalog, slots: [Slot]) -> List<Size?> {
  var kin = List<Size?>.filled(slots.size, none)
  if slots.all(slot => not slot.is_hidden) { return kin }

  index = index_by_column(slots)
  for piece in pieces_of(catalog, slots).flat_map(pieces => pieces) {
    if piece.of(slots).any(slot => not slot.is_hidden) { continue }
    ties = piece.of(slots).filter_map(slot => {
      neighbor = try slot.neighbor
      if piece.first <= index[neighbor] < piece.end { none } else { (slot.column, neighbor) }
    })

    (keeper, winner) = ties.max_by(((column, neighbor)) => {
      (catalog.shared_groups(column, neighbor).size, index[neighbor] < piece.first)
    }) else continue

    for (column, neighbor) in ties {
      if neighbor != winner { kin[index[column]] = keeper }
    }
  }

  kin
}

// Returns the side on which the columns at first..end have a neighbor that shares more groups with
// them. In a tie, that's the left.
fn closer_side(catalog: Catalog, visible: [Slot], first: Size, end: Size) -> Side {
  left = next_to(visible, first, :left) else return :right
  right = next_to(visible, end - 1, :right) else return :left
  on_left = catalog.shared_groups(left, visible[first].column).size
  on_right = catalog.shared_groups(right, visible[end - 1].column).size
  if on_right > on_left { :right } else { :left }
}

// Returns the column on one side of a slot, if it's in the same region.
fn next_to(slots: [Slot], at: Size, side: Side) -> Size? {
  other = try slots.get(if side == :left { at - 1 } else { at + 1 })
  if other.region == slots[at].region { other.column } else { none }
}

// Returns each slot's host. A visible column is its own, and a hidden one has none only if its
// whole region is hidden. The slots that have the same host are next to each other.
pub fn hosts_of(catalog: Catalog, slots: [Slot]) -> List<Size?> {
  index = index_by_column(slots)
  var hosts = List<Size?>()
  for run in slots.chunks_by(slot => (slot.is_hidden, slot.region)) {
    if not run[0].is_hidden {
      for slot in run { hosts.push(slot.column) }
      continue
    }

    first = hosts.size
    end = first + run.size
    left = next_to(slots, first, :left)
    right = next_to(slots, end - 1, :right)
    seam = match (left, right) {
      (none, _) => first
      (_, none) => end
      else => find_seam(catalog, slots, index, first, end)
    }

    hosts.grow_to(seam, left)
    hosts.grow_to(end, right)
  }

  hosts
}

// The slots first..end are hidden, and lie between two visible ones. Returns the gap at which to
// share them out between those two.
//
// There's usually just one gap that parts no column from its neighbor. But a neighbor may have left
// the table, or moved where it couldn't be followed, and inseparable groups always come first.
fn find_seam(catalog: Catalog, slots: [Slot], index: [Size], first: Size, end: Size) -> Size {
  // The number of columns that a gap would part from their neighbors, less that of the gap before.
  var steps = List.filled(end - first + 2, 0)
  for at in first..end {
    neighbor = slots[at].neighbor else continue
    other = Int(index[neighbor]).clamp(first - 1, end)
    steps[min(at, other) + 1 - first] += 1
    steps[max(at, other) + 1 - first] -= 1
  }

  var costs = List<(Int, Int, Int)>(), parted = 0
  for gap in first..=end {
    parted += steps[gap - first]
    (a, b) = (slots[gap - 1].column, slots[gap].column)
    costs.push((catalog.bond(a, b), parted, catalog.shared_groups(a, b).size))
  }

  // Taking the last of the best gaps makes a column go with the one on its left in a tie.
  end - (costs.reversed().find_min_by(cost => cost) else panic("a run has a gap at each end"))
}

// Returns each slot's leader. Where following neighbors doesn't lead into a group of the host's
// from outside it, that's the host.
pub fn leaders_of(catalog: Catalog, slots: [Slot], hosts: [Size?]) -> List<Size?> {
  index = index_by_column(slots)
  followers = slots.filter(slot => slot.is_hidden).map(slot => index[slot.column])

  // For each slot, the one that its neighbors lead to, and the number of groups that they never
  // leave.
  var trails = List.filled_by(slots.size, at => (Int(at), Int.max_value()))
  for at in followers {
    neighbor = slots[at].neighbor else continue
    trails[at] = (index[neighbor], catalog.shared_groups(slots[at].column, neighbor).size)
  }

  // Each pass doubles the number of neighbors that have been followed.
  for _ in 0..followers.size.bit_width() {
    for at in followers {
      (next, shared) = trails[at]
      trails[at] = (trails[next].0, min(shared, trails[next].1))
    }
  }

  var leaders = copy hosts
  for at in followers {
    host = hosts[at] else continue
    (end, shared) = trails[at]
    is_past_host = if index[host] < at { end < index[host] } else { end > index[host] }
    if not is_past_host or slots[end].is_hidden or slots[end].region != slots[at].region {
      continue
    }

    if catalog.shared_groups(host, slots[end].column).size > shared {
      leaders[at] = slots[end].column
    }
  }

  leaders
}

// Gives a new neighbor to each hidden column that has lost its own, or been parted from it.
pub fn mend_neighbors(catalog: Catalog, edit slots: List<Slot>) {
  claim slots.size == (old slots).size
    and every at, slot in slots { slot == Slot { ..(old slots)[at], neighbor: slot.neighbor } }

  if slots.all(slot => not slot.is_hidden) { return }
  leaders = leaders_of(catalog, slots, hosts_of(catalog, slots))
  index = index_by_column(slots)
  for at, edit slot in slots {
    is_with_neighbor = slot.neighbor is some(neighbor) and leaders[index[neighbor]] == leaders[at]
    if slot.is_hidden and not is_with_neighbor { slot.neighbor = leaders[at] }
  }
}

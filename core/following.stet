// Where the hidden columns go when visible ones are moved or frozen.

import ./catalog { Catalog }
import ./slots { Side, Slot, kinship, reordered, same_columns, visible_columns, widths_of }
import ./ties { Tie, ties_of }

// A hidden column's new place, which is a gap among the visible columns. Within a gap and a region,
// the turns put each cell's own hidden columns nearer to it than those that stand outside it.
data Landing { slot: Slot, gap: Size, turn: (Int, Int, Int) }

// In `after`, only the visible columns in `moved` have new places. Returns it with the hidden ones
// in their new places too.
pub fn followed(
  catalog: Catalog,
  before: [Slot],
  take after: List<Slot>,
  moved: Set<Size>,
) -> List<Slot> {
  claim same_columns(result, old after)
  claim visible_columns(result) == visible_columns(old after)

  hidden = after.filter(slot => slot.is_hidden)
  if hidden.is_empty() { return after }

  // A hidden column's position is the gap that it's in now.
  var visible = List<Slot>(), positions = List<Size>.filled(after.size, 0)
  var unmoved_before: List<Int> = [0]
  for at, slot in after {
    invariant visible == after[..at].filter(each => not each.is_hidden)

    positions[slot.column] = visible.size
    if slot.is_hidden { continue }
    unmoved_before.push(unmoved_before[visible.size] + if moved.has(slot.column) { 0 } else { 1 })
    visible.push(slot)
  }

  var ties = ties_of(catalog, before), edges = Map<(Size, Side, Size), Size>()

  // A locked column is left behind, along with those that are inseparable from it.
  var blocks_left_behind = Set<Size>()
  for slot in hidden {
    if catalog.columns[slot.column].can_move { continue }
    tie = ties[slot.column] else continue
    leader = positions[tie.leader]
    gap = edge_of_cell(catalog, visible, leader, tie, edit edges)
    stays = unmoved_before[gap] == unmoved_before[positions[slot.column]]
      and visible[leader].region == slot.region
    if not stays { blocks_left_behind.add(block_of(catalog, slot.column, tie)) }
  }

  if not blocks_left_behind.is_empty() {
    for column, edit found in ties {
      if found is some(tie) and blocks_left_behind.has(block_of(catalog, column, tie)) {
        found = none
      }
    }
  }

  var landings = List<Landing>()
  landings.reserve(hidden.size)
  for at, slot in hidden {
    invariant widths_of(landings.map(landing => landing.slot)) == widths_of(hidden[..at])
    invariant every landing in landings { landing.slot.is_hidden }

    tie = ties[slot.column] else {
      landings.push(left_behind(catalog, visible, slot, positions[slot.column]))
      continue
    }

    leader = positions[tie.leader]
    landings.push(Landing {
      slot: Slot { ..retied(catalog, ties, slot, tie), region: visible[leader].region },
      gap: edge_of_cell(catalog, visible, leader, tie, edit edges),
      turn: turn_for(tie.side, tie.row, -positions[tie.host]),
    })
  }

  spec landed = landings.map(landing => landing.slot)
  prove widths_of(landed) == widths_of(hidden)
  prove widths_of(visible + landed) == widths_of(visible + hidden)
  slots = merged(visible, landings)
  proof reordered(slots, visible + landed)
  proof reordered(visible + hidden, after)
  slots
}

// Returns the gap at which a tie's cell ends, given the position of its leader. Many columns may
// have to pass the same large group, so each such search is kept in `found`.
fn edge_of_cell(
  catalog: Catalog,
  visible: [Slot],
  at: Size,
  tie: Tie,
  edit found: Map<(Size, Side, Size), Size>,
) -> Size {
  node = catalog.nodes[catalog.node_at(tie.leader, tie.row)]
  if not node.is_group {
    return if tie.side == :left { at } else { at + 1 }
  }

  region = visible[at].region
  found.get_or_insert_by((at, tie.side, tie.row), () => {
    if tie.side == :left {
      outside =
        visible[..at].find_last_where(slot => slot.region != region or not node.has(slot.column))
      outside.map(position => position + 1) else 0
    } else {
      outside = visible[at..].find_where(slot => slot.region != region or not node.has(slot.column))
      outside.map(offset => at + offset) else visible.size
    }
  })
}

// Returns the largest inseparable node over a column that its leader isn't in.
fn block_of(catalog: Catalog, column: Size, tie: Tie) -> Size {
  shared = catalog.shared_groups(column, tie.leader)
  catalog.block(column, shared.last().map(group => catalog.nodes[group]))
}

// `rank` orders the columns that are on the same side of the same cell.
fn turn_for(side: Side, row: Size, rank: Int) -> (Int, Int, Int) {
  if side == :right { (0, -row, rank) } else { (2, row, rank) }
}

// Notes in a slot what the next move needs to know of its tie. A column whose hidden neighbor isn't
// coming along holds on to its leader.
fn retied(catalog: Catalog, ties: [Tie?], slot: Slot, tie: Tie) -> Slot {
  keeps_neighbor = slot.neighbor is some(neighbor)
    and ties[neighbor] is some(other)
    and other.leader == tie.leader
    and (other.row > tie.row or (other.row == tie.row and other.side == tie.side))
  group = catalog.paths[tie.leader][..tie.row].last()
  is_intruder = group is some(node) and not catalog.nodes[node].has(slot.column)
  Slot {
    ..slot,
    neighbor: if keeps_neighbor { slot.neighbor } else { tie.leader },
    inside: if is_intruder { group } else { none },
  }
}

// A column that follows nothing stays in its gap, with whichever side shares more of its groups.
fn left_behind(catalog: Catalog, visible: [Slot], slot: Slot, gap: Size) -> Landing {
  on_left = kinship(catalog, slot, visible.get(gap - 1))
  on_right = kinship(catalog, slot, visible.get(gap))
  (neighbor, turn) = if on_left > on_right {
    (some(visible[gap - 1].column), turn_for(:right, on_left, Int.max_value()))
  } else if on_right > on_left {
    (some(visible[gap].column), turn_for(:left, on_right, Int.min_value()))
  } else {
    (slot.neighbor, (1, 0, 0))
  }

  Landing { slot: Slot { ..slot, neighbor, inside: none }, gap, turn }
}

fn merged(visible: [Slot], take landings: List<Landing>) -> List<Slot> {
  proved require every landing in landings { landing.slot.is_hidden }
  claim is_permutation(result, visible + (old landings).map(landing => landing.slot))
  claim visible_columns(result) == visible_columns(visible)

  landings.sort_by(landing => (landing.gap, Int(landing.slot.region), landing.turn))
  proof permutation_map(landings, old landings, landing => landing.slot)
  var slots = List<Slot>(), gap = 0
  slots.reserve(visible.size + landings.size)
  for at, landing in landings {
    invariant 0 <= gap <= visible.size
    invariant is_permutation(slots, visible[..gap] + landings[..at].map(each => each.slot))
    invariant visible_columns(slots) == visible_columns(visible[..gap])

    slots.extend(visible[gap..landing.gap])
    slots.push(landing.slot)
    gap = landing.gap
  }

  slots.extend(visible[gap..])
  slots
}

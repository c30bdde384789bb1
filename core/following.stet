// Where the hidden columns go when visible ones are moved or frozen.
//
// Each one keeps to one side of a header cell that's over its leader. That's the outermost cell
// that it doesn't stand under, so it can't break into a group, however the group is rearranged.

import ./catalog { Catalog }
import ./hiding { hosts_of, index_by_column, leaders_of }
import ./slots { Side, Slot }

// A hidden column goes on this side of the cell that's over its leader in this row.
data Tie { host: Size, leader: Size, side: Side, row: Size }

// A hidden column's new place, which is a gap among the visible columns. Within a gap and a region,
// the turns put each cell's own hidden columns nearer to it than those that stand outside it.
data Landing { slot: Slot, gap: Size, turn: (Int, Int, Int) }

// In `after`, only the visible columns in `moved` have new places. Returns it with the hidden ones
// in their new places too.
pub fn followed(
  catalog: Catalog,
  before: [Slot],
  take after: List<Slot>,
  moved: Set<Size>,
) -> List<Slot> {
  hidden = after.filter(slot => slot.is_hidden)
  if hidden.is_empty() { return after }

  // A hidden column's position is the gap that it's in now.
  var shown = List<Slot>(), positions = List<Size>.filled(after.size, 0)
  var unmoved_before: List<Int> = [0]
  for slot in after {
    positions[slot.column] = shown.size
    if slot.is_hidden { continue }
    unmoved_before.push(unmoved_before[shown.size] + if moved.has(slot.column) { 0 } else { 1 })
    shown.push(slot)
  }

  var ties = ties_of(catalog, before), edges = Map<(Size, Side, Size), Size>()

  // A column that can't move is left behind, along with those that are inseparable from it.
  var stuck_blocks = Set<Size>()
  for slot in hidden {
    if catalog.columns[slot.column].can_move { continue }
    tie = ties[slot.column] else continue
    leader = positions[tie.leader]
    gap = edge_of_cell(catalog, shown, leader, tie, edit edges)
    stays = unmoved_before[gap] == unmoved_before[positions[slot.column]]
      and shown[leader].region == slot.region
    if not stays { stuck_blocks.add(block_of(catalog, slot.column, tie)) }
  }

  if not stuck_blocks.is_empty() {
    for column, edit found in ties {
      if found is some(tie) and stuck_blocks.has(block_of(catalog, column, tie)) { found = none }
    }
  }

  merged(shown, hidden.map(slot => {
    tie = ties[slot.column] else return left_behind(catalog, shown, slot, positions[slot.column])
    leader = positions[tie.leader]
    Landing {
      slot: Slot { ..retied(catalog, ties, slot, tie), region: shown[leader].region },
      gap: edge_of_cell(catalog, shown, leader, tie, edit edges),
      turn: turn_for(tie.side, tie.row, -positions[tie.host]),
    }
  }))
}

// Returns the gap at which a tie's cell ends, given the position of its leader. Many columns may
// have to pass the same large group, so each such search is kept in `found`.
fn edge_of_cell(
  catalog: Catalog,
  shown: [Slot],
  at: Size,
  tie: Tie,
  edit found: Map<(Size, Side, Size), Size>,
) -> Size {
  node = catalog.nodes[catalog.node_at(tie.leader, tie.row)]
  if not node.is_group {
    return if tie.side == :left { at } else { at + 1 }
  }

  region = shown[at].region
  found.get_or_insert_by((at, tie.side, tie.row), () => {
    if tie.side == :left {
      outside =
        shown[..at].find_last_where(slot => slot.region != region or not node.has(slot.column))
      outside.map(position => position + 1) else 0
    } else {
      outside = shown[at..].find_where(slot => slot.region != region or not node.has(slot.column))
      outside.map(offset => at + offset) else shown.size
    }
  })
}

// Returns the largest inseparable node over a column that its leader isn't in.
fn block_of(catalog: Catalog, column: Size, tie: Tie) -> Size {
  shared = catalog.shared_groups(column, tie.leader)
  catalog.block(column, shared.last().map(group => catalog.nodes[group]))
}

// `rank` orders the columns that are on the same side of the same cell.
fn turn_for(side: Side, row: Size, rank: Int) -> (Int, Int, Int) {
  if side == :right { (0, -row, rank) } else { (2, row, rank) }
}

// Notes in a slot what the next move needs to know of its tie. A column whose hidden neighbor isn't
// coming along holds on to its leader.
fn retied(catalog: Catalog, ties: [Tie?], slot: Slot, tie: Tie) -> Slot {
  keeps_neighbor = slot.neighbor is some(neighbor)
    and ties[neighbor] is some(other)
    and other.leader == tie.leader
    and other.side == tie.side
    and other.row >= tie.row
  group = catalog.paths[tie.leader][..tie.row].last()
  is_intruder = group is some(node) and not catalog.nodes[node].has(slot.column)
  Slot {
    ..slot,
    neighbor: if keeps_neighbor { slot.neighbor } else { tie.leader },
    inside: if is_intruder { group } else { none },
  }
}

// A column that follows nothing stays in its gap, with whichever side shares more of its groups.
fn left_behind(catalog: Catalog, shown: [Slot], slot: Slot, gap: Size) -> Landing {
  on_left = kinship(catalog, slot, shown.get(gap - 1))
  on_right = kinship(catalog, slot, shown.get(gap))
  (neighbor, turn) = if on_left > on_right {
    (some(shown[gap - 1].column), turn_for(:right, on_left, Int.max_value()))
  } else if on_right > on_left {
    (some(shown[gap].column), turn_for(:left, on_right, Int.min_value()))
  } else {
    (slot.neighbor, (1, 0, 0))
  }

  Landing { slot: Slot { ..slot, neighbor, inside: none }, gap, turn }
}

// Returns the number of groups that two slots share, which is none across a freeze line.
fn kinship(catalog: Catalog, slot: Slot, other: Slot?) -> Size {
  beside = other else return 0
  if beside.region == slot.region {
    catalog.shared_groups(slot.column, beside.column).size
  } else {
    0
  }
}

fn merged(shown: [Slot], take landings: List<Landing>) -> List<Slot> {
  landings.sort_by(landing => (landing.gap, Int(landing.slot.region), landing.turn))
  var slots = List<Slot>(), gap = 0
  slots.reserve(shown.size + landings.size)
  for landing in landings {
    slots.extend(shown[gap..landing.gap])
    slots.push(landing.slot)
    gap = landing.gap
  }

  slots.extend(shown[gap..])
  slots
}

// Returns each column's tie. Only a hidden column with a host has one.
fn ties_of(catalog: Catalog, slots: [Slot]) -> List<Tie?> {
  hosts = hosts_of(catalog, slots)
  leaders = leaders_of(catalog, slots, hosts)
  index = index_by_column(slots)

  var ties = List<Tie?>.filled(slots.size, none), first = 0
  for run in hosts.chunks_by(host => host) {
    end = first + run.size
    if run.size > 1 and run[0] is some(host) {
      at = index[host]
      for side in [Side.left, :right] {
        if at == (if side == :left { first } else { end - 1 }) { continue }
        line = if side == :left { slots[first..at + 1].reversed() } else { slots[at..end].list() }
        rows = rows_of(catalog, slots, index, line, side)
        var leader = host
        for i in 1..line.size {
          // The columns of a hidden inseparable group all follow the same one.
          column = line[i].column
          if catalog.bond(line[i - 1].column, column) <= catalog.bond(host, column) {
            leader = leaders[index[column]] else panic("a column with a host has a leader")
            if catalog.shared_groups(leader, host).size <= rows[i] { leader = host }
          }

          ties[column] = Tie { host, leader, side, row: rows[i] }
        }
      }
    }

    first = end
  }

  ties
}

// A line is a host and then its hidden columns on one side, from the nearest. Returns the number of
// the host's groups that each of them stands inside.
fn rows_of(catalog: Catalog, slots: [Slot], index: [Size], line: [Slot], side: Side) -> List<Size> {
  host = line[0].column
  last = index[line[line.size - 1].column]
  beyond = if side == :left { slots[..last] } else { slots[last + 1..] }

  // They're all inside any cell that goes on to the next visible column.
  next = if side == :left {
    beyond.find_last_where(slot => not slot.is_hidden)
  } else {
    beyond.find_where(slot => not slot.is_hidden)
  }

  least = next.map(at => kinship(catalog, line[0], beyond[at])) else 0
  var goes_on = Map<Size, Bool>()
  var rows: List<Size> = [catalog.paths[host].size]
  for i in 1..line.size {
    slot = line[i]
    var row = least

    // If it was inside a group at the last move, it still is while some of the group is beyond it.
    if slot.inside is some(group)
        and catalog.nodes[group].has(host)
        and catalog.nodes[group].depth >= least
        and goes_on.get_or_insert_by(
          group,
          () => beyond.any(other => catalog.nodes[group].has(other.column)),
        ) {
      row = catalog.nodes[group].depth + 1
    }

    // It's inside those of its own groups that reach it through the column before it, or through
    // its neighbor. If they're both in a group without the host, they're inside all the same ones.
    offset = index[slot.neighbor else host] - index[host]
    neighbor = max(if side == :left { -offset } else { offset }, 0)
    for nearer in [i - 1, min(neighbor, i - 1)] {
      shared = catalog.shared_groups(line[nearer].column, slot.column).size
      is_together = shared > catalog.shared_groups(host, slot.column).size
      row = max(row, if is_together { rows[nearer] } else { min(rows[nearer], shared) })
    }

    rows.push(row)
  }

  // A column is inside whatever a farther one is.
  for i in reverse 1..rows.size { rows[i - 1] = max(rows[i - 1], rows[i]) }
  rows
}

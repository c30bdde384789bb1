// What each hidden column holds on to during a move.
//
// It keeps to one side of a header cell that's over its leader. That's the outermost cell that it
// doesn't stand under, so it can't break into a group, however the group is rearranged.

import ./catalog { Catalog }
import ./hiding { hosts_of, leaders_of }
import ./slots { Side, Slot, index_by_column, kinship }

// The hidden column goes on this side of the cell that's over the leader in this row. hiding.stet
// says what a host and a leader are.
pub data Tie { host: Size, leader: Size, side: Side, row: Size }

// Returns each column's tie. Only a hidden column with a host has one.
pub fn ties_of(catalog: Catalog, slots: [Slot]) -> List<Tie?> {
  hosts = hosts_of(catalog, slots)
  leaders = leaders_of(catalog, slots, hosts)
  index = index_by_column(slots)

  var ties = List<Tie?>.filled(slots.size, none), first = 0
  for run in hosts.chunks_by(host => host) {
    end = first + run.size
    if run.size > 1 and run[0] is some(host) {
      at = index[host]
      for side in [Side.left, :right] {
        if at == (if side == :left { first } else { end - 1 }) { continue }
        line = if side == :left { slots[first..at + 1].reversed() } else { slots[at..end].list() }
        rows = rows_of(catalog, slots, index, line, side)
        var leader = host
        for i in 1..line.size {
          // The columns of a hidden inseparable group all follow the same one.
          column = line[i].column
          if catalog.bond(line[i - 1].column, column) <= catalog.bond(host, column) {
            leader = leaders[index[column]] else panic("a column with a host has a leader")
            if catalog.shared_groups(leader, host).size <= rows[i] { leader = host }
          }

          ties[column] = Tie { host, leader, side, row: rows[i] }
        }
      }
    }

    first = end
  }

  ties
}

// A line is a host and then its hidden columns on one side, from the nearest. Returns the number of
// the host's groups that each of them stands inside.
fn rows_of(catalog: Catalog, slots: [Slot], index: [Size], line: [Slot], side: Side) -> List<Size> {
  host = line[0].column
  last = index[line[line.size - 1].column]
  beyond = if side == :left { slots[..last] } else { slots[last + 1..] }

  // They're all inside any cell that goes on to the next visible column.
  next = if side == :left {
    beyond.find_last_where(slot => not slot.is_hidden)
  } else {
    beyond.find_where(slot => not slot.is_hidden)
  }

  least = next.map(at => kinship(catalog, line[0], beyond[at])) else 0
  var goes_on = Map<Size, Bool>()
  var rows: List<Size> = [catalog.paths[host].size]
  for i in 1..line.size {
    slot = line[i]
    var row = least

    // If it was inside a group at the last move, it still is while some of the group is beyond it.
    if slot.inside is some(group)
        and catalog.nodes[group].has(host)
        and catalog.nodes[group].depth >= least
        and goes_on.get_or_insert_by(
          group,
          () => beyond.any(other => catalog.nodes[group].has(other.column)),
        ) {
      row = catalog.nodes[group].depth + 1
    }

    // It's inside those of its own groups that reach it through the column before it, or through
    // its neighbor. If they're both in a group without the host, they're inside all the same ones.
    offset = index[slot.neighbor else host] - index[host]
    neighbor = max(if side == :left { -offset } else { offset }, 0)
    for nearer in [i - 1, min(neighbor, i - 1)] {
      shared = catalog.shared_groups(line[nearer].column, slot.column).size
      is_together = shared > catalog.shared_groups(host, slot.column).size
      row = max(row, if is_together { rows[nearer] } else { min(rows[nearer], shared) })
    }

    rows.push(row)
  }

  // A column is inside whatever a farther one is.
  for i in reverse 1..rows.size { rows[i - 1] = max(rows[i - 1], rows[i]) }
  rows
}

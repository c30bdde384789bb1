// Puts inseparable groups back together, from any order.
//
// Each column's key lists where its inseparable groups start, from the outermost. A group's columns
// are just those whose keys begin in a certain way, so sorting by the keys leaves none between
// them.

part proofs/gathering

import ./catalog { Catalog, is_lineage }
import ./slots { Slot, groups_are_together, is_in, same_columns, widths_of }

// Brings each inseparable group together where its first column is, and in that one's region.
pub fn gathered(catalog: Catalog, slots: [Slot]) -> List<Slot> {
  claim same_columns(result, slots)
  claim groups_are_together(catalog, result)

  starts = starts_of(catalog, slots)
  keys = keys_of(catalog, starts)
  var together = slots.map(slot => Slot { ..slot, region: slots[keys[slot.column][0]].region })
  spec unsorted = together
  prove widths_of(unsorted) == widths_of(slots)
  prove every slot in unsorted { is_keyed(catalog, slots, starts, slot) }
  together.sort_by(slot => keys[slot.column][..])
  proof sorted_is_together(catalog, slots, starts, together)
  together
}

// Returns where each node's first column is.
fn starts_of(catalog: Catalog, slots: [Slot]) -> List<Int> {
  claim every slot in slots { has_starts(catalog, slots, result, slot.column) }

  var starts = List.filled(catalog.nodes.size, 0)
  for at, slot in reverse slots {
    for node in catalog.paths[slot.column] { starts[node] = at }
  }

  starts
}

fn keys_of(catalog: Catalog, starts: [Int]) -> List<List<Int>> {
  claim result.size == catalog.paths.size
  claim every column, key in result { key == key_of(catalog, starts, column) }

  catalog.paths.map(path => key_for(catalog, starts, path))
}

fn key_for(catalog: Catalog, starts: [Int], path: [Size]) -> List<Int> {
  claim result == blocks_in(catalog, path).map(node => starts.get(node) else 0)

  path.filter(node => catalog.nodes[node].is_inseparable).map(node => starts[node])
}

spec fn blocks_in(catalog: Catalog, path: [Size]) -> [Size] {
  path.filter(node => node < catalog.nodes.size and catalog.nodes[node].is_inseparable)
}

// The inseparable nodes over a column, from the outermost.
spec fn blocks_of(catalog: Catalog, column: Int) -> [Size] {
  if 0 <= column < catalog.paths.size { blocks_in(catalog, catalog.paths[column]) } else { [] }
}

spec fn blocks_above(catalog: Catalog, node: Int) -> [Size] {
  if 0 <= node < catalog.ancestors.size { blocks_in(catalog, catalog.ancestors[node]) } else { [] }
}

spec fn key_of(catalog: Catalog, starts: [Int], column: Int) -> [Int] {
  blocks_of(catalog, column).map(node => starts.get(node) else 0)
}

// Each node over the column starts at one of that node's own slots.
spec fn has_starts(catalog: Catalog, slots: [Slot], starts: [Int], column: Int) -> Bool {
  0 <= column < catalog.paths.size and every node in catalog.paths[column] {
    node < starts.size
      and 0 <= starts[node] < slots.size
      and is_in(catalog, slots[starts[node]], node)
  }
}

// The slot has a key, and is in the region where its outermost block starts.
spec fn is_keyed(catalog: Catalog, slots: [Slot], starts: [Int], slot: Slot) -> Bool {
  has_starts(catalog, slots, starts, slot.column)
    and key_of(catalog, starts, slot.column).get(0) is some(start)
    and slots.get(start) is some(first)
    and first.region == slot.region
}

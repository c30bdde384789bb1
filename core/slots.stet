// A header's arrangement is a list with one slot for each column, from left to right.

import ./catalog { Catalog, Length, Region }

pub type Side = left | right

pub data Slot {
  column: Size,
  width: Length,
  region: Region,
  is_hidden: Bool,
  // The column that a hidden one stays with, as hiding.stet explains.
  neighbor: Size? = none,
  // The innermost group that a hidden column stood inside at the last move, if it isn't its own.
  inside: Size? = none,
}

pub fn Slot.is_frozen(self) -> Bool { @region != :scrolling and not @is_hidden }

pub fn index_of(slots: [Slot], column: Size) -> Size {
  slots.find_where(slot => slot.column == column) else panic("the column is among the slots")
}

// Returns the width of the visible frozen columns, whether or not there's room for them.
pub fn frozen_width(slots: [Slot]) -> Int {
  region_width(slots, :left) + region_width(slots, :right)
}

// Returns the width of a region's visible columns.
pub fn region_width(slots: [Slot], region: Region) -> Int {
  slots.sum(slot => if slot.region == region and not slot.is_hidden { Int(slot.width) } else { 0 })
}

// Returns an inseparable group that's in pieces, if there is one.
pub fn split_group(catalog: Catalog, slots: [Slot]) -> Size? {
  claim if result is none { groups_are_together(catalog, slots) }

  var has_begun = List.filled(catalog.nodes.size, false)
  for at, slot in slots {
    invariant every i in 0..at {
      every group in 0..has_begun.size {
        if is_in(catalog, slots[i], group) { has_begun[group] }
      }
    }

    path = catalog.paths[slot.column]
    for node in path {
      if not has_begun[node] or not catalog.nodes[node].is_inseparable { continue }
      before = slots[at - 1]
      if before.region != slot.region or not catalog.paths[before.column].has(node) { return node }
    }

    for node in path { has_begun[node] = true }
  }

  none
}

// Each column of an inseparable group, apart from its first, comes right after another of them,
// and is in the same region.
pub spec fn groups_are_together(catalog: Catalog, slots: [Slot]) -> Bool {
  every group in 0..catalog.nodes.size {
    every j in 0..slots.size {
      every i in 0..j {
        if catalog.nodes[group].is_inseparable
            and is_in(catalog, slots[i], group)
            and is_in(catalog, slots[j], group) {
          is_in(catalog, slots[j - 1], group) and slots[j - 1].region == slots[j].region
        }
      }
    }
  }
}

spec fn is_in(catalog: Catalog, slot: Slot, group: Int) -> Bool {
  slot.column < catalog.paths.size and any node in catalog.paths[slot.column] { node == group }
}

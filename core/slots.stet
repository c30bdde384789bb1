// A header's arrangement is a list with one slot for each column, from left to right.
//
// A column is visible if it isn't hidden, and drawn if it isn't folded either.

import ./catalog { Catalog, Length, Region }

pub type Side = left | right

pub data Slot {
  column: Size,
  width: Length,
  region: Region,
  is_hidden: Bool,
  // The column that a hidden one stays with, as hiding.stet explains.
  neighbor: Size? = none,
  // The innermost group that a hidden column stood inside at the last move, if it isn't its own.
  inside: Size? = none,
}

// `folded` has the columns that collapsed groups leave out, as folding.stet explains.
pub fn Slot.is_drawn(self, folded: Set<Size>) -> Bool { not @is_hidden and not folded.has(@column) }

// Whether a column is hidden, and a lock keeps it from following its group to another region.
pub fn Slot.is_hidden_and_locked(self, catalog: Catalog) -> Bool {
  @is_hidden and catalog.is_region_locked(@column)
}

pub fn visible_columns(slots: [Slot]) -> List<Size> {
  slots.filter_map(slot => if slot.is_hidden { none } else { slot.column })
}

pub fn index_of(slots: [Slot], column: Size) -> Size {
  slots.find_where(slot => slot.column == column) else panic("the column is among the slots")
}

// Returns where each column is among the slots, which have to include them all.
pub fn index_by_column(slots: [Slot]) -> List<Size> {
  var index = List<Size>.filled(slots.size, 0)
  for at, slot in slots { index[slot.column] = at }
  index
}

// Returns the number of groups that two slots share, which is 0 across a freeze line.
pub fn kinship(catalog: Catalog, slot: Slot, other: Slot?) -> Size {
  beside = other else return 0
  if beside.region == slot.region {
    catalog.shared_groups(slot.column, beside.column).size
  } else {
    0
  }
}

// Returns the width of the drawn frozen columns, whether or not there's room for them.
pub fn frozen_width(slots: [Slot], folded: Set<Size>) -> Int {
  region_width(slots, folded, :left) + region_width(slots, folded, :right)
}

// Returns the width of a region's drawn columns.
pub fn region_width(slots: [Slot], folded: Set<Size>, region: Region) -> Int {
  slots.sum(slot => if slot.region == region and slot.is_drawn(folded) {
    Int(slot.width)
  } else {
    0
  })
}

// Whom the hidden columns hold on to changes nothing that's drawn.
pub proof fn drawn_alike(a: [Slot], b: [Slot], folded: Set<Size>) {
  require a.size == b.size
    and every at, slot in a { slot == Slot { ..b[at], neighbor: slot.neighbor } }
  claim visible_columns(a) == visible_columns(b)
  claim region_width(a, folded, :left) == region_width(b, folded, :left)
  claim region_width(a, folded, :right) == region_width(b, folded, :right)
}

// Each of the catalog's columns has exactly one slot, and a width that's within its limits.
pub spec fn columns_are_sound(catalog: Catalog, slots: [Slot]) -> Bool {
  (every column in 0..catalog.columns.size { slots.count(slot => slot.column == column) == 1 })
    and every slot in slots { is_within_limits(catalog, slot.column, slot.width) }
}

pub spec fn is_within_limits(catalog: Catalog, number: Int, width: Int) -> Bool {
  catalog.columns.get(number) is some(column) and column.min_width <= width <= column.max_width
}

// The two have the same columns with the same widths, in any order.
pub spec fn same_columns(a: [Slot], b: [Slot]) -> Bool {
  is_permutation(widths_of(a), widths_of(b))
}

// The two differ only in what's hidden, and in what that holds on to.
pub spec fn same_places(a: [Slot], b: [Slot]) -> Bool {
  a.size == b.size and every at, slot in a {
    slot.column == b[at].column and slot.width == b[at].width and slot.region == b[at].region
  }
}

pub spec fn widths_of(slots: [Slot]) -> [(Size, Length)] {
  slots.map(slot => (slot.column, slot.width))
}

pub proof fn stays_sound(catalog: Catalog, before: [Slot], after: [Slot]) {
  require columns_are_sound(catalog, before), same_columns(after, before)
  claim columns_are_sound(catalog, after)

  prove every column in 0..catalog.columns.size {
    after.count(slot => slot.column == column) == 1
  } by {
    prove widths_of(after).count(pair => pair.0 == column)
      == after.count(slot => slot.column == column)
  }
}

pub proof fn has_each_id(catalog: Catalog, slots: [Slot]) {
  require columns_are_sound(catalog, slots)
  claim is_permutation(
    slots.map(slot => id_of(catalog, slot.column)),
    catalog.columns.map(column => column.id),
  )

  spec numbers = slots.map(slot => Int(slot.column))
  spec all = range_list(0, catalog.columns.size)
  prove every number in all {
    numbers.count_of(number) == slots.count(slot => slot.column == number)
  }

  prove every number in all { all.count_of(number) == 1 }
  prove every number in numbers + all { 0 <= number < all.size and all[number] == number }

  permutation_map(numbers, all, number => id_of(catalog, number))
  prove all.map(number => id_of(catalog, number)) == catalog.columns.map(column => column.id)
  prove numbers.map(number => id_of(catalog, number))
    == slots.map(slot => id_of(catalog, slot.column))
}

spec fn id_of(catalog: Catalog, column: Int) -> Text { catalog.columns.get(column)?.id else "" }

pub proof fn reordered(a: [Slot], b: [Slot]) {
  require is_permutation(a, b)
  claim same_columns(a, b)
}

// Returns an inseparable group that's in pieces, if there is one.
pub fn split_group(catalog: Catalog, slots: [Slot]) -> Size? {
  claim if result is none { groups_are_together(catalog, slots) }

  var has_begun = List.filled(catalog.nodes.size, false)
  for at, slot in slots {
    invariant every i in 0..at {
      every group in 0..has_begun.size {
        if is_in(catalog, slots[i], group) { has_begun[group] }
      }
    }

    path = catalog.paths[slot.column]
    for node in path {
      if not has_begun[node] or not catalog.nodes[node].is_inseparable { continue }
      before = slots[at - 1]
      if before.region != slot.region or not catalog.paths[before.column].has(node) { return node }
    }

    for node in path { has_begun[node] = true }
  }

  none
}

// Each column of an inseparable group, apart from its first, comes right after another of them,
// and is in the same region.
pub spec fn groups_are_together(catalog: Catalog, slots: [Slot]) -> Bool {
  every group in 0..catalog.nodes.size {
    every j in 0..slots.size {
      every i in 0..j {
        if catalog.nodes[group].is_inseparable
            and is_in(catalog, slots[i], group)
            and is_in(catalog, slots[j], group) {
          is_in(catalog, slots[j - 1], group) and slots[j - 1].region == slots[j].region
        }
      }
    }
  }
}

pub spec fn is_in(catalog: Catalog, slot: Slot, group: Int) -> Bool {
  slot.column < catalog.paths.size and any node in catalog.paths[slot.column] { node == group }
}

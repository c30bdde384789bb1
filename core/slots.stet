// A header's arrangement is a list with one slot for each column, from left to right.

import ./catalog { Catalog, Length, Region }

pub data Slot { column: Size, width: Length, region: Region }

pub fn Slot.is_frozen(self) -> Bool { @region != :scrolling }

// Returns the arrangement that the caller described.
pub fn described(catalog: Catalog) -> List<Slot> {
  slots = List.filled_by(catalog.columns.size, column => {
    described = catalog.columns[column]
    Slot { column, width: described.width, region: described.region }
  })

  slots.sorted_by(slot => Int(slot.region))
}

pub fn index_of(slots: [Slot], column: Size) -> Size {
  slots.find_where(slot => slot.column == column) else panic("every column has a slot")
}

// Returns the width of all the frozen columns, whether or not there's room for them.
pub fn frozen_width(slots: [Slot]) -> Int {
  slots.sum(slot => if slot.is_frozen() { Int(slot.width) } else { 0 })
}

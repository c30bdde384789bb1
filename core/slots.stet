// A header's arrangement is a list with one slot for each column, from left to right.

import ./catalog { Catalog, Length, Region }

pub data Slot { column: Size, width: Length, region: Region }

// Returns the arrangement that the caller described.
pub fn described(catalog: Catalog) -> List<Slot> {
  slots = List.filled_by(catalog.columns.size, column => {
    described = catalog.columns[column]
    Slot { column, width: described.width, region: described.region }
  })

  slots.sorted_by(slot => Int(slot.region))
}

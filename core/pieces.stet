// Finds where each group's columns are among the slots.

import ./catalog { Catalog }
import ./slots { Slot }
import ./ties { kinship }

// An unbroken run of a group's slots, in one region.
pub data Piece { first: Size, end: Size }

pub fn Piece.of(self, slots: [Slot]) -> [Slot] { slots[@first..@end] }

// Returns each group's pieces, by its node. Hidden columns count too.
pub fn pieces_of(catalog: Catalog, slots: [Slot]) -> List<List<Piece>> {
  var pieces = List.filled(catalog.nodes.size, List<Piece>())
  for at, slot in slots {
    path = catalog.paths[slot.column]
    shared = kinship(catalog, slot, slots.get(at - 1))
    for depth, group in path[..path.size - 1] {
      if depth < shared and edit pieces[group].last() is some(last) {
        last.end = at + 1
      } else {
        pieces[group].push(Piece { first: at, end: at + 1 })
      }
    }
  }

  pieces
}

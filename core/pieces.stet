// Finds where each group's columns are among the slots.

import ./catalog { Catalog, Node, Region }
import ./slots { Side, Slot, index_of, kinship, visible_columns }

// An unbroken run of a group's slots, in one region.
pub data Piece { first: Size, end: Size }

pub fn Piece.of(self, slots: [Slot]) -> [Slot] { slots[@first..@end] }

// Returns each group's pieces, by its node. Hidden columns count too.
pub fn pieces_of(catalog: Catalog, slots: [Slot]) -> List<List<Piece>> {
  var pieces = List.filled(catalog.nodes.size, List<Piece>())
  for at, slot in slots {
    path = catalog.paths[slot.column]
    shared = kinship(catalog, slot, slots.get(at - 1))
    for depth, group in path[..path.size - 1] {
      if depth < shared and edit pieces[group].last() is some(last) {
        last.end = at + 1
      } else {
        pieces[group].push(Piece { first: at, end: at + 1 })
      }
    }
  }

  pieces
}

// Returns the visible columns in the piece of a node that's around one of its columns. Here, a
// hidden column doesn't end a piece.
pub fn visible_piece(slots: [Slot], node: Node, column: Size) -> List<Size> {
  at = index_of(slots, column)
  region = slots[at].region
  before = slots[..at].find_last_where(slot => ends_piece(slot, node, region)) else -1
  length = slots[at..].find_where(slot => ends_piece(slot, node, region)) else (slots.size - at)
  visible_columns(slots[before + 1..at + length])
}

// Returns the last of those columns on one side.
pub fn end_of_piece(slots: [Slot], node: Node, column: Size, side: Side) -> Size {
  piece = visible_piece(slots, node, column)
  piece[if side == :left { 0 } else { piece.size - 1 }]
}

fn ends_piece(slot: Slot, node: Node, region: Region) -> Bool {
  not slot.is_hidden and (slot.region != region or not node.has(slot.column))
}

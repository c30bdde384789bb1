// Where the focus goes when its column is no longer drawn.

import ./grid { Grid }
import ./hiding { hosts_of }
import ./pieces { visible_piece }
import ./slots { index_of }
import ./targets { Spot }

// Returns the spot itself, or if its column is hidden or folded, the one that should take its
// focus.
pub fn nearest_drawn(grid: Grid, spot: Spot) -> Spot {
  node = spot.node(grid)
  stand_in = grid.stand_in_for(spot.column)
  if stand_in != spot.column {
    if node.has(stand_in) { return in_same_piece(grid, spot, stand_in) }
    if grid.has_folded(node) {
      return Spot { column: stand_in, row: grid.collapsed_over(node).depth }
    }
  }

  Spot { ..spot, column: grid.stand_in_for(nearest_visible(grid, spot.column)) }
}

// The spot's group is still drawn over the stand-in, but that may be another of its cells.
fn in_same_piece(grid: Grid, spot: Spot, stand_in: Size) -> Spot {
  piece = visible_piece(grid.slots, spot.node(grid), spot.column)
  if piece.has(stand_in) { return Spot { ..spot, column: stand_in } }
  Spot { ..spot, column: piece.first_where(column => not grid.folded.has(column)) else stand_in }
}

fn nearest_visible(grid: Grid, column: Size) -> Size {
  at = index_of(grid.slots, column)
  if not grid.slots[at].is_hidden { return column }

  nearest = grid.slots[..at].last_where(slot => not slot.is_hidden) else grid.layout.drawn.first()
  hosts_of(grid.catalog, grid.slots)[at]
    else nearest?.column
    else panic("the last visible column can't be hidden")
}

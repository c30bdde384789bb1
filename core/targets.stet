// What's at a point of the header.

import ./catalog { Node, Region }
import ./grid { Grid }
import ./slots { Side }

// The cell that's over a drawn column in one row.
pub data Spot { column: Size, row: Size }

// The edge that a column is resized by.
pub data Grip { column: Size, side: Side }

pub type Target = cell(Spot) | grip(Grip)

pub fn Spot.node(self, grid: Grid) -> read Node {
  grid.catalog.nodes[grid.catalog.node_at(@column, @row)]
}

pub fn target_at(grid: Grid, x: Int, y: Int) -> Target? {
  if grip_at(grid, x, try row_at(grid, x, y)) is some(grip) { return :grip(grip) }
  :cell(try cell_at(grid, x, y))
}

pub fn cell_at(grid: Grid, x: Int, y: Int) -> Spot? {
  row = try row_at(grid, x, y)
  (first, end) = grid.positions_in(grid.pane_at(x), x, x + 1)
  if first < end { Spot { column: grid.layout.drawn[first].column, row } } else { none }
}

fn row_at(grid: Grid, x: Int, y: Int) -> Size? {
  if 0 <= x < grid.width and 0 <= y < grid.height() { y / grid.options.row_height } else { none }
}

// Returns the nearest grip that reaches x. If two are on the same line, as at the right freeze
// line, it's the one whose column the pointer is over.
fn grip_at(grid: Grid, x: Int, row: Size) -> Grip? {
  reach = grid.options.grip_width
  var found = List<(Int, Bool, Grip)>()
  for region in Region.all {
    pane = grid.pane(region)

    // The right side's columns grow to the left, so that's the edge that can follow the pointer.
    side: Side = if region == :right { :left } else { :right }
    (first, end) = grid.positions_in(pane, x - reach, x + reach + 1)
    for position in first..end {
      column = grid.layout.drawn[position].column
      gap = if side == :left { position } else { position + 1 }
      edge = grid.layout.edges[gap] + pane.shift
      span = grid.layout.span_at(row, position)
      is_drawn = (gap == span.first or gap == span.end) and edge <= pane.x + pane.width
      distance = if x < edge { edge - x } else { x - edge + 1 }
      if is_drawn and distance <= reach and grid.catalog.columns[column].can_resize {
        is_outside = (x < edge) == (side == :left)
        found.push((distance, is_outside, Grip { column, side }))
      }
    }
  }

  found.min_by(((distance, is_outside, _)) => (distance, is_outside))?.2
}

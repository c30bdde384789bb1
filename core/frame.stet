// What to draw. All distances are in pixels from the viewport's top left corner.

import json
import ./catalog { Region }
import ./dropping { Marker, marker_at, scroll_side_at }
import ./gestures { Gesture }
import ./grid { Grid, Pane }
import ./layout { Span }
import ./slots { Side }
import ./sorting { Direction, SortList }
import ./targets { Spot }

// The column with priority 1 is the one that the table is sorted by first.
pub data SortMark { direction: Direction, priority: Int }

// A group's own state, even if an outer group is collapsed over it. A column can't collapse.
pub type Collapse = collapsed | expanded | cannot_collapse

pub data Cell {
  // A group that's split has several cells with the same id.
  id: Text,
  label: Text,
  is_group: Bool,
  // The region that it's drawn in.
  region: Region,
  // The whole cell, which may reach out of the viewport or under the frozen columns.
  x: Int,
  y: Int,
  width: Int,
  height: Int,
  // The part that can be seen, which is never empty. Clip the cell to it, and put its label there.
  visible_x: Int,
  visible_width: Int,
  // Its place among the rows and the drawn columns, counted from 0.
  row: Int,
  row_span: Int,
  column: Int,
  column_span: Int,
  // A collapsed group has the mark of its folded column with the highest priority.
  sort: SortMark?,
  has_focus: Bool,
  collapse: Collapse = :cannot_collapse,
}

pub Cell is Shown {
  fn text(self) -> Text {
    kind = if @is_group { "group" } else { "column" }
    var line = "{kind} {json.quote(@id)}: label {json.quote(@label)}, {@region}"
    line.add(", x {@x}..{@x + @width}, y {@y}..{@y + @height}")
    line.add(", visible {@visible_x}..{@visible_x + @visible_width}")
    line.add(", rows {@row}..{@row + @row_span}, columns {@column}..{@column + @column_span}")
    if @collapse != :cannot_collapse { line.add(", {@collapse}") }
    if @sort is some(mark) { line.add(", {mark.direction} {mark.priority}") }
    if @has_focus { line.add(", focused") }
    line
  }
}

// A column or group that's being moved.
pub data Drag {
  id: Text,
  // There's none while a release would leave it where it is.
  marker: Marker?,
  // If there's a side, scroll a little that way for each frame that's drawn.
  scroll_toward: Side?,
}

pub data Frame {
  // The cells that can be seen, row by row and from left to right.
  cells: List<Cell>,
  height: Int,
  // The widths of the two frozen sides.
  left_width: Int,
  right_width: Int,
  // The table's body has to be drawn at this scroll too.
  scroll: Int,
  max_scroll: Int,
  drag: Drag?,
}

pub fn frame_of(grid: Grid, sort: SortList, gesture: Gesture, focus: Spot?) -> Frame {
  claim result.left_width == grid.layout.left_width()
    and result.right_width == grid.layout.right_width()
  claim result.scroll == grid.scroll and result.max_scroll == grid.max_scroll()
  claim (result.drag is not none) == (gesture is :moving(_))

  var cells = List<Cell>()
  for row in 0..grid.layout.rows.size {
    for region in Region.all {
      pane = grid.pane(region)
      (first, end) = grid.positions_in(pane, 0, grid.width)
      for span in grid.layout.spans_over(row, first, end) {
        // A tall cell is listed only in its top row.
        if grid.catalog.nodes[span.node].depth == row {
          cells.push(cell_for(grid, sort, focus, pane, span))
        }
      }
    }
  }

  Frame {
    cells,
    height: grid.height(),
    left_width: grid.layout.left_width(),
    right_width: grid.layout.right_width(),
    scroll: grid.scroll,
    max_scroll: grid.max_scroll(),
    drag: drag_for(grid, gesture),
  }
}

// This is worked out for each frame, since a scroll changes what's under a pointer that's still.
fn drag_for(grid: Grid, gesture: Gesture) -> Drag? {
  :moving(move) = gesture else return none
  node = move.spot.node(grid)
  Drag {
    id: node.id,
    marker: marker_at(grid, node, move.pointer.x),
    scroll_toward: scroll_side_at(grid, move.pointer.x),
  }
}

fn cell_for(grid: Grid, sort: SortList, focus: Spot?, pane: Pane, span: Span) -> Cell {
  node = grid.catalog.nodes[span.node]
  left = grid.layout.edges[span.first] + pane.shift
  right = grid.layout.edges[span.end] + pane.shift
  visible_x = max(left, pane.x)
  row_span = if node.is_group { 1 } else { grid.layout.rows.size - node.depth }

  Cell {
    id: node.id,
    label: node.label,
    is_group: node.is_group,
    region: pane.region,
    x: left,
    y: node.depth * grid.options.row_height,
    width: right - left,
    height: row_span * grid.options.row_height,
    visible_x,
    visible_width: min(right, pane.x + pane.width) - visible_x,
    row: node.depth,
    row_span,
    column: span.first,
    column_span: span.end - span.first,
    sort: marked_key(grid, sort, span.node)
      .map(i => SortMark { direction: sort.keys[i].direction, priority: i + 1 }),
    has_focus: focus is some(spot) and is_in_span(grid, spot, span),
    collapse: collapse_of(grid, span.node),
  }
}

fn collapse_of(grid: Grid, node: Size) -> Collapse {
  if grid.catalog.nodes[node].summary is none { return :cannot_collapse }
  if grid.collapsed.has(node) { :collapsed } else { :expanded }
}

// Returns the place in the sort list of the column whose mark a node carries.
fn marked_key(grid: Grid, sort: SortList, number: Size) -> Size? {
  node = grid.catalog.nodes[number]
  if not grid.collapsed.has(number) { return sort.find(node.id) }
  try sort.keys.find_where(key => {
    grid.catalog.find_column(key.id) is some(column)
      and node.has(column)
      and grid.folded.has(column)
  })
}

fn is_in_span(grid: Grid, spot: Spot, span: Span) -> Bool {
  grid.catalog.node_at(spot.column, spot.row) == span.node
    and grid.layout.drawn[span.first..span.end].any(slot => slot.column == spot.column)
}

// Where something that's being dragged would land.

import ./catalog { Node }
import ./grid { Drop, Grid }
import ./layout { Span }
import ./moves { extent, moving_whole }
import ./refusal { Refusal }
import ./slots { Side }

// The line that shows where a release would put what's being dragged.
pub data Marker {
  // If the place is scrolled out of sight, this is the edge of the scrolling columns on that side.
  x: Int,
  y: Int,
  height: Int,
  // If there is one, a release here would change nothing, and would be refused for this reason.
  refusal: Refusal?,
}

// Returns the place nearest to x that keeps the inseparable groups together.
pub fn drop_at(grid: Grid, node: Node, x: Int) -> Drop {
  layout = grid.layout
  whole = whole_of(grid, node)
  position = nearest_position(grid, x)

  if grid.catalog.fence(whole) is some(fence) {
    (first, end) = extent(layout.drawn, slot => fence.has(slot.column))
    if position < first { return drop_at_fence(grid, whole, first, :left) }
    if position >= end { return drop_at_fence(grid, whole, end - 1, :right) }
  }

  span = layout.span_at(obstacle_row(grid, whole, position), position)
  offset = x - grid.pane(layout.region_at(position)).shift
  is_left = offset - layout.edges[span.first] < layout.edges[span.end] - offset
  drop_beside(grid, span, if is_left { :left } else { :right })
}

// Returns the place that's one step to the side of the node's cell at this position. There's none
// at the end of a region or of an inseparable group, or for a group that's in several regions.
pub fn step_from(grid: Grid, node: Node, position: Size, side: Side) -> Drop? {
  drawn = grid.layout.drawn
  whole = whole_of(grid, node)
  region = drawn[position].region
  if grid.slots.any(
    slot => whole.has(slot.column) and not slot.is_hidden and slot.region != region
  ) {
    return none
  }

  own = run_at(grid, whole.depth, position)
  next = if side == :left { own.first - 1 } else { own.end }

  neighbor = try drawn.get(next)
  if neighbor.region != region { return none }
  if grid.catalog.fence(whole) is some(fence) and not fence.has(neighbor.column) { return none }
  drop_beside(grid, run_at(grid, obstacle_row(grid, whole, next), next), side)
}

// Returns the span that would be over a position if all the frozen columns had room.
fn run_at(grid: Grid, row: Size, position: Size) -> Span {
  drawn = grid.layout.drawn
  node = grid.catalog.node_at(drawn[position].column, row)
  is_inside = drawn.map(slot => {
    grid.catalog.nodes[node].has(slot.column) and slot.region == drawn[position].region
  })

  before = is_inside[..position].find_last_where(each => not each) else -1
  length = is_inside[position..].find(false) else (drawn.size - position)
  Span { node, first: before + 1, end: position + length }
}

fn nearest_position(grid: Grid, x: Int) -> Size {
  pane = grid.pane_at(x)
  (first, end) = grid.layout.positions_of(pane.region)

  // If nothing scrolls, the space between the frozen sides goes with the left one.
  if first == end { return max(first - 1, 0) }
  offset = x.clamp(0, max(grid.width - 1, 0)) - pane.shift
  first + grid.layout.edges[first + 1..end].partition_point(edge => edge <= offset)
}

// Returns the row of the cell over a position that a node passes in one step. A column passes one
// column or one inseparable group. A group also passes the whole of another group in its row.
fn obstacle_row(grid: Grid, whole: Node, position: Size) -> Size {
  catalog = grid.catalog
  block = catalog.nodes[catalog.block(grid.layout.drawn[position].column, catalog.fence(whole))]
  if whole.is_group { min(whole.depth, block.depth) } else { block.depth }
}

fn drop_beside(grid: Grid, span: Span, side: Side) -> Drop {
  position = if side == :left { span.first } else { span.end - 1 }
  Drop {
    column: grid.layout.drawn[position].column,
    row: grid.catalog.nodes[span.node].depth,
    side,
  }
}

// The position is at one end of the inseparable group that `whole` can't leave.
fn drop_at_fence(grid: Grid, whole: Node, position: Size, side: Side) -> Drop {
  Drop {
    column: grid.layout.drawn[position].column,
    row: obstacle_row(grid, whole, position),
    side,
  }
}

// Returns all that moves with a node, which may be a collapsed or an inseparable group over it.
fn whole_of(grid: Grid, node: Node) -> Node {
  moving_whole(grid.catalog, grid.slots, grid.collapsed_over(node))
}

// Returns none if a release at x would leave the node where it is.
pub fn marker_at(grid: Grid, node: Node, x: Int) -> Marker? {
  drop = drop_at(grid, node, x)
  var refusal: Refusal? = none
  is_change = grid.would_move(node, drop) catch reason {
    refusal = reason
    true
  }

  if not is_change { return none }

  position = grid.layout.position_of(drop.column)
  pane = grid.pane(grid.layout.region_at(position))
  edge = grid.layout.edges[if drop.side == :left { position } else { position + 1 }] + pane.shift
  y = whole_of(grid, node).depth * grid.options.row_height
  Marker { x: edge.clamp(pane.x, pane.x + pane.width), y, height: grid.height() - y, refusal }
}

// Returns the side to scroll toward while something is held at x, if there's more to see there.
pub fn scroll_side_at(grid: Grid, x: Int) -> Side? {
  // Over the frozen columns, the user is aiming at them.
  pane = grid.pane_at(x)
  if pane.region != :scrolling { return none }

  // The zones leave a place to rest in the middle, however narrow the pane is.
  zone = min(grid.options.auto_scroll_width, pane.width / 3)
  if x < pane.x + zone and grid.scroll > 0 { return :left }
  if x >= pane.x + pane.width - zone and grid.scroll < grid.max_scroll() { return :right }
  none
}

// The columns as they're arranged now, seen through a viewport.

import ./catalog { Catalog, Length, Node, Pixels, Region, nearest_width }
import ./folding { deciding_group, folded_columns }
import ./hiding
import ./layout { Layout }
import ./moves
import ./pieces { end_of_piece }
import ./refusal { Refusal }
import ./slots {
  Side, Slot, columns_are_sound, drawn_alike, frozen_width, groups_are_together, index_of, kinship,
  region_width, same_columns, split_group, stays_sound, visible_columns,
}

pub data Options {
  row_height: Length = 32,
  // The frozen columns have to leave this much of the viewport for the others.
  min_scroll_width: Pixels = 100,
  // How far a resize grip reaches on each side of a column's edge.
  grip_width: Pixels = 4,
  // How far the pointer may stray, in any direction, and still make a click.
  click_tolerance: Pixels = 4,
  // How near a drag has to come to an end of the scrolling columns to ask for a scroll.
  auto_scroll_width: Pixels = 32,
  // How much one key press changes a width by.
  resize_step: Length = 10,
}

// The part of the viewport in which one region is drawn.
pub data Pane {
  region: Region,
  x: Int,
  width: Int,
  // Adding this to one of the layout's edges gives its place in the viewport.
  shift: Int,
}

// A place to drop something: on one side of the cell that's over a drawn column in a row, and in
// that column's region. The column is the last one of the cell on that side.
pub data Drop { column: Size, row: Size, side: Side }

pub type Grid {
  pub readonly catalog: Catalog,
  pub readonly options: Options,
  pub readonly slots: List<Slot>,
  // The groups that are collapsed, by their nodes, and the columns that they fold.
  pub readonly collapsed: Set<Size>,
  pub readonly folded: Set<Size>,
  pub readonly width: Pixels,
  pub readonly layout: Layout,
  pub readonly scroll: Int = 0,
}
  // The layout is never out of date, so what's proved of it is true of every frame.
  claim identical(@folded, folded_columns(@catalog, @collapsed, @slots))
  claim @layout == Layout.new(@catalog, @slots, @folded, frozen_room(@width, @options))
  // No column is ever lost, doubled, or given a width outside its limits.
  claim columns_are_sound(@catalog, @slots)
  // Whatever is laid out as frozen leaves the room to scroll.
  claim @layout.frozen_fits(max(@width - @options.min_scroll_width, 0))
  // An inseparable group stays together, in one region.
  claim groups_are_together(@catalog, @slots)

pub fn Grid.new(
  take catalog: Catalog,
  take slots: List<Slot>,
  take collapsed: Set<Size>,
  width: Pixels,
  options: Options,
) -> Grid {
  proved require columns_are_sound(catalog, slots), groups_are_together(catalog, slots)

  hiding.mend_neighbors(catalog, edit slots)
  (folded, layout) = laid_out(catalog, slots, collapsed, frozen_room(width, options))
  Grid { catalog, options, slots, collapsed, folded, width, layout }
}

// Returns the columns that the collapsed groups fold, and the layout of those that are left.
fn laid_out(
  catalog: Catalog,
  slots: [Slot],
  collapsed: Set<Size>,
  room: Pixels,
) -> (Set<Size>, Layout) {
  folded = folded_columns(catalog, collapsed, slots)
  layout = Layout.new(catalog, slots, folded, room)
  (folded, layout)
}

// Returns the most that the frozen columns may take of a viewport.
fn frozen_room(width: Pixels, options: Options) -> Pixels {
  claim result == 0 or width - result == options.min_scroll_width

  max(width - options.min_scroll_width, 0)
}

pub fn Grid.height(self) -> Int { @layout.rows.size * @options.row_height }
pub fn Grid.max_scroll(self) -> Int { max(@layout.total_width() - @width, 0) }

pub fn Grid.scroll_to(edit self, scroll: Int) { @scroll = scroll.clamp(0, @max_scroll()) }

// Scrolls as little as it takes to show a drawn column, or its left part if it's too wide.
pub fn Grid.scroll_into_view(edit self, column: Size) {
  position = @layout.position_of(column)
  if @layout.region_at(position) != :scrolling { return }

  pane = @pane(:scrolling)
  least = @layout.edges[position + 1] - (pane.x + pane.width)
  most = @layout.edges[position] - pane.x
  @scroll_to(min(max(@scroll, least), most))
}

pub fn Grid.set_width(edit self, width: Pixels) {
  if width == @width { return }
  @layout = Layout.new(@catalog, @slots, @folded, frozen_room(width, @options))
  @width = width
  @scroll_to(@scroll)
}

fn Grid.arrange(edit self, take slots: List<Slot>) {
  proved require columns_are_sound(@catalog, slots), groups_are_together(@catalog, slots)

  hiding.mend_neighbors(@catalog, edit slots)
  @set_slots(slots)
}

fn Grid.set_slots(edit self, take slots: List<Slot>) {
  proved require columns_are_sound(@catalog, slots), groups_are_together(@catalog, slots)

  (@folded, @layout) = laid_out(@catalog, slots, @collapsed, frozen_room(@width, @options))
  @slots = slots
  @scroll_to(@scroll)
}

pub fn Grid.width_of(self, column: Size) -> Length { @slots[index_of(@slots, column)].width }

// Gives a column the nearest width to `wanted` that it may have. It may always go back to `start`,
// the width that it had when the resize began, even if the frozen columns are short of room.
pub fn Grid.resize(edit self, column: Size, wanted: Int, start: Length) {
  var slots = @slots
  at = index_of(slots, column)
  spare = frozen_room(@width, @options) - frozen_width(slots, @folded)
  needs_room = slots[at].region != :scrolling and slots[at].is_drawn(@folded)
  room = if needs_room { max(start, slots[at].width + spare) } else { wanted }
  slots[at].width = nearest_width(@catalog.columns[column], min(wanted, room))
  @set_slots(slots)
}

// Returns the node with this id, if it has something to be seen.
pub fn Grid.visible_node(self, id: Str) -> Node fails Refusal {
  node = @catalog.nodes[@catalog.node_named(id)]
  if not @layout.drawn.any(slot => node.has(slot.column)) { fail :not_visible(id) }
  node
}

// Returns the place on one side of all of a node's drawn columns. It has to have one.
pub fn Grid.beside(self, node: Node, side: Side) -> Drop {
  (first, end) = moves.extent(@layout.drawn, slot => node.has(slot.column))
  Drop {
    column: @layout.drawn[if side == :left { first } else { end - 1 }].column,
    row: node.depth,
    side,
  }
}

// Returns false if the node was there already.
pub fn Grid.move(edit self, node: Node, drop: Drop) -> Bool fails Refusal {
  @rearrange(@after_move(node, drop))
}

// Says what `move` would.
pub fn Grid.would_move(self, node: Node, drop: Drop) -> Bool fails Refusal {
  @would_accept(@after_move(node, drop))
}

fn Grid.after_move(self, node: Node, drop: Drop) -> List<Slot> fails Refusal {
  moves.moved(@catalog, @slots, @collapsed_over(node), @past_folded(drop), drop.side)
}

// Returns the column that a drop lands beside, since its cell may go on with folded ones.
fn Grid.past_folded(self, drop: Drop) -> Size {
  if @folded.is_empty() { return drop.column }

  // A side that's short of room may cut a group's cell in its midst. The drop is then inside it.
  position = @layout.position_of(drop.column)
  next = @layout.drawn.get(if drop.side == :left { position - 1 } else { position + 1 })
  row = max(drop.row, kinship(@catalog, @layout.drawn[position], next))

  node = @collapsed_over(@catalog.nodes[@catalog.node_at(drop.column, row)])
  end_of_piece(@slots, node, drop.column, drop.side)
}

// Returns false if the node was there already.
pub fn Grid.freeze(edit self, node: Node, region: Region) -> Bool fails Refusal {
  @rearrange(moves.frozen(@catalog, @slots, @collapsed_over(node), region))
}

// Puts a side's freeze line just past a node's drawn columns. Returns false if it was there
// already.
pub fn Grid.freeze_up_to(edit self, node: Node, side: Side) -> Bool fails Refusal {
  // The line cuts neither an inseparable group nor a piece of a collapsed one.
  whole = @catalog.outermost_block(@collapsed_over(node))
  inward: Side = if side == :left { :right } else { :left }
  innermost = end_of_piece(@slots, whole, @beside(node, inward).column, inward)
  @rearrange(moves.frozen_up_to(@catalog, @slots, innermost, side))
}

// Every move and freeze goes through here.
fn Grid.rearrange(edit self, take proposed: List<Slot>) -> Bool fails Refusal {
  proved require same_columns(proposed, @slots)

  claim if fails { identical(self, old self) }
  claim if succeeds and not result { identical(self, old self) }
  claim if succeeds and result { visible_columns(@slots) == visible_columns(old proposed) }
  claim @keeps_room(old self)

  if not @would_accept(proposed) { return false }
  proof stays_sound(@catalog, @slots, proposed)
  spec folded = folded_columns(@catalog, @collapsed, proposed)
  @arrange(proposed)
  proof drawn_alike(@slots, old proposed, folded)
  true
}

// Neither frozen side has grown, unless there's still room to scroll.
pub spec fn Grid.keeps_room(self, before: Grid) -> Bool {
  frozen_width(@slots, @folded) + @options.min_scroll_width <= @width
    or (region_width(@slots, @folded, :left) <= region_width(before.slots, before.folded, :left)
      and region_width(@slots, @folded, :right)
        <= region_width(before.slots, before.folded, :right))
}

// Returns false if an arrangement has the same visible columns as this one, in the same places.
// Fails if it breaks a rule.
fn Grid.would_accept(self, proposed: [Slot]) -> Bool fails Refusal {
  if @has_visible(proposed.filter(slot => not slot.is_hidden)) { return false }
  if split_group(@catalog, proposed) is some(group) { fail :splits_group(@catalog.nodes[group].id) }

  folded = folded_columns(@catalog, @collapsed, proposed)
  freezes_more = region_width(proposed, folded, :left) > region_width(@slots, @folded, :left)
    or region_width(proposed, folded, :right) > region_width(@slots, @folded, :right)
  if freezes_more and frozen_width(proposed, folded) > frozen_room(@width, @options) {
    fail :no_room
  }

  true
}

// Whether these are just its visible slots. With nothing folded, the layout has those already.
fn Grid.has_visible(self, slots: [Slot]) -> Bool {
  if @folded.is_empty() { return slots == @layout.drawn }
  slots == @slots.filter(slot => not slot.is_hidden)
}

pub fn Grid.hide(edit self, node: Node) fails Refusal {
  @arrange(hiding.after_hiding(@catalog, @slots, node))
}

// This is never refused. If a frozen column has no room when it returns, the layout lets it scroll.
pub fn Grid.show(edit self, node: Node) { @arrange(hiding.after_showing(@catalog, @slots, node)) }

// Collapses or expands a group that has a summary. Like showing, this needs no room.
pub fn Grid.toggle(edit self, group: Size) {
  if @collapsed.has(group) { _ = @collapsed.swap_remove(group) } else { @collapsed.add(group) }
  (@folded, @layout) = laid_out(@catalog, @slots, @collapsed, frozen_room(@width, @options))
  @scroll_to(@scroll)
}

// Returns the outermost collapsed group over a node, or else the node. It has to have a column.
pub fn Grid.collapsed_over(self, node: Node) -> Node {
  group = @catalog.groups_above(node).first_where(above => @collapsed.has(above)) else return node
  @catalog.nodes[group]
}

// Returns the stand-in of the collapsed group over a column, or if there's none, the column.
pub fn Grid.stand_in_for(self, column: Size) -> Size {
  group = @catalog.nodes[deciding_group(@catalog, @collapsed, column) else return column]
  @layout.drawn.first_where(slot => group.has(slot.column))?.column else column
}

pub fn Grid.has_folded(self, node: Node) -> Bool { @folded.any(column => node.has(column)) }

pub fn Grid.pane(self, region: Region) -> Pane {
  left_line = @layout.left_width()
  right_line = @width - @layout.right_width()
  match region {
    :left => Pane { region, x: 0, width: left_line, shift: 0 }
    :scrolling => Pane { region, x: left_line, width: right_line - left_line, shift: -@scroll }
    :right => Pane {
      region,
      x: right_line,
      width: @width - right_line,
      shift: @width - @layout.total_width(),
    }
  }
}

// Returns the pane that has x, or the scrolling one if x is beyond a side that has nothing frozen.
pub fn Grid.pane_at(self, x: Int) -> Pane {
  for region in [Region.left, :right] {
    pane = @pane(region)
    is_inside = if region == :left { x < pane.width } else { x >= pane.x }
    if is_inside and pane.width > 0 { return pane }
  }

  @pane(:scrolling)
}

// Returns the positions first..end of the columns that have a pixel in from..to within a pane.
pub fn Grid.positions_in(self, pane: Pane, from: Int, to: Int) -> (Size, Size) {
  start = max(from, pane.x) - pane.shift
  stop = min(to, pane.x + pane.width) - pane.shift
  if start >= stop { return (0, 0) }

  (first, end) = @layout.positions_of(pane.region)
  (
    first + @layout.edges[first + 1..end + 1].partition_point(edge => edge <= start),
    first + @layout.edges[first..end].partition_point(edge => edge < stop),
  )
}

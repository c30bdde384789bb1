// The header of a wide table: dragging, resizing, freezing, hiding and sorting columns under nested
// groups, which may collapse to a summary column.
//
// Describe the columns to Header.new, pass pointer and key events to `handle`, and draw what
// `frame` returns. The package draws nothing and saves nothing itself.

pub module

import json
import ./core/catalog { Catalog, Node }
import ./core/dropping
import ./core/events
import ./core/focusing
import ./core/frame
import ./core/gestures { Gesture }
import ./core/grid { Grid }
import ./core/keyboard
import ./core/preferences
import ./core/refusal
import ./core/restoring
import ./core/saving { Baseline }
import ./core/slots
import ./core/sorting { SortList }
import ./core/targets { Spot }
import ./core/turnover

// What the caller describes.
pub type Column = catalog.Column
pub type Group = catalog.Group
pub type Item = catalog.Item
pub type Region = catalog.Region
pub type Length = catalog.Length
pub type Pixels = catalog.Pixels
pub type Options = grid.Options
pub type BadDescription = catalog.BadDescription

// What the caller passes in.
pub type Event = events.Event
pub type Pointer = events.Pointer
pub type Coordinate = events.Coordinate
pub type Key = events.Key
pub type KeyPress = events.KeyPress

// What the caller draws.
pub type Frame = frame.Frame
pub type Cell = frame.Cell
pub type SortMark = frame.SortMark
pub type Collapse = frame.Collapse
pub type Drag = frame.Drag
pub type Marker = dropping.Marker
pub type Side = slots.Side

// What the caller acts on.
pub type Outcome = events.Outcome
pub type Direction = sorting.Direction
pub type SortKey = sorting.SortKey
pub type Refusal = refusal.Refusal

// What the caller saves.
pub type Preferences = preferences.Preferences
pub type ColumnPreference = preferences.ColumnPreference
pub type Membership = preferences.Membership
pub type Limit = preferences.Limit

// A column as it is now, for a menu or for the table's body.
pub data ColumnState {
  id: Text,
  label: Text,
  width: Length,
  region: Region,
  is_hidden: Bool,
  // It isn't hidden, but a collapsed group leaves it out. Only a column that's neither is drawn.
  is_folded: Bool = false,
}

pub ColumnState is Shown {
  fn text(self) -> Text {
    var line = "{json.quote(@id)}: label {json.quote(@label)}, {@region}, {@width} wide"
    if @is_hidden { line.add(", hidden") }
    if @is_folded { line.add(", folded") }
    line
  }
}

// A place beside a column or a group, which is named by its id.
pub type Place = before(Text) | after(Text)

// What's under a pointer: the cell of a column or group, or the grip that resizes a column.
pub type Hit = cell(Text) | grip(Text)

pub Hit is Shown {
  fn text(self) -> Text {
    match self {
      :cell(id) => "cell({json.quote(id)})"
      :grip(id) => "grip({json.quote(id)})"
    }
  }
}

pub type Header {
  grid: Grid,
  sort: SortList,
  baseline: Baseline,
  gesture: Gesture = :idle,
  focus: Spot? = none,
}
  // Only a new description changes which columns there are, or their limits.
  claim every pub method except [set_columns] { @described() == (old self).described() }
  // No call that resizes, moves, freezes, hides, shows, collapses or expands changes the sort.
  claim every pub method except [handle, set_sort, cycle_sort, restore, set_columns] {
    @sort == old @sort
  }
  // No call that resizes, moves, freezes, hides, shows or sorts collapses or expands a group.
  claim every pub method except [handle, collapse, expand, restore, set_columns] {
    identical(@grid.collapsed, old @grid.collapsed)
  }

// The columns of the last description that was accepted.
spec fn Header.described(self) -> [Column] { @grid.catalog.columns }

// Makes a header for a viewport that's `width` pixels wide.
pub fn Header.new(items: [Item], width: Pixels, options: Options = Options {}) -> Header
    fails BadDescription {
  claim if succeeds { result.described() == catalog.columns_in(items) }

  arranged(Catalog.new(items), Preferences {}, width, options)
}

fn arranged(
  take described: Catalog,
  take saved: Preferences,
  width: Pixels,
  options: Options,
) -> Header {
  claim result.described() == (old described).columns

  sort = restoring.restored_sort(described, saved)
  columns = turnover.settled_slots(described, edit saved)
  collapsed = restoring.restored_collapsed(described, saved)
  view = Grid.new(described, columns, collapsed, width, options)
  baseline = Baseline.new(saved, view.slots)
  Header { grid: view, sort, baseline }
}

// Returns what to draw. The cells in view are found by a binary search.
pub fn Header.frame(self) -> Frame {
  // Whatever is drawn as frozen leaves the room to scroll.
  claim result.left_width + result.right_width
    <= max(@grid.width - @grid.options.min_scroll_width, 0)

  frame.frame_of(@grid, @sort, @gesture, @focus)
}

// Takes a pointer or key event, and says what it did.
pub fn Header.handle(edit self, event: Event) -> Outcome {
  // A caller who doesn't draw again misses nothing.
  claim if result == :ignored { identical(self, old self) }

  // The caller is always told when the sort changes.
  claim result == :sorted or @sort == old @sort

  // Only a click, Enter or Space can change it.
  claim @sort == old @sort
    or (event is :release(pointer) and (old self).is_near_press(pointer) == true)
    or event is :key(KeyPress { key: :enter | :space, .. })

  // The same goes for collapsing and expanding, which leave the columns as they were.
  claim if result is :collapsed(_) | :expanded(_) {
    @grid.slots == old @grid.slots
      and ((event is :release(pointer) and (old self).is_near_press(pointer) == true)
        or event is :key(KeyPress { key: :enter | :space, .. }))
  } else {
    identical(@grid.collapsed, old @grid.collapsed)
  }

  // A pointer that strays is no longer making a click, even if it comes back.
  claim if event is :drag(pointer) and (old self).is_near_press(pointer) == false {
    not @is_clicking()
  }

  claim if result is :moved(_) { @grid.keeps_room(old @grid) }

  outcome = match event {
    :press(pointer) => @gesture.press(edit @grid, pointer)
    :drag(pointer) => @gesture.drag(edit @grid, pointer)
    :release(pointer) => @gesture.release(edit @grid, edit @sort, pointer)
    :cancel | :key(KeyPress { key: :escape, .. }) => @gesture.cancel(edit @grid)
    :key(_) if not @is_idle() => :ignored
    :key(press) => keyboard.press_key(edit @grid, edit @sort, edit @focus, press)
  }

  match outcome {
    :handled => if event is :press(_) and @gesture is :pressed(press) { @focus = press.spot }
    :sorted => @baseline.note_sort(@sort.keys)
    :moved(id) => @note_move(id)
    :resized(_) | :hid(_) => @note_columns()
    :collapsed(id) => @note_collapsed(id, true)
    :expanded(id) => @note_collapsed(id, false)
    :ignored | :refused(_) => {}
  }

  outcome
}

fn Header.note_columns(edit self) { @baseline.note_columns(@grid.catalog, @grid.slots) }

fn Header.note_move(edit self, id: Str) {
  node = @grid.catalog.find(id) else panic("what was moved is in the table")
  whole = @grid.collapsed_over(@grid.catalog.nodes[node])
  @baseline.note_move(@grid.catalog, @grid.slots, :node(whole))
}

// Returns the id of the column or group that keys act on.
pub fn Header.focused(self) -> Text? { (try @focus).node(@grid).id }

// Gives the focus to a column or group, and scrolls it into view.
pub fn Header.focus_on(edit self, id: Str) fails Refusal {
  node = @grid.visible_node(id)
  column = @grid.beside(node, :left).column
  @focus = Spot { column, row: if node.is_group { node.depth } else { @grid.layout.rows.size - 1 } }
  scroll = @grid.scroll
  @grid.scroll_into_view(column)
  if @grid.scroll != scroll { @gesture.keep_scroll(@grid.scroll) }
}

pub fn Header.clear_focus(edit self) { @focus = none }

// Returns what a press at this point would take hold of, for choosing a cursor or opening a menu.
pub fn Header.hit(self, x: Coordinate, y: Coordinate) -> Hit? {
  match try targets.target_at(@grid, x, y) {
    :cell(spot) => :cell(spot.node(@grid).id)
    :grip(grip) => :grip(@grid.catalog.columns[grip.column].id)
  }
}

// Returns all the columns from left to right, with each hidden one where it would return.
pub fn Header.columns(self) -> List<ColumnState> {
  // Each described column is there once, with a width that's within its limits.
  claim is_permutation(result.map(state => state.id), @described().map(column => column.id))
  claim every state in result {
    any column in @described() {
      column.id == state.id and column.min_width <= state.width <= column.max_width
    }
  }

  // They have the grid's order and regions, in which each inseparable group is together.
  claim every at, slot in @grid.slots {
    result.get(at) is some(state)
      and @described().get(slot.column)?.id == state.id
      and state.region == slot.region
      and state.is_hidden == slot.is_hidden
  }

  proof slots.has_each_id(@grid.catalog, @grid.slots)
  @grid.slots.map(slot => {
    column = @grid.catalog.columns[slot.column]
    ColumnState {
      id: column.id,
      label: column.label,
      width: slot.width,
      region: slot.region,
      is_hidden: slot.is_hidden,
      is_folded: @grid.folded.has(slot.column),
    }
  })
}

// A scroll that's beyond either end stops at that end. It stands if a resize is then undone, unless
// it changed nothing, since a page may only be echoing the frame's scroll.
pub fn Header.scroll_to(edit self, scroll: Int) {
  claim if @grid.scroll == old @grid.scroll { identical(self, old self) }

  before = @grid.scroll
  @grid.scroll_to(scroll)
  if @grid.scroll != before { @gesture.keep_scroll(@grid.scroll) }
}

// Call this when the viewport's width changes.
pub fn Header.set_width(edit self, width: Pixels) { @grid.set_width(width) }

// Returns the columns to sort the rows by, with the highest priority first. Hidden ones count too.
pub fn Header.sort_keys(self) -> [SortKey] { @sort.keys }

// Replaces the sort list, as a menu's "Sort descending" would.
pub fn Header.set_sort(edit self, keys: [SortKey]) fails Refusal {
  for key in keys { _ = @sortable_column(key.id) }
  @sort = SortList.new(keys)
  @baseline.note_sort(@sort.keys)
}

// Does what a click on the column does, or with `keeps_others`, a click with Shift.
pub fn Header.cycle_sort(edit self, id: Str, keeps_others: Bool = false) fails Refusal {
  first = @sortable_column(id).first_direction
  @sort.cycle(id, first, keeps_others)
  @baseline.note_sort(@sort.keys)
}

fn Header.sortable_column(self, id: Str) -> read Column fails Refusal {
  column = @grid.catalog.columns[@grid.catalog.column_named(id)]
  if not column.can_sort { fail :not_allowed(id) }
  column
}

// The next eight methods are for menus. Each one first cancels any gesture that's under way.

// Gives a column the nearest width that its limits allow, and returns it. A frozen column stops
// growing where it would leave too little room to scroll.
pub fn Header.resize(edit self, id: Str, width: Int) -> ignorable Length fails Refusal {
  @gesture.cancel(edit @grid)
  column = @grid.catalog.column_named(id)
  if not @grid.catalog.columns[column].can_resize { fail :not_allowed(id) }
  @grid.resize(column, width, @grid.width_of(column))
  @note_columns()
  @grid.width_of(column)
}

// Moves a column or a whole group. It joins the region of the column that it's put beside.
pub fn Header.move(edit self, id: Str, place: Place) fails Refusal {
  claim if (old self).is_idle() { @grid.keeps_room(old @grid) }

  @gesture.cancel(edit @grid)
  node = @grid.visible_node(id)
  drop = match place {
    :before(other) => @grid.beside(@grid.visible_node(other), :left)
    :after(other) => @grid.beside(@grid.visible_node(other), :right)
  }

  _ = @grid.move(node, drop)
  @note_move(id)
}

// Freezes a column or a whole group at one side, or with :scrolling, unfreezes it. A column of an
// inseparable group takes the group with it.
pub fn Header.freeze(edit self, id: Str, region: Region) fails Refusal {
  claim if (old self).is_idle() { @grid.keeps_room(old @grid) }

  @gesture.cancel(edit @grid)
  node = @grid.visible_node(id)
  if @grid.freeze(node, region) { return @note_move(id) }
  whole = @grid.catalog.outermost_block(@grid.collapsed_over(node))
  @baseline.note_idle_freeze(@grid.catalog, whole, region)
}

// Moves one side's freeze line to just past a column or a group, so that the side has everything up
// to it and nothing more. The line goes on to the end of an inseparable or collapsed group.
pub fn Header.freeze_up_to(edit self, id: Str, side: Side) fails Refusal {
  claim if (old self).is_idle() { @grid.keeps_room(old @grid) }
  claim if (old self).is_idle() and fails { identical(self, old self) }

  // The visible columns keep their order.
  claim slots.visible_columns(@grid.slots) == slots.visible_columns(old @grid.slots)

  @gesture.cancel(edit @grid)
  _ = @grid.freeze_up_to(@grid.visible_node(id), side)
  @baseline.note_move(@grid.catalog, @grid.slots, :freeze_line(side))
}

// Hides a column, or all of a group's columns.
pub fn Header.hide(edit self, id: Str) fails Refusal {
  @gesture.cancel(edit @grid)
  @grid.hide(@node_named(id))
  @note_columns()
  @keep_focus_drawn()
}

// Shows a column, or all of a group's columns. Each returns beside its old neighbor.
pub fn Header.show(edit self, id: Str) fails Refusal {
  @gesture.cancel(edit @grid)
  @grid.show(@node_named(id))
  @note_columns()
  @keep_focus_drawn()
}

// Collapses a group to its summary column. It may be collapsed already.
pub fn Header.collapse(edit self, id: Str) fails Refusal {
  claim if succeeds { @is_collapsed(id) }
  claim if (old self).is_idle() { @grid.slots == old @grid.slots }

  @set_collapsed(id, true)
}

// Expands a group that has a summary. Its hidden columns stay hidden.
pub fn Header.expand(edit self, id: Str) fails Refusal {
  claim if succeeds { not @is_collapsed(id) }
  claim if (old self).is_idle() { @grid.slots == old @grid.slots }

  @set_collapsed(id, false)
}

fn Header.set_collapsed(edit self, id: Str, is_collapsed: Bool) fails Refusal {
  @gesture.cancel(edit @grid)
  group = @grid.catalog.node_named(id)
  if @grid.catalog.nodes[group].summary is none { fail :cannot_collapse(id) }
  if @grid.collapsed.has(group) == is_collapsed { return }
  @grid.toggle(group)
  @note_collapsed(id, is_collapsed)
}

fn Header.note_collapsed(edit self, id: Str, is_collapsed: Bool) {
  @baseline.note_collapsed(id, is_collapsed)
  @keep_focus_drawn()
}

fn Header.keep_focus_drawn(edit self) {
  if @focus is some(spot) { @focus = focusing.nearest_drawn(@grid, spot) }
}

// Returns what the user has chosen, to be saved. A resize that's under way doesn't count yet.
pub fn Header.preferences(self) -> Preferences { @baseline.preferences }

// Replaces the user's choices with saved ones, which may be for other columns than these. An empty
// Preferences puts everything back as it was described. The sort list may change.
pub fn Header.restore(edit self, take saved: Preferences) { @rebuild(@grid.catalog, saved) }

// Replaces the description, and keeps the user's choices. The sort list may change. If the
// description is the same as before, this does nothing, and a gesture carries on.
pub fn Header.set_columns(edit self, items: [Item]) fails BadDescription {
  claim @described() == if succeeds { catalog.columns_in(items) } else { (old self).described() }

  described = Catalog.new(items)
  if described.is_same_as(@grid.catalog) { return }
  @rebuild(described, @preferences())
}

fn Header.rebuild(edit self, take described: Catalog, take saved: Preferences) {
  @gesture.cancel(edit @grid)
  scroll = @grid.scroll
  focused = @focused()
  self = arranged(described, saved, @grid.width, @grid.options)

  // If what had the focus is gone or hidden, nothing has it now.
  if focused is some(id) {
    @refocus(id) catch _ {}
  }

  @scroll_to(scroll)
}

// Gives the focus to a column or group, or to the collapsed group that has folded it away.
fn Header.refocus(edit self, id: Str) fails Refusal {
  node = @node_named(id)
  @focus_on(id) catch reason {
    if not @grid.has_folded(node) { fail reason }
    @focus_on(@grid.collapsed_over(node).id)
  }
}

fn Header.node_named(self, id: Str) -> Node fails Refusal {
  @grid.catalog.nodes[@grid.catalog.node_named(id)]
}

// Whether no gesture is under way. While one is, the caller should capture the pointer.
pub fn Header.is_idle(self) -> Bool { @gesture is :idle }

spec fn Header.is_collapsed(self, id: Str) -> Bool {
  @grid.catalog.find(id) is some(group) and @grid.collapsed.has(group)
}

internal spec fn Header.has_same_collapsed(self, before: Header) -> Bool {
  identical(@grid.collapsed, before.grid.collapsed)
}

// Whether a release could now be a click.
internal spec fn Header.is_clicking(self) -> Bool { @gesture is :pressed(_) }

// The scroll that undoing a resize would go back to, if one is under way.
internal spec fn Header.held_scroll(self) -> Int? {
  if @gesture is :resizing(resize) { resize.old_scroll } else { none }
}

// Whether a pointer is within click_tolerance of its press. It's none unless that pointer is
// holding a cell.
spec fn Header.is_near_press(self, pointer: Pointer) -> Bool? {
  if @gesture is :pressed(press) and press.start.id == pointer.id {
    (pointer.x - press.start.x).abs() <= @grid.options.click_tolerance
      and (pointer.y - press.start.y).abs() <= @grid.options.click_tolerance
  } else {
    none
  }
}

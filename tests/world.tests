// Small random tables and random things to do to them. Everything is a few pixels wide, so that
// edges, grips and limits are often met.

import json
import random { Rng }
import tableheader {
  Cell, Column, ColumnState, Event, Group, Header, Item, Key, KeyPress, Options, Pointer,
  Preferences, Refusal, Region, Side,
}

pub const options = Options {
  row_height: 2,
  min_scroll_width: 8,
  grip_width: 1,
  click_tolerance: 1,
}

// A description, with the same facts in a form that's easy to check against.
pub data Table {
  items: List<Item> = [],
  columns: Map<Text, Column> = Map(),
  // For each column, its groups from the outermost, and then the column itself.
  paths: Map<Text, List<Text>> = Map(),
  groups: List<Text> = [],
  inseparable: List<Text> = [],
  has_summaries: Bool = false,
}

pub fn Table.is_in(self, column: Str, id: Str) -> Bool { @paths[column].any(each => each == id) }

pub fn Table.shared_groups(self, a: Str, b: Str) -> Int {
  @paths[a].count(group => @is_in(b, group))
}

// Returns a column's outermost inseparable group, or else the column.
pub fn Table.block_of(self, column: Str) -> Text {
  @paths[column].first_where(group => @inseparable.has(group)) else Text(column)
}

// Whether a column is locked, or is inseparable from one that is.
pub fn Table.is_region_locked(self, id: Str) -> Bool {
  @columns.any((other, column) => not column.can_move and @is_in(other, @block_of(id)))
}

// Returns the same table with each column changed, or left out if `change` returns none.
pub fn Table.changed(self, change: fn(Column) -> Column?) -> Table {
  columns = Map.of(@columns.values().filter_map(each => change(each)), each => (each.id, each))
  Table { ..self, items: with_columns(@items, columns), columns }
}

fn with_columns(items: [Item], columns: Map<Text, Column>) -> List<Item> {
  var kept = List<Item>()
  for item in items {
    match item {
      :column(column) => if columns.get(column.id) is some(changed) { kept.push(:column(changed)) }
      :group(group) => {
        summary = if group.summary is some(id) and columns.has(id) { group.summary } else { none }
        is_collapsed = group.is_collapsed and summary is not none
        inner = with_columns(group.items, columns)
        kept.push(:group(Group { ..group, items: inner, summary, is_collapsed }))
      }
    }
  }

  kept
}

// Whether a group's columns among these are next to each other, and in one region.
pub fn Table.is_whole(self, group: Str, states: [ColumnState]) -> Bool {
  first = states.find_where(state => @is_in(state.id, group)) else return true
  count = states.count(state => @is_in(state.id, group))
  states[first..first + count].all(state => {
    @is_in(state.id, group) and state.region == states[first].region
  })
}

pub fn chance(edit rng: Rng, one_in: Int) -> Bool { rng.below(one_in) == 0 }
pub fn pick<T: Copy>(edit rng: Rng, choices: [T]) -> T { choices[rng.below(choices.size)] }

// Two such tables have many ids in common, in other groups and with other limits.
pub fn random_table(edit rng: Rng) -> Table {
  has_summaries = chance(edit rng, 3)
  table_with(edit rng, has_summaries)
}

pub fn table_with(edit rng: Rng, has_summaries: Bool) -> Table {
  var ids = "abcdefghijkl".chars.map(letter => "{letter}")
  rng.shuffle(edit ids)
  ids.truncate(1 + rng.below(ids.size))

  var table = Table { has_summaries }
  while not ids.is_empty() {
    item = random_item(edit rng, edit table, edit ids, [], none)
    table.items.push(item)
  }

  table
}

fn random_item(
  edit rng: Rng,
  edit table: Table,
  edit ids: List<Text>,
  above: [Text],
  shared: Region?,
) -> Item {
  region = shared else if chance(edit rng, 4) { pick(edit rng, Region.all) } else { :scrolling }
  if above.size == 3 or chance(edit rng, 2) {
    column = random_column(edit rng, ids.pop() else panic("there's an id left"), region)
    table.columns[column.id] = column
    table.paths[column.id] = above + [column.id]
    return :column(column)
  }

  var group = Group { id: "G{table.groups.size}", items: [], is_inseparable: chance(edit rng, 2) }
  table.groups.push(group.id)
  if group.is_inseparable { table.inseparable.push(group.id) }
  inner = if group.is_inseparable { some(region) } else { shared }
  for _ in 0..1 + rng.below(4) {
    if ids.is_empty() { break }
    group.items.push(random_item(edit rng, edit table, edit ids, above + [group.id], inner))
  }

  members = table.columns.keys().filter(id => table.is_in(id, group.id))
  if table.has_summaries and not chance(edit rng, 4) {
    group.summary = pick(edit rng, members)
    group.is_collapsed = chance(edit rng, 3)
  }

  :group(group)
}

fn random_column(edit rng: Rng, id: Str, region: Region) -> Column {
  width = 3 + rng.below(6)
  Column {
    id,
    width,
    min_width: width - rng.below(3),
    max_width: width + rng.below(30),
    region,
    is_hidden: chance(edit rng, 8),
    can_sort: not chance(edit rng, 10),
    can_resize: not chance(edit rng, 10),
    can_hide: not chance(edit rng, 10),
    can_move: not chance(edit rng, 15),
  }
}

pub type Step =
  | move(Text, Bool, Text)
  | freeze(Text, Region)
  | freeze_up_to(Text, Side)
  | hide(Text)
  | show(Text)
  | collapse(Text)
  | expand(Text)
  | resize(Text, Int)
  | scroll(Int)
  | set_width(u8)
  | event(Event)

pub fn random_step(edit rng: Rng, table: Table) -> Step {
  if table.has_summaries and not table.groups.is_empty() and chance(edit rng, 6) {
    group = pick(edit rng, table.groups)
    return if chance(edit rng, 2) { :collapse(group) } else { :expand(group) }
  }

  ids = table.columns.keys() + table.groups
  id = pick(edit rng, ids)
  pointer = Pointer { x: rng.below(70) - 5, y: rng.below(9) - 1, shift: chance(edit rng, 2) }
  modifier = rng.below(4)
  key = pick(edit rng, Key.all[..] + [Key.left, :right, :left, :right])

  match rng.below(17) {
    0 | 1 | 2 => :move(id, chance(edit rng, 2), pick(edit rng, ids))
    3 => :freeze(id, pick(edit rng, Region.all))
    4 => :hide(id)
    5 => :show(id)
    6 => :resize(id, rng.below(30))
    7 => :scroll(rng.below(60))
    8 => :set_width(u8(rng.below(70)))
    9 | 10 => :event(:press(pointer))
    11 => :event(:drag(pointer))
    12 | 13 => :event(:release(pointer))
    14 => :freeze_up_to(id, pick(edit rng, Side.all))
    else => {
      :event(:key(KeyPress {
        key,
        shift: modifier == 1,
        alt: modifier == 2,
        control: modifier == 3,
      }))
    }
  }
}

// Returns the reason if the step was refused.
pub fn take_step(edit header: Header, step: Step) -> Refusal? {
  {
    match step {
      :move(id, is_after, other) => {
        header.move(id, if is_after { :after(other) } else { :before(other) })
      }
      :freeze(id, region) => header.freeze(id, region)
      :freeze_up_to(id, side) => header.freeze_up_to(id, side)
      :hide(id) => header.hide(id)
      :show(id) => header.show(id)
      :collapse(id) => header.collapse(id)
      :expand(id) => header.expand(id)
      :resize(id, width) => header.resize(id, width)
      :scroll(scroll) => header.scroll_to(scroll)
      :set_width(width) => header.set_width(width)
      :event(event) => if header.handle(event) is :refused(reason) { return reason }
    }
  } catch reason {
    return reason
  }

  none
}

// Returns a header that has been in use for a while, and is 60 pixels wide.
pub fn used_header(edit rng: Rng, table: Table) -> Header {
  var header = Header.new(table.items, 60, options)
  for _ in 0..rng.below(30) { _ = take_step(edit header, random_step(edit rng, table)) }
  _ = header.handle(:cancel)
  header.set_width(60)
  header
}

// Saves the preferences as JSON, and restores them.
pub fn reload(edit header: Header) {
  header.restore(json.decode<Preferences>(json.encode(header.preferences())))
}

// Returns a new header in which each column takes its saved place and region, whatever that splits.
pub fn as_saved(header: Header, table: Table) -> Header {
  var saved = header.preferences()
  if edit saved.membership is some(membership) {
    for _, edit verdicts in membership.groups { verdicts.retain((_, is_member) => not is_member) }
  }

  var plain = Header.new(table.items, 60, options)
  plain.restore(saved)
  plain
}

pub fn visible(header: Header) -> List<ColumnState> {
  header.columns().filter(state => not state.is_hidden)
}

pub fn drawn_states(header: Header) -> List<ColumnState> {
  visible(header).filter(state => not state.is_folded)
}

// Returns the cells that a viewport would have if it had room for everything.
pub fn all_cells(header: Header) -> List<Cell> {
  var wide = copy header
  wide.set_width(1000)
  wide.frame().cells
}

// Returns the outermost collapsed group that's drawn over a column or group, or else that itself.
pub fn collapsed_over(table: Table, header: Header, id: Str) -> Text {
  path = table.paths.values().first_where(each => each.any(node => node == id)) else return id
  above = path[..path.find_where(node => node == id) else panic("it's on the path")]
  all_cells(header).first_where(cell => cell.collapse == :collapsed and above.has(cell.id))?.id
    else Text(id)
}

pub fn places(header: Header) -> List<(Text, Region)> {
  header.columns().map(state => (state.id, state.region))
}

// Returns a table in which each group starts in one region.
pub fn whole_table(edit rng: Rng) -> Table {
  table = random_table(edit rng)
  regions = Map.of(table.columns.values(), column => (table.paths[column.id][0], column.region))
  table.changed(column => Column { ..column, region: regions[table.paths[column.id][0]] })
}

// Leaves out a quarter of the columns, or half, or three quarters.
pub fn some_of(edit rng: Rng, table: Table) -> Table {
  quarters = 1 + rng.below(3)
  table.changed(column => if rng.below(4) < quarters { none } else { column })
}

// Gives the header new columns, either directly or by saving it and restoring a new one.
pub fn describe(edit rng: Rng, edit header: Header, table: Table) {
  if chance(edit rng, 2) { return header.set_columns(table.items) }
  saved = header.preferences()
  header = Header.new(table.items, 200, options)
  header.restore(saved)
}

// Hides and shows much more often than random_step does.
pub fn busy_step(edit rng: Rng, table: Table) -> Step {
  match rng.below(6) {
    0 => :hide(pick(edit rng, table.columns.keys() + table.groups))
    1 => :show(pick(edit rng, table.columns.keys()))
    else => random_step(edit rng, table)
  }
}

pub fn split_groups(table: Table, states: [ColumnState]) -> List<Text> {
  table.groups.filter(group => not table.is_whole(group, states))
}

pub fn are_groups_together(table: Table, states: [ColumnState]) -> Bool {
  table.inseparable.all(group => table.is_whole(group, states))
}

pub fn width_in(states: [ColumnState], region: Region) -> Int {
  states
    .filter(state => state.region == region and not state.is_folded)
    .sum(state => Int(state.width))
}

pub fn frozen_width(states: [ColumnState]) -> Int {
  width_in(states, :left) + width_in(states, :right)
}

pub fn freezes_more(before: [ColumnState], after: [ColumnState]) -> Bool {
  [Region.left, :right].any(side => width_in(after, side) > width_in(before, side))
}

// Returns a used header in which a few more columns have been frozen or unfrozen.
pub fn rearranged(edit rng: Rng, table: Table) -> Header {
  var header = used_header(edit rng, table)
  for _ in 0..3 {
    id = pick(edit rng, table.columns.keys())
    _ = take_step(edit header, :freeze(id, pick(edit rng, Region.all)))
  }

  header
}

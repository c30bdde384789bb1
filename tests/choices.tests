// Checks on random tables that what the user chose survives changes to the description.

import random { Rng }
import tableheader { Column, Header, SortKey }
import ./world { Table, chance, options, pick, random_step, random_table, reload, take_step }

// A plain record of the user's choices, which knows nothing of any description.
data Choices {
  widths: Map<Text, Int> = Map(),
  is_hidden: Map<Text, Bool> = Map(),
  sort: List<SortKey> = [],
}

fn Choices.note(edit self, table: Table, before: Header, after: Header) {
  if after.sort_keys() != before.sort_keys() { @sort = copy after.sort_keys() }
  earlier = Map.of(before.columns(), state => (state.id, state))
  for state in after.columns() {
    if state.width != earlier[state.id].width { @widths[state.id] = state.width }
    if state.is_hidden != earlier[state.id].is_hidden { @is_hidden[state.id] = state.is_hidden }
  }

  // One that was shown for lack of others mustn't vanish on a reload, once it has company.
  shown = after.columns().filter(state => not state.is_hidden).map(state => table.columns[state.id])
  for column in shown {
    if shown.size > 1 and @hides(column) { @is_hidden[column.id] = false }
  }
}

fn Choices.width_of(self, column: Column) -> Int {
  if not column.can_resize { return column.width }
  (@widths.get(column.id) else column.width).clamp(column.min_width, column.max_width)
}

fn Choices.hides(self, column: Column) -> Bool {
  if not column.can_hide and not column.is_hidden { return false }
  @is_hidden.get(column.id) else column.is_hidden
}

fn Choices.expect_honored(self, table: Table, header: Header) {
  columns = table.columns.values()
  var hidden = columns.filter(column => @hides(column)).map(column => column.id)
  if hidden.size == columns.size and columns.find_where(each => not each.is_hidden) is some(first) {
    hidden.remove(first)
  }

  for state in header.columns() {
    expect state.width == @width_of(table.columns[state.id])
    expect state.is_hidden == hidden.has(state.id)
  }

  expect header.sort_keys() == @sort.filter(key => table.columns.get(key.id)?.can_sort == true)
}

fn use_for_a_while(edit rng: Rng, table: Table, edit header: Header) {
  for _ in 0..rng.below(12) {
    id = pick(edit rng, table.columns.keys())
    match rng.below(6) {
      0 => header.cycle_sort(id, keeps_others: true) catch :not_allowed(_) {}
      1 => _ = take_step(edit header, :hide(id))
      2 => _ = take_step(edit header, :resize(id, rng.below(30)))
      else => _ = take_step(edit header, random_step(edit rng, table))
    }
  }

  _ = header.handle(:cancel)
}

// From one table to the next, columns leave and return, and their defaults and limits change.
test "widths, hidden columns and the sort are as the user left them, where allowed" (seed: u64) {
  var rng = random.new(seed), choices = Choices {}
  var header = Header.new([], 60, options)
  for _ in 0..12 {
    table = random_table(edit rng)
    header.set_columns(table.items)
    if chance(edit rng, 3) { reload(edit header) }
    choices.expect_honored(table, header)

    before = header
    use_for_a_while(edit rng, table, edit header)
    choices.note(table, before, header)
  }
}

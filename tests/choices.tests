// Checks on random tables that what the user chose survives changes to the description.

import random { Rng }
import tableheader { Column, ColumnPreference, Header, Preferences, Region, SortKey }
import ./world {
  Step, Table, as_saved, chance, options, pick, places, random_step, random_table, rearranged,
  reload, take_step, visible,
}

// A plain record of the user's choices, which knows nothing of any description.
data Choices {
  widths: Map<Text, Int> = Map(),
  is_hidden: Map<Text, Bool> = Map(),
  sort: List<SortKey> = [],
}

fn Choices.note(edit self, table: Table, before: Header, after: Header) {
  if after.sort_keys() != before.sort_keys() { @sort = copy after.sort_keys() }
  earlier = Map.of(before.columns(), state => (state.id, state))
  for state in after.columns() {
    if state.width != earlier[state.id].width { @widths[state.id] = state.width }
    if state.is_hidden != earlier[state.id].is_hidden { @is_hidden[state.id] = state.is_hidden }
  }

  // One that was shown for lack of others mustn't vanish on a reload, once it has company.
  visible_columns = visible(after).map(state => table.columns[state.id])
  for column in visible_columns {
    if visible_columns.size > 1 and @hides(column) { @is_hidden[column.id] = false }
  }
}

fn Choices.width_of(self, column: Column) -> Int {
  if not column.can_resize { return column.width }
  (@widths.get(column.id) else column.width).clamp(column.min_width, column.max_width)
}

fn Choices.hides(self, column: Column) -> Bool {
  if not column.can_hide and not column.is_hidden { return false }
  @is_hidden.get(column.id) else column.is_hidden
}

fn Choices.expect_honored(self, table: Table, header: Header) {
  columns = table.columns.values()
  var hidden = columns.filter(column => @hides(column)).map(column => column.id)
  if hidden.size == columns.size and columns.find_where(each => not each.is_hidden) is some(first) {
    hidden.remove(first)
  }

  for state in header.columns() {
    expect state.width == @width_of(table.columns[state.id])
    expect state.is_hidden == hidden.has(state.id)
  }

  expect header.sort_keys() == @sort.filter(key => table.columns.get(key.id)?.can_sort == true)
}

fn make_a_change(edit rng: Rng, table: Table, edit header: Header) {
  id = pick(edit rng, table.columns.keys())
  match rng.below(6) {
    0 => header.cycle_sort(id, keeps_others: true) catch :not_allowed(_) {}
    1 => _ = take_step(edit header, :hide(id))
    2 => _ = take_step(edit header, :resize(id, rng.below(30)))
    else => _ = take_step(edit header, random_step(edit rng, table))
  }
}

// Returns the header as it would be if any gesture were undone.
fn settled(header: Header) -> Header {
  var idle = copy header
  _ = idle.handle(:cancel)
  idle
}

// From one table to the next, columns leave and return, and their defaults and limits change.
test "widths, hidden columns and the sort are as the user left them, where allowed" (seed: u64) {
  var rng = random.new(seed), choices = Choices {}
  var header = Header.new([], 60, options)
  for _ in 0..12 {
    table = random_table(edit rng)
    header.set_columns(table.items)
    if chance(edit rng, 3) { reload(edit header) }
    choices.expect_honored(table, header)

    for _ in 0..rng.below(12) {
      before = settled(header)
      make_a_change(edit rng, table, edit header)
      choices.note(table, before, settled(header))
    }
  }
}

test "what's saved doesn't depend on when the header was last restored" (seed: u64) {
  var rng = random.new(seed)
  var header = Header.new([], 60, options)
  var reloaded = copy header
  for _ in 0..4 {
    table = random_table(edit rng)
    header.set_columns(table.items)
    reloaded.set_columns(table.items)
    for _ in 0..30 {
      var same_rng = copy rng
      make_a_change(edit rng, table, edit header)
      make_a_change(edit same_rng, table, edit reloaded)
      expect header.columns() == reloaded.columns()
      expect header.preferences() == settled(reloaded).preferences()

      if reloaded.is_idle() { reload(edit reloaded) }

      // A restore takes the focus to a group's first column.
      id = header.focused() else continue
      header.focus_on(id)
      reloaded.focus_on(id)
    }
  }
}

// Returns what's saved for the columns that have a path. A new one may take on its group's freeze.
fn saved_for(header: Header, paths: Map<Text, List<Text>>) -> Preferences {
  var saved = Preferences { ..header.preferences(), membership: none }
  saved.order.retain(id => paths.has(id))
  saved.columns.retain(column => paths.has(column.id))
  saved.columns.sort_by(column => column.id)
  saved
}

test "the order and the regions outlast any descriptions in which nothing is moved" (seed: u64) {
  var rng = random.new(seed)
  home = random_table(edit rng)
  before = rearranged(edit rng, home)
  var header = copy before, last_paths = copy home.paths
  for _ in 0..4 {
    away = random_table(edit rng)
    plain = as_saved(header, away)
    header.set_columns(away.items)

    // They only give way to keep together the columns that were last seen in a group.
    if saved_for(header, last_paths) != saved_for(plain, last_paths) {
      expect away.groups.any(group => {
        (away.inseparable.has(group) or not away.is_whole(group, plain.columns()))
          and away.columns.count((id, _) => {
            away.is_in(id, group) and last_paths.get(id)?.has(group) == true
          }) > 1
      })

      return
    }

    for id, path in away.paths { last_paths[id] = path }
    for _ in 0..4 {
      id = pick(edit rng, away.columns.keys())
      _ = take_step(edit header, pick(edit rng, [Step.hide(id), :show(id), :resize(id, 9)]))

      var reloaded = copy header
      reload(edit reloaded)
      expect reloaded.columns() == header.columns()
    }
  }

  // A default region parts no column from its group, so one that it kept apart may now rejoin it.
  expect places(as_saved(header, home)) == places(before)
  described = Header.new(home.items, 60, options).columns()
  apart = home.groups.filter(
    group => [described, before.columns()].all(states => not home.is_whole(group, states))
  )
  header.set_columns(home.items)
  expect places(header).filter(((id, _)) => not apart.any(group => home.is_in(id, group)))
    == places(before).filter(((id, _)) => not apart.any(group => home.is_in(id, group)))
}

test "once the user has an order, new columns keep their places when others leave" (seed: u64) {
  var rng = random.new(seed)
  whole = random_table(edit rng).changed(column => Column { ..column, can_move: true })
  earlier = whole.changed(column => if chance(edit rng, 3) { none } else { column })
  if earlier.columns.is_empty() { return }
  var header = rearranged(edit rng, earlier)
  if header.preferences().order.is_empty() { return }

  header.set_columns(whole.items)
  before = places(header)
  for _ in 0..4 {
    later = whole.changed(column => if chance(edit rng, 3) { none } else { column })
    header.set_columns(later.items)
    expect places(header) == before.filter(place => later.columns.has(place.0))
  }
}

test "a resize saves nothing but its width, whatever the description overrules" (seed: u64) {
  var rng = random.new(seed)
  var header = rearranged(edit rng, random_table(edit rng))
  var resized = copy header
  for _ in 0..6 {
    table = random_table(edit rng)
    header.set_columns(table.items)
    resized.set_columns(table.items)
    _ = take_step(edit resized, :resize(pick(edit rng, table.columns.keys()), rng.below(30)))
    expect without_widths(resized.preferences()) == without_widths(header.preferences())
  }
}

fn without_widths(saved: Preferences) -> Preferences {
  columns = saved.columns
    .map(column => ColumnPreference { ..column, width: none })
    .filter(column => column != (ColumnPreference { id: column.id }))
  Preferences { ..saved, columns: columns.sorted_by(column => column.id) }
}

test "a column that's never been seen changes no other's region, whatever came before" (seed: u64) {
  var rng = random.new(seed)
  whole = random_table(edit rng).changed(column => Column { ..column, can_move: true })
  known = whole.changed(column => if chance(edit rng, 3) { none } else { column })
  var header = Header.new([], 200, options)
  for _ in 0..4 {
    table = known.changed(column => if chance(edit rng, 3) { none } else { column })
    header.set_columns(table.items)
    for id in table.columns.keys().filter(_ => chance(edit rng, 4)) {
      _ = take_step(edit header, :freeze(id, pick(edit rng, Region.all)))
    }
  }

  var grown = copy header
  header.set_columns(known.items)
  grown.set_columns(whole.items)
  expect places(header).filter(place => not places(grown).has(place)) == []
}

test "a returning column gives up only its place and region, and only to mend a group" (seed: u64) {
  var rng = random.new(seed)
  whole = random_table(edit rng)
  var header = rearranged(edit rng, whole)
  for _ in 0..10 {
    table = whole.changed(column => if chance(edit rng, 3) { none } else { column })
    if table.columns.is_empty() { continue }
    before = settled(header)
    open = header.preferences().membership?.open else Set()
    saved = header.preferences().order.filter(id => not open.has(id))
    plain = as_saved(header, table)
    header.set_columns(table.items)
    _ = header.handle(:cancel)
    expect settings(header) == settings(plain) and header.sort_keys() == plain.sort_keys()

    // New columns go by the others, so they're left out.
    is_split = table.groups.any(group => not table.is_whole(group, plain.columns()))
    kept = saved.filter(id => {
      table.columns.has(id)
        and (not is_split
          or table.is_region_locked(id)
          or (table.block_of(id) == id and before.columns().any(state => state.id == id)))
    })

    expect places(header).filter(place => kept.has(place.0))
      == places(plain).filter(place => kept.has(place.0))
    for _ in 0..rng.below(8) { make_a_change(edit rng, table, edit header) }
  }
}

fn settings(header: Header) -> Map<Text, (Int, Bool)> {
  Map.of(header.columns(), state => (state.id, (Int(state.width), state.is_hidden)))
}

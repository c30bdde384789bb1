// Checks on random tables that groups which the user never splits stay whole.

import random { Rng }
import tableheader { Column, ColumnState, Header, Region, Side }
import ./world {
  Step, Table, busy_step, chance, collapsed_over, describe, options, pick, places, random_table,
  reload, some_of, split_groups, take_step, visible, whole_table,
}

// Returns the hidden columns that can't move. If all of an inseparable group around one is hidden,
// the rest have to stay with it, as NOTES.md explains.
fn unable_to_follow(table: Table, header: Header) -> List<Text> {
  states = header.columns()
  (table.columns.keys() + table.inseparable).flat_map(block => {
    members = states.filter(state => table.is_in(state.id, block))
    is_hidden_and_locked = members.all(state => state.is_hidden)
      and members.any(state => not table.columns[state.id].can_move)
    members.filter(_ => is_hidden_and_locked).map(state => state.id)
  })
}

// Takes random steps, but no move or freeze that splits a group on the screen. After each, it
// expects that no group would be split if everything that can follow it were shown.
fn play(edit rng: Rng, table: Table, edit header: Header, steps: Int = 60) {
  for _ in 0..steps {
    var after = copy header
    step = busy_step(edit rng, table)
    _ = take_step(edit after, step)
    if chance(edit rng, 8) { reload(edit after) }

    excused = unable_to_follow(table, after)
    split = split_groups(table, after.columns().filter(state => not excused.has(state.id)))
    may_split = match step {
      :show(id) => unable_to_follow(table, header).any(column => table.is_in(column, id))
      :move(_, _, _) | :freeze(_, _) | :freeze_up_to(_, _) | :event(_) =>
        not split_groups(table, visible(after)).is_empty()
      else => false
    }

    expect may_split or split == []
    if split.is_empty() { header = after }
  }
}

test "if no move splits a group on the screen, showing a column splits none" (seed: u64) {
  var rng = random.new(seed)
  table = whole_table(edit rng)
  var header = Header.new(table.items, 60, options)
  play(edit rng, table, edit header)
  _ = header.handle(:cancel)

  // Each column returns where it was said to be.
  places =
    header.columns().map(state => ColumnState { ..state, is_hidden: false, is_folded: false })
  for id in table.columns.keys().sorted() { header.show(id) }
  expect header.columns().map(state => ColumnState { ..state, is_folded: false }) == places
}

test "showing a column that can follow its group splits none, even among many locks" (seed: u64) {
  var rng = random.new(seed)
  table =
    whole_table(edit rng).changed(column => Column { ..column, can_move: not chance(edit rng, 4) })
  var header = Header.new(table.items, 60, options)
  play(edit rng, table, edit header)
}

test "a column that can't move isn't cut off from a visible group by moving others" (seed: u64) {
  var rng = random.new(seed)
  table =
    whole_table(edit rng).changed(column => Column { ..column, can_move: not chance(edit rng, 4) })
  var header = Header.new(table.items, 60, options)
  var intact = copy table.groups
  for _ in 0..60 {
    intact.retain(group => table.is_whole(group, header.columns()))
    step = busy_step(edit rng, table)
    _ = take_step(edit header, step)
    :move(id, _, _) | :freeze(id, _) = step else continue

    excused = unable_to_follow(table, header)
    whole = collapsed_over(table, header, id)
    moved = table.columns.keys().filter(column => table.is_in(column, whole))
    for group in intact {
      if moved.any(column => table.is_in(column, group)) { continue }
      if not visible(header).any(state => table.is_in(state.id, group)) { continue }
      if table.is_whole(group, visible(header)) {
        counted = header.columns()
          .filter(state => table.is_in(state.id, group) or not excused.has(state.id))
        expect table.is_whole(group, counted)
      }
    }
  }
}

test "a group stays whole until it's split on the screen, whatever befalls the others" (seed: u64) {
  var rng = random.new(seed)
  table = random_table(edit rng).changed(column => Column { ..column, can_move: true })
  var header = Header.new(table.items, 60, options)
  var intact = table.groups.filter(group => table.is_whole(group, header.columns()))
  for _ in 0..60 {
    _ = take_step(edit header, busy_step(edit rng, table))
    intact.retain(group => table.is_whole(group, visible(header)))
    expect intact.filter(group => not table.is_whole(group, header.columns())) == []
  }
}

test "new columns split no group, and are taken along like the others" (seed: u64) {
  var rng = random.new(seed)
  table = whole_table(edit rng).changed(column => Column { ..column, can_move: true })
  added = table.columns.keys().filter(_ => chance(edit rng, 4))
  earlier = table.changed(column => if added.has(column.id) { none } else { column })
  if earlier.columns.is_empty() { return }

  var header = Header.new(earlier.items, 60, options)
  play(edit rng, earlier, edit header)
  header.set_columns(table.items)
  expect split_groups(table, header.columns()) == []
  play(edit rng, table, edit header)
}

test "columns that leave and return split no group" (seed: u64) {
  var rng = random.new(seed)
  all = whole_table(edit rng).changed(column => Column { ..column, can_move: true })
  var header = Header.new([], 200, options)
  for _ in 0..20 {
    table = some_of(edit rng, all)
    if table.columns.is_empty() { continue }
    describe(edit rng, edit header, table)
    expect split_groups(table, header.columns()) == []
    play(edit rng, table, edit header, rng.below(12))
  }
}

test "returning columns split no group that has left a hidden locked column behind" (seed: u64) {
  var rng = random.new(seed)
  all = whole_table(edit rng).changed(column => {
    is_locked = chance(edit rng, 5)
    Column { ..column, can_move: not is_locked, is_hidden: column.is_hidden or is_locked }
  })

  // Columns that leave before anything is moved return as new ones.
  var header = Header.new(all.items, 200, options)
  play(edit rng, all, edit header, 20)
  if header.preferences().order.is_empty() { return }

  for _ in 0..10 {
    kept = some_of(edit rng, all)
    table = all.changed(column => {
      if kept.columns.has(column.id) or all.is_region_locked(column.id) { column } else { none }
    })

    if table.columns.is_empty() { continue }

    // Rule 8 lets such a column split its group once it's shown, even for lack of others.
    var after = copy header
    describe(edit rng, edit after, table)
    excused = unable_to_follow(table, after)
    if not Set.of(excused).has_all(Set.of(unable_to_follow(all, header))) { continue }
    expect split_groups(table, after.columns().filter(state => not excused.has(state.id))) == []

    header = copy after
    play(edit rng, table, edit after, rng.below(12))
    if visible(after).all(state => not excused.has(state.id)) { header = after }
  }
}

test "after columns have returned, the saved places are the ones that are seen" (seed: u64) {
  var rng = random.new(seed)
  all = whole_table(edit rng).changed(column => Column { ..column, can_move: true })
  var header = Header.new([], 200, options)
  for _ in 0..20 {
    table = some_of(edit rng, all)
    if table.columns.is_empty() { continue }
    describe(edit rng, edit header, table)

    // So nothing that has a place moves if others leave.
    fewer = some_of(edit rng, table)
    placed = header.preferences().order.filter(id => fewer.columns.has(id))
    var later = copy header
    later.set_columns(fewer.items)
    expect places(later).filter(place => placed.has(place.0))
      == places(header).filter(place => placed.has(place.0))
    play(edit rng, table, edit header, rng.below(12))
  }
}

test "no move tears a hidden group, whenever each of its columns was hidden" (seed: u64) {
  var rng = random.new(seed)
  all = whole_table(edit rng).changed(column => Column { ..column, can_move: true })
  var header = Header.new([], 200, options)
  for _ in 0..10 {
    table = some_of(edit rng, all)
    if table.columns.is_empty() { continue }
    describe(edit rng, edit header, table)
    play(edit rng, table, edit header, rng.below(3))

    // The move may split other groups.
    states = visible(header)
    hidden = table.groups.filter(group => not states.any(state => table.is_in(state.id, group)))
    for state in states {
      var moved = copy header
      _ = take_step(edit moved, :move(state.id, chance(edit rng, 2), pick(edit rng, states).id))
      expect hidden.filter(group => not table.is_whole(group, moved.columns())) == []
    }

    if not table.groups.is_empty() {
      _ = take_step(edit header, :hide(pick(edit rng, table.groups)))
    }
  }
}

test "a column that's frozen apart from its group is still frozen when it returns" (seed: u64) {
  var rng = random.new(seed)
  all = whole_table(edit rng).changed(column => Column { ..column, can_move: true })
  var header = Header.new(all.items, 200, options)
  for _ in 0..10 {
    for _ in 0..rng.below(12) { _ = take_step(edit header, busy_step(edit rng, all)) }
    id = pick(edit rng, all.columns.keys())
    side = pick(edit rng, [Region.left, :right])
    if places(header).has((id, side)) or all.block_of(id) != id { continue }
    if collapsed_over(all, header, id) != id { continue }
    if take_step(edit header, :freeze(id, side)) is not none { continue }
    group = all.paths[id].get(all.paths[id].size - 2) else continue
    if all.is_whole(group, visible(header)) { continue }

    // The others may leave first, so that it's the last of its group.
    for _ in 0..rng.below(3) { describe(edit rng, edit header, some_of(edit rng, all)) }
    away = some_of(edit rng, all).changed(column => if column.id == id { none } else { column })
    describe(edit rng, edit header, away)
    for _ in 0..rng.below(12) { _ = take_step(edit header, busy_step(edit rng, all)) }
    describe(edit rng, edit header, all)
    expect places(header).has((id, side))
  }
}

test "a column that a freeze line cut off from its group is still frozen on its return" (
  seed: u64,
) {
  var rng = random.new(seed)
  all = whole_table(edit rng).changed(column => Column { ..column, can_move: true })
  var header = Header.new(all.items, 200, options)
  for _ in 0..10 {
    for _ in 0..rng.below(12) { _ = take_step(edit header, busy_step(edit rng, all)) }
    before = header
    step = Step.freeze_up_to(pick(edit rng, all.columns.keys()), pick(edit rng, Side.all))
    _ = take_step(edit header, step)
    cut_off = visible(header).filter(state => {
      group = all.paths[state.id].get(all.paths[state.id].size - 2) else return false
      state.region != :scrolling
        and not places(before).has((state.id, state.region))
        and all.is_whole(group, visible(before))
        and not all.is_whole(group, visible(header))
    })

    if cut_off.is_empty() { continue }
    state = pick(edit rng, cut_off)
    away =
      some_of(edit rng, all).changed(column => if column.id == state.id { none } else { column })
    describe(edit rng, edit header, away)
    for _ in 0..rng.below(12) { _ = take_step(edit header, busy_step(edit rng, all)) }
    describe(edit rng, edit header, all)
    expect all.block_of(state.id) != state.id or places(header).has((state.id, state.region))
  }
}

// Checks on random sessions what's left when locks and default regions have come and gone.

import random { Rng }
import tableheader { Column, Header, Region, Side }
import ./world {
  Step, Table, busy_step, chance, describe, options, pick, places, some_of, split_groups, take_step,
  visible, whole_table,
}

fn unlocked_table(edit rng: Rng) -> Table {
  whole_table(edit rng).changed(column => Column { ..column, can_move: true })
}

// Locks a few of the columns, or half, or all.
fn with_locks(edit rng: Rng, table: Table) -> Table {
  one_in = pick(edit rng, [5, 2, 1])
  table.changed(column => Column { ..column, can_move: not chance(edit rng, one_in) })
}

fn with_other_defaults(edit rng: Rng, table: Table) -> Table {
  one_in = pick(edit rng, [5, 2, 1])
  region = pick(edit rng, Region.all)
  blocks = table.columns.keys().filter(_ => chance(edit rng, one_in)).map(id => table.block_of(id))
  table.changed(column => {
    if blocks.has(table.block_of(column.id)) { Column { ..column, region } } else { column }
  })
}

// Whether a step has cut one of a group's pieces on the screen, or has moved a part of a group and
// left that in pieces.
fn splits(table: Table, step: Step, before: Header, after: Header) -> Bool {
  split_groups(table, visible(after)).any(group => {
    if step is :move(id, _, _) | :freeze(id, _) and table.paths.any((_, path) => {
      path.find(group) is some(at) and path[at + 1..].has(id)
    }) {
      return true
    }

    [earlier, later] = [before, after].map(header => {
      visible(header)
        .chunks_by(state => (table.is_in(state.id, group), state.region))
        .filter(run => table.is_in(run[0].id, group))
        .map(run => Set.of(run.map(state => state.id)))
    }) else panic("there are two")

    not earlier.all(piece => later.any(other => other.has_all(piece)))
  })
}

test "a group that the user never split is whole once locks and defaults are gone" (seed: u64) {
  var rng = random.new(seed)
  all = unlocked_table(edit rng)
  var header = Header.new([], 200, options)
  for _ in 0..16 {
    var table = some_of(edit rng, all)
    if table.columns.is_empty() { continue }
    plain = table
    if chance(edit rng, 2) { table = with_locks(edit rng, table) }
    if chance(edit rng, 3) { table = with_other_defaults(edit rng, table) }
    describe(edit rng, edit header, table)
    for _ in 0..rng.below(12) {
      var after = copy header
      step = busy_step(edit rng, table)
      if step is :event(_) | :set_width(_) { continue }
      _ = take_step(edit after, step)
      if step is :hide(_) or not splits(table, step, header, after) { header = after }
    }

    // Limits that only left the table with their columns move no others, by rule 7. So each of
    // these lifts them from columns that are in it.
    for later in if table == plain { [all].list() } else { [plain, all].list() } {
      var lifted = copy header
      describe(edit rng, edit lifted, later)
      expect split_groups(later, lifted.columns()) == []
    }
  }
}

test "a group is whole once its locked columns leave, if none is hidden or inseparable" (
  seed: u64,
) {
  var rng = random.new(seed)
  all = unlocked_table(edit rng).changed(column => Column { ..column, is_hidden: false })
  tops = all.paths.values().map(path => path[0])
  var header = Header.new([], 200, options)
  for _ in 0..16 {
    table = with_locks(edit rng, some_of(edit rng, all)).changed(column => {
      Column { ..column, can_move: column.can_move or all.block_of(column.id) != column.id }
    })

    describe(edit rng, edit header, table)
    _ = take_step(edit header, :freeze(pick(edit rng, tops), pick(edit rng, Region.all)))
    rest = table.changed(column => if column.can_move { column } else { none })
    var later = copy header
    describe(edit rng, edit later, rest)
    expect split_groups(rest, later.columns()) == []
  }
}

test "after a lock, the columns are frozen as if the same had been asked without it" (seed: u64) {
  var rng = random.new(seed)
  table = unlocked_table(edit rng).changed(column => Column { ..column, is_hidden: false })
  tops = table.paths.values().map(path => path[0])
  var header = Header.new(table.items, 200, options)
  for _ in 0..10 {
    for _ in 0..3 {
      header.freeze(pick(edit rng, tops), pick(edit rng, Region.all))
    }

    var regions = Map.of_pairs(places(header))
    describe(edit rng, edit header, with_locks(edit rng, table))
    for _ in 0..rng.below(5) {
      (id, region) = (pick(edit rng, tops), pick(edit rng, Region.all))
      if take_step(edit header, :freeze(id, region)) is not none { continue }
      for column, edit chosen in regions {
        if table.is_in(column, id) { chosen = region }
      }
    }

    describe(edit rng, edit header, table)
    expect Map.of_pairs(places(header)) == regions
  }
}

test "after a lock, nothing is frozen beyond a line that was pulled back during it" (seed: u64) {
  var rng = random.new(seed)
  table = unlocked_table(edit rng)
    .changed(column => { Column { ..column, is_hidden: false, region: :scrolling } })

  tops = table.paths.values().map(path => path[0])
  for _ in 0..10 {
    (id, side) = (pick(edit rng, tops), pick(edit rng, Side.all))
    var header = Header.new(table.items, 200, options)
    header.freeze_up_to(id, side)
    regions = Map.of_pairs(places(header))
    header.freeze_up_to(tops[if side == :left { tops.size - 1 } else { 0 }], side)
    locked = table.changed(column => {
      Column { ..column, can_move: regions[column.id] != :scrolling or chance(edit rng, 2) }
    })

    describe(edit rng, edit header, locked)
    before = places(header)
    header.freeze_up_to(id, side)

    // Asking for the line where it already is saves nothing.
    if places(header) == before { continue }
    describe(edit rng, edit header, table)
    expect Map.of_pairs(places(header)) == regions
  }
}

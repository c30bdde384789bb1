// Checks on random tables what has to hold of the whole header after any step or restore.

import random
import tableheader { Header, Membership, Preferences }
import ./picture { expect_exact_frame }
import ./world {
  Table, are_groups_together, chance, drawn_states, freezes_more, frozen_width, options, pick,
  random_step, random_table, take_step, used_header, visible,
}

fn expect_sound_columns(table: Table, header: Header) {
  states = header.columns()
  expect states.map(state => state.id).sorted() == table.columns.keys().sorted()
  expect states.is_sorted_by(state => Int(state.region))
  expect are_groups_together(table, states)
  for state in states {
    column = table.columns[state.id]
    expect column.min_width <= state.width <= column.max_width
    expect column.can_resize or state.width == column.width
    expect column.can_move or state.region == column.region
    expect column.can_hide or column.is_hidden or not state.is_hidden
  }

  expect header.sort_keys().all(key => table.columns[key.id].can_sort)
  expect not visible(header).is_empty() or table.columns.all((_, column) => column.is_hidden)
}

fn has_unfolded(before: Header, after: Header) -> Bool {
  folded = before.columns().filter(state => state.is_folded).map(state => state.id)
  drawn_states(after).any(state => folded.has(state.id))
}

test "the rules hold after every step, and across changes to the columns" (seed: u64) {
  var rng = random.new(seed)
  var table = random_table(edit rng), width = 60
  var header = Header.new(table.items, width, options)
  for _ in 0..60 {
    if chance(edit rng, 15) {
      table = random_table(edit rng)
      header.set_columns(table.items)
    } else {
      step = random_step(edit rng, table)
      before = header
      refusal = take_step(edit header, step)
      if step is :set_width(new_width) { width = new_width }

      // Otherwise the step may have undone a resize.
      if before.is_idle() {
        expect refusal is none or header.columns() == before.columns()
        needs_room = step is not :show(_) and not has_unfolded(before, header)
        if needs_room and freezes_more(drawn_states(before), drawn_states(header)) {
          expect frozen_width(drawn_states(header)) + options.min_scroll_width <= width
        }
      }
    }

    expect_sound_columns(table, header)
    if chance(edit rng, 4) { expect_exact_frame(table, header, width) }
  }
}

test "any preferences give a sound header" (seed: u64, junk: Preferences) {
  var rng = random.new(seed), saved = junk
  table = random_table(edit rng)
  ids = table.columns.keys() + table.groups + ["gone"]
  for edit id in saved.order { id = pick(edit rng, ids) }
  for edit key in saved.sort { key.id = pick(edit rng, ids) }
  for edit column in saved.columns {
    column.id = pick(edit rng, ids)
    column.neighbor = pick(edit rng, ids)
    column.inside = pick(edit rng, ids)
  }

  if chance(edit rng, 2) {
    verdicts = Map.of(ids, id => (id, not chance(edit rng, 8)))
    present = ids.filter(_ => chance(edit rng, 2))
    saved.membership = Membership { present, groups: Map.of(ids, id => (id, verdicts)) }
  }

  if chance(edit rng, 2) {
    saved.collapsed = Map.of(ids, id => (id, chance(edit rng, 2)))
  }

  var header = Header.new(table.items, 60, options)
  header.restore(saved)
  for _ in 0..10 {
    expect_sound_columns(table, header)
    _ = take_step(edit header, random_step(edit rng, table))
  }
}

test "a restored header is the same, and goes on behaving the same" (seed: u64) {
  var rng = random.new(seed)
  var header = used_header(edit rng, random_table(edit rng))
  table = random_table(edit rng)
  header.set_columns(table.items)
  for _ in 0..20 {
    var restored = Header.new(table.items, 60, options)
    restored.restore(header.preferences())
    expect restored.columns() == header.columns() and restored.sort_keys() == header.sort_keys()

    step = random_step(edit rng, table)
    if step is :event(_) | :set_width(_) { continue }
    expect take_step(edit restored, step) == take_step(edit header, step)
    expect restored.columns() == header.columns()
  }
}

// Checks on random tables which region a new column starts in.

import random
import tableheader { Region }
import ./world { chance, pick, random_table, take_step, used_header }

test "a new column starts in its group's region, or else where it's described" (seed: u64) {
  var rng = random.new(seed)
  table = random_table(edit rng)
  added = table.columns.keys().filter(_ => chance(edit rng, 3))
  earlier = table.changed(column => if added.has(column.id) { none } else { column })
  if earlier.columns.is_empty() { return }

  var header = used_header(edit rng, earlier)
  for group in table.groups {
    if chance(edit rng, 2) {
      _ = take_step(edit header, :freeze(group, pick(edit rng, Region.all)))
    }
  }

  before = header.columns()
  header.set_columns(table.items)
  kept = header.columns().filter(state => not added.has(state.id))

  // One that can't move takes its inseparable group back to where that's described.
  if added.all(id => table.columns[id].can_move) {
    expect kept.map(state => (state.id, state.region))
      == before.map(state => (state.id, state.region))
  }

  for state in header.columns().filter(state => added.has(state.id)) {
    described = table.columns[state.id].region
    path = table.paths[state.id]
    group = path.last_where(id => kept.any(other => table.is_in(other.id, id))) else state.id
    older = kept.filter(other => table.is_in(other.id, group))
    block = path.first_where(id => table.inseparable.has(id)) else state.id
    joins = not older.is_empty()
      and older.all(other => table.columns[other.id].region == described)
      and older.all(other => other.region == older[0].region)
      and table.columns.all((id, column) => column.can_move or not table.is_in(id, block))

    // A new lock may keep some old columns from the region that the user put a whole group in. A
    // column that's free to move then joins those that are still there.
    kin = path.filter_map(id => {
      members = table.columns.values().filter(column => table.is_in(column.id, id))
      is_one = table.is_whole(id, before) and members.all(column => column.region == described)
      is_displaced = older.any(
        other => not before.any(
          old_state => old_state.id == other.id and old_state.region == other.region
        )
      )
      if table.is_held(state.id) or not is_one or not is_displaced { return none }
      kept.first_where(other => table.is_in(other.id, id) and not table.is_held(other.id))?.region
    })

    expect state.region == (kin.first() else if joins { older[0].region } else { described })
  }
}

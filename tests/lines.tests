// Checks freezing up to a column on random tables, against a plain list.

import random
import tableheader { ColumnState, Header, Region, Side }
import ./world {
  Table, chance, collapsed_over, options, pick, random_step, random_table, reload, take_step,
  used_header, visible,
}

// Returns the columns as they're seen from one side, which is then the left.
fn seen_from(side: Side, states: [ColumnState]) -> List<ColumnState> {
  if side == :left { return copy states }
  states.reversed().map(state => ColumnState { ..state, region: Region.all[2 - Int(state.region)] })
}

// Returns the visible columns with the left line after `id`, or none if that isn't drawn. `whole`
// is the collapsed group over it, or else itself.
fn plainly_frozen(table: Table, states: [ColumnState], id: Str, whole: Str) -> List<ColumnState>? {
  var last =
    Int(try states.find_last_where(state => table.is_in(state.id, id) and not state.is_folded))
  while states.get(last + 1) is some(next) and next.region == states[last].region {
    is_bound = table.block_of(next.id) == table.block_of(states[last].id)
    if not is_bound and not table.is_in(next.id, whole) { break }
    last += 1
  }

  states[..last + 1].map(state => ColumnState { ..state, region: :left })
    + states[last + 1..].map(state => {
      if state.region == :left { ColumnState { ..state, region: :scrolling } } else { state }
    })
}

fn drawn_width(states: [ColumnState], region: Region) -> Int {
  states.sum(state => if state.region == region and not state.is_folded {
    Int(state.width)
  } else {
    0
  })
}

test "a line does what it would to a plain list, and is refused only for a reason" (seed: u64) {
  var rng = random.new(seed)
  table = random_table(edit rng)
  var header = used_header(edit rng, table)
  for _ in 0..30 {
    _ = take_step(edit header, random_step(edit rng, table))
    _ = header.handle(:cancel)
    width = 10 + rng.below(90)
    header.set_width(width)

    (id, side) = (pick(edit rng, table.columns.keys() + table.groups), pick(edit rng, Side.all))
    earlier = header
    refusal = take_step(edit header, :freeze_up_to(id, side))
    if refusal is not none { expect is_same_table(header, earlier) }

    before = seen_from(side, visible(earlier))
    after = plainly_frozen(table, before, id, collapsed_over(table, earlier, id)) else {
      expect refusal == :not_visible(id)
      continue
    }

    changed = after.filter(state => not before.has(state)).map(state => state.id)
    if changed.any(column => table.is_region_locked(column)) {
      expect refusal is some(:not_allowed(locked))
        and not table.columns[locked].can_move
        and changed.any(column => table.block_of(column) == table.block_of(locked))
    } else if drawn_width(after, :left) > drawn_width(before, :left)
        and drawn_width(after, :left) + drawn_width(after, :right) + options.min_scroll_width
          > width {
      expect refusal == :no_room
    } else {
      expect refusal is none and seen_from(side, visible(header)) == after
    }
  }
}

fn is_same_table(a: Header, b: Header) -> Bool {
  a.columns() == b.columns() and a.frame() == b.frame() and a.preferences() == b.preferences()
}

test "a line keeps the visible order, and asking for it again changes nothing" (seed: u64) {
  var rng = random.new(seed)
  table = random_table(edit rng)
  var header = used_header(edit rng, table)
  for _ in 0..30 {
    _ = take_step(edit header, random_step(edit rng, table))
    (id, side) = (pick(edit rng, table.columns.keys() + table.groups), pick(edit rng, Side.all))
    order = visible(header).map(state => state.id)
    refusal = take_step(edit header, :freeze_up_to(id, side))
    expect visible(header).map(state => state.id) == order

    if chance(edit rng, 4) { reload(edit header) }
    once = header
    expect take_step(edit header, :freeze_up_to(id, side)) == refusal
    expect is_same_table(header, once)
  }
}

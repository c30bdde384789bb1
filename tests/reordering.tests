// Checks moves by calls and by keys on random tables, against a plain list.

import random
import tableheader { ColumnState, Header, Key, KeyPress, Region }
import ./world {
  Table, are_groups_together, collapsed_over, drawn_states, freezes_more, frozen_width, options,
  pick, random_step, random_table, take_step, used_header, visible,
}

pub fn plainly_moved(
  table: Table,
  states: [ColumnState],
  id: Str,
  gap: Int,
  region: Region,
) -> List<ColumnState> {
  states[..gap].filter(state => not table.is_in(state.id, id))
    + states
      .filter(state => table.is_in(state.id, id))
      .map(state => ColumnState { ..state, region })
    + states[gap..].filter(state => not table.is_in(state.id, id))
}

// Returns where the column is that something lands beside. It's at the end of the target's first or
// last piece that's drawn.
fn anchor_of(table: Table, states: [ColumnState], target: Str, is_after: Bool) -> Int? {
  is_drawn = states.map(state => table.is_in(state.id, target) and not state.is_folded)
  var at =
    Int(try if is_after { is_drawn.find_last_where(each => each) } else { is_drawn.find(true) })
  step = if is_after { 1 } else { -1 }
  while states.get(at + step) is some(next)
      and table.is_in(next.id, target)
      and next.region == states[at].region {
    at += step
  }

  at
}

test "a move does what it would to a plain list, and is refused only for a reason" (seed: u64) {
  var rng = random.new(seed)
  table = random_table(edit rng)
  var header = used_header(edit rng, table)
  width = 20 + rng.below(40)
  header.set_width(width)
  for _ in 0..40 {
    :move(id, is_after, other) = random_step(edit rng, table) else continue
    before = visible(header)
    are_drawn =
      [id, other].all(node => drawn_states(header).any(state => table.is_in(state.id, node)))
    (whole, target) = (collapsed_over(table, header, id), collapsed_over(table, header, other))
    refusal = take_step(edit header, :move(id, is_after, other))
    if not are_drawn {
      expect refusal is some(:not_visible(_))
      continue
    }

    at = anchor_of(table, before, target, is_after) else panic("the target is drawn")
    after =
      plainly_moved(table, before, whole, if is_after { at + 1 } else { at }, before[at].region)
    has_no_room =
      freezes_more(before, after) and frozen_width(after) + options.min_scroll_width > width

    match refusal {
      none => expect visible(header) == after and not has_no_room
      some(:no_room) => expect has_no_room
      some(:splits_group(_)) => expect not are_groups_together(table, after)
      else => expect refusal is some(:not_allowed(locked)) and not table.columns[locked].can_move
    }
  }
}

fn regions_of(header: Header) -> Map<Text, Region> {
  Map.of(header.columns(), state => (state.id, state.region))
}

test "Shift and an arrow keep every region, and do the same in any viewport" (seed: u64) {
  var rng = random.new(seed)
  table = random_table(edit rng)
  var header = used_header(edit rng, table)
  header.set_width(1000)
  for _ in 0..40 {
    header.focus_on(pick(edit rng, table.columns.keys() + table.groups)) catch :not_visible(_) {}
    var narrow = copy header
    narrow.set_width(rng.below(30))

    before = regions_of(header)
    press = KeyPress { key: pick(edit rng, [Key.left, :right]), shift: true }
    expect narrow.handle(:key(press)) == header.handle(:key(press))
    expect regions_of(header) == before
    expect narrow.columns() == header.columns()
  }
}

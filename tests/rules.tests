// Checks the rules on random tables, in the plainest way and by the public methods alone.

import random
import tableheader {
  ColumnState, Frame, Header, Key, KeyPress, Membership, Pointer, Preferences, Region,
}
import ./world {
  Table, chance, collapsed_over, drawn_states, options, pick, random_step, random_table, take_step,
  used_header, visible,
}

fn width_in(states: [ColumnState], region: Region) -> Int {
  states
    .filter(state => state.region == region and not state.is_folded)
    .sum(state => Int(state.width))
}

fn frozen_width(states: [ColumnState]) -> Int { width_in(states, :left) + width_in(states, :right) }

fn freezes_more(before: [ColumnState], after: [ColumnState]) -> Bool {
  [Region.left, :right].any(side => width_in(after, side) > width_in(before, side))
}

fn are_groups_together(table: Table, states: [ColumnState]) -> Bool {
  table.inseparable.all(group => table.is_whole(group, states))
}

fn expect_sound_columns(table: Table, header: Header) {
  states = header.columns()
  expect states.map(state => state.id).sorted() == table.columns.keys().sorted()
  expect states.is_sorted_by(state => Int(state.region))
  expect are_groups_together(table, states)
  for state in states {
    column = table.columns[state.id]
    expect column.min_width <= state.width <= column.max_width
    expect column.can_resize or state.width == column.width
    expect column.can_move or state.region == column.region
    expect column.can_hide or column.is_hidden or not state.is_hidden
  }

  expect header.sort_keys().all(key => table.columns[key.id].can_sort)
  expect not visible(header).is_empty() or table.columns.all((_, column) => column.is_hidden)
}

// Returns the region that each pixel of the whole table is drawn in, and the column that it's of.
fn pixels_of(states: [ColumnState], frame: Frame) -> List<(Region, Text)> {
  ids = states.flat_map(state => List.filled(state.width, state.id))
  List.filled_by(ids.size, x => {
    if x < frame.left_width {
      (Region.left, ids[x])
    } else if x < ids.size - frame.right_width {
      (Region.scrolling, ids[x])
    } else {
      (Region.right, ids[x])
    }
  })
}

// Paints the header a pixel at a time, and expects the frame's cells to make the same picture.
fn expect_exact_frame(table: Table, header: Header, width: Int) {
  frame = header.frame()
  states = drawn_states(header)
  room = max(width - options.min_scroll_width, 0)
  expect frame.left_width + frame.right_width <= room
  expect frame.left_width <= width_in(states, :left)
    and frame.right_width <= width_in(states, :right)
  if frozen_width(states) <= room {
    expect frame.left_width + frame.right_width == frozen_width(states)
  }

  pixels = pixels_of(states, frame)
  for group in table.inseparable {
    expect Set.of(pixels.filter(pixel => table.is_in(pixel.1, group)).map(pixel => pixel.0)).size
      <= 1
  }

  expect 0 <= frame.scroll <= frame.max_scroll and frame.max_scroll == max(pixels.size - width, 0)
  expect frame.cells.all(cell => {
    cell.visible_width > 0 and cell.visible_x >= 0 and cell.visible_x + cell.visible_width <= width
  })

  for row in 0..frame.height / options.row_height {
    line =
      pixels.map(((region, id)) => (region, table.paths[id][min(row, table.paths[id].size - 1)]))
    cells = frame.cells.filter(cell => cell.y <= row * options.row_height < cell.y + cell.height)
    for x in 0..width {
      (region, at) = if x < frame.left_width {
        (Region.left, x)
      } else if x < width - frame.right_width {
        (Region.scrolling, x + frame.scroll)
      } else {
        (Region.right, x - width + line.size)
      }

      drawn = cells.filter(cell => cell.visible_x <= x < cell.visible_x + cell.visible_width)
      if at >= line.size or line[at].0 != region {
        expect drawn.is_empty()
        continue
      }

      var first = at, end = at
      while first > 0 and line[first - 1] == line[at] { first -= 1 }
      while end < line.size and line[end] == line[at] { end += 1 }
      expect drawn.map(cell => (cell.region, cell.id, cell.x, cell.width))
        == [(region, line[at].1, x - at + first, end - first)]
    }
  }
}

fn has_unfolded(before: Header, after: Header) -> Bool {
  folded = before.columns().filter(state => state.is_folded).map(state => state.id)
  drawn_states(after).any(state => folded.has(state.id))
}

test "the rules hold after every step, and across changes to the columns" (seed: u64) {
  var rng = random.new(seed)
  var table = random_table(edit rng), width = 60
  var header = Header.new(table.items, width, options)
  for _ in 0..60 {
    if chance(edit rng, 15) {
      table = random_table(edit rng)
      header.set_columns(table.items)
    } else {
      step = random_step(edit rng, table)
      before = header
      refusal = take_step(edit header, step)
      if step is :set_width(new_width) { width = new_width }

      // Otherwise the step may have undone a resize.
      if before.is_idle() {
        expect refusal is none or header.columns() == before.columns()
        needs_room = step is not :show(_) and not has_unfolded(before, header)
        if needs_room and freezes_more(drawn_states(before), drawn_states(header)) {
          expect frozen_width(drawn_states(header)) + options.min_scroll_width <= width
        }
      }
    }

    expect_sound_columns(table, header)
    if chance(edit rng, 4) { expect_exact_frame(table, header, width) }
  }
}

test "any preferences give a sound header" (seed: u64, junk: Preferences) {
  var rng = random.new(seed), saved = junk
  table = random_table(edit rng)
  ids = table.columns.keys() + table.groups + ["gone"]
  for edit id in saved.order { id = pick(edit rng, ids) }
  for edit key in saved.sort { key.id = pick(edit rng, ids) }
  for edit column in saved.columns {
    column.id = pick(edit rng, ids)
    column.neighbor = pick(edit rng, ids)
    column.inside = pick(edit rng, ids)
  }

  if chance(edit rng, 2) {
    verdicts = Map.of(ids, id => (id, not chance(edit rng, 8)))
    present = ids.filter(_ => chance(edit rng, 2))
    saved.membership = Membership { present, groups: Map.of(ids, id => (id, verdicts)) }
  }

  if chance(edit rng, 2) {
    saved.collapsed = Map.of(ids, id => (id, chance(edit rng, 2)))
  }

  var header = Header.new(table.items, 60, options)
  header.restore(saved)
  for _ in 0..10 {
    expect_sound_columns(table, header)
    _ = take_step(edit header, random_step(edit rng, table))
  }
}

test "a restored header is the same, and goes on behaving the same" (seed: u64) {
  var rng = random.new(seed)
  var header = used_header(edit rng, random_table(edit rng))
  table = random_table(edit rng)
  header.set_columns(table.items)
  for _ in 0..20 {
    var restored = Header.new(table.items, 60, options)
    restored.restore(header.preferences())
    expect restored.columns() == header.columns() and restored.sort_keys() == header.sort_keys()

    step = random_step(edit rng, table)
    if step is :event(_) | :set_width(_) { continue }
    expect take_step(edit restored, step) == take_step(edit header, step)
    expect restored.columns() == header.columns()
  }
}

fn plainly_moved(
  table: Table,
  states: [ColumnState],
  id: Str,
  gap: Int,
  region: Region,
) -> List<ColumnState> {
  states[..gap].filter(state => not table.is_in(state.id, id))
    + states
      .filter(state => table.is_in(state.id, id))
      .map(state => ColumnState { ..state, region })
    + states[gap..].filter(state => not table.is_in(state.id, id))
}

// Returns where the column is that something lands beside. It's at the end of the target's first or
// last piece that's drawn.
fn anchor_of(table: Table, states: [ColumnState], target: Str, is_after: Bool) -> Int? {
  is_drawn = states.map(state => table.is_in(state.id, target) and not state.is_folded)
  var at =
    Int(try if is_after { is_drawn.find_last_where(each => each) } else { is_drawn.find(true) })
  step = if is_after { 1 } else { -1 }
  while states.get(at + step) is some(next)
      and table.is_in(next.id, target)
      and next.region == states[at].region {
    at += step
  }

  at
}

test "a move does what it would to a plain list, and is refused only for a reason" (seed: u64) {
  var rng = random.new(seed)
  table = random_table(edit rng)
  var header = used_header(edit rng, table)
  width = 20 + rng.below(40)
  header.set_width(width)
  for _ in 0..40 {
    :move(id, is_after, other) = random_step(edit rng, table) else continue
    before = visible(header)
    are_drawn =
      [id, other].all(node => drawn_states(header).any(state => table.is_in(state.id, node)))
    (whole, target) = (collapsed_over(table, header, id), collapsed_over(table, header, other))
    refusal = take_step(edit header, :move(id, is_after, other))
    if not are_drawn {
      expect refusal is some(:not_visible(_))
      continue
    }

    at = anchor_of(table, before, target, is_after) else panic("the target is drawn")
    after =
      plainly_moved(table, before, whole, if is_after { at + 1 } else { at }, before[at].region)
    has_no_room =
      freezes_more(before, after) and frozen_width(after) + options.min_scroll_width > width

    match refusal {
      none => expect visible(header) == after and not has_no_room
      some(:no_room) => expect has_no_room
      some(:splits_group(_)) => expect not are_groups_together(table, after)
      else => expect refusal is some(:not_allowed(fixed)) and not table.columns[fixed].can_move
    }
  }
}

fn regions_of(header: Header) -> Map<Text, Region> {
  Map.of(header.columns(), state => (state.id, state.region))
}

test "Shift and an arrow keep every region, and do the same in any viewport" (seed: u64) {
  var rng = random.new(seed)
  table = random_table(edit rng)
  var header = used_header(edit rng, table)
  header.set_width(1000)
  for _ in 0..40 {
    header.focus_on(pick(edit rng, table.columns.keys() + table.groups)) catch :not_visible(_) {}
    var narrow = copy header
    narrow.set_width(rng.below(30))

    before = regions_of(header)
    press = KeyPress { key: pick(edit rng, [Key.left, :right]), shift: true }
    expect narrow.handle(:key(press)) == header.handle(:key(press))
    expect regions_of(header) == before
    expect narrow.columns() == header.columns()
  }
}

test "a drag never sorts or splits a group, and its marker says what the drop will do" (seed: u64) {
  var rng = random.new(seed)
  table = random_table(edit rng)
  var header = used_header(edit rng, table)
  for _ in 0..20 {
    header.scroll_to(rng.below(40))
    before = header
    _ = header.handle(:press(Pointer { x: rng.below(60), y: rng.below(8) }))
    pointer = Pointer { x: rng.below(80) - 10, y: 20 }
    _ = header.handle(:drag(pointer))
    drag = header.frame().drag
    outcome = header.handle(:release(pointer))
    expect header.sort_keys() == before.sort_keys()

    move = drag else continue
    match move.marker {
      none => expect outcome == :handled and header.columns() == before.columns()
      some(marker) => if marker.refusal is some(reason) {
        expect outcome == :refused(reason) and reason is :no_room | :not_allowed(_)
      } else {
        expect outcome == :moved(move.id) and visible(header) != visible(before)
      }
    }
  }
}

test "a click sorts only the column that was under its press, whatever came before" (seed: u64) {
  var rng = random.new(seed)
  table = random_table(edit rng)
  var header = used_header(edit rng, table)
  for _ in 0..60 {
    // This gesture's release is lost.
    _ = header.handle(:press(Pointer { x: rng.below(60), y: rng.below(8) }))
    pointer = Pointer { x: rng.below(60), y: rng.below(8) }
    _ = header.handle(:drag(pointer))

    var clicked = copy header
    clicked.set_sort([])
    _ = clicked.handle(:press(pointer))
    _ = clicked.handle(:release(pointer))
    for key in clicked.sort_keys() { expect header.hit(pointer.x, pointer.y) == :cell(key.id) }
  }
}

// One side of a visible column. It's drawn at x, or at the end of its pane if it's out of sight.
data Edge { gap: Int, position: Int, x: Int, pane: Region }

fn edges_of(states: [ColumnState], frame: Frame, width: Int) -> List<Edge> {
  pixels = pixels_of(states, frame)
  var edges = List<Edge>(), start = 0
  for position, state in states {
    pane = pixels[start].0
    for (gap, offset) in [(Int(position), start), (position + 1, start + state.width)] {
      x = match pane {
        :left => offset
        :scrolling => (offset - frame.scroll).clamp(frame.left_width, width - frame.right_width)
        :right => offset + width - pixels.size
      }

      edges.push(Edge { gap, position, x, pane })
    }

    start += state.width
  }

  edges
}

test "what's dropped lands at the marker, which is as near the pointer as it may be" (seed: u64) {
  var rng = random.new(seed)
  table = random_table(edit rng)
  var header = used_header(edit rng, table)
  for _ in 0..40 {
    width = 15 + rng.below(45)
    header.set_width(width)
    _ = header.handle(:press(Pointer { x: rng.below(width), y: rng.below(8) }))
    pointer = Pointer { x: rng.below(width + 10) - 5, y: 20 }
    _ = header.handle(:drag(pointer))
    header.scroll_to(rng.below(40))
    before = drawn_states(header)
    frame = header.frame()
    :moved(id) = header.handle(:release(pointer)) else continue

    marker = frame.drag?.marker else panic("a move has a marker")
    edges = edges_of(before, frame, width)
    landings = edges.filter(edge => {
      edge.x == marker.x
        and drawn_states(header)
          == plainly_moved(table, before, id, edge.gap, before[edge.position].region)
    })

    expect not landings.is_empty()

    // Many edges may be out of sight at one x, so it also has to be an edge of a cell under the
    // pointer, unless that's outside the inseparable group that it's in.
    under = frame.cells.filter(cell => 0 <= pointer.x - cell.visible_x < cell.visible_width)
    column = under.last() else continue
    moving = before.filter(state => table.is_in(state.id, id))
    is_fenced_out = table.inseparable.any(group => {
      table.is_in(moving[0].id, group)
        and before.count(state => table.is_in(state.id, group)) > moving.size
        and not table.is_in(column.id, group)
    })

    if is_fenced_out { continue }

    // A column passes a group in one step only if that's inseparable.
    is_column =
      table.columns.has(id) and table.block_of(id) == id and collapsed_over(table, header, id) == id
    gaps = under
      .filter(cell => not is_column or cell.id == table.block_of(column.id))
      .map(
        cell => cell.column
          + if 2 * (pointer.x - cell.x) < cell.width { 0 } else { cell.column_span }
      )
    expect landings.any(edge => gaps.has(edge.gap) and edge.pane == column.region)
  }
}

test "whatever is moved or frozen, a hidden column returns beside its old neighbor" (seed: u64) {
  var rng = random.new(seed)
  var table = random_table(edit rng)
  var header = used_header(edit rng, table)
  for _ in 0..10 {
    before = visible(header)
    if before.is_empty() { return }
    at = rng.below(before.size)
    id = before[at].id

    // These are the offsets to its neighbors, and max_by takes the first in a tie.
    sides = [-1, 1].filter(side => before.get(at + side)?.region == before[at].region)
    side = sides.max_by(side => table.shared_groups(id, before[at + side].id)) else continue
    neighbor = before[at + side].id

    // It belongs inside the groups that the two share. It may also be inside any of the neighbor's
    // that it stood in the midst of.
    outermost = table.shared_groups(id, neighbor)
    all = header.columns()
    place = all.find_where(state => state.id == id) else panic("it's in the table")
    beyond = if side < 0 { all[place..] } else { all[..place + 1] }
    innermost = beyond.map(state => table.shared_groups(state.id, neighbor)).max() else outermost
    if take_step(edit header, :hide(id)) is not none { continue }

    for _ in 0..20 {
      step = random_step(edit rng, table)
      if step is :move(_, _, _) | :freeze(_, _) | :freeze_up_to(_, _) {
        _ = take_step(edit header, step)
      }

      if chance(edit rng, 10) { header.restore(header.preferences()) }
    }

    header.show(id)

    // It's left behind if it can't move, or is inseparable from a hidden column that can't.
    own_groups =
      table.inseparable.filter(group => table.is_in(id, group) and not table.is_in(neighbor, group))
    is_stuck = table.columns.any((other, column) => {
      not column.can_move and (other == id or own_groups.any(group => table.is_in(other, group)))
    })

    if is_stuck { continue }

    after = visible(header)
    now = after.find_where(state => state.id == id) else panic("it's been shown")
    other = after.find_where(state => state.id == neighbor) else panic("it's still visible")
    expect (other - now).sign() == side and after[other].region == after[now].region

    // Nothing is between the two but the rest of a group that it would otherwise break into.
    block = table.paths[neighbor][outermost]
    expect after[min(now, other) + 1..max(now, other)].all(state => table.is_in(state.id, block))
    if after.get(now - side) is some(far) and far.region == after[now].region {
      expect table.shared_groups(far.id, after[now + side].id) <= innermost
    }
  }
}

test "a new column starts in its group's region, or else where it's described" (seed: u64) {
  var rng = random.new(seed)
  table = random_table(edit rng)
  added = table.columns.keys().filter(_ => chance(edit rng, 3))
  earlier = table.changed(column => if added.has(column.id) { none } else { column })
  if earlier.columns.is_empty() { return }

  var header = used_header(edit rng, earlier)
  for group in table.groups {
    if chance(edit rng, 2) {
      _ = take_step(edit header, :freeze(group, pick(edit rng, Region.all)))
    }
  }

  before = header.columns()
  header.set_columns(table.items)
  kept = header.columns().filter(state => not added.has(state.id))

  // One that can't move takes its inseparable group back to where that's described.
  if added.all(id => table.columns[id].can_move) {
    expect kept.map(state => (state.id, state.region))
      == before.map(state => (state.id, state.region))
  }

  for state in header.columns().filter(state => added.has(state.id)) {
    described = table.columns[state.id].region
    path = table.paths[state.id]
    group = path.last_where(id => kept.any(other => table.is_in(other.id, id))) else state.id
    older = kept.filter(other => table.is_in(other.id, group))
    block = path.first_where(id => table.inseparable.has(id)) else state.id
    joins = not older.is_empty()
      and older.all(other => table.columns[other.id].region == described)
      and older.all(other => other.region == older[0].region)
      and table.columns.all((id, column) => column.can_move or not table.is_in(id, block))

    // A new lock may keep some old columns from the region that the user put a whole group in. A
    // column that's free to move then joins those that are still there.
    kin = path.filter_map(id => {
      members = table.columns.values().filter(column => table.is_in(column.id, id))
      is_one = table.is_whole(id, before) and members.all(column => column.region == described)
      is_displaced = older.any(
        other => not before.any(
          old_state => old_state.id == other.id and old_state.region == other.region
        )
      )
      if table.is_held(state.id) or not is_one or not is_displaced { return none }
      kept.first_where(other => table.is_in(other.id, id) and not table.is_held(other.id))?.region
    })

    expect state.region == (kin.first() else if joins { older[0].region } else { described })
  }
}

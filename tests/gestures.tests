// Checks clicks, drags and drops on random tables.

import random
import tableheader { ColumnState, Frame, Pointer, Region }
import ./picture { pixels_of }
import ./reordering { plainly_moved }
import ./world { collapsed_over, drawn_states, random_table, used_header, visible }

test "a drag never sorts or splits a group, and its marker says what the drop will do" (seed: u64) {
  var rng = random.new(seed)
  table = random_table(edit rng)
  var header = used_header(edit rng, table)
  for _ in 0..20 {
    header.scroll_to(rng.below(40))
    before = header
    _ = header.handle(:press(Pointer { x: rng.below(60), y: rng.below(8) }))
    pointer = Pointer { x: rng.below(80) - 10, y: 20 }
    _ = header.handle(:drag(pointer))
    drag = header.frame().drag
    outcome = header.handle(:release(pointer))
    expect header.sort_keys() == before.sort_keys()

    move = drag else continue
    match move.marker {
      none => expect outcome == :handled and header.columns() == before.columns()
      some(marker) => if marker.refusal is some(reason) {
        expect outcome == :refused(reason) and reason is :no_room | :not_allowed(_)
      } else {
        expect outcome == :moved(move.id) and visible(header) != visible(before)
      }
    }
  }
}

test "a click sorts only the column that was under its press, whatever came before" (seed: u64) {
  var rng = random.new(seed)
  table = random_table(edit rng)
  var header = used_header(edit rng, table)
  for _ in 0..60 {
    // This gesture's release is lost.
    _ = header.handle(:press(Pointer { x: rng.below(60), y: rng.below(8) }))
    pointer = Pointer { x: rng.below(60), y: rng.below(8) }
    _ = header.handle(:drag(pointer))

    var clicked = copy header
    clicked.set_sort([])
    _ = clicked.handle(:press(pointer))
    _ = clicked.handle(:release(pointer))
    for key in clicked.sort_keys() { expect header.hit(pointer.x, pointer.y) == :cell(key.id) }
  }
}

// One side of a visible column. It's drawn at x, or at the end of its pane if it's out of sight.
data Edge { gap: Int, position: Int, x: Int, pane: Region }

fn edges_of(states: [ColumnState], frame: Frame, width: Int) -> List<Edge> {
  pixels = pixels_of(states, frame)
  var edges = List<Edge>(), start = 0
  for position, state in states {
    pane = pixels[start].0
    for (gap, offset) in [(Int(position), start), (position + 1, start + state.width)] {
      x = match pane {
        :left => offset
        :scrolling => (offset - frame.scroll).clamp(frame.left_width, width - frame.right_width)
        :right => offset + width - pixels.size
      }

      edges.push(Edge { gap, position, x, pane })
    }

    start += state.width
  }

  edges
}

test "what's dropped lands at the marker, which is as near the pointer as it may be" (seed: u64) {
  var rng = random.new(seed)
  table = random_table(edit rng)
  var header = used_header(edit rng, table)
  for _ in 0..40 {
    width = 15 + rng.below(45)
    header.set_width(width)
    _ = header.handle(:press(Pointer { x: rng.below(width), y: rng.below(8) }))
    pointer = Pointer { x: rng.below(width + 10) - 5, y: 20 }
    _ = header.handle(:drag(pointer))
    header.scroll_to(rng.below(40))
    before = drawn_states(header)
    frame = header.frame()
    :moved(id) = header.handle(:release(pointer)) else continue

    marker = frame.drag?.marker else panic("a move has a marker")
    edges = edges_of(before, frame, width)
    landings = edges.filter(edge => {
      edge.x == marker.x
        and drawn_states(header)
          == plainly_moved(table, before, id, edge.gap, before[edge.position].region)
    })

    expect not landings.is_empty()

    // Many edges may be out of sight at one x, so it also has to be an edge of a cell under the
    // pointer, unless that's outside the inseparable group that it's in.
    under = frame.cells.filter(cell => 0 <= pointer.x - cell.visible_x < cell.visible_width)
    column = under.last() else continue
    moving = before.filter(state => table.is_in(state.id, id))
    is_fenced_out = table.inseparable.any(group => {
      table.is_in(moving[0].id, group)
        and before.count(state => table.is_in(state.id, group)) > moving.size
        and not table.is_in(column.id, group)
    })

    if is_fenced_out { continue }

    // A column passes a group in one step only if that's inseparable.
    is_column =
      table.columns.has(id) and table.block_of(id) == id and collapsed_over(table, header, id) == id
    gaps = under
      .filter(cell => not is_column or cell.id == table.block_of(column.id))
      .map(
        cell => cell.column
          + if 2 * (pointer.x - cell.x) < cell.width { 0 } else { cell.column_span }
      )
    expect landings.any(edge => gaps.has(edge.gap) and edge.pane == column.region)
  }
}

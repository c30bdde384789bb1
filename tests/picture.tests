// A plain model of a frame, which paints the header a pixel at a time.

import tableheader { ColumnState, Frame, Header, Region }
import ./world { Table, drawn_states, frozen_width, options, width_in }

// Returns the region that each pixel of the whole table is drawn in, and the column that it's of.
pub fn pixels_of(states: [ColumnState], frame: Frame) -> List<(Region, Text)> {
  ids = states.flat_map(state => List.filled(state.width, state.id))
  List.filled_by(ids.size, x => {
    if x < frame.left_width {
      (Region.left, ids[x])
    } else if x < ids.size - frame.right_width {
      (Region.scrolling, ids[x])
    } else {
      (Region.right, ids[x])
    }
  })
}

// Paints the header a pixel at a time, and expects the frame's cells to make the same picture.
pub fn expect_exact_frame(table: Table, header: Header, width: Int) {
  frame = header.frame()
  states = drawn_states(header)
  room = max(width - options.min_scroll_width, 0)
  expect frame.left_width + frame.right_width <= room
  expect frame.left_width <= width_in(states, :left)
    and frame.right_width <= width_in(states, :right)
  if frozen_width(states) <= room {
    expect frame.left_width + frame.right_width == frozen_width(states)
  }

  pixels = pixels_of(states, frame)
  for group in table.inseparable {
    expect Set.of(pixels.filter(pixel => table.is_in(pixel.1, group)).map(pixel => pixel.0)).size
      <= 1
  }

  expect 0 <= frame.scroll <= frame.max_scroll and frame.max_scroll == max(pixels.size - width, 0)
  expect frame.cells.all(cell => {
    cell.visible_width > 0 and cell.visible_x >= 0 and cell.visible_x + cell.visible_width <= width
  })

  for row in 0..frame.height / options.row_height {
    line =
      pixels.map(((region, id)) => (region, table.paths[id][min(row, table.paths[id].size - 1)]))
    cells = frame.cells.filter(cell => cell.y <= row * options.row_height < cell.y + cell.height)
    for x in 0..width {
      (region, at) = if x < frame.left_width {
        (Region.left, x)
      } else if x < width - frame.right_width {
        (Region.scrolling, x + frame.scroll)
      } else {
        (Region.right, x - width + line.size)
      }

      drawn = cells.filter(cell => cell.visible_x <= x < cell.visible_x + cell.visible_width)
      if at >= line.size or line[at].0 != region {
        expect drawn.is_empty()
        continue
      }

      var first = at, end = at
      while first > 0 and line[first - 1] == line[at] { first -= 1 }
      while end < line.size and line[end] == line[at] { end += 1 }
      expect drawn.map(cell => (cell.region, cell.id, cell.x, cell.width))
        == [(region, line[at].1, x - at + first, end - first)]
    }
  }
}

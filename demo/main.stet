// Plays a short session with a header, and draws it as text after each step. A character stands
// for a pixel, and a line for a row. A group that can collapse is marked with <, or with + once it
// has.

import json
import tableheader { Cell, Column, Group, Header, Item, KeyPress, Options, Pointer, Preferences }

const width = 60
const options = Options { row_height: 1, min_scroll_width: 30, grip_width: 1, click_tolerance: 0 }

fn column(id: Str) -> Item { :column(Column { id, label: id, width: 10, min_width: 5 }) }

fn describe_columns(months: [Str]) -> List<Item> {
  place = Group {
    id: "Place",
    label: "Place",
    items: [column("City"), column("Zip")],
    is_inseparable: true,
  }

  quarter = Group { id: "Q1", label: "Q1", items: months.map(month => column(month)) }
  sales = Group {
    id: "Sales",
    label: "Sales",
    items: [:group(quarter), column("Total")],
    summary: "Total",
  }

  [column("Store"), :group(place), :group(sales), column("Owner")]
}

fn caption(cell: Cell) -> Text {
  title = match cell.collapse {
    :collapsed => "+{cell.label}"
    :expanded => "<{cell.label}"
    :cannot_collapse => cell.label
  }

  mark = cell.sort else return title
  "{title} {if mark.direction == :ascending { "^" } else { "v" }}{mark.priority}"
}

fn draw(header: Header, title: Str) {
  frame = header.frame()
  var lines = List.filled(frame.height, List.filled(width, u8(' ')))
  for cell in frame.cells {
    for y in cell.y..cell.y + cell.height {
      // Only the visible part is painted, so nothing is drawn over the frozen columns.
      edit part = lines[y][cell.visible_x..cell.visible_x + cell.visible_width]
      if cell.is_group { part.fill('-') }
      if y == cell.y {
        text = caption(cell).first_bytes(part.size)
        part[..text.size].copy_from(text.bytes)
      }

      if cell.x + cell.width == cell.visible_x + cell.visible_width { part[part.size - 1] = '|' }
    }
  }

  Console.print(title)
  for line in lines { Console.print("  {line.utf8_lossy()}".trim_end()) }
  if frame.drag?.marker is some(marker) { Console.print("  {"^".pad_start(marker.x)} drop here") }
  Console.print("")
}

fn stroke(edit header: Header, from: Pointer, to: Pointer, title: Str) {
  _ = header.handle(:press(from))
  _ = header.handle(:drag(to))
  if header.frame().drag is not none { draw(header, "{title}:") }
  outcome = header.handle(:release(to))
  draw(header, "{title}: {outcome}")
}

fn main() {
  var header = Header.new(describe_columns(["Jan", "Feb"]), width, options)
  draw(header, "The header")

  stroke(edit header, Pointer { x: 54, y: 2 }, Pointer { x: 54, y: 2 }, "Click Total")
  stroke(edit header, Pointer { x: 29, y: 2 }, Pointer { x: 25, y: 2 }, "Drag the edge of Zip")
  stroke(edit header, Pointer { x: 15, y: 0 }, Pointer { x: 50, y: 0 }, "Drag Place")

  header.freeze("Store", :left)
  header.scroll_to(6)
  draw(header, "Freeze Store, and scroll")
  header.freeze("Sales", :right) catch refusal { Console.print("Freeze Sales: {refusal}\n") }

  header.focus_on("Jan")
  outcome = header.handle(:key(KeyPress { key: :delete }))
  draw(header, "Press Delete on Jan: {outcome}")

  saved = json.encode(header.preferences())
  var later = Header.new(describe_columns(["Jan", "Feb", "Mar"]), width, options)
  later.restore(json.decode<Preferences>(saved))
  later.show("Jan")
  draw(later, "Restore the preferences in a table that has gained Mar, and show Jan")

  later.cycle_sort("Feb")
  sales = Pointer { x: 14, y: 0 }
  stroke(edit later, sales, sales, "Sort by Feb, and click Sales")
  toggled = later.handle(:key(KeyPress { key: :enter }))
  draw(later, "Press Enter: {toggled}")

  later.freeze_up_to("Feb", :left)
  later.scroll_to(4)
  draw(later, "Freeze everything up to Feb, and scroll")
  later.freeze_up_to("Store", :left)
  draw(later, "Freeze only up to Store")
}

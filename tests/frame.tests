import tableheader { Cell, Header }
import ./describe { column, frozen, group }

fn sample() -> Header {
  inner = group("H", [column("c"), column("d")])
  items = [frozen("a", :left), group("G", [column("b"), inner]), column("e"), frozen("z", :right)]
  Header.new(items, 400)
}

// Returns the part of each cell that can be seen.
fn seen(header: Header) -> Text {
  header.frame().cells
    .map(cell => "{cell.id} {cell.visible_x}..{cell.visible_x + cell.visible_width}")
    .join(", ")
}

test "only the cells in the viewport are drawn, and the frozen ones stay where they are" {
  var header = sample()
  expect seen(header) == "a 0..100, G 100..300, z 300..400, b 100..200, H 200..300, c 200..300"
  header.scroll_to(150)
  expect seen(header)
    == "a 0..100, G 100..250, e 250..300, z 300..400, H 100..250, c 100..150, d 150..250"
}

test "a cell that's partly under the frozen columns keeps its whole size" {
  var header = sample()
  header.scroll_to(150)
  cell = header.frame().cells[1]
  expect cell is Cell { id: "G", x: -50, width: 300, column: 1, column_span: 3, is_group: true, .. }
}

test "a column's cell reaches from its group to the bottom" {
  frame = sample().frame()
  expect frame.height == 96
  expect frame.cells[0] is Cell { id: "a", y: 0, height: 96, row: 0, row_span: 3, .. }
  expect frame.cells[1] is Cell { id: "G", y: 0, height: 32, row: 0, row_span: 1, .. }
  expect frame.cells[3] is Cell { id: "b", y: 32, height: 64, row: 1, row_span: 2, .. }
}

test "the scroll stops at both ends, and follows a viewport that grows" {
  var header = sample()
  header.scroll_to(Int.min_value())
  expect header.frame().scroll == 0
  header.scroll_to(Int.max_value())
  expect header.frame().scroll == 200
  header.set_width(550)
  expect header.frame().scroll == 50
}

test "columns that are frozen on the right stay at the edge of a wide viewport" {
  header = Header.new([column("a"), frozen("z", :right)], 1000)
  expect seen(header) == "a 0..100, z 900..1000"
}

test "frozen columns scroll in a narrow viewport, and freeze again when it widens" {
  var header = sample()
  header.set_width(199)
  expect seen(header) == "a 0..100, G 100..199, b 100..199"
  expect header.frame().left_width == 0
  header.set_width(400)
  expect header.frame() == sample().frame()
}

test "there's nothing to draw without columns or without a viewport" {
  expect seen(Header.new([], 400)) == ""
  expect seen(Header.new([column("a")], 0)) == ""
}

import tableheader { Column, Header }
import ./describe { column, frozen, group }

fn sample() -> Header {
  items = [
    frozen("a", :left),
    group("G", [:column(Column { id: "b", width: 100, min_width: 50, max_width: 200 })]),
    :column(Column { id: "fixed", width: 100, can_resize: false }),
    column("c"),
    frozen("z", :right),
  ]

  Header.new(items, 400)
}

test "a width stops at the column's limits, and its group follows" {
  var header = sample()
  expect [Int.min_value(), 50, 77, 200, Int.max_value()].map(width => header.resize("b", width))
    == [50, 50, 77, 200, 200]
  expect header.columns().map(state => state.width) == [100, 200, 100, 100, 100]
  expect header.frame().cells.first_where(cell => cell.id == "G")?.width == 200
}

test "a frozen column grows only until the room to scroll is used up" {
  var header = sample()
  expect header.resize("a", 1000) == 200
  expect header.resize("z", 101) == 100
  expect header.resize("c", 1000) == 1000
}

test "a frozen column that's already short of room can shrink but not grow" {
  var header = sample()
  header.set_width(150)
  expect header.resize("a", 150) == 100
  expect header.resize("a", 90) == 90
}

test "the scroll follows when the table gets narrower" {
  var header = sample()
  header.scroll_to(100)
  header.resize("c", 60)
  expect header.frame().scroll == 60
}

test "a group or a fixed column can't be resized" {
  var header = sample()
  expect header.resize("fixed", 50) fails :not_allowed("fixed")
  expect header.resize("G", 50) fails :not_a_column("G")
  expect header.columns() == sample().columns()
}

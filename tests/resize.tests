import tableheader { Column, Event, Header, Item, KeyPress, Pointer }
import ./describe { column, frozen, group }

fn sample() -> Header {
  items = [
    frozen("a", :left),
    group("G", [:column(Column { id: "b", width: 100, min_width: 50, max_width: 200 })]),
    :column(Column { id: "fixed", width: 100, can_resize: false }),
    column("c"),
    frozen("z", :right),
  ]

  Header.new(items, 400)
}

test "a width stops at the column's limits, and its group follows" {
  var header = sample()
  expect [Int.min_value(), 50, 77, 200, Int.max_value()].map(width => header.resize("b", width))
    == [50, 50, 77, 200, 200]
  expect header.columns().map(state => state.width) == [100, 200, 100, 100, 100]
  expect header.frame().cells.first_where(cell => cell.id == "G")?.width == 200
}

test "a frozen column grows only until the room to scroll is used up" {
  var header = sample()
  expect header.resize("a", 1000) == 200
  expect header.resize("z", 101) == 100
  expect header.resize("c", 1000) == 1000
}

test "a frozen column that's already short of room can shrink but not grow" {
  var header = sample()
  header.set_width(150)
  expect header.resize("a", 150) == 100
  expect header.resize("a", 90) == 90
}

test "the scroll follows when the table gets narrower" {
  var header = sample()
  header.scroll_to(100)
  header.resize("c", 60)
  expect header.frame().scroll == 60
}

test "a group or a fixed column can't be resized" {
  var header = sample()
  expect header.resize("fixed", 50) fails :not_allowed("fixed")
  expect header.resize("G", 50) fails :not_a_column("G")
  expect header.columns() == sample().columns()
}

fn letters(ids: Str) -> List<Item> {
  ids.words().map(id => Item.column(Column { id, width: 100, min_width: 1 }))
}

// Returns a header that was scrolled to its far end, at 200, and in which e is being narrowed.
fn narrowing() -> Header {
  var header = Header.new(letters("a b c d e f"), 400)
  header.scroll_to(200)
  _ = header.handle(:press(Pointer { x: 299, y: 0 }))
  _ = header.handle(:drag(Pointer { x: 230, y: 0 }))
  expect width_and_scroll(header) == (31, 131)
  header
}

fn width_and_scroll(header: Header) -> (Int, Int) {
  (header.columns()[4].width, header.frame().scroll)
}

test "undoing a resize brings back the scroll" {
  var header = narrowing()
  _ = header.handle(each(Event.cancel, Event.key(KeyPress { key: :escape })))
  expect width_and_scroll(header) == (100, 200)
}

test "a description that undoes a resize brings back the scroll, as far as its table allows" {
  (ids, scroll) = each(("a b c d e f g", 200), ("a b c d e", 100))
  var header = narrowing()
  header.set_columns(letters(ids))
  expect width_and_scroll(header) == (100, scroll)
}

test "a scroll by the caller stands, even if the resize then pulls it back" {
  scroll = each(50, 120, 130)
  var header = narrowing()
  header.scroll_to(scroll)
  if each(false, true) { _ = header.handle(:drag(Pointer { x: 200, y: 0 })) }
  _ = header.handle(:key(KeyPress { key: :escape }))
  expect width_and_scroll(header) == (100, scroll)
}

test "a scroll that leaves the scroll where it was doesn't count" {
  var header = narrowing()
  header.scroll_to(each(131, 500))
  _ = header.handle(:key(KeyPress { key: :escape }))
  expect width_and_scroll(header) == (100, 200)
}

test "a finished resize leaves the scroll where it pulled it, even at the old width" {
  (x, width) = each((i32(230), 31), (i32(299), 100))
  var header = narrowing()
  _ = header.handle(:release(Pointer { x, y: 0 }))
  expect width_and_scroll(header) == (width, 131)
}

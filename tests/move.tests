import tableheader { Column, Header, Place }
import ./describe { column, frozen, group, inseparable, order }

// G may be split, and K may not.
fn sample(width: u16 = 1000) -> Header {
  items = [
    column("a"),
    group("G", [column("b"), column("c")]),
    inseparable("K", [column("d"), column("e")]),
    column("f"),
  ]

  Header.new(items, width)
}

fn after_move(id: Str, place: Place) -> Text {
  var header = sample()
  header.move(id, place)
  order(header)
}

test after_move {
  "a", :after("f")  => "| b c d e f a |"
  "f", :before("G") => "| a f b c d e |"
  "G", :after("K")  => "| a d e b c f |"
  "K", :after("b")  => "| a b d e c f |"
  "e", :before("d") => "| a b c e d f |"
  "e", :after("c")  => "| a b c e d f |"
  "G", :after("b")  => "| a b c d e f |"
}

test "a split group has a cell for each piece, and moves as a whole" {
  var header = sample()
  header.move("c", :after("f"))
  pieces = header.frame().cells.filter(cell => cell.id == "G")
  expect pieces.map(cell => (cell.x, cell.width)) == [(100, 100), (500, 100)]

  header.move("G", :before("a"))
  expect order(header) == "| b c a d e f |"
}

test "nothing leaves an inseparable group, and nothing enters it" {
  expect after_move("d", :before("a")) fails :splits_group("K")
  expect after_move("a", :after("d")) fails :splits_group("K")
  expect after_move("G", :before("e")) fails :splits_group("K")
}

test "a freeze line can't be moved into an inseparable group" {
  var header = Header.new([frozen("a", :left), inseparable("K", [column("d"), column("e")])], 1000)
  expect header.move("d", :after("a")) fails :splits_group("K")
}

test "a column is frozen next to the scrolling ones, and unfrozen next to the frozen ones" {
  var header = sample()
  header.freeze("c", :left)
  header.freeze("f", :left)
  header.freeze("a", :right)
  header.freeze("b", :right)
  expect order(header) == "c f | d e | b a"

  header.freeze("c", :scrolling)
  header.freeze("a", :scrolling)
  expect order(header) == "f | c d e a | b"
}

test "a column of an inseparable group is frozen along with the group" {
  var header = sample()
  header.freeze("e", :left)
  expect order(header) == "d e | a b c f |"
}

test "freezing is refused if it would leave too little room, even by one pixel" {
  var header = sample(399)
  header.freeze("G", :left)
  expect header.freeze("f", :right) fails :no_room
  expect header.move("f", :before("b")) fails :no_room
  expect order(header) == "b c | a d e f |"

  header.set_width(400)
  header.freeze("f", :right)
  expect order(header) == "b c | a d e | f"
}

test "frozen columns that are short of room can still be reordered and unfrozen" {
  var header = sample()
  header.freeze("G", :left)
  header.freeze("a", :left)
  header.set_width(150)
  header.move("a", :before("b"))
  header.freeze("c", :scrolling)
  expect header.freeze("a", :right) fails :no_room
  expect order(header) == "a b | c d e f |"
}

test "a column that can't move holds its group back, and others move past it" {
  locked = Column { id: "a", can_move: false }
  var header = Header.new([group("G", [:column(locked), column("b")]), column("c")], 1000)
  expect header.move("G", :after("c")) fails :not_allowed("a")
  expect header.freeze("a", :left) fails :not_allowed("a")
  header.move("c", :before("a"))
  expect order(header) == "| c a b |"
}

test "an empty group can't be moved, or be a place to move to" {
  var header = Header.new([group("G", []), column("a")], 1000)
  expect header.move("G", :after("a")) fails :not_visible("G")
  expect header.move("a", :after("G")) fails :not_visible("G")
  expect header.move("a", :after("z")) fails :unknown_id("z")
}

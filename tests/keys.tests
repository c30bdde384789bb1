import tableheader { Column, Header, Item, Key, KeyPress, Outcome, Pointer }
import ./describe { column, columns, frozen, group, inseparable, order, sorting, stroke }

fn focused_on(id: Str) -> Header {
  items = [
    frozen("a", :left),
    group("G", [column("b"), column("c")]),
    inseparable("K", [column("d"), column("e")]),
    :column(Column { id: "f", width: 100, can_resize: false }),
  ]

  var header = Header.new(items, 300)
  header.focus_on(id)
  header
}

fn Header.tap(
  edit self,
  key: Key,
  shift: Bool = false,
  alt: Bool = false,
  control: Bool = false,
) -> Outcome {
  @handle(:key(KeyPress { key, shift, alt, control }))
}

// Returns what has the focus after each key.
fn visited(start: Str, keys: [Key]) -> Text {
  var header = focused_on(start), ids = List<Text>()
  for key in keys {
    _ = header.tap(key)
    ids.push(header.focused() else "nothing")
    expect header.frame().cells.filter(cell => cell.has_focus).map(cell => cell.id)
      == ids.last_items(1)
  }

  ids.join(" ")
}

test visited {
  "a", [:left, :right, :right, :end, :right, :home] => "a b c f f a"
  // The focus keeps to the groups' row, even after it passes a tall cell.
  "b", [:up, :right, :right, :left, :down]          => "G K f K e"
  // When a column is hidden, the focus goes to its neighbor.
  "d", [:delete, :delete, :home, :delete]           => "e c a b"
}

test "the focus scrolls into view, and a click moves it" {
  var header = focused_on("e")
  expect header.frame().scroll == 200
  header.focus_on("c")
  expect header.frame().scroll == 100
  _ = stroke(edit header, 40, [250])
  expect header.focused() == "d"
  header.hide("d")
  expect header.focused() == "e"
}

test "a key scrolls the focus into view, unless it's refused" {
  required = Item.column(Column { id: "a", width: 100, can_hide: false })
  var header = Header.new([required][..] + columns("b c d e f"), 400)
  header.focus_on("a")
  header.scroll_to(200)
  expect header.tap(:delete) == :refused(:not_allowed("a")) and header.frame().scroll == 200
  expect header.tap(:enter) == :sorted and header.frame().scroll == 0
  expect sorting(header) == "a ascending"
}

test "keys that the header has no use for are left to the caller" {
  var header = focused_on("a")
  expect header.tap(:up) == :ignored and header.tap(:down) == :ignored
  expect header.tap(:escape) == :ignored
  expect header.tap(:left, shift: true, control: true) == :ignored
}

test "without a focus, a key only shows it" {
  var header = focused_on("f")
  header.clear_focus()
  expect header.tap(:delete) == :handled
  expect header.focused() == "a" and order(header) == "a | b c d e f |"

  var empty = Header.new([], 300)
  expect empty.tap(:right) == :ignored
}

test "Enter and Space sort, and Shift adds a column" {
  var header = focused_on("b")
  expect header.tap(:enter) == :sorted
  _ = header.tap(:right)
  expect header.tap(:space, shift: true) == :sorted
  expect sorting(header) == "b ascending, c ascending"
}

test "Shift and an arrow move a column past a column or an inseparable group" {
  var header = focused_on("b")
  expect header.tap(:left, shift: true) == :handled
  for expected in ["a | c b d e f |", "a | c d e b f |", "a | c d e f b |"] {
    expect header.tap(:right, shift: true) == :moved("b")
    expect order(header) == expected
  }

  expect header.tap(:right, shift: true) == :handled
  expect header.frame().scroll == 300
}

test "a column stops at the end of its inseparable group, and the group moves whole" {
  var header = focused_on("e")
  expect header.tap(:left, shift: true) == :moved("e")
  expect header.tap(:left, shift: true) == :handled
  _ = header.tap(:up)
  expect header.tap(:left, shift: true) == :moved("K")
  expect order(header) == "a | e d b c f |"
}

test "Shift and an arrow leave a group that's on both sides of a freeze line" {
  var header = focused_on("c")
  header.freeze("b", :left)
  _ = header.tap(:up)
  expect header.tap(:right, shift: true) == :handled
  expect order(header) == "a b | c d e f |"
}

test "Shift and an arrow stop at a freeze line even while there's no room to draw it" {
  var header = focused_on("K")
  header.freeze("b", :left)
  header.set_width(each(u16(300), u16(200)))
  expect header.tap(:left, shift: true) == :moved("K")
  expect order(header) == "a b | d e c f |"
}

test "Shift and an arrow pass the whole of a frozen group, though half of it scrolls for now" {
  var header = focused_on("K")
  header.set_width(1000)
  for id in ["G", "K"] { header.freeze(id, :left) }
  header.set_width(300)
  expect header.tap(:left, shift: true) == :moved("K")
  expect order(header) == "a d e b c | f |"
}

test "Alt and an arrow resize a column" {
  var header = focused_on("a")
  expect header.tap(:right, alt: true) == :resized("a")
  expect header.columns()[0].width == 110
  for _ in 0..9 { _ = header.tap(:left, alt: true) }
  expect header.tap(:left, alt: true) == :handled
  expect header.columns()[0].width == 24

  header.focus_on("f")
  expect header.tap(:left, alt: true) == :refused(:not_allowed("f"))
  header.focus_on("G")
  expect header.tap(:left, alt: true) == :refused(:not_a_column("G"))
}

test "Control and an arrow freeze and unfreeze" {
  var header = focused_on("c")
  expect header.tap(:right, control: true) == :moved("c")
  expect order(header) == "a | b d e f | c"
  expect header.tap(:right, control: true) == :handled
  expect header.tap(:left, control: true) == :moved("c")
  expect order(header) == "a | b d e f c |"

  header.focus_on("K")
  expect header.tap(:left, control: true) == :refused(:no_room)
}

test "during a resize, Escape undoes it and other keys do nothing" {
  var header = focused_on("b")
  _ = header.handle(:press(Pointer { x: 200, y: 40 }))
  _ = header.handle(:drag(Pointer { x: 250, y: 40 }))
  expect header.tap(:enter) == :ignored
  expect header.tap(:escape) == :handled
  expect header.frame() == focused_on("b").frame()
}

import tableheader { Column, Coordinate, Drag, Header, Marker, Pointer, Side }
import ./describe { column, frozen, group, inseparable, order, sorting, stroke }

const groups_y = 10
const columns_y = 40

// With no scroll, the columns a to f are at 0, 100 and so on. G may be split, and K may not.
fn sample(width: u16 = 1000) -> Header {
  items = [
    frozen("a", :left),
    group("G", [column("b"), column("c")]),
    inseparable("K", [column("d"), column("e")]),
    column("f"),
  ]

  Header.new(items, width)
}

fn hold(edit header: Header, y: Coordinate, from: Coordinate, to: Coordinate) -> Drag? {
  _ = header.handle(:press(Pointer { x: from, y }))
  _ = header.handle(:drag(Pointer { x: to, y }))
  header.frame().drag
}

// Returns where the marker is before the release, and the order after it.
fn dragged(y: Coordinate, from: Coordinate, to: Coordinate) -> (Int?, Text) {
  var header = sample()
  marker = hold(edit header, y, from, to)?.marker
  _ = header.handle(:release(Pointer { x: to, y }))
  (marker?.x, order(header))
}

test dragged {
  // A column changes places at the middle of another.
  columns_y, 150, 249  => (none, "a | b c d e f |")
  columns_y, 150, 250  => (300, "a | c b d e f |")
  columns_y, 150, 5000 => (600, "a | c d e f b |")
  // It can come between the columns of G, but not those of K.
  columns_y, 550, 210  => (200, "a | b f c d e |")
  columns_y, 550, 399  => (300, "a | b c f d e |")
  columns_y, 550, 400  => (none, "a | b c d e f |")
  // A column of K stops at K's ends.
  columns_y, 450, 0    => (300, "a | b c e d f |")
  columns_y, 350, 900  => (500, "a | b c e d f |")
  // A group moves whole, and passes other groups whole.
  groups_y, 150, 590   => (600, "a | d e f b c |")
  groups_y, 350, 190   => (100, "a | d e b c f |")
  groups_y, 350, 210   => (none, "a | b c d e f |")
  // The side of the freeze line that the pointer is on decides the region.
  columns_y, 550, 99   => (100, "a f | b c d e |")
  columns_y, 550, 100  => (100, "a | f b c d e |")
  columns_y, 50, 110   => (100, "| a b c d e f |")
}

test "a move says what moved, and doesn't sort" {
  var header = sample()
  expect stroke(edit header, columns_y, [150, 290]) == :moved("b")
  expect stroke(edit header, groups_y, [150, 590]) == :moved("G")
  expect sorting(header) == "" and header.frame().drag is none
}

test "the marker reaches from the dragged cell's row to the bottom" {
  var header = sample()
  expect hold(edit header, columns_y, 150, 290)?.marker
    == Marker { x: 300, y: 32, height: 32, refusal: none }
  expect hold(edit header, groups_y, 150, 590)?.marker
    == Marker { x: 600, y: 0, height: 64, refusal: none }
}

test "the marker warns of a drop that would leave too little room" {
  var header = sample(399)
  expect hold(edit header, groups_y, 150, 20)?.marker?.refusal == :no_room
  expect header.handle(:release(Pointer { x: 20, y: groups_y })) == :refused(:no_room)
  expect order(header) == order(sample())
}

test "dragging a column that can't move is refused, and doesn't sort" {
  var header = Header.new([:column(Column { id: "a", can_move: false }), column("b")], 1000)
  expect stroke(edit header, 10, [50, 200]) == :refused(:not_allowed("a"))
  expect sorting(header) == ""
}

test "a canceled move changes nothing but the focus" {
  var header = sample()
  _ = hold(edit header, columns_y, 150, 590)
  expect header.handle(:cancel) == :handled
  expect header.handle(:release(Pointer { x: 590, y: columns_y })) == :ignored

  var untouched = sample()
  untouched.focus_on("b")
  expect header.frame() == untouched.frame()
}

fn scroll_toward(scroll: Int, x: Coordinate) -> Side? {
  var header = sample(400)
  header.scroll_to(scroll)
  hold(edit header, columns_y, 220, x)?.scroll_toward
}

test scroll_toward {
  50, 367  => none
  50, 368  => :right
  50, 900  => :right
  200, 399 => none
  50, 131  => :left
  0, 131   => none
  50, 99   => none
}

test "the marker follows a scroll while the pointer is still" {
  var header = sample(400)
  expect hold(edit header, columns_y, 150, 390)?.marker?.x == 300
  header.scroll_to(200)
  expect header.frame().drag?.marker?.x == 400
  expect header.handle(:release(Pointer { x: 390, y: columns_y })) == :moved("b")
  expect order(header) == "a | c d e f b |"
}

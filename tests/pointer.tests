import tableheader { Column, Coordinate, Header, Hit, Pointer }
import ./describe { column, frozen, group, header_of, sorting, stroke }

// The top row is at y 0..32 and the other at 32..64. At first, d is under the frozen z.
fn sample() -> Header {
  fixed = Column { id: "d", width: 100, can_resize: false, can_sort: false }
  middle = group("G", [column("b"), column("c")])
  Header.new([frozen("a", :left), middle, :column(fixed), frozen("z", :right)], 400)
}

fn widths(header: Header) -> List<Int> { header.columns().map(state => Int(state.width)) }

fn hit(scroll: Int, x: Coordinate, y: Coordinate) -> Hit? {
  var header = sample()
  header.scroll_to(scroll)
  header.hit(x, y)
}

test hit {
  0, 195, 40   => :cell("b")
  0, 196, 40   => :grip("b")
  0, 203, 40   => :grip("b")
  0, 204, 40   => :cell("c")
  // There's no line between b and c in their group's row.
  0, 200, 10   => :cell("G")
  0, 299, 10   => :grip("c")
  0, 300, 10   => :grip("z")
  0, 399, 10   => :cell("z")
  // The edges of b and c are just under the frozen columns.
  101, 99, 40  => :grip("a")
  100, 100, 40 => :grip("a")
  // d has no grip, so z's reaches over it.
  100, 299, 40 => :grip("z")
  0, -1, 10    => none
  0, 400, 10   => none
  0, 50, 64    => none
  0, 50, -1    => none
}

test "a click sorts, even with a slightly shaky hand, and Shift adds a column" {
  var header = sample()
  expect stroke(edit header, 40, [150, 146, 154]) == :sorted

  pointer = Pointer { x: 50, y: 10, shift: true }
  expect header.handle(:press(pointer)) == :handled
  expect header.handle(:release(pointer)) == :sorted
  expect sorting(header) == "b ascending, a ascending"
}

fn Header.click_at(edit self, x: Coordinate, shift: Bool = false) {
  _ = @handle(:press(Pointer { x, y: 10, shift }))
  expect @handle(:release(Pointer { x, y: 10, shift })) == :sorted
}

test "a plain click on a second sort key that's descending leaves nothing sorted" {
  var header = header_of("Store Jan")
  header.click_at(50)
  for _ in 0..2 { header.click_at(150, shift: true) }
  expect sorting(header) == "Store ascending, Jan descending"
  header.click_at(150)
  expect sorting(header) == ""
}

test "a pointer that strays and comes back doesn't sort" {
  var header = sample()
  expect stroke(edit header, 40, [150, 155, 150]) != :sorted
  _ = header.handle(:press(Pointer { x: 150, y: 40 }))
  expect header.handle(:release(Pointer { x: 150, y: 45 })) != :sorted
  expect sorting(header) == ""
}

test "a release just outside the header doesn't sort" {
  var header = sample()
  _ = header.handle(:press(Pointer { x: 150, y: 63 }))
  expect header.handle(:release(Pointer { x: 150, y: 64 })) == :handled
}

test "a click doesn't sort a group, an unsortable column or one that scrolled under it" {
  var header = sample()
  expect stroke(edit header, 10, [150]) == :handled
  _ = header.handle(:press(Pointer { x: 150, y: 40 }))
  header.scroll_to(100)
  expect header.handle(:release(Pointer { x: 150, y: 40 })) == :handled
  expect stroke(edit header, 40, [250]) == :handled
  expect sorting(header) == ""
}

test "a grip resizes as it's dragged, and never sorts, even if it doesn't move" {
  var header = sample()
  expect stroke(edit header, 40, [198]) == :handled
  expect stroke(edit header, 40, [198, 0, 198]) == :handled
  expect stroke(edit header, 40, [198, 199]) == :resized("b")

  _ = header.handle(:press(Pointer { x: 201, y: 40 }))
  _ = header.handle(:drag(Pointer { x: 150, y: 500 }))
  expect widths(header) == [100, 50, 100, 100, 100]
  expect header.handle(:release(Pointer { x: 140, y: 40 })) == :resized("b")
  expect widths(header) == [100, 40, 100, 100, 100] and sorting(header) == ""
}

test "a column that's frozen on the right grows to the left, until the room is used up" {
  var header = sample()
  expect stroke(edit header, 40, [301, 271]) == :resized("z")
  expect widths(header)[4] == 130
  _ = stroke(edit header, 40, [271, -500])
  expect widths(header)[4] == 200
}

test "a resize is undone by a cancel, a lost release or a change from a menu" {
  var header = sample()
  _ = header.handle(:press(Pointer { x: 100, y: 40 }))
  _ = header.handle(:drag(Pointer { x: 60, y: 40 }))
  header.set_width(150)  // This leaves no room for the column's old width.
  match each(0..3) {
    0 => expect header.handle(:cancel) == :handled
    1 => expect header.handle(:press(Pointer { x: 0, y: 900 })) == :handled
    else => header.hide("c")
  }

  expect header.handle(:release(Pointer { x: 60, y: 40 })) == :ignored
  expect widths(header) == widths(sample())
}

test "after a lost release, a click doesn't sort a column that wasn't under it" {
  var header = sample()
  _ = header.handle(:press(Pointer { x: 100, y: 40 }))
  _ = header.handle(:drag(Pointer { x: 150, y: 40 }))

  // Both points are over b once the resize is undone.
  (x, seen) = each((i32(150), Hit.grip("a")), (i32(130), Hit.cell("a")))
  expect header.hit(x, 40) == seen
  expect stroke(edit header, 40, [x]) == :handled
  expect sorting(header) == "" and widths(header) == widths(sample())
}

test "a second finger can't sort, or end the first one's resize" {
  var header = sample()
  _ = header.handle(:press(Pointer { x: 200, y: 40, id: 1 }))
  second = Pointer { x: 50, y: 40, id: 2 }
  expect header.handle(:press(second)) == :ignored
  expect header.handle(:drag(second)) == :ignored
  expect header.handle(:release(second)) == :ignored
  expect header.handle(:release(Pointer { x: 210, y: 40, id: 1 })) == :resized("b")
  expect sorting(header) == ""
}

test "a second finger's press doesn't move the focus" {
  var header = sample()
  _ = header.handle(:press(Pointer { x: 150, y: 40, id: 1 }))
  header.focus_on("a")
  expect header.handle(:press(Pointer { x: 250, y: 40, id: 2 })) == :ignored
  expect header.focused() == "a"
}

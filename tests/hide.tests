import tableheader { Column, Header }
import ./describe { column, columns, group, header_of, items_of, order }

fn plain() -> Header { header_of("a b c d e") }

test "a group's header shrinks with its columns, and goes with the last of them" {
  var header = header_of("a K(b c) d e")
  header.hide("b")
  expect header.frame().cells.first_where(cell => cell.id == "K")?.width == 100
  header.hide("c")
  expect header.frame().cells.map(cell => cell.id) == ["a", "d", "e"]
  header.show("K")
  expect order(header) == "| a b c d e |"
}

test "columns return to their order, whichever is hidden or shown first" {
  orders = [["a", "b", "c"], ["b", "c", "a"], ["c", "b", "a"], ["b", "a", "c"]]
  var header = plain()
  for id in each(orders) { header.hide(id) }
  for id in each(orders) { header.show(id) }
  expect order(header) == "| a b c d e |"
}

test "a hidden column follows its left neighbor, and nothing is dropped between them" {
  var header = plain()
  header.hide("b")
  header.move("a", :after("d"))
  header.move("c", :after("a"))
  header.show("b")
  expect order(header) == "| d a b c e |"
}

test "the first column follows its right neighbor, even if that's hidden for a while" {
  var header = plain()
  header.hide("a")
  header.move("b", :after("c"))
  header.hide("b")
  header.show("b")
  header.move("b", :after("e"))
  header.show("a")
  expect order(header) == "| c d e a b |"
}

test "a column whose neighbor is hidden too follows that one's neighbor" {
  var header = plain()
  header.hide("c")
  header.hide("b")
  header.move("a", :after("e"))
  header.show("c")
  expect order(header) == "| d e a c |"
  header.show("b")
  expect order(header) == "| d e a b c |"
}

test "a hidden column prefers a neighbor in its own group" {
  var header = header_of("a K(b c) d e")
  header.hide("b")
  header.move("c", :after("e"))
  header.show("b")
  expect order(header) == "| a d e b c |"
}

test "a hidden column doesn't follow its neighbor into an inseparable group" {
  var header = header_of("a K=(b c) d e")
  header.hide("a")
  header.move("b", :after("c"))
  header.move("K", :after("d"))
  header.show("a")
  expect order(header) == "| d a c b e |"
}

test "an inseparable group's only visible column moves the whole group" {
  var header = header_of("a K=(b c) d e")
  header.hide("K")
  header.show("c")
  header.move("c", :after("d"))
  header.show("b")
  expect order(header) == "| a d b c e |"
}

test "a hidden column follows its neighbor into a frozen side, and scrolls if there's no room" {
  var header = plain()
  header.set_width(200)
  header.hide("d")
  header.freeze("c", :left)
  header.show("d")
  expect order(header) == "c d | a b e |"
  expect header.frame().left_width == 100
}

test "a frozen side's only column returns to that side" {
  var header = header_of("a< b c")
  header.hide("a")
  header.move("b", :after("c"))
  header.show("a")
  expect order(header) == "a | c b |"
}

test "a hidden column that can't move is left behind" {
  var header = header_of("a b!~ d e")
  header.freeze("a", :right)
  header.show("b")
  expect order(header) == "| b d e | a"
}

test "a column whose hidden neighbor is left behind keeps to that one's neighbor" {
  var header = header_of("a b c d! e")
  header.hide("e")
  header.hide("d")
  header.move("c", :before("a"))
  header.move("c", :after("a"))
  header.show("e")
  expect order(header) == "| a c e b |"
}

test "a hidden column takes back a neighbor that was out of the table while another was hidden" {
  var header = header_of("a K(b c) d e")
  header.hide("a")
  header.set_columns(items_of("a K(c) e"))
  header.hide("e")
  header.set_columns(items_of("a K(b c) d"))
  header.move("b", :after("d"))
  header.show("a")
  expect order(header) == "| c d a b |"
}

test "a column that's required or is the last one can't be hidden" {
  required = group("K", [column("b"), :column(Column { id: "c", can_hide: false })])
  var header = Header.new(columns("a") + [required] + columns("d e"), 1000)
  expect header.hide("K") fails :not_allowed("c")
  expect order(header) == "| a b c d e |"

  var single = Header.new([column("a")], 1000)
  expect single.hide("a") fails :last_column
}

test "a hidden column can't be moved or frozen, and keeps its width and its sort" {
  var header = plain()
  header.resize("b", 55)
  header.cycle_sort("b")
  header.hide("b")
  expect header.move("b", :after("e")) fails :not_visible("b")
  expect header.freeze("b", :left) fails :not_visible("b")
  expect header.sort_keys().size == 1
  header.show("b")
  expect header.columns()[1].width == 55
}

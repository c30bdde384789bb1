// Freezing everything up to a column or a group.

import json
import tableheader { Column, Header, Item, Pointer, Preferences, Region, Side }
import ./describe {
  column, columns, frozen, group, header_of, inseparable, order, redescribe, summarized,
}
import ./report { drawn, quarters, report }

fn fresh() -> Header { Header.new(quarters(), 2000) }

fn cells_of(header: Header, id: Str) -> Int { header.frame().cells.count(cell => cell.id == id) }

fn locked(id: Str, region: Region = :scrolling) -> Item {
  :column(Column { id, width: 100, region, can_move: false })
}

test "the line goes right after a column or a group, and may be asked for twice" {
  var header = fresh()
  header.freeze_up_to("Feb", :left)
  expect order(header) == "Store Jan Feb | T1 Apr May T2 Notes |"
  expect header.frame().left_width == 300 and cells_of(header, "Q1") == 2

  header.freeze_up_to("Q1", :left)
  expect order(header) == "Store Jan Feb T1 | Apr May T2 Notes |" and cells_of(header, "Q1") == 1

  once = header
  header.freeze_up_to("Q1", :left)
  expect header.frame() == once.frame() and header.preferences() == once.preferences()
}

test "frozen columns after the line scroll again" {
  var header = fresh()
  header.freeze_up_to("Q1", :left)
  header.freeze_up_to("Store", :left)
  expect order(header) == "Store | Jan Feb T1 Apr May T2 Notes |"
}

test "the right side mirrors the left, and each leaves the other alone" {
  var header = fresh()
  header.freeze_up_to("Q2", :right)
  expect order(header) == "| Store Jan Feb T1 | Apr May T2 Notes"
  header.freeze_up_to("Store", :left)
  expect order(header) == "Store | Jan Feb T1 | Apr May T2 Notes"
  header.freeze_up_to("Notes", :right)
  expect order(header) == "Store | Jan Feb T1 Apr May T2 | Notes"
}

test "a line takes columns from the other side" {
  var header = fresh()
  header.freeze_up_to("Q2", :right)
  header.freeze_up_to("Apr", :left)
  expect order(header) == "Store Jan Feb T1 Apr |  | May T2 Notes"
  header.freeze_up_to("Feb", :right)
  expect order(header) == "Store Jan |  | Feb T1 Apr May T2 Notes"
}

test "the line goes by the user's order, and is saved" {
  var header = fresh()
  header.move("Notes", :before("Store"))
  header.freeze_up_to("Store", :left)
  expect order(header) == "Notes Store | Jan Feb T1 Apr May T2 |"

  var later = fresh()
  later.restore(json.decode<Preferences>(json.encode(header.preferences())))
  expect later.frame() == header.frame()
}

test "the line goes after the last piece of a split group" {
  var header = fresh()
  header.move("Jan", :after("Apr"))
  header.freeze_up_to("Q1", :left)
  expect order(header) == "Store Feb T1 Apr Jan | May T2 Notes |"
}

test "a column that can't move is neither frozen nor unfrozen" {
  var header = Header.new([locked("Store")][..] + quarters()[1..], 2000)
  expect header.freeze_up_to("Q1", :left) fails :not_allowed("Store")
  expect order(header) == order(fresh()) and header.preferences() == Preferences {}

  header = Header.new([locked("Store", :left)][..] + quarters()[1..], 2000)
  header.freeze_up_to("Q1", :left)
  expect order(header) == "Store Jan Feb T1 | Apr May T2 Notes |"
  expect header.freeze_up_to("Store", :right) fails :not_allowed("Store")

  header = Header.new([frozen("a", :left), locked("b", :left), column("c")], 2000)
  expect header.freeze_up_to("a", :left) fails :not_allowed("b")
}

test "what's unknown, hidden, folded or empty is refused" {
  var header = Header.new(quarters() + [group("None", [])], 2000)
  header.hide("Jan")
  header.collapse("Q2")
  side = each(Side.all)
  expect header.freeze_up_to("Dec", side) fails :unknown_id("Dec")
  for id in ["Jan", "Apr", "None"] { expect header.freeze_up_to(id, side) fails :not_visible(id) }
  expect order(header) == "| Store Feb T1 Apr May T2 Notes |"
}

test "a gesture is undone first, even if the call is refused" {
  var header = fresh()
  _ = header.handle(:press(Pointer { x: 199, y: 40 }))
  _ = header.handle(:drag(Pointer { x: 250, y: 40 }))
  header.freeze_up_to(each("Feb", "Dec"), :left) catch :unknown_id(_) {}
  expect header.is_idle() and header.columns()[1].width == 100
}

test "a side only grows if that leaves room, and one that's short of it may stay or shrink" {
  var header = Header.new(quarters(), 500)
  expect header.freeze_up_to("Apr", :left) fails :no_room
  header.freeze_up_to("Q1", :left)
  expect header.freeze_up_to("Notes", :right) fails :no_room

  header.set_width(250)
  header.freeze_up_to("Q1", :left)
  header.freeze_up_to("Feb", :left)
  expect order(header) == "Store Jan Feb | T1 Apr May T2 Notes |"
}

test "asking for the described line saves nothing" {
  var header = Header.new([frozen("a", :left), column("b")], 2000)
  header.freeze_up_to("a", :left)
  expect header.preferences() == Preferences {}
}

test "the line goes on to the end of an inseparable group" {
  block = inseparable("K", [column("b"), group("G", columns("c")), column("d")])
  var header = Header.new([column("a"), block, column("e")], 2000)
  id = each("b", "G", "d", "K")
  header.freeze_up_to(id, :left)
  expect order(header) == "a b c d | e |"
  header.freeze_up_to(id, :right)
  expect order(header) == "a |  | b c d e"
}

test "the line passes a collapsed group's folded columns, which need no room" {
  var header = Header.new(quarters(), 450)
  header.collapse("Q2")
  header.freeze_up_to(each("T2", "Q2"), :right)
  expect order(header) == "| Store Jan Feb T1 | Apr May T2 Notes"
  expect header.frame().right_width == 200
}

test "a line at an inner or outer group over a stand-in passes the folded columns" {
  var inner = report("Year")
  inner.hide("All")
  inner.freeze_up_to("Q1", :left)
  expect order(inner) == "Store Jan Feb T1 Apr May T2 | Notes |"

  var outer = report("Q1")
  outer.freeze_up_to("Year", :right)
  expect order(outer) == "| Store | Jan Feb T1 Apr May T2 All Notes"
}

test "a folded column that's apart from its stand-in goes by its own side of the line" {
  var header = fresh()
  header.move("Jan", :before("Store"))
  header.move("Feb", :after("Notes"))
  header.collapse("Q1")
  header.freeze_up_to("Q1", :left)
  expect order(header) == "Jan Store T1 | Apr May T2 Notes Feb |"
}

test "a line that already cuts a collapsed group stays there" {
  var header = fresh()
  header.freeze_up_to("T2", :right)
  header.collapse("Q2")
  header.freeze_up_to("Q2", :right)
  expect order(header) == "| Store Jan Feb T1 Apr May | T2 Notes"
}

test "a folded column that can't move holds the line back" {
  var header = Header.new([summarized("G", "a", [column("a"), locked("b")], true)], 2000)
  expect header.freeze_up_to("a", :left) fails :not_allowed("b")
}

test "a hidden column goes with its neighbor, on either side of the line" {
  var header = fresh()
  for id in ["T1", "Apr"] { header.hide(id) }
  header.freeze_up_to("Feb", :left)
  header.freeze_up_to("May", :right)
  for id in ["T1", "Apr"] { header.show(id) }
  expect order(header) == "Store Jan Feb T1 |  | Apr May T2 Notes"
}

test "a column whose whole region is hidden is frozen once the line passes over it" {
  (id, expected) = each(("a", "a | b | c"), ("c", "a b c |  |"))
  var header = Header.new([frozen("a", :left), column("b"), frozen("c", :right)], 2000)
  header.hide("b")
  header.freeze_up_to(id, :left)
  header.show("b")
  expect order(header) == expected
}

test "a line leaves a hidden locked column behind, or is refused for its inseparable group" {
  var header = Header.new([column("a"), locked("b"), column("c"), column("d")], 2000)
  header.hide("b")
  header.freeze_up_to("c", :left)
  header.show("b")
  expect order(header) == "a c | b d |"

  header = Header.new([inseparable("K", [column("a"), locked("b")]), column("c")], 2000)
  header.hide("b")
  expect header.freeze_up_to("a", :left) fails :not_allowed("b")
}

fn without_jan() -> List<Item> {
  var items = quarters()
  items[1] = summarized("Q1", "T1", columns("Feb T1"))
  items
}

test "a returning column rejoins a group that the line has passed over meanwhile" {
  (first, second) = each(("Q1", "Store"), ("Store", "Q1"))
  var header = fresh(), stayed = fresh()
  header.freeze_up_to(first, :left)
  header.set_columns(without_jan())
  header.freeze_up_to(second, :left)
  header.set_columns(quarters())
  stayed.freeze_up_to(second, :left)
  expect order(header) == order(stayed)
}

test "a column that the line parted from its group is still frozen when it returns" {
  var header = fresh()
  header.freeze_up_to("Jan", :left)
  header.set_columns(without_jan())
  header.set_columns(quarters())
  expect order(header) == "Store Jan | Feb T1 Apr May T2 Notes |"
}

test "a line doesn't pass over columns that are out of the table" {
  all = "Store Q1(Jan Feb) Q2(Apr May) Notes"
  var header = header_of(all)
  header.freeze_up_to("Q2", :left)
  redescribe(edit header, "Store Q1(Jan Feb) Notes")
  header.freeze_up_to("Store", :left)
  expect redescribe(edit header, all) == "Store Apr May | Jan Feb Notes |"
}

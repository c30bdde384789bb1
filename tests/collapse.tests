// Collapsing and expanding, where that leaves the focus, and how it's saved.

import json
import tableheader { Header, Item, Key, KeyPress, Pointer, Preferences, SortMark }
import ./describe { column, columns, frozen, group, sorting, stroke, summarized }
import ./report { cell_of, drawn, folded, quarters, report, report_items }

fn focused_cells(header: Header) -> List<(Text, Int)> {
  header.frame().cells.filter(cell => cell.has_focus).map(cell => (cell.id, cell.x))
}

test "a click collapses a group, a key expands it, and a drag does neither" {
  var header = report()
  header.cycle_sort("Feb")
  expect stroke(edit header, 40, [150]) == :collapsed("Q1")
  expect drawn(header) == "Store T1 Apr May T2 All Notes" and focused_cells(header) == [("Q1", 100)]
  expect cell_of(header, "Q1").width == 100 and cell_of(header, "Year").width == 500
  expect cell_of(header, "Q1").sort == SortMark { direction: :ascending, priority: 1 }
  expect folded(header) == "Jan Feb" and header.columns().all(state => not state.is_hidden)
  expect header.preferences().collapsed?.get("Q1") == true

  expect header.handle(:key(KeyPress { key: each(Key.enter, :space) })) == :expanded("Q1")
  expect drawn(header) == drawn(report()) and sorting(header) == "Feb ascending"
  expect cell_of(header, "Q1").sort is none and header.preferences().collapsed?.get("Q1") == false

  expect stroke(edit header, 40, [150, 170, 150]) == :handled
  expect cell_of(header, "Q1").collapse == :expanded
}

test "a click on a group's grip doesn't toggle it, and one on its stand-in sorts" {
  var header = report("Q1")
  expect stroke(edit header, 40, [199]) == :handled
  expect stroke(edit header, 70, [150]) == :sorted
  expect folded(header) == "Jan Feb" and sorting(header) == "T1 ascending"
}

test "a click on an inner group over a stand-in changes only its own state" {
  var header = report("Year")
  header.hide("All")
  expect stroke(edit header, 40, [150]) == :collapsed("Q1")
  expect drawn(header) == "Store Jan Notes" and header.focused() == "Q1"
  header.expand("Year")
  expect drawn(header) == "Store T1 Apr May T2 Notes" and focused_cells(header) == [("Q1", 100)]
}

test "an inner group keeps its own state, and a hidden column stays hidden" {
  var header = report()
  header.hide("Feb")
  header.focus_on("May")
  header.collapse("Q1")
  expect header.focused() == "May"
  header.collapse("Year")
  expect drawn(header) == "Store All Notes" and focused_cells(header) == [("Year", 100)]
  header.expand("Year")
  expect drawn(header) == "Store T1 Apr May T2 All Notes"
  header.expand("Q1")
  expect drawn(header) == "Store Jan T1 Apr May T2 All Notes"
}

test "a column that's hidden while it stands in stays hidden when the group expands" {
  var header = report()
  header.collapse("Q1")
  for id in ["T1", "Jan"] { header.hide(id) }
  header.show("T1")
  header.expand("Q1")
  expect drawn(header) == "Store Feb T1 Apr May T2 All Notes"
}

test "a column is folded wherever it stands, and the leftmost is so in the user's order" {
  var header = report()
  header.freeze("Jan", :left)
  header.collapse("Q1")
  expect drawn(header) == "Store T1 Apr May T2 All Notes" and header.frame().left_width == 0
  header.expand("Q1")
  expect drawn(header) == "Jan | Store Feb T1 Apr May T2 All Notes"

  header.freeze("Jan", :right)
  header.hide("T1")
  header.collapse("Q1")
  expect drawn(header) == "Store Feb Apr May T2 All Notes"
}

test "only a group with a summary can collapse or expand, and it may be asked twice" {
  var header = Header.new(report_items(q2: group("Q2", columns("Apr"))), 2000)
  expect header.collapse("Q2") fails :cannot_collapse("Q2")
  expect header.expand("Q2") fails :cannot_collapse("Q2")
  expect header.collapse("T1") fails :cannot_collapse("T1")
  expect header.expand("Q9") fails :unknown_id("Q9")
  header.expand("Q1")
  expect folded(header) == ""
  for _ in 0..2 { header.collapse("Q1") }
  expect folded(header) == "Jan Feb"
}

test "collapse and expand undo a gesture, even if they change nothing or are refused" {
  id = each("Q1", "Store")
  var header = report()
  _ = header.handle(:press(Pointer { x: 199, y: 70 }))
  _ = header.handle(:drag(Pointer { x: 250, y: 70 }))
  (if each(true, false) {
    header.collapse(id)
  } else {
    header.expand(id)
  }) catch :cannot_collapse(_) {}

  expect header.is_idle() and header.columns()[1].width == 100
}

test "a collapse that unfolds a frozen summary needs no room, and lets it scroll for now" {
  inner = summarized("I", "b", [frozen("a", :left), column("b")], is_collapsed: true)
  var header = Header.new([summarized("G", "a", [inner])], 150)
  header.collapse("G")
  expect drawn(header) == "a" and header.frame().left_width == 0
}

test "the scroll follows when a collapse narrows the table" {
  var header = Header.new(report_items(), 400)
  header.scroll_to(500)
  header.collapse("Q1")
  expect header.frame().scroll == 300
}

test "a click that collapses a group scrolls its stand-in into view, and a call doesn't" {
  var header = Header.new(quarters(), 300)
  header.scroll_to(300)
  var called = copy header
  expect stroke(edit header, 5, [50]) == :collapsed("Q1")
  expect header.frame().scroll == 100 and cell_of(header, "Q1").x == 0

  called.collapse("Q1")
  expect called.frame().scroll == 300
}

test "a collapsing click scrolls clear of the frozen columns, and to a stand-in in another piece" {
  var header = Header.new(quarters(), 300)
  header.freeze("Store", :left)
  header.scroll_to(200)
  is_split = each(false, true)
  if is_split { header.move("T1", :after("Notes")) }
  if is_split { header.scroll_to(0) }
  expect stroke(edit header, 5, [150]) == :collapsed("Q1")
  expect cell_of(header, "Q1").x == if is_split { 200 } else { 100 }
}

test "a click that expands a group leaves the scroll alone" {
  var header = Header.new(quarters(), 300)
  header.collapse("Q1")
  header.scroll_to(150)
  expect stroke(edit header, 5, [20]) == :expanded("Q1")
  expect header.frame().scroll == 150
}

fn focus_after_collapsing(focused: Str, id: Str) -> List<(Text, Int)> {
  var header = report()
  header.focus_on(focused)
  header.collapse(id)
  focused_cells(header)
}

test focus_after_collapsing {
  "Jan", "Q1"  => [("Q1", 100)]
  "T1", "Q1"   => [("T1", 100)]
  "Q1", "Q1"   => [("Q1", 100)]
  "Year", "Q1" => [("Year", 100)]
  "Q2", "Year" => [("Year", 100)]
}

test "the focus stays on its piece of a split group, if that's still drawn" {
  var header = report()
  header.move("Jan", :before("Store"))
  has_other = each(true, false)
  if has_other { header.move("Apr", :before("Store")) }
  header.focus_on("Year")
  header.collapse("Q1")
  expect focused_cells(header) == [("Year", if has_other { 0 } else { 100 })]
}

test "the focus goes to the next stand-in when one is hidden, and to the group when it's folded" {
  var header = report("Q1")
  header.focus_on("Store")
  expect header.handle(:key(KeyPress { key: :delete })) == :hid("Store")
  expect header.handle(:key(KeyPress { key: :delete })) == :hid("T1")
  expect focused_cells(header) == [("Jan", 0)]
  header.show("T1")
  expect focused_cells(header) == [("Q1", 0)]
}

test "an inner group loses the focus when the next stand-in is outside it" {
  inner = group("I", columns("b c"))
  var header = Header.new([summarized("G", "c", [column("a"), inner], is_collapsed: true)], 1000)
  header.focus_on("I")
  header.hide("c")
  expect focused_cells(header) == [("G", 0)]
}

test "the group takes the focus from a cell that a new description folds away" {
  var header = report()
  header.focus_on(each("May", "Q2", "Year"))
  header.set_columns(report_items("Year"))
  expect focused_cells(header) == [("Year", 100)]
}

fn with_june() -> List<Item> {
  report_items(q2: summarized("Q2", "T2", columns("Apr May Jun T2")))
}

test "a collapse outlasts a new column and the loss of the summary, until a reset" {
  var earlier = report()
  earlier.collapse("Q2")
  var header = Header.new(with_june(), 2000)
  header.restore(json.decode<Preferences>(json.encode(earlier.preferences())))
  expect drawn(header) == "Store Jan Feb T1 T2 All Notes"

  header.set_columns(report_items(q2: group("Q2", columns("Apr May Jun T2"))))
  expect drawn(header) == "Store Jan Feb T1 Apr May Jun T2 All Notes"
  expect header.collapse("Q2") fails :cannot_collapse("Q2")
  header.set_columns(with_june())
  expect folded(header) == "Apr May Jun"
  header.restore(Preferences {})
  expect folded(header) == ""

  wrong = [summarized("Q1", "Apr", columns("Jan T1")), group("Q2", columns("Apr T2"))]
  expect header.set_columns(wrong) fails :summary_outside_group("Q1")
}

test "a collapse outlasts the group leaving the table, whatever is changed meanwhile" {
  var header = report()
  header.collapse("Q2")
  header.set_columns(columns("Store Notes"))
  header.move("Notes", :before("Store"))
  header.set_columns(report_items())
  expect folded(header) == "Apr May"
}

test "a choice wins over the described state, which applies to the other groups" {
  var header = report()
  header.collapse("Q1")
  header.expand("Q1")
  header.expand("Q2")

  // Users have this stored, so later versions have to read it.
  expect json.encode(header.preferences())
    == `{"order":[],"columns":[],"sort":[],"collapsed":{"Q1":false}}`
  header.set_columns(report_items("Q1 Q2"))
  expect folded(header) == "Apr May"
}

test "older preferences leave each group as it's described" {
  var header = report("Q1")
  header.restore(
    json.decode<Preferences>(`{"order":[],"columns":[{"id":"May","is_hidden":true}],"sort":[]}`)
  )
  expect drawn(header) == "Store T1 Apr T2 All Notes"
}

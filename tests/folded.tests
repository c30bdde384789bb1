// What a collapsed group draws, and what can be done to its folded columns.

import tableheader { Cell, Header, SortMark }
import ./describe { column, columns, group, sorting, summarized }
import ./report { cell_of, drawn, folded, report }

fn drawn_and_folded(collapsed: Str) -> (Text, Text) {
  (drawn(report(collapsed)), folded(report(collapsed)))
}

test drawn_and_folded {
  ""        => ("Store Jan Feb T1 Apr May T2 All Notes", "")
  "Q1"      => ("Store T1 Apr May T2 All Notes", "Jan Feb")
  "Q1 Q2"   => ("Store T1 T2 All Notes", "Jan Feb Apr May")
  "Q1 Year" => ("Store All Notes", "Jan Feb T1 Apr May T2")
}

test "a stand-in keeps its usual headers, and each says its own state" {
  inner = summarized("I", "a", [column("a"), group("P", columns("b c"))])
  header = Header.new([summarized("G", "c", [inner, column("d")], is_collapsed: true)], 1000)
  expect header.frame().cells.map(cell => "{cell.id} {cell.width} {cell.collapse}")
    == ["G 100 collapsed", "I 100 expanded", "P 100 cannot_collapse", "c 100 cannot_collapse"]
}

test "the leftmost visible column stands in for a hidden summary" {
  var header = report("Q1")
  header.hide("T1")
  expect drawn(header) == "Store Jan Apr May T2 All Notes" and folded(header) == "Feb"
  header.hide("Jan")
  expect drawn(header) == "Store Feb Apr May T2 All Notes" and folded(header) == ""
  header.show("T1")
  expect drawn(header) == "Store T1 Apr May T2 All Notes" and folded(header) == "Feb"
}

test "a collapsed group whose columns are all hidden draws nothing" {
  var header = report("Q1")
  header.hide("Q1")
  expect drawn(header) == "Store Apr May T2 All Notes" and folded(header) == ""
  expect header.frame().cells.all(cell => cell.id != "Q1")
}

test "a collapsed group has the sort mark of its first folded column in the sort list" {
  var header = report("Q1")
  for id in ["Apr", "T1", "Feb", "Jan", "Jan"] { header.cycle_sort(id, keeps_others: true) }
  expect cell_of(header, "Q1").sort == SortMark { direction: :ascending, priority: 3 }
  expect cell_of(header, "T1").sort?.priority == 2 and cell_of(header, "Year").sort is none
  header.hide("Feb")
  expect cell_of(header, "Q1").sort == SortMark { direction: :descending, priority: 4 }
}

test "what's folded can't be moved, frozen or focused, or have something put beside it" {
  id = each("Jan", "Q1")
  var header = report("Year")
  expect header.move(id, :before("Store")) fails :not_visible(_)
  expect header.move("Store", :after(id)) fails :not_visible(_)
  expect header.freeze(id, :left) fails :not_visible(_)
  expect header.focus_on(id) fails :not_visible(_)
}

test "the last drawn column can be hidden while a folded one is left" {
  var header = Header.new([summarized("G", "b", columns("a b"), is_collapsed: true)], 1000)
  header.hide("b")
  expect drawn(header) == "a"
  expect header.hide("a") fails :last_column
}

test "only drawn columns count against the room to scroll" {
  var header = report("Q1")
  header.set_width(350)
  header.freeze("Q1", :left)
  expect header.frame().left_width == 100
  expect header.resize("Jan", 1000) == 1000
  expect header.resize("T1", 1000) == 250
  expect header.freeze("Store", :left) fails :no_room
}

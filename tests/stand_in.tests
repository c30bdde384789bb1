// Moving and freezing a collapsed group, and putting something beside it.

import tableheader { Column, Header, Item, KeyPress, Marker, Pointer }
import ./describe { column, columns, group, inseparable, order, stroke, summarized }
import ./report { drawn, folded, report, report_items }

test "a stand-in takes its group along, and what's put beside it passes the whole group" {
  var header = report()
  for id in ["Q1", "Q2"] { header.collapse(id) }
  expect header.move("Jan", :before("Store")) fails :not_visible("Jan")
  header.move("T2", :before("T1"))
  header.move("Notes", :before("T1"))
  expect drawn(header) == "Store T2 Notes T1 All"
  for id in ["Q1", "Q2"] { header.expand(id) }
  expect drawn(header) == "Store Apr May T2 Notes Jan Feb T1 All"
}

test "a group that only has room while it's collapsed can be frozen, and then expanded" {
  var header = Header.new(report_items(), 350)
  expect header.freeze("Q1", :left) fails :no_room
  header.collapse("Q1")
  header.freeze("T1", :left)
  expect header.frame().left_width == 100
  header.expand("Q1")
  expect order(header) == "Jan Feb T1 | Store Apr May T2 All Notes |"
  expect header.frame().left_width == 200 and drawn(header) == "Jan Feb | T1 Store"
}

test "an inner group over a stand-in takes the whole collapsed group along" {
  var header = report("Year")
  header.hide("All")
  header.move("Q1", :after("Notes"))
  expect order(header) == "| Store Notes Jan Feb T1 Apr May T2 |"
  header.freeze("Q1", :left)
  expect order(header) == "Jan Feb T1 Apr May T2 | Store Notes |"
}

test "a dragged stand-in has its group's marker, and none over its own place" {
  var header = report("Q1 Q2")
  expect stroke(edit header, 70, [250, each(i32(190), 210, 290, 310)]) == :handled
  _ = header.handle(:press(Pointer { x: 250, y: 70 }))
  _ = header.handle(:drag(Pointer { x: 110, y: 70 }))
  expect header.frame().drag?.marker == Marker { x: 100, y: 32, height: 64, refusal: none }
  expect header.handle(:release(Pointer { x: 110, y: 70 })) == :moved("T2")
  expect order(header) == "| Store Apr May T2 Jan Feb T1 All Notes |"
}

test "keys move and freeze a stand-in's group, and pass one in a step" {
  var header = report("Q1 Q2")
  header.focus_on("All")
  expect header.handle(:key(KeyPress { key: :left, shift: true })) == :moved("All")
  header.focus_on("T1")
  expect header.handle(:key(KeyPress { key: :left, shift: true })) == :moved("T1")
  expect order(header) == "| Jan Feb T1 Store All Apr May T2 Notes |"
  expect header.handle(:key(KeyPress { key: :right, control: true })) == :moved("T1")
  expect order(header) == "| Store All Apr May T2 Notes | Jan Feb T1"
}

fn with_jan_frozen() -> Header {
  var header = report()
  header.freeze("Jan", :left)
  header.collapse("Q1")
  header
}

test "a folded column that's frozen apart comes along, but not for Shift and an arrow" {
  var header = with_jan_frozen()
  header.focus_on("T1")
  expect header.handle(:key(KeyPress { key: :left, shift: true })) == :handled
  header.move("T1", :after("Store"))
  expect order(header) == order(report())
}

test "nothing is put beside a piece that isn't drawn" {
  var header = with_jan_frozen()
  header.move("Notes", :before(each("T1", "Q1", "Year")))
  expect order(header) == "Jan | Store Notes Feb T1 Apr May T2 All |"
}

test "what's put beside a group passes a stray folded column at its end" {
  inner = [summarized("G", "b", columns("a b")), column("c")]
  var header = Header.new([inseparable("K", inner), column("z")], 1000)
  header.move("c", :after("a"))
  header.collapse("G")
  header.focus_on("z")
  match each(0..3) {
    0 => header.move("z", :before("K"))
    1 => _ = stroke(edit header, 70, [250, 10])
    else => _ = header.handle(:key(KeyPress { key: :left, shift: true }))
  }

  expect order(header) == "| z a c b |"
}

test "a drop at a freeze line that's short of room doesn't enter the next collapsed group" {
  var header = Header.new(report_items("Q1 Q2") + [group("G", columns("z"))], 2000)
  for id in ["Year", "G"] { header.freeze(id, :left) }
  header.set_width(250)
  header.scroll_to(100)
  expect drawn(header) == "T1 | All z"
  expect stroke(edit header, 10, [220, 90]) == :moved("G")
  expect order(header) == "Jan Feb T1 z Apr May T2 All | Store Notes |"
}

test "a folded column that can't move holds back its stand-in" {
  locked = Item.column(Column { id: "Apr", can_move: false })
  q2 = summarized("Q2", "T2", [locked, column("T2")], is_collapsed: true)
  var header = Header.new(report_items(q2: q2), 2000)
  expect header.move("T2", :before("Store")) fails :not_allowed("Apr")
  expect header.freeze("T2", :left) fails :not_allowed("Apr")
}

test "a stand-in leaves a hidden locked column behind, as the expanded group would" {
  locked = Item.column(Column { id: "Apr", can_move: false, is_hidden: true })
  q2 = summarized("Q2", "T2", [locked, column("May"), column("T2")], is_collapsed: true)
  var header = Header.new(report_items(q2: q2), 2000)
  header.move("T2", :before("Store"))
  header.show("Apr")
  expect order(header) == "| May T2 Store Jan Feb T1 Apr All Notes |"
}

test "a hidden column follows a folded neighbor" {
  var header = report("Year")
  header.hide("Store")
  header.expand("Year")
  header.move("Jan", :after("Notes"))
  header.show("Store")
  expect drawn(header) == "Feb T1 Apr May T2 All Notes Store Jan"
}

test "a returning column rejoins a group that its stand-in took elsewhere" {
  var header = report("Q2")
  header.move("Notes", :before("Store"))
  header.set_columns(report_items(q2: summarized("Q2", "T2", columns("May T2"), true)))
  header.freeze("T2", :left)
  header.set_columns(report_items("Q2"))
  expect order(header) == "Apr May T2 | Notes Store Jan Feb T1 All |"
    and folded(header) == "Apr May"
}

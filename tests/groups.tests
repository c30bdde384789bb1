// Groups come apart only where the user splits them.

import json
import tableheader { Header, Place, Preferences }
import ./describe { header_of, items_of, order, redescribe, reloaded }

const sales_table = "Store Q1(Jan Feb Mar) Q2(Apr May) Total"

fn sales() -> Header { header_of(sales_table) }

// Hides one thing, makes the moves, and shows it. It expects the same order from a header that's
// saved and restored after each move.
fn shown_after(hidden: Str, moves: [(Str, Place)], start: Header = sales()) -> Text {
  var header = copy start
  header.hide(hidden)
  var restored = copy header
  for (id, place) in moves {
    header.move(id, place)
    restored.move(id, place)
    restored = reloaded(restored, sales_table)
  }

  header.show(hidden)
  restored.show(hidden)
  expect order(restored) == order(header)
  order(header)
}

test "a hidden group stays outside the group that its neighbor moves within" {
  (id, place, months) = each(
    ("Mar", Place.before("Jan"), "Mar Jan Feb"),
    ("Feb", Place.after("Mar"), "Jan Mar Feb"),
    ("Jan", Place.after("Mar"), "Feb Mar Jan"),
    ("Jan", Place.after("Feb"), "Feb Jan Mar"),
  )

  expect shown_after(each("Q2", "Store"), [(id, place)]) == "| Store {months} Apr May Total |"
}

test "each group has one header after a hidden group's neighbor has moved within its own" {
  var header = sales()
  header.hide("Q2")
  header.move("Feb", :after("Mar"))
  header.show("Q2")
  top = header.frame().cells.filter(cell => cell.row == 0)
  expect top.map(cell => cell.id) == ["Store", "Q1", "Q2", "Total"]
}

test "hidden columns stay outside at every depth" {
  var header = header_of("H(Q1(Jan Feb) Sum Mean) Total")
  for id in ["Sum", "Mean", "Total"] { header.hide(id) }
  header.move("Feb", :before("Jan"))
  header.show("Mean")
  header.move("Mean", :before("Q1"))
  for id in ["Total", "Sum"] { header.show(id) }
  expect order(header) == "| Mean Feb Jan Sum Total |"
}

test "a hidden column follows a neighbor that leaves its group, at once or by steps" {
  expect shown_after("Total", [("May", :before("Store"))]) == "| May Total Store Jan Feb Mar Apr |"
  expect shown_after("Total", [("May", :before("Apr")), ("May", :before("Store"))])
    == "| May Total Store Jan Feb Mar Apr |"
  expect shown_after("Total", [("May", :before("Apr")), ("Apr", :before("Store"))])
    == "| Apr Store Jan Feb Mar May Total |"
}

test "a hidden column follows a neighbor out of its group, though that was hidden during a move" {
  var header = sales()
  header.hide("Store")
  header.move("Jan", :after("Mar"))
  header.hide("Jan")
  header.move("Total", :before("Q2"))
  header.show("Jan")
  header.move("Jan", :after("Q2"))
  header.show("Store")
  expect order(header) == "| Feb Mar Total Apr May Store Jan |"
}

test "a hidden column isn't caught in a group that's put together again" {
  away = ("May", Place.before("Mar"))
  expect shown_after("Total", [away, ("May", :before("Apr"))])
    == "| Store Jan Feb Mar May Apr Total |"
  expect shown_after("Total", [away, ("Mar", :after("Feb"))])
    == "| Store Jan Feb Mar May Apr Total |"
  expect shown_after("Total", [away, ("Q2", :before("Store"))])
    == "| May Apr Total Store Jan Feb Mar |"
}

test "a column that the user put inside a group returns there, even if another has passed by" {
  var header = sales()
  header.move("Total", :after("Jan"))
  expect shown_after("Total", [], header) == "| Store Jan Total Feb Mar Apr May |"
  expect shown_after("Total", [("Store", :after("Jan")), ("Store", :after("Mar"))], header)
    == "| Jan Total Feb Mar Store Apr May |"

  // Once its neighbor has taken it out, it stays out.
  expect shown_after("Total", [("Jan", :after("Mar")), ("Jan", :before("Feb"))], header)
    == "| Store Jan Feb Mar Total Apr May |"
}

test "a hidden column keeps its neighbor when a stray column of that group follows it" {
  var header = header_of("Y(a G(b c)) d")
  header.move("b", :before("a"))
  header.move("c", :after("d"))
  for id in ["c", "d"] { header.hide(id) }
  header.move("b", :after("a"))
  header.freeze("b", :left)
  header.show("d")
  expect order(header) == "b | a d |"
}

test "a hidden stray column of a group doesn't count as enclosing the one before it" {
  var header = header_of("d G(a b c) e")
  header.move("a", :before("d"))
  for id in ["a", "e"] { header.hide(id) }
  header.move("G", :before("d"))
  header.move("c", :before("b"))
  header.show("e")
  expect order(header) == "| c b e d |"
}

test "a move within a group doesn't displace a hidden column that can't move" {
  total = each("Total!", "Total")
  var header = header_of("Store Q1(Jan Feb Mar) Q2(Apr May Jun!) {total}")
  for id in ["Jun", "Total"] { header.hide(id) }
  header.move("May", :before("Apr"))
  for id in ["Jun", "Total"] { header.show(id) }
  expect order(header) == "| Store Jan Feb Mar May Apr Jun Total |"
}

test "a hidden column that can't move keeps back only those that are inseparable from it" {
  (added, expected) = each(
    ("Late(Jun! Jul)", "Apr May Jul | Store Jan Feb Mar Total |"),
    ("Late=(Jun! Jul)", "Apr May | Store Jan Feb Mar Jul Total |"),
  )

  var header = header_of("Store Q1(Jan Feb Mar) Q2(Apr May {added}) Total")
  header.hide("Late")
  header.freeze("Q2", :left)
  header.show("Jul")
  expect order(header) == expected
}

// Returns a header in which only May has come back since Q2 was hidden.
fn without_april() -> Header {
  var header = sales()
  header.hide("Q2")
  header.show("May")
  header
}

test "a group that's moved takes along a column that was hidden with it" {
  var header = without_april()
  header.move(each("Q2", "May"), :before("Store"))
  header.show("Apr")
  expect order(header) == "| Apr May Store Jan Feb Mar Total |"
}

test "a hidden column stops following the one before its group once another of the group is shown" {
  var header = without_april()
  header.move("Q1", :before("Store"))
  header.show("Apr")
  expect order(header) == "| Jan Feb Mar Store Apr May Total |"
}

test "a group that's frozen after a restore takes along a column that was hidden with it" {
  var header = reloaded(without_april(), sales_table)
  header.freeze("Q2", :left)
  header.show("Apr")
  expect order(header) == "Apr May | Store Jan Feb Mar Total |"
}

test "a frozen group takes along a hidden column that older preferences tie to an outsider" {
  var header = sales()
  header.restore(
    json.decode<Preferences>(
      `{"order":["Total","Store","Jan","Feb","Mar","Apr","May"],`
        + `"columns":[{"id":"Apr","is_hidden":true,"neighbor":"Mar"}],"sort":[]}`
    )
  )

  header.freeze("Q2", :left)
  header.show("Apr")
  expect order(header) == "Apr May | Total Store Jan Feb Mar |"
}

test "a hidden group follows a new column of its own" {
  var header = sales()
  header.hide("Q2")
  header.set_columns(items_of("Store Q1(Jan Feb Mar) Q2(Apr May Jun) Total"))
  header.move("Q2", :before("Store"))
  header.show("Q2")
  expect order(header) == "| Apr May Jun Store Jan Feb Mar Total |"
}

test "a column that the user moved away stays away, even if its group passes by" {
  var header = sales()
  header.move("Apr", :after("Store"))
  expect shown_after("Apr", [("Q2", :after("Total"))], header)
    == "| Store Apr Jan Feb Mar Total May |"
  expect shown_after("Apr", [("Q2", :after("Store")), ("Q2", :after("Total"))], header)
    == "| Store Apr Jan Feb Mar Total May |"
}

test "a new column joins its frozen group, and scrolls for now if there's no room" {
  var header = sales()
  header.freeze("Q2", :left)
  (width, drawn) = each((u16(2000), 300), (u16(350), 200))
  header.set_width(width)
  header.set_columns(items_of("Store Q1(Jan Feb Mar) Q2(Apr May Jun) Total"))
  expect order(header) == "Apr May Jun | Store Jan Feb Mar Total |"
  expect header.frame().left_width == drawn
}

test "a new column isn't frozen with half of its group, or with a neighbor in no group" {
  var header = sales()
  header.freeze("Apr", :left)
  header.set_columns(items_of("Store Q1(Jan Feb Mar) Q2(Apr May Jun) Total"))
  expect order(header) == "Apr | Store Jan Feb Mar May Jun Total |"

  header = sales()
  header.freeze("Store", :left)
  header.set_columns(items_of("Store City Q1(Jan Feb Mar) Q2(Apr May) Total"))
  expect order(header) == "Store | City Jan Feb Mar Apr May Total |"
}

test "a new column stays where it's described if that's elsewhere, or if it can't move" {
  var header = sales()
  header.freeze("Q2", :left)
  header.set_columns(items_of("Store Q1(Jan Feb Mar) Q2(Apr May Jun> K=(Jul! Aug)) Total"))
  expect order(header) == "Apr May | Store Jan Feb Mar Jul Aug Total | Jun"
}

test "a column that joined a frozen group stays frozen when the older ones leave" {
  var header = sales()
  header.freeze("Q2", :left)
  header.set_columns(items_of("Store Q1(Jan Feb Mar) Q2(Apr May Jun) Total"))
  header.set_columns(items_of("Store Q2(Jun Jul)"))
  expect order(header) == "Jun Jul | Store |"
}

test "a column that joined a frozen group can be unfrozen for good" {
  var header = sales()
  header.freeze("Q2", :left)
  header.set_columns(items_of("Store Q1(Jan Feb Mar) Q2(Apr May Jun) Total"))
  header.freeze("Jun", :scrolling)
  later = reloaded(header, "Store Q1(Jan Feb Mar) Q2(Apr May Jun) Total")
  expect order(later) == "Apr May | Jun Store Jan Feb Mar Total |"
}

test "a new column doesn't come between another new one and its group" {
  var header = sales()
  header.hide("Q2")
  header.move("Total", :before("Store"))
  header.set_columns(items_of("Store Q1(Jan Feb Mar) Note Q2(Apr May Jun) Total"))
  header.show("Q2")
  expect order(header) == "| Total Store Jan Feb Mar Apr May Jun Note |"
}

test "a new column doesn't cut a hidden group, in whatever order that was hidden" {
  var header = header_of("Store Q1(Jan Feb Mar) Q2(Apr May Late(Jun Jul)) Total")
  for id in ["Jun", "Q2"] { header.hide(id) }
  header.move("Total", :before("Store"))
  header.set_columns(items_of("Store Q1(Jan Feb Mar) Note Q2(Apr May Late(Jun Jul)) Total"))
  header.show("Q2")
  expect order(header) == "| Total Store Jan Feb Mar Apr May Jun Jul Note |"
}

test "a new column doesn't come between a hidden one and its neighbor's group" {
  var header = sales()
  header.move("May", :before("Apr"))
  header.hide("Total")
  header.move("Apr", :before("May"))
  header.move("Q1", :before("Store"))
  header.set_columns(items_of("Store Q1(Jan Feb Mar) Q2(Apr May) Note Total"))
  header.show("Total")
  expect order(header) == "| Jan Feb Mar Store Apr May Total Note |"
}

test "a new column doesn't come between a hidden one and the neighbor that it's described before" {
  var header = sales()
  header.move("Total", :before("Q2"))
  header.hide("Store")
  header.set_columns(items_of("Store City Q1(Jan Feb Mar) Q2(Apr May) Total"))
  header.show("Store")
  expect order(header) == "| City Store Jan Feb Mar Total Apr May |"
}

test "a new column doesn't part its own group's column from a hidden one that was put beside it" {
  var header = sales()
  header.move("May", :before("Apr"))
  header.move("Total", :after("May"))
  header.hide("Total")
  header.set_columns(items_of("Store Q1(Jan Feb Mar) Q2(Apr May Jun) Total"))
  header.show("Total")
  expect order(header) == "| Store Jan Feb Mar May Total Jun Apr |"
}

test "a new column doesn't part a group from its hidden column that follows an outsider" {
  var header = sales()
  header.move("Apr", :after("Store"))
  header.hide("Apr")
  header.move("Q2", :after("Store"))
  header.set_columns(items_of("Store City Q1(Jan Feb Mar) Q2(Apr May) Total"))
  header.show("Apr")
  expect order(header) == "| Store Apr May City Jan Feb Mar Total |"
}

test "until something is moved, a new column goes where it's described, whatever is hidden" {
  var header = sales()
  header.hide("Store")
  header.set_columns(items_of("Store City Q1(Jan Feb Mar) Q2(Apr May) Total"))
  header.show("Store")
  expect order(header) == "| Store City Jan Feb Mar Apr May Total |"
}

test "a hidden column gives up its neighbor if a split group closes around it" {
  var header = header_of("Store Q1(Jan Feb Mar) Q2(Apr May Jun) Total")
  header.move("Jun", :after("Total"))
  for id in ["Jun", "Total"] { header.hide(id) }
  header.move("May", :before("Apr"))
  header.show("Jun")
  header.move("May", :before("Store"))
  header.show("Total")
  expect order(header) == "| May Store Jan Feb Mar Apr Total Jun |"
}

test "a hidden month stays with its group when a lock keeps its neighbor in another region" {
  var header = header_of("Q1(Jan Late(Feb Mar)) Notes Store")
  header.freeze_up_to("Notes", :left)
  header.hide("Feb")
  redescribe(edit header, "Q1(Jan Late(Feb Mar!)) Notes Store")
  header.freeze("Notes", :right)
  header.show("Feb")
  expect order(header) == "Jan Feb | Mar Store | Notes"
}

test "hidden months stay with their hidden group after the one that they followed has left" {
  var header = header_of("Year(Q1(Jan Feb Mar))")
  for id in ["Jan", "Feb"] { header.hide(id) }
  redescribe(edit header, "Year(Plan Q1(Jan Feb)) Place(Zip)")
  header.hide("Plan")
  redescribe(edit header, "Year(Plan Q1(Jan Feb)) Place(City Zip) Notes")
  header.move("Notes", :after("City"))
  header.show("Year")
  expect order(header) == "| City Notes Plan Jan Feb Zip |"
}

test "a description that regroups a column may leave its new group with two headers" {
  var header = header_of("Store Q1(Jan Feb) Q2(Apr May) Notes")
  header.freeze("Store", :left)
  redescribe(edit header, "Store Q1(Jan Feb Notes) Q2(Apr May)")
  expect order(header) == "Store | Jan Feb Apr May Notes |"
  expect header.frame().cells.count(cell => cell.id == "Q1") == 2
}

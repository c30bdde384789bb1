// Groups come apart only where the user splits them.

import json
import tableheader { Column, Header, Item, Preferences }
import ./describe { column, frozen, group, inseparable, order }

fn columns(ids: Str) -> List<Item> { ids.words().map(id => column(id)) }

// Describes Store, Q1 (Jan, Feb, Mar), Q2 (Apr, May, and whatever is added) and Total.
fn quarters(added: [Item] = []) -> List<Item> {
  [
    column("Store"),
    group("Q1", columns("Jan Feb Mar")),
    group("Q2", columns("Apr May") + added),
    column("Total"),
  ]
}

fn sales() -> Header { Header.new(quarters(), 2000) }

fn reloaded(header: Header, items: [Item]) -> Header {
  var later = Header.new(items, 2000)
  later.restore(json.decode<Preferences>(json.encode(header.preferences())))
  later
}

test "a new column joins its frozen group, and scrolls for now if there's no room" {
  var header = sales()
  header.freeze("Q2", :left)
  (width, drawn) = each((u16(2000), 300), (u16(350), 200))
  header.set_width(width)
  header.set_columns(quarters(columns("Jun")))
  expect order(header) == "Apr May Jun | Store Jan Feb Mar Total |"
  expect header.frame().left_width == drawn
}

test "a new column isn't frozen with half of its group, or with a neighbor in no group" {
  var header = sales()
  header.freeze("Apr", :left)
  header.set_columns(quarters(columns("Jun")))
  expect order(header) == "Apr | Store Jan Feb Mar May Jun Total |"

  header = sales()
  header.freeze("Store", :left)
  header.set_columns(columns("Store City") + quarters()[1..])
  expect order(header) == "Store | City Jan Feb Mar Apr May Total |"
}

test "a new column stays where it's described if that's elsewhere, or if it can't move" {
  fixed = Item.column(Column { id: "Jul", can_move: false })
  var header = sales()
  header.freeze("Q2", :left)
  header.set_columns(quarters([frozen("Jun", :right), inseparable("K", [fixed, column("Aug")])]))
  expect order(header) == "Apr May | Store Jan Feb Mar Jul Aug Total | Jun"
}

test "a column that joined a frozen group stays frozen when the older ones leave" {
  var header = sales()
  header.freeze("Q2", :left)
  header.set_columns(quarters(columns("Jun")))
  header.set_columns([column("Store"), group("Q2", columns("Jun Jul"))])
  expect order(header) == "Jun Jul | Store |"
}

test "a column that joined a frozen group can be unfrozen for good" {
  var header = sales()
  header.freeze("Q2", :left)
  header.set_columns(quarters(columns("Jun")))
  header.freeze("Jun", :scrolling)
  later = reloaded(header, quarters(columns("Jun")))
  expect order(later) == "Apr May | Jun Store Jan Feb Mar Total |"
}

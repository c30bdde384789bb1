// A column that returns to the table rejoins its group, unless the user had parted the two.

import json
import tableheader { Column, Header, Item, Preferences, Region }
import ./describe { column, columns, frozen, group, inseparable, order, sorting }

// Describes Store, Q1 (Jan, Feb, Mar), Q2 with these items, and Total.
fn around(items: [Item]) -> List<Item> {
  [column("Store"), group("Q1", columns("Jan Feb Mar")), group("Q2", items), column("Total")]
}

fn quarters(months: Str) -> List<Item> { around(columns(months)) }
fn sales() -> Header { Header.new(quarters("Apr May Jun"), 2000) }

// Describes only Store and Q2.
fn short(months: Str) -> List<Item> { [column("Store"), group("Q2", columns(months))] }

// Gives the header new columns, either directly or by saving it and restoring a new one.
fn describe(edit header: Header, items: [Item]) {
  if each(false, true) {
    saved = json.encode(header.preferences())
    header = Header.new(items, 2000)
    header.restore(json.decode<Preferences>(saved))
  } else {
    header.set_columns(items)
  }
}

// Takes Jun out of the table, puts Q2 in a region, and brings Jun back.
fn freeze_without_june(edit header: Header, region: Region) {
  describe(edit header, quarters("Apr May"))
  header.freeze("Q2", region)
  describe(edit header, quarters("Apr May Jun"))
}

test "a column returns to the region that its group has gone to" {
  (region, expected) = each(
    (Region.scrolling, "| Apr May Jun Store Jan Feb Mar Total |"),
    (Region.right, "| Store Jan Feb Mar Total | Apr May Jun"),
  )

  var header = sales()
  header.freeze("Q2", :left)
  freeze_without_june(edit header, region)
  expect order(header) == expected
  expect header.frame().cells.count(cell => cell.id == "Q2") == 1
}

test "it keeps its width and its sort, and is still hidden" {
  var header = sales()
  header.freeze("Q2", :left)
  header.resize("Jun", 150)
  header.cycle_sort("Jun")
  header.hide("Jun")
  freeze_without_june(edit header, :scrolling)
  expect order(header) == "| Apr May Store Jan Feb Mar Total |"
  header.show("Jun")
  expect order(header) == "| Apr May Jun Store Jan Feb Mar Total |"
  expect header.columns()[2].width == 150 and sorting(header) == "Jun ascending"
}

test "a column that the user froze by itself is still frozen when it returns" {
  var header = sales()
  header.freeze("Jun", :left)
  describe(edit header, quarters("Apr May"))
  header.move("Q2", :before("Store"))
  describe(edit header, quarters("Apr May Jun"))
  expect order(header) == "Jun | Apr May Store Jan Feb Mar Total |"
}

test "a column gives up its place for good to join a hidden one, but otherwise keeps it" {
  var header = Header.new(short("Apr"), 2000)
  header.move("Q2", :before("Store"))
  describe(edit header, short("May"))
  hides = each(true, false)
  if hides { header.hide("May") }
  describe(edit header, short("Apr May"))
  header.show("May")
  expect order(header) == if hides { "| Store Apr May |" } else { "| Apr May Store |" }
  describe(edit header, short("Apr"))
  expect order(header) == if hides { "| Store Apr |" } else { "| Apr Store |" }
}

test "a column gives up its region to join one that replaced it" {
  var header = Header.new(short("Apr"), 2000)
  header.freeze("Q2", :left)
  describe(edit header, short("May"))
  header.freeze("Store", :left)
  describe(edit header, short("Apr May"))
  expect order(header) == "Store | Apr May |"
}

test "a column that would land in the midst of another group goes right after that" {
  var header = Header.new(columns("Total") + short("Apr") + columns("Note"), 2000)
  header.move("Total", :after("Q2"))
  header.set_columns(short("May") + columns("Note"))
  header.hide("May")
  header.set_columns(short("Apr May") + columns("Note"))
  describe(edit header, columns("Total") + short("Apr May") + columns("Note"))
  header.show("May")
  expect order(header) == "| Store Apr May Total Note |"
}

// Describes Store, and a year of Sum, if that's wanted, and an inseparable Q2.
fn year(sum: Str, months: Str) -> List<Item> {
  [column("Store"), group("Year", columns(sum) + [inseparable("Q2", columns(months))])]
}

test "an inseparable group that gathers at a returning column stays there when that leaves" {
  var header = Header.new(year("Sum", "Apr"), 2000)
  header.move("Year", :before("Store"))
  header.set_columns(year("", "May"))
  header.hide("May")
  describe(edit header, year("Sum", "Apr May"))
  header.show("May")
  expect order(header) == "| Sum Apr May Store |"
  describe(edit header, year("Sum", "May"))
  expect order(header) == "| Sum May Store |"
}

test "a column gives up nothing for a new one that's described in another region" {
  var header = Header.new(short("Apr"), 2000)
  header.freeze("Q2", :left)
  header.set_columns(short("May"))
  describe(edit header, [
    column("Store"),
    group("Q2", columns("Apr May") + [frozen("Jun", :right)]),
  ])
  expect order(header) == "Apr May | Store | Jun"
}

test "columns that were hidden at different times, beside different neighbors, stay together" {
  var header = Header.new(short("Apr"), 2000)
  header.hide("Apr")
  header.set_columns([group("Q2", columns("May")), column("Total")])
  header.hide("May")
  describe(edit header, short("Apr May") + columns("Total Note"))
  header.move("Store", :after("Note"))
  header.show("Q2")
  expect order(header) == "| Total Note Store Apr May |"
}

test "nor does an inseparable group of them pull a hidden neighbor out of its own group" {
  var header = Header.new([inseparable("K", columns("b")), group("G", columns("c d e"))], 2000)
  header.hide("b")
  header.hide("c")
  header.set_columns([column("x"), inseparable("K", columns("a"))])
  header.hide("a")
  items = [column("x"), inseparable("K", columns("a b")), group("G", columns("c e"))]
  describe(edit header, items)
  header.freeze("G", :right)
  for id in ["K", "G"] { header.show(id) }
  expect order(header) == "| x a b | c e"
}

fn loose_year(sum: Str, months: Str) -> List<Item> {
  [column("Store"), group("Year", columns(sum) + [group("Q2", columns(months))])]
}

test "columns that rejoin an inner group don't leave the rest of the outer one behind" {
  var header = Header.new(loose_year("", "Apr May"), 2000)
  header.freeze("Year", :left)

  // This saves Sum's place between Apr and May.
  header.set_columns(loose_year("Sum", "May"))
  header.hide("May")
  header.set_columns(loose_year("", "Jun"))
  describe(edit header, loose_year("Sum", "Apr May Jun"))
  header.show("May")
  expect order(header) == "| Store Sum Apr May Jun |"
}

test "a hidden column that couldn't follow its group doesn't keep others from rejoining it" {
  fixed = [Item.column(Column { id: "Jun", can_move: false, is_hidden: true })]
  var header = Header.new(around(columns("Apr May") + fixed), 2000)
  header.freeze("Q2", :left)
  header.set_columns(around(columns("Apr") + fixed))
  header.freeze("Q2", :right)
  describe(edit header, around(columns("Apr May") + fixed))
  expect order(header) == "| Store Jan Feb Mar Total | Apr May"
}

test "nor does it draw a hidden column into the group when its own neighbor leaves" {
  fixed = [Item.column(Column { id: "Jun", can_move: false, is_hidden: true })]
  q2 = [group("Q2", columns("Apr May") + fixed)]
  var header = Header.new(columns("Note Store") + q2, 2000)
  header.move("Q2", :before("Note"))
  header.hide("Note")
  describe(edit header, columns("Note") + q2)
  header.move("Apr", :after("May"))
  header.show("Note")
  expect order(header) == "| May Apr Note |"
}

test "a whole inner group returns to the outer one, beside its described neighbor" {
  var header = Header.new(loose_year("Sum", "Apr May"), 2000)
  header.freeze("Year", :left)
  describe(edit header, loose_year("Sum", ""))
  header.freeze("Year", :right)
  describe(edit header, loose_year("Sum", "Apr May"))
  expect order(header) == "| Store | Sum Apr May"
}

test "a column rejoins an inner group that the user took out of the outer one" {
  var header = Header.new(loose_year("Sum", "Apr May"), 2000)
  header.freeze("Q2", :left)
  describe(edit header, loose_year("Sum", "Apr"))
  header.freeze("Q2", :right)
  describe(edit header, loose_year("Sum", "Apr May"))
  expect order(header) == "| Store Sum | Apr May"
}

test "if all of a group was out of the table, it returns to where it was last put" {
  var header = sales()
  header.freeze("Q2", :left)
  describe(edit header, quarters("May"))
  header.freeze("Q2", :right)
  describe(edit header, quarters(""))
  describe(edit header, quarters("Apr May Jun"))
  expect order(header) == "| Store Jan Feb Mar Total | Apr May Jun"
}

test "a column that was cut off by moving something else keeps its region" {
  var header = sales()
  header.freeze("Q2", :left)
  header.move("Total", :after("May"))
  freeze_without_june(edit header, :right)
  expect order(header) == "Jun Total | Store Jan Feb Mar | Apr May"
}

test "so does one that its group only passed by while it was hidden" {
  var header = sales()
  header.freeze("Store", :left)
  header.freeze("Jun", :left)
  header.hide("Jun")
  header.freeze("Q2", :left)
  freeze_without_june(edit header, :right)
  header.show("Jun")
  expect order(header) == "Store Jun | Jan Feb Mar Total | Apr May"
}

test "a column rejoins its group though another had been parted from that" {
  var header = Header.new(quarters("Apr May Jun Jul"), 2000)
  header.freeze("Q2", :left)
  header.freeze("Jul", :right)
  freeze_without_june(edit header, :scrolling)
  expect order(header) == "| Apr May Jun Store Jan Feb Mar Total |"
}

test "a group doesn't follow a parted column that was all there was of it for a while" {
  var header = sales()
  header.freeze("Jun", :left)
  describe(edit header, quarters("Jun"))
  describe(edit header, quarters("Apr May Jun"))
  expect order(header) == "Jun | Store Jan Feb Mar Apr May Total |"
}

test "a column keeps its region if its group is split already" {
  var header = sales()
  header.freeze("Q2", :left)
  describe(edit header, quarters("Apr May"))
  header.freeze("Q2", :scrolling)
  header.move("Apr", :after("Total"))
  describe(edit header, quarters("Apr May Jun"))
  expect order(header) == "Jun | May Store Jan Feb Mar Total Apr |"
}

test "a column that can't move, or is now described elsewhere, returns to where it's described" {
  june =
    each(Column { id: "Jun", region: :left, can_move: false }, Column { id: "Jun", region: :left })
  var header = sales()
  header.move("Total", :before("Store"))
  describe(edit header, quarters("Apr May"))
  describe(edit header, around(columns("Apr May") + [Item.column(june)]))
  expect order(header) == "Jun | Total Store Jan Feb Mar Apr May |"
}

// Returns a header with preferences from before they had a membership.
fn from_older(months: Str, order: Str, frozen: Str) -> Header {
  ids = order.words().map(id => json.quote(id)).join(",")
  regions = frozen.words().map(id => `{"id":` + json.quote(id) + `,"region":"left"}`).join(",")
  var header = Header.new(quarters(months), 2000)
  header.restore(json.decode<Preferences>(`{"order":[` + ids + `],"columns":[` + regions + `]}`))
  header
}

test "older preferences tell whether a column that's in the table is with its group" {
  var header = from_older("Apr May Jun", "Apr May Jun Store Jan Feb Mar Total", "Apr May Jun")
  freeze_without_june(edit header, :right)
  expect order(header) == "| Store Jan Feb Mar Total | Apr May Jun"

  header = from_older("Apr May Jun", "Jun Store Jan Feb Mar Apr May Total", "Jun")
  freeze_without_june(edit header, :right)
  expect order(header) == "Jun | Store Jan Feb Mar Total | Apr May"
}

test "they count one that's out of the table as parted" {
  var header = from_older(each("Apr May", "Apr May Jun"), "Apr May Store Jan Feb Mar Total", "Jun")
  describe(edit header, quarters("Apr May Jun"))
  expect order(header) == "Jun | Apr May Store Jan Feb Mar Total |"
}

// NOTES.md asks about the next two.

test "a column that can't move returns to its own region, though its group has left that" {
  fixed = [Item.column(Column { id: "Jun", can_move: false })]
  var header = Header.new(around(columns("Apr May") + fixed), 2000)
  header.set_columns(quarters("Apr May"))
  header.freeze("Q2", :left)
  describe(edit header, around(columns("Apr May") + fixed))
  expect order(header) == "Apr May | Store Jan Feb Mar Jun Total |"
}

test "a column that was all of its inner group rejoins that, though it had left the outer one" {
  var header = Header.new(loose_year("Sum", "Apr"), 2000)
  header.freeze("Apr", :left)
  header.set_columns(loose_year("Sum", "May"))
  header.move("Year", :before("Store"))
  describe(edit header, loose_year("Sum", "Apr May"))
  expect order(header) == "| Sum Apr May Store |"
}

test "a column that was frozen apart stays parted, though it's described elsewhere for a while" {
  var header = Header.new([group("G", [column("a"), column("b"), column("c")])], 1000)
  header.freeze("c", :right)
  header.set_columns([group("G", [column("a"), column("b")]), column("c")])

  // A new column has the group looked at afresh, while the description puts a member next to c.
  header.set_columns([group("G", [column("new"), column("a"), frozen("b", :right), column("c")])])
  header.set_columns([group("G", [column("a"), column("b")])])
  header.set_columns([group("G", [column("a"), column("b"), column("c")])])
  expect order(header) == "| a b | c"
}

// Q2 begins with a group of Apr and Fee, which is hidden and can't move.
fn with_fee(months: Str, others: Str) -> List<Item> {
  fee = Item.column(Column { id: "Fee", can_move: false, is_hidden: true })
  [group("Q2", [group("Spring", [column("Apr"), fee])][..] + columns(months))][..] + columns(others)
}

test "a column that's back with its group stays there when another returns to a gap in it" {
  var header = Header.new(with_fee("May", "Total"), 2000)
  header.move("Total", :before("Q2"))
  header.move("Total", :after("Q2"))
  describe(edit header, with_fee("", "Total"))
  header.move("Apr", :after("Total"))
  describe(edit header, with_fee("May", ""))
  expect order(header) == "| Apr May |"

  // May's place was forgotten, and its described neighbor is Fee, which was left behind.
  describe(edit header, with_fee("May", "Total"))
  expect order(header) == "| Total Apr May |"
}

fn in_year(months: Str) -> List<Item> {
  year = [group("Q2", columns(months)), column("Total")]
  [group("Year", year), column("Store")]
}

test "a column that's frozen apart from its group stays so, though that joined an outer one" {
  var header = Header.new(in_year("Apr May"), 2000)
  for id in ["Apr", "Total", "May"] { header.freeze(id, :left) }
  describe(edit header, in_year("Apr"))
  header.freeze("Year", :scrolling)
  describe(edit header, in_year("Apr May"))
  expect order(header) == "May | Apr Total Store |"
}

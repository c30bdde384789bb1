// A column that returns to the table rejoins its group, unless the user had parted the two.

import json
import random
import tableheader { Header, Preferences, Region }
import ./describe { header_of, items_of, order, redescribe, sorting }
import ./world { chance }

// Takes Jun out of the table, puts Q2 in a region, and brings Jun back.
fn freeze_without_june(edit header: Header, region: Region) {
  redescribe(edit header, "Store Q1(Jan Feb Mar) Q2(Apr May) Total")
  header.freeze("Q2", region)
  redescribe(edit header, "Store Q1(Jan Feb Mar) Q2(Apr May Jun) Total")
}

test "a column returns to the region that its group has gone to" {
  (region, expected) = each(
    (Region.scrolling, "| Apr May Jun Store Jan Feb Mar Total |"),
    (Region.right, "| Store Jan Feb Mar Total | Apr May Jun"),
  )

  var header = header_of("Store Q1(Jan Feb Mar) Q2(Apr May Jun) Total")
  header.freeze("Q2", :left)
  freeze_without_june(edit header, region)
  expect order(header) == expected
  expect header.frame().cells.count(cell => cell.id == "Q2") == 1
}

test "a column that rejoins its group keeps its width and its sort, and is still hidden" {
  var header = header_of("Store Q1(Jan Feb Mar) Q2(Apr May Jun) Total")
  header.freeze("Q2", :left)
  header.resize("Jun", 150)
  header.cycle_sort("Jun")
  header.hide("Jun")
  freeze_without_june(edit header, :scrolling)
  expect order(header) == "| Apr May Store Jan Feb Mar Total |"
  header.show("Jun")
  expect order(header) == "| Apr May Jun Store Jan Feb Mar Total |"
  expect header.columns()[2].width == 150 and sorting(header) == "Jun ascending"
}

test "a column that the user froze by itself is still frozen when it returns" {
  var header = header_of("Store Q1(Jan Feb Mar) Q2(Apr May Jun) Total")
  header.freeze("Jun", :left)
  redescribe(edit header, "Store Q1(Jan Feb Mar) Q2(Apr May) Total")
  header.move("Q2", :before("Store"))
  redescribe(edit header, "Store Q1(Jan Feb Mar) Q2(Apr May Jun) Total")
  expect order(header) == "Jun | Apr May Store Jan Feb Mar Total |"
}

test "a column gives up its place for good to join a hidden one, but otherwise keeps it" {
  var header = header_of("Store Q2(Apr)")
  header.move("Q2", :before("Store"))
  redescribe(edit header, "Store Q2(May)")
  hides = each(true, false)
  if hides { header.hide("May") }
  redescribe(edit header, "Store Q2(Apr May)")
  header.show("May")
  expect order(header) == if hides { "| Store Apr May |" } else { "| Apr May Store |" }
  redescribe(edit header, "Store Q2(Apr)")
  expect order(header) == if hides { "| Store Apr |" } else { "| Apr Store |" }
}

test "a column gives up its region to join one that replaced it" {
  var header = header_of("Store Q2(Apr)")
  header.freeze("Q2", :left)
  redescribe(edit header, "Store Q2(May)")
  header.freeze("Store", :left)
  redescribe(edit header, "Store Q2(Apr May)")
  expect order(header) == "Store | Apr May |"
}

test "a column that would land in the midst of another group goes right after that" {
  var header = header_of("Total Store Q2(Apr) Note")
  header.move("Total", :after("Q2"))
  redescribe(edit header, "Store Q2(May) Note")
  header.hide("May")
  redescribe(edit header, "Store Q2(Apr May) Note")
  redescribe(edit header, "Total Store Q2(Apr May) Note")
  header.show("May")
  expect order(header) == "| Store Apr May Total Note |"
}

test "an inseparable group that gathers at a returning column stays there when that leaves" {
  var header = header_of("Store Year(Sum Q2=(Apr))")
  header.move("Year", :before("Store"))
  redescribe(edit header, "Store Year(Q2=(May))")
  header.hide("May")
  redescribe(edit header, "Store Year(Sum Q2=(Apr May))")
  header.show("May")
  expect order(header) == "| Sum Apr May Store |"
  redescribe(edit header, "Store Year(Sum Q2=(May))")
  expect order(header) == "| Sum May Store |"
}

test "a column gives up nothing for a new one that's described in another region" {
  var header = header_of("Store Q2(Apr)")
  header.freeze("Q2", :left)
  redescribe(edit header, "Store Q2(May)")
  redescribe(edit header, "Store Q2(Apr May Jun>)")
  expect order(header) == "Apr May | Store | Jun"
}

test "columns that were hidden at different times, beside different neighbors, stay together" {
  var header = header_of("Store Q2(Apr)")
  header.hide("Apr")
  redescribe(edit header, "Q2(May) Total")
  header.hide("May")
  redescribe(edit header, "Store Q2(Apr May) Total Note")
  header.move("Store", :after("Note"))
  header.show("Q2")
  expect order(header) == "| Total Note Store Apr May |"
}

test "an inseparable group that was hidden piecemeal pulls no hidden neighbor out of its group" {
  var header = header_of("K=(b) G(c d e)")
  header.hide("b")
  header.hide("c")
  redescribe(edit header, "x K=(a)")
  header.hide("a")
  redescribe(edit header, "x K=(a b) G(c e)")
  header.freeze("G", :right)
  for id in ["K", "G"] { header.show(id) }
  expect order(header) == "| x a b | c e"
}

test "columns that rejoin an inner group don't leave the rest of the outer one behind" {
  var header = header_of("Store Year(Q2(Apr May))")
  header.freeze("Year", :left)

  // This saves Sum's place between Apr and May.
  redescribe(edit header, "Store Year(Sum Q2(May))")
  header.hide("May")
  redescribe(edit header, "Store Year(Q2(Jun))")
  redescribe(edit header, "Store Year(Sum Q2(Apr May Jun))")
  header.show("May")
  expect order(header) == "| Store Sum Apr May Jun |"
}

test "a hidden column that couldn't follow its group doesn't keep others from rejoining it" {
  var header = header_of("Store Q1(Jan Feb Mar) Q2(Apr May Jun!~) Total")
  header.freeze("Q2", :left)
  redescribe(edit header, "Store Q1(Jan Feb Mar) Q2(Apr Jun!~) Total")
  header.freeze("Q2", :right)
  redescribe(edit header, "Store Q1(Jan Feb Mar) Q2(Apr May Jun!~) Total")
  expect order(header) == "| Store Jan Feb Mar Total | Apr May"
}

test "a column that was left behind draws no hidden one into its group when a neighbor leaves" {
  var header = header_of("Note Store Q2(Apr May Jun!~)")
  header.move("Q2", :before("Note"))
  header.hide("Note")
  redescribe(edit header, "Note Q2(Apr May Jun!~)")
  header.move("Apr", :after("May"))
  header.show("Note")
  expect order(header) == "| May Apr Note |"
}

test "a whole inner group returns to the outer one, beside its described neighbor" {
  var header = header_of("Store Year(Sum Q2(Apr May))")
  header.freeze("Year", :left)
  redescribe(edit header, "Store Year(Sum Q2())")
  header.freeze("Year", :right)
  redescribe(edit header, "Store Year(Sum Q2(Apr May))")
  expect order(header) == "| Store | Sum Apr May"
}

test "a column rejoins an inner group that the user took out of the outer one" {
  var header = header_of("Store Year(Sum Q2(Apr May))")
  header.freeze("Q2", :left)
  redescribe(edit header, "Store Year(Sum Q2(Apr))")
  header.freeze("Q2", :right)
  redescribe(edit header, "Store Year(Sum Q2(Apr May))")
  expect order(header) == "| Store Sum | Apr May"
}

test "if all of a group was out of the table, it returns to where it was last put" {
  var header = header_of("Store Q1(Jan Feb Mar) Q2(Apr May Jun) Total")
  header.freeze("Q2", :left)
  redescribe(edit header, "Store Q1(Jan Feb Mar) Q2(May) Total")
  header.freeze("Q2", :right)
  redescribe(edit header, "Store Q1(Jan Feb Mar) Q2() Total")
  redescribe(edit header, "Store Q1(Jan Feb Mar) Q2(Apr May Jun) Total")
  expect order(header) == "| Store Jan Feb Mar Total | Apr May Jun"
}

test "a column that was cut off by moving something else keeps its region" {
  var header = header_of("Store Q1(Jan Feb Mar) Q2(Apr May Jun) Total")
  header.freeze("Q2", :left)
  header.move("Total", :after("May"))
  freeze_without_june(edit header, :right)
  expect order(header) == "Jun Total | Store Jan Feb Mar | Apr May"
}

test "a returning column keeps its region if its group only passed by while it was hidden" {
  var header = header_of("Store Q1(Jan Feb Mar) Q2(Apr May Jun) Total")
  header.freeze("Store", :left)
  header.freeze("Jun", :left)
  header.hide("Jun")
  header.freeze("Q2", :left)
  freeze_without_june(edit header, :right)
  header.show("Jun")
  expect order(header) == "Store Jun | Jan Feb Mar Total | Apr May"
}

test "a column rejoins its group though another had been parted from that" {
  var header = header_of("Store Q1(Jan Feb Mar) Q2(Apr May Jun Jul) Total")
  header.freeze("Q2", :left)
  header.freeze("Jul", :right)
  freeze_without_june(edit header, :scrolling)
  expect order(header) == "| Apr May Jun Store Jan Feb Mar Total |"
}

test "a group doesn't follow a parted column that was all there was of it for a while" {
  var header = header_of("Store Q1(Jan Feb Mar) Q2(Apr May Jun) Total")
  header.freeze("Jun", :left)
  redescribe(edit header, "Store Q1(Jan Feb Mar) Q2(Jun) Total")
  redescribe(edit header, "Store Q1(Jan Feb Mar) Q2(Apr May Jun) Total")
  expect order(header) == "Jun | Store Jan Feb Mar Apr May Total |"
}

test "a column keeps its region if its group is split already" {
  var header = header_of("Store Q1(Jan Feb Mar) Q2(Apr May Jun) Total")
  header.freeze("Q2", :left)
  redescribe(edit header, "Store Q1(Jan Feb Mar) Q2(Apr May) Total")
  header.freeze("Q2", :scrolling)
  header.move("Apr", :after("Total"))
  redescribe(edit header, "Store Q1(Jan Feb Mar) Q2(Apr May Jun) Total")
  expect order(header) == "Jun | May Store Jan Feb Mar Total Apr |"
}

test "a column that can't move, or is now described elsewhere, returns to where it's described" {
  june = each("Jun<!", "Jun<")
  var header = header_of("Store Q1(Jan Feb Mar) Q2(Apr May Jun) Total")
  header.move("Total", :before("Store"))
  redescribe(edit header, "Store Q1(Jan Feb Mar) Q2(Apr May) Total")
  redescribe(edit header, "Store Q1(Jan Feb Mar) Q2(Apr May {june}) Total")
  expect order(header) == "Jun | Total Store Jan Feb Mar Apr May |"
}

// Returns a header with preferences from before they had a membership.
fn from_older(months: Str, order: Str, frozen: Str) -> Header {
  ids = order.words().map(id => json.quote(id)).join(",")
  regions = frozen.words().map(id => `{"id":` + json.quote(id) + `,"region":"left"}`).join(",")
  var header = header_of("Store Q1(Jan Feb Mar) Q2({months}) Total")
  header.restore(json.decode<Preferences>(`{"order":[` + ids + `],"columns":[` + regions + `]}`))
  header
}

test "older preferences tell whether a column that's in the table is with its group" {
  var header = from_older("Apr May Jun", "Apr May Jun Store Jan Feb Mar Total", "Apr May Jun")
  freeze_without_june(edit header, :right)
  expect order(header) == "| Store Jan Feb Mar Total | Apr May Jun"

  header = from_older("Apr May Jun", "Jun Store Jan Feb Mar Apr May Total", "Jun")
  freeze_without_june(edit header, :right)
  expect order(header) == "Jun | Store Jan Feb Mar Total | Apr May"
}

test "older preferences count a column that's out of the table as parted" {
  var header = from_older(each("Apr May", "Apr May Jun"), "Apr May Store Jan Feb Mar Total", "Jun")
  redescribe(edit header, "Store Q1(Jan Feb Mar) Q2(Apr May Jun) Total")
  expect order(header) == "Jun | Apr May Store Jan Feb Mar Total |"
}

test "a column that can't move returns to its own region, though its group has left that" {
  var header = header_of("Store Q1(Jan Feb Mar) Q2(Apr May Jun!) Total")
  redescribe(edit header, "Store Q1(Jan Feb Mar) Q2(Apr May) Total")
  header.freeze("Q2", :left)
  redescribe(edit header, "Store Q1(Jan Feb Mar) Q2(Apr May Jun!) Total")
  expect order(header) == "Apr May | Store Jan Feb Mar Jun Total |"
}

test "a column that was all of its inner group rejoins that, though it had left the outer one" {
  var header = header_of("Store Year(Sum Q2(Apr))")
  header.freeze("Apr", :left)
  redescribe(edit header, "Store Year(Sum Q2(May))")
  header.move("Year", :before("Store"))
  redescribe(edit header, "Store Year(Sum Q2(Apr May))")
  expect order(header) == "| Sum Apr May Store |"
}

test "a column that was frozen apart stays parted, though it's described elsewhere for a while" {
  var header = header_of("G(a b c)")
  header.freeze("c", :right)
  redescribe(edit header, "G(a b) c")

  // A new column has the group looked at afresh, while the description puts a member next to c.
  redescribe(edit header, "G(new a b> c)")
  redescribe(edit header, "G(a b)")
  redescribe(edit header, "G(a b c)")
  expect order(header) == "| a b | c"
}

test "a column that's back with its group stays there when another returns to a gap in it" {
  var header = header_of("Q2(Spring(Apr Fee!~) May) Total")
  header.move("Total", :before("Q2"))
  header.move("Total", :after("Q2"))
  redescribe(edit header, "Q2(Spring(Apr Fee!~)) Total")
  header.move("Apr", :after("Total"))
  redescribe(edit header, "Q2(Spring(Apr Fee!~) May)")
  expect order(header) == "| Apr May |"

  // May's place was forgotten, and its described neighbor is Fee, which was left behind.
  redescribe(edit header, "Q2(Spring(Apr Fee!~) May) Total")
  expect order(header) == "| Total Apr May |"
}

test "a column that's frozen apart from its group stays so, though that joined an outer one" {
  var header = header_of("Year(Q2(Apr May) Total) Store")
  for id in ["Apr", "Total", "May"] { header.freeze(id, :left) }
  redescribe(edit header, "Year(Q2(Apr) Total) Store")
  header.freeze("Year", :scrolling)
  redescribe(edit header, "Year(Q2(Apr May) Total) Store")
  expect order(header) == "May | Apr Total Store |"
}

// Returns a header in which Notes was put before months that have all left since.
fn rolled_on() -> Header {
  var header = header_of("Store Sales(Jan Feb) Notes")
  header.move("Notes", :before("Sales"))
  redescribe(edit header, "Sales(Feb Mar) Notes")
  redescribe(edit header, "Sales(Mar Apr) Notes")
  header
}

test "a move among months that have all left outlasts columns that return" {
  var header = rolled_on()
  expect redescribe(edit header, "Store Sales(Mar Apr) Notes") == "| Store Notes Mar Apr |"
  redescribe(edit header, "Store City Notes")
  redescribe(edit header, "Store Zip Notes")
  expect redescribe(edit header, "Store Sales(Mar Apr) Notes") == "| Store Notes Mar Apr |"
}

test "a month that was skipped returns to its place among those that came meanwhile" {
  var header = rolled_on()
  redescribe(edit header, "Sales(Mar May) Notes")
  expect redescribe(edit header, "Sales(Mar Apr May) Notes") == "| Notes Mar Apr May |"
}

test "months that were never seen together return in described order" {
  var header = header_of("Store Sales(Mar Apr) Notes")
  header.move("Notes", :before("Sales"))
  for months in ["Mar May", "Jan Apr", "Feb"] {
    redescribe(edit header, "Store Sales({months}) Notes")
  }

  expect redescribe(edit header, "Store Sales(Jan Feb May) Notes") == "| Store Notes Jan Feb May |"
}

test "a group's columns are in described order, in whatever order they came and went" (seed: u64) {
  var rng = random.new(seed)
  var header = header_of("Store Sales(c d) Notes")
  header.move("Notes", :before("Sales"))
  for _ in 0..20 {
    months = "a b c d e f g h".words().filter(_ => chance(edit rng, 2)).join(" ")
    header.set_columns(items_of("Store Sales({months}) Notes"))
    expect order(header).contains(months)
  }
}

test "a month that returns to an inseparable group doesn't take it past a newer column" {
  var header = header_of("Store Year(Q1=(Jan Feb))")
  header.freeze("Year", :left)
  redescribe(edit header, "Store Year(Plan Q1=(Feb))")
  expect redescribe(edit header, "Store Year(Plan Q1=(Jan Feb))") == "Plan Jan Feb | Store |"
}

test "a returning column keeps its freeze beside one that's only described in another region" {
  var header = header_of("Sales(Total<) Notes")
  header.freeze("Sales", :right)
  redescribe(edit header, "Sales(Total< Jan) Notes")
  redescribe(edit header, "Sales(Jan) Notes")
  expect redescribe(edit header, "Sales(Total< Jan Feb) Notes") == "| Jan Feb Notes | Total"
}

test "columns that leave and come straight back are as they were" {
  var header = header_of("Store Q1(Jan Feb Mar Total) Notes")
  header.freeze("Store", :left)
  redescribe(edit header, "Store Q1(Jan Feb Mar) Notes")
  header.move("Mar", :after("Notes"))
  all = "Store Q1(Jan Feb Mar Total) Notes"
  expect redescribe(edit header, all) == "Store | Jan Feb Notes Mar Total |"
  redescribe(edit header, "Store Q1(Jan Feb Total)")
  expect redescribe(edit header, all) == "Store | Jan Feb Notes Mar Total |"

  // The user's split also stays if another column has come meanwhile.
  redescribe(edit header, "Store Q1(Jan Feb Total) City>")
  expect redescribe(edit header, "{all} City>") == "Store | Jan Feb Notes Mar Total | City"
}

test "columns that come straight back are as they were, even if a new column comes with them" {
  var header = header_of("Sales(Total> Jan)")
  header.freeze("Sales", :right)
  redescribe(edit header, "Store Sales(Total> Feb)")
  header.freeze_up_to("Feb", :left)
  expect redescribe(edit header, "Store Sales(Total> Jan Feb)") == "Store Feb |  | Total Jan"
  redescribe(edit header, "Sales(Feb)")
  expect redescribe(edit header, "Store Sales(Total> Jan Feb) Notes")
    == "Store Feb | Notes | Total Jan"
}

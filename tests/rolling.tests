// A report gains and loses months, and at times some of its columns are locked.

import json
import random
import tableheader { Header, Preferences }
import ./describe { header_of, items_of, order, redescribe }
import ./world { Step, chance, take_step }

test "months that the user never froze go on scrolling when the last of the first ones leaves" {
  var header = header_of("Store Sales(Jan Feb Total)")
  step = each(Step.freeze("Total", :right), Step.freeze_up_to("Total", :right))
  expect take_step(edit header, step) is none
  expect redescribe(edit header, "Store Sales(Feb Mar Total)") == "| Store Feb Mar | Total"
  expect redescribe(edit header, "Store Sales(Mar Apr Total)") == "| Store Mar Apr | Total"
}

test "new columns follow the only old one just if it was frozen with its group" {
  (id, expected) = each(("Total", "| Store Mar Apr | Total"), ("Sales", "| Store | Mar Apr Total"))
  var header = header_of("Store Sales(Jan Feb Total)")
  header.freeze(id, :right)
  expect redescribe(edit header, "Store Sales(Mar Apr Total)") == expected
}

test "a move outlasts the months that it was made among" {
  var header = header_of("Store Sales(Jan Feb) Notes")
  header.move("Notes", :before("Sales"))
  expect redescribe(edit header, "Store Sales(Feb Mar) Notes") == "| Store Notes Feb Mar |"
  expect redescribe(edit header, "Store Sales(Mar Apr) Notes") == "| Store Notes Mar Apr |"
}

// Returns a header in which Notes was put before months that have all left since.
fn rolled_on() -> Header {
  var header = header_of("Store Sales(Jan Feb) Notes")
  header.move("Notes", :before("Sales"))
  redescribe(edit header, "Sales(Feb Mar) Notes")
  redescribe(edit header, "Sales(Mar Apr) Notes")
  header
}

test "that move also outlasts columns that return" {
  var header = rolled_on()
  expect redescribe(edit header, "Store Sales(Mar Apr) Notes") == "| Store Notes Mar Apr |"
  redescribe(edit header, "Store City Notes")
  redescribe(edit header, "Store Zip Notes")
  expect redescribe(edit header, "Store Sales(Mar Apr) Notes") == "| Store Notes Mar Apr |"
}

test "a month that was skipped returns to its place among those that came meanwhile" {
  var header = rolled_on()
  redescribe(edit header, "Sales(Mar May) Notes")
  expect redescribe(edit header, "Sales(Mar Apr May) Notes") == "| Notes Mar Apr May |"
}

test "months that were never seen together return in described order" {
  var header = header_of("Store Sales(Mar Apr) Notes")
  header.move("Notes", :before("Sales"))
  for months in ["Mar May", "Jan Apr", "Feb"] {
    redescribe(edit header, "Store Sales({months}) Notes")
  }

  expect redescribe(edit header, "Store Sales(Jan Feb May) Notes") == "| Store Notes Jan Feb May |"
}

test "a month that returns to an inseparable group doesn't take it past a newer column" {
  var header = header_of("Store Year(Q1=(Jan Feb))")
  header.freeze("Year", :left)
  redescribe(edit header, "Store Year(Plan Q1=(Feb))")
  expect redescribe(edit header, "Store Year(Plan Q1=(Jan Feb))") == "Plan Jan Feb | Store |"
}

test "a month that started out scrolling isn't frozen when the reason leaves" {
  var header = header_of("Store Sales(Jan Feb Total)")
  header.freeze("Sales", :left)
  header.freeze("Total", :right)
  expect redescribe(edit header, "Sales(Jan Feb Mar Total)") == "Jan Feb | Mar | Total"
  expect redescribe(edit header, "Sales(Jan Feb Mar)") == "Jan Feb | Mar |"
  expect redescribe(edit header, "Store Sales(Jan Feb Mar)") == "Jan Feb | Store Mar |"
}

test "an inseparable group stays frozen by a column that joined it during a lock" {
  var header = header_of("Store Q1=(Jan Feb)")
  header.freeze("Q1", :left)
  redescribe(edit header, "Store Q1=(Jan! Feb Mar)")
  expect redescribe(edit header, "Store Q1=(Feb Mar)") == "Feb Mar | Store |"
  expect redescribe(edit header, "Store Q1=(Mar)") == "Mar | Store |"
}

test "a new column doesn't follow one that was frozen apart when that returns" {
  var header = header_of("Store Sales(Jan Total)")
  header.freeze("Total", :right)
  redescribe(edit header, "Store Sales(Jan Feb)")
  expect redescribe(edit header, "Store Sales(Feb Total)") == "| Store Feb | Total"
}

test "new months stay before a column that a lock unfreezes from the right" {
  var header = header_of("Store Sales(Jan Feb Total)")
  header.freeze("Total", :right)
  redescribe(edit header, "Store Sales(Mar Apr Total)")
  expect redescribe(edit header, "Store Sales(Mar Apr Total!)") == "| Store Mar Apr Total |"
}

test "a new column of another region isn't saved in the midst of a group" {
  var header = header_of("Q1(Jan)")
  header.freeze("Q1", :right)
  redescribe(edit header, "Store Q1(Jan Feb)")
  expect redescribe(edit header, "Store Q1(Jan! Feb!)") == "| Jan Feb Store |"
}

test "a new month joins a frozen group that was only split by a move" {
  var header = header_of("Store Sales(Jan Feb) Notes")
  header.freeze("Sales", :left)
  header.move("Store", :after("Jan"))
  expect redescribe(edit header, "Store Sales(Feb Mar) Notes") == "Store Feb Mar | Notes |"
}

test "a group's columns are in described order, in whatever order they came and went" (seed: u64) {
  var rng = random.new(seed)
  var header = header_of("Store Sales(c d) Notes")
  header.move("Notes", :before("Sales"))
  for _ in 0..20 {
    months = "a b c d e f g h".words().filter(_ => chance(edit rng, 2)).join(" ")
    header.set_columns(items_of("Store Sales({months}) Notes"))
    expect order(header).contains(months)
  }
}

test "columns that leave and come straight back are as they were" {
  var header = header_of("Store Q1(Jan Feb Mar Total) Notes")
  header.freeze("Store", :left)
  redescribe(edit header, "Store Q1(Jan Feb Mar) Notes")
  header.move("Mar", :after("Notes"))
  all = "Store Q1(Jan Feb Mar Total) Notes"
  expect redescribe(edit header, all) == "Store | Jan Feb Notes Mar Total |"
  redescribe(edit header, "Store Q1(Jan Feb Total)")
  expect redescribe(edit header, all) == "Store | Jan Feb Notes Mar Total |"

  // The user's split also stays if another column has come meanwhile.
  redescribe(edit header, "Store Q1(Jan Feb Total) City>")
  expect redescribe(edit header, "{all} City>") == "Store | Jan Feb Notes Mar Total | City"
}

test "they are even if a new column comes back with them" {
  var header = header_of("Sales(Total> Jan)")
  header.freeze("Sales", :right)
  redescribe(edit header, "Store Sales(Total> Feb)")
  header.freeze_up_to("Feb", :left)
  expect redescribe(edit header, "Store Sales(Total> Jan Feb)") == "Store Feb |  | Total Jan"
  redescribe(edit header, "Sales(Feb)")
  expect redescribe(edit header, "Store Sales(Total> Jan Feb) Notes")
    == "Store Feb | Notes | Total Jan"
}

test "a month that's added during a lock or another default joins its frozen group afterward" {
  (meanwhile, seen) = each(
    ("Store! Q1(Jan! Feb! Mar!) Notes!", "| Jan Feb Mar Store Notes |"),
    ("Store Q1(Jan Feb Mar!) Notes", "Jan Feb | Store Mar Notes |"),
    ("Store Q1(Jan! Feb! Mar) Notes", "| Jan Feb Mar Store Notes |"),
    ("Store Q1(Jan< Feb< Mar<) Notes", "Jan Feb Mar | Store Notes |"),
  )

  var header = header_of("Store Q1(Jan Feb) Notes")
  header.freeze("Q1", :left)
  expect redescribe(edit header, meanwhile) == seen
  expect redescribe(edit header, "Store Q1(Jan Feb Mar) Notes") == "Jan Feb Mar | Store Notes |"
}

test "so does one that returns while the rest are locked" {
  var header = header_of("Store Q1(Jan Feb Mar) Notes")
  header.freeze("Q1", :left)
  redescribe(edit header, "Store Q1(Jan Feb) Notes")
  expect redescribe(edit header, "Store Q1(Jan! Feb! Mar) Notes") == "| Jan Feb Mar Store Notes |"
  expect redescribe(edit header, "Store Q1(Jan Feb Mar) Notes") == "Jan Feb Mar | Store Notes |"
}

test "a freeze that's taken back during a lock stays so, and any other applies again" {
  (step, expected) = each(
    (Step.freeze("Q1", :scrolling), "| Jan Feb Mar Notes |"),
    (Step.freeze("Notes", :right), "Jan Feb Mar |  | Notes"),
  )

  var header = header_of("Q1(Jan Feb Mar) Notes")
  header.freeze("Q1", :left)
  expect redescribe(edit header, "Q1(Jan Feb Mar!) Notes") == "Jan Feb | Mar Notes |"
  expect take_step(edit header, step) is none
  expect redescribe(edit header, "Q1(Jan Feb Mar) Notes") == expected
}

test "a freeze line that's pulled back during a lock stays there" {
  var header = header_of("Store Q1(Jan Feb Mar) Notes")
  header.freeze_up_to("Q1", :left)
  redescribe(edit header, "Store Q1(Jan Feb Mar!) Notes")
  header.freeze_up_to("Store", :left)
  expect redescribe(edit header, "Store Q1(Jan Feb Mar) Notes") == "Store | Jan Feb Mar Notes |"
}

test "a line takes back no freeze that it wouldn't have passed without the lock" {
  var header = header_of("Store Jan Feb Notes")
  header.freeze_up_to("Feb", :left)
  expect redescribe(edit header, "Store! Jan Feb Notes") == "Jan Feb | Store Notes |"
  header.freeze_up_to("Jan", :left)
  expect redescribe(edit header, "Store Jan Feb Notes") == "Jan Store | Feb Notes |"
}

test "unfreezing what a lock has unfrozen takes the freeze back, unless that splits a group" {
  (id, expected) = each(("Q1", "| Jan Feb Mar Notes |"), ("Mar", "Jan Feb Mar | Notes |"))
  var header = header_of("Q1(Jan Feb Mar) Notes")
  header.freeze("Q1", :left)
  redescribe(edit header, "Q1(Jan! Feb! Mar!) Notes")
  header.freeze(id, :scrolling)
  expect redescribe(edit header, "Q1(Jan Feb Mar) Notes") == expected
}

test "a month that returns locked doesn't bring back a freeze that was taken back" {
  var header = header_of("Q1(Jan Feb) Notes")
  header.freeze("Q1", :left)
  redescribe(edit header, "Q1(Jan) Notes")
  header.freeze("Q1", :scrolling)
  redescribe(edit header, "Q1(Jan Feb!) Notes")
  expect redescribe(edit header, "Q1(Feb) Notes") == "| Feb Notes |"
}

test "an inseparable group that returns locked agrees on one region for later" {
  var header = header_of("Store Q1=(Jan Feb)")
  header.freeze("Q1", :right)
  redescribe(edit header, "Store Q1=(Jan)")
  header.freeze("Q1", :left)
  redescribe(edit header, "Store")
  redescribe(edit header, "Store Q1=(Jan Feb Mar!)")
  expect redescribe(edit header, "Store Q1=(Jan Feb)") == "Jan Feb | Store |"
  expect redescribe(edit header, "Store Q1=(Feb)") == "Feb | Store |"
}

test "a hidden month doesn't bring back a freeze that was taken back from the locked ones" {
  var header = header_of("Q1(Jan Feb) Notes")
  header.freeze("Q1", :left)
  header.hide("Feb")
  redescribe(edit header, "Q1(Jan! Feb) Notes")
  header.freeze("Q1", :scrolling)
  redescribe(edit header, "Q1(Jan Feb) Notes")
  header.show("Feb")
  expect order(header) == "| Jan Feb Notes |"
}

test "a column that's frozen by itself is frozen again after a lock" {
  var header = header_of("Store Q1(Jan Feb Mar) Notes")
  header.freeze("Mar", :left)
  redescribe(edit header, "Store Q1(Jan Feb Mar!) Notes")
  expect redescribe(edit header, "Store Q1(Jan Feb Mar) Notes") == "Mar | Store Jan Feb Notes |"
}

test "a group is whole after a lock, whatever was put between its pieces meanwhile" {
  var header = header_of("Store Q1(Jan Feb Mar) Notes")
  header.freeze("Q1", :left)
  redescribe(edit header, "Store Q1(Jan Feb Mar!) Notes")
  header.freeze("Store", :left)
  expect order(header) == "Jan Feb Store | Mar Notes |"
  expect redescribe(edit header, "Store Q1(Jan Feb Mar) Notes") == "Jan Feb Mar Store | Notes |"
}

test "a hidden month that a lock left behind joins its group afterward" {
  var header = header_of("Store Q1(Jan Feb Mar!) Notes")
  header.hide("Mar")
  header.move("Q1", :after("Notes"))
  redescribe(edit header, "Store Q1(Jan Feb Mar) Notes")
  header.show("Mar")
  expect order(header) == "| Store Notes Jan Feb Mar |"
}

test "a new month joins those that are still frozen, so the locked one may simply leave" {
  var header = header_of("Store Q1(Jan Feb) Notes")
  header.freeze("Q1", :left)
  expect redescribe(edit header, "Store Q1(Jan! Feb Mar) Notes") == "Feb Mar | Jan Store Notes |"
  expect redescribe(edit header, "Store Q1(Feb Mar) Notes") == "Feb Mar | Store Notes |"
}

test "a freeze outlasts a lock or a default during which all of its months leave" {
  mark = each("!", "<")
  var header = header_of("Store Sales(Jan Feb)")
  header.freeze("Sales", :left)
  redescribe(edit header, "Store Sales(Feb{mark} Mar{mark})")
  redescribe(edit header, "Store Sales(Mar{mark} Apr{mark})")
  expect redescribe(edit header, "Store Sales(Mar Apr)") == "Mar Apr | Store |"
}

test "a column that's frozen apart stays so, though a move put its group beside it during a lock" {
  var header = header_of("Store Q1(Jan Feb Mar) Notes")
  header.freeze("Mar", :right)
  redescribe(edit header, "Store Q1(Jan Feb Mar!) Notes")
  header.move("Notes", :before("Store"))
  expect order(header) == "| Notes Store Jan Feb Mar |"
  expect redescribe(edit header, "Store Q1(Jan Feb Mar) Notes") == "| Notes Store Jan Feb | Mar"
}

test "nor does a group lose its freeze to a parted column that a lock has put it beside" {
  var header = header_of("Store Q1(Jan Feb Mar) Notes")
  header.freeze("Q1", :left)
  header.move("Mar", :after("Store"))
  redescribe(edit header, "Store Q1(Jan! Feb! Mar) Notes")
  header.move("Store", :after("Notes"))
  expect order(header) == "| Jan Feb Mar Notes Store |"
  expect redescribe(edit header, "Store Q1(Jan Feb Mar) Notes") == "Jan Feb | Mar Notes Store |"
}

test "a returning column keeps its freeze beside one that's only described in another region" {
  var header = header_of("Sales(Total<) Notes")
  header.freeze("Sales", :right)
  redescribe(edit header, "Sales(Total< Jan) Notes")
  redescribe(edit header, "Sales(Jan) Notes")
  expect redescribe(edit header, "Sales(Total< Jan Feb) Notes") == "| Jan Feb Notes | Total"
}

test "preferences that don't say what was locked or open still load" {
  var header = header_of("Store Sales(Feb Mar Total)")
  header.restore(
    json.decode<Preferences>(
      `{"order":["Store","Jan","Feb","Total"],"columns":[{"id":"Total","region":"right"}],`
        + `"sort":[],"membership":{"present":["Store","Feb","Mar","Total"],`
        + `"groups":{"Sales":{"Jan":true,"Feb":true,"Total":false,"Mar":true}}}}`
    )
  )

  expect redescribe(edit header, "Store Sales(Mar Apr Total)") == "| Store Mar Apr | Total"
}

// NOTES.md asks about this.
test "a month doesn't move when the column whose default kept it from its group only leaves" {
  var header = header_of("Sales(Jan) Notes")
  header.freeze("Sales", :left)
  redescribe(edit header, "Sales(Jan Total>) Notes")
  redescribe(edit header, "Sales(Jan Feb Total>) Notes")
  expect redescribe(edit header, "Sales(Jan Feb) Notes") == "Jan | Feb Notes |"
  expect redescribe(edit header, "Sales(Jan Feb Total) Notes") == "Jan Feb Total | Notes |"
}

test "a hidden month stays with its group when a lock keeps its neighbor in another region" {
  var header = header_of("Q1(Jan Late(Feb Mar)) Notes Store")
  header.freeze_up_to("Notes", :left)
  header.hide("Feb")
  redescribe(edit header, "Q1(Jan Late(Feb Mar!)) Notes Store")
  header.freeze("Notes", :right)
  header.show("Feb")
  expect order(header) == "Jan Feb | Mar Store | Notes"
}

test "hidden months stay with their hidden group after the one that they followed has left" {
  var header = header_of("Year(Q1(Jan Feb Mar))")
  for id in ["Jan", "Feb"] { header.hide(id) }
  redescribe(edit header, "Year(Plan Q1(Jan Feb)) Place(Zip)")
  header.hide("Plan")
  redescribe(edit header, "Year(Plan Q1(Jan Feb)) Place(City Zip) Notes")
  header.move("Notes", :after("City"))
  header.show("Year")
  expect order(header) == "| City Notes Plan Jan Feb Zip |"
}

test "a column that's only regrouped for the length of a lock takes on no freeze" {
  var header = header_of("Store Q1(Jan) Notes")
  header.freeze("Q1", :left)
  redescribe(edit header, "Store Notes")
  header.move("Store", :after("Notes"))
  redescribe(edit header, "Store Q1=(Jan! Notes)")
  expect redescribe(edit header, "Store Q1(Jan) Notes") == "Jan | Notes Store |"
}

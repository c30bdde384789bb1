// A report gains and loses months, and at times some of its columns are locked.

import json
import random
import tableheader { Header, Preferences }
import ./describe { items_of, order }
import ./world { Step, chance, take_step }

// Each test runs twice: once by set_columns, and once by restoring into a new header.
data Report { header: Header, restores: Bool }

fn Report.new(description: Str) -> Report {
  Report { header: Header.new(items_of(description), 2000), restores: each(false, true) }
}

// Returns the order that the last description gives.
fn Report.describe(edit self, descriptions: [Str]) -> ignorable Text {
  for description in descriptions {
    if @restores {
      saved = json.encode(@header.preferences())
      @header = Header.new(items_of(description), 2000)
      @header.restore(json.decode<Preferences>(saved))
    } else {
      @header.set_columns(items_of(description))
    }
  }

  order(@header)
}

fn Report.choose(edit self, step: Step) -> ignorable Text {
  expect take_step(edit @header, step) is none
  order(@header)
}

test "months that the user never froze go on scrolling when the last of the first ones leaves" {
  var report = Report.new("Store Sales(Jan Feb Total)")
  report.choose(each(Step.freeze("Total", :right), Step.freeze_up_to("Total", :right)))
  expect report.describe(["Store Sales(Feb Mar Total)"]) == "| Store Feb Mar | Total"
  expect report.describe(["Store Sales(Mar Apr Total)"]) == "| Store Mar Apr | Total"
}

test "new columns follow the only old one just if it was frozen with its group" {
  (id, expected) = each(("Total", "| Store Mar Apr | Total"), ("Sales", "| Store | Mar Apr Total"))
  var report = Report.new("Store Sales(Jan Feb Total)")
  report.choose(:freeze(id, :right))
  expect report.describe(["Store Sales(Mar Apr Total)"]) == expected
}

test "a move outlasts the months that it was made among" {
  var report = Report.new("Store Sales(Jan Feb) Notes")
  report.choose(:move("Notes", false, "Sales"))
  expect report.describe(["Store Sales(Feb Mar) Notes"]) == "| Store Notes Feb Mar |"
  expect report.describe(["Store Sales(Mar Apr) Notes"]) == "| Store Notes Mar Apr |"
}

// Returns a report in which Notes was put before months that have all left since.
fn rolled_on() -> Report {
  var report = Report.new("Store Sales(Jan Feb) Notes")
  report.choose(:move("Notes", false, "Sales"))
  report.describe(["Sales(Feb Mar) Notes", "Sales(Mar Apr) Notes"])
  report
}

test "that move also outlasts columns that return" {
  var report = rolled_on()
  expect report.describe(["Store Sales(Mar Apr) Notes"]) == "| Store Notes Mar Apr |"
  report.describe(["Store City Notes", "Store Zip Notes"])
  expect report.describe(["Store Sales(Mar Apr) Notes"]) == "| Store Notes Mar Apr |"
}

test "a month that was skipped returns to its place among those that came meanwhile" {
  var report = rolled_on()
  report.describe(["Sales(Mar May) Notes"])
  expect report.describe(["Sales(Mar Apr May) Notes"]) == "| Notes Mar Apr May |"
}

test "months that were never seen together return in described order" {
  var report = Report.new("Store Sales(Mar Apr) Notes")
  report.choose(:move("Notes", false, "Sales"))
  for months in ["Mar May", "Jan Apr", "Feb"] { report.describe(["Store Sales({months}) Notes"]) }
  expect report.describe(["Store Sales(Jan Feb May) Notes"]) == "| Store Notes Jan Feb May |"
}

test "a month that returns to an inseparable group doesn't take it past a newer column" {
  var report = Report.new("Store Year(Q1=(Jan Feb))")
  report.choose(:freeze("Year", :left))
  report.describe(["Store Year(Plan Q1=(Feb))"])
  expect report.describe(["Store Year(Plan Q1=(Jan Feb))"]) == "Plan Jan Feb | Store |"
}

test "a month that started out scrolling isn't frozen when the reason leaves" {
  var report = Report.new("Store Sales(Jan Feb Total)")
  report.choose(:freeze("Sales", :left))
  report.choose(:freeze("Total", :right))
  expect report.describe(["Sales(Jan Feb Mar Total)"]) == "Jan Feb | Mar | Total"
  expect report.describe(["Sales(Jan Feb Mar)"]) == "Jan Feb | Mar |"
  expect report.describe(["Store Sales(Jan Feb Mar)"]) == "Jan Feb | Store Mar |"
}

test "an inseparable group stays frozen by a column that joined it during a lock" {
  var report = Report.new("Store Q1=(Jan Feb)")
  report.choose(:freeze("Q1", :left))
  expect report.describe(["Store Q1=(Jan! Feb Mar)", "Store Q1=(Feb Mar)"]) == "Feb Mar | Store |"
  expect report.describe(["Store Q1=(Mar)"]) == "Mar | Store |"
}

test "a new column doesn't follow one that was frozen apart when that returns" {
  var report = Report.new("Store Sales(Jan Total)")
  report.choose(:freeze("Total", :right))
  expect report.describe(["Store Sales(Jan Feb)", "Store Sales(Feb Total)"])
    == "| Store Feb | Total"
}

test "new months stay before a column that a lock unfreezes from the right" {
  var report = Report.new("Store Sales(Jan Feb Total)")
  report.choose(:freeze("Total", :right))
  report.describe(["Store Sales(Mar Apr Total)"])
  expect report.describe(["Store Sales(Mar Apr Total!)"]) == "| Store Mar Apr Total |"
}

test "a new column of another region isn't saved in the midst of a group" {
  var report = Report.new("Q1(Jan)")
  report.choose(:freeze("Q1", :right))
  expect report.describe(["Store Q1(Jan Feb)", "Store Q1(Jan! Feb!)"]) == "| Jan Feb Store |"
}

test "a new month joins a frozen group that was only split by a move" {
  var report = Report.new("Store Sales(Jan Feb) Notes")
  report.choose(:freeze("Sales", :left))
  report.choose(:move("Store", true, "Jan"))
  expect report.describe(["Store Sales(Feb Mar) Notes"]) == "Store Feb Mar | Notes |"
}

test "a group's columns are in described order, in whatever order they came and went" (seed: u64) {
  var rng = random.new(seed)
  var header = Header.new(items_of("Store Sales(c d) Notes"), 2000)
  header.move("Notes", :before("Sales"))
  for _ in 0..20 {
    months = "a b c d e f g h".words().filter(_ => chance(edit rng, 2)).join(" ")
    header.set_columns(items_of("Store Sales({months}) Notes"))
    expect order(header).contains(months)
  }
}

test "columns that leave and come straight back are as they were" {
  var report = Report.new("Store Q1(Jan Feb Mar Total) Notes")
  report.choose(:freeze("Store", :left))
  report.describe(["Store Q1(Jan Feb Mar) Notes"])
  report.choose(:move("Mar", true, "Notes"))
  all = "Store Q1(Jan Feb Mar Total) Notes"
  expect report.describe([all]) == "Store | Jan Feb Notes Mar Total |"
  expect report.describe(["Store Q1(Jan Feb Total)", all]) == "Store | Jan Feb Notes Mar Total |"

  // The user's split also stays if another column has come meanwhile.
  expect report.describe(["Store Q1(Jan Feb Total) City>", "{all} City>"])
    == "Store | Jan Feb Notes Mar Total | City"
}

test "they are even if a new column comes back with them" {
  var report = Report.new("Sales(Total> Jan)")
  report.choose(:freeze("Sales", :right))
  report.describe(["Store Sales(Total> Feb)"])
  report.choose(:freeze_up_to("Feb", :left))
  expect report.describe(["Store Sales(Total> Jan Feb)"]) == "Store Feb |  | Total Jan"
  report.describe(["Sales(Feb)"])
  expect report.describe(["Store Sales(Total> Jan Feb) Notes"]) == "Store Feb | Notes | Total Jan"
}

test "a month that's added during a lock or another default joins its frozen group afterward" {
  (meanwhile, seen) = each(
    ("Store! Q1(Jan! Feb! Mar!) Notes!", "| Jan Feb Mar Store Notes |"),
    ("Store Q1(Jan Feb Mar!) Notes", "Jan Feb | Store Mar Notes |"),
    ("Store Q1(Jan! Feb! Mar) Notes", "| Jan Feb Mar Store Notes |"),
    ("Store Q1(Jan< Feb< Mar<) Notes", "Jan Feb Mar | Store Notes |"),
  )

  var report = Report.new("Store Q1(Jan Feb) Notes")
  report.choose(:freeze("Q1", :left))
  expect report.describe([meanwhile]) == seen
  expect report.describe(["Store Q1(Jan Feb Mar) Notes"]) == "Jan Feb Mar | Store Notes |"
}

test "so does one that returns while the rest are locked" {
  var report = Report.new("Store Q1(Jan Feb Mar) Notes")
  report.choose(:freeze("Q1", :left))
  report.describe(["Store Q1(Jan Feb) Notes"])
  expect report.describe(["Store Q1(Jan! Feb! Mar) Notes"]) == "| Jan Feb Mar Store Notes |"
  expect report.describe(["Store Q1(Jan Feb Mar) Notes"]) == "Jan Feb Mar | Store Notes |"
}

test "a freeze that's taken back during a lock stays so, and any other applies again" {
  (step, expected) = each(
    (Step.freeze("Q1", :scrolling), "| Jan Feb Mar Notes |"),
    (Step.freeze("Notes", :right), "Jan Feb Mar |  | Notes"),
  )

  var report = Report.new("Q1(Jan Feb Mar) Notes")
  report.choose(:freeze("Q1", :left))
  expect report.describe(["Q1(Jan Feb Mar!) Notes"]) == "Jan Feb | Mar Notes |"
  report.choose(step)
  expect report.describe(["Q1(Jan Feb Mar) Notes"]) == expected
}

test "a freeze line that's pulled back during a lock stays there" {
  var report = Report.new("Store Q1(Jan Feb Mar) Notes")
  report.choose(:freeze_up_to("Q1", :left))
  report.describe(["Store Q1(Jan Feb Mar!) Notes"])
  report.choose(:freeze_up_to("Store", :left))
  expect report.describe(["Store Q1(Jan Feb Mar) Notes"]) == "Store | Jan Feb Mar Notes |"
}

test "a line takes back no freeze that it wouldn't have passed without the lock" {
  var report = Report.new("Store Jan Feb Notes")
  report.choose(:freeze_up_to("Feb", :left))
  expect report.describe(["Store! Jan Feb Notes"]) == "Jan Feb | Store Notes |"
  report.choose(:freeze_up_to("Jan", :left))
  expect report.describe(["Store Jan Feb Notes"]) == "Jan Store | Feb Notes |"
}

test "unfreezing what a lock has unfrozen takes the freeze back, unless that splits a group" {
  (id, expected) = each(("Q1", "| Jan Feb Mar Notes |"), ("Mar", "Jan Feb Mar | Notes |"))
  var report = Report.new("Q1(Jan Feb Mar) Notes")
  report.choose(:freeze("Q1", :left))
  report.describe(["Q1(Jan! Feb! Mar!) Notes"])
  report.choose(:freeze(id, :scrolling))
  expect report.describe(["Q1(Jan Feb Mar) Notes"]) == expected
}

test "a month that returns locked doesn't bring back a freeze that was taken back" {
  var report = Report.new("Q1(Jan Feb) Notes")
  report.choose(:freeze("Q1", :left))
  report.describe(["Q1(Jan) Notes"])
  report.choose(:freeze("Q1", :scrolling))
  expect report.describe(["Q1(Jan Feb!) Notes", "Q1(Feb) Notes"]) == "| Feb Notes |"
}

test "an inseparable group that returns locked agrees on one region for later" {
  var report = Report.new("Store Q1=(Jan Feb)")
  report.choose(:freeze("Q1", :right))
  report.describe(["Store Q1=(Jan)"])
  report.choose(:freeze("Q1", :left))
  report.describe(["Store", "Store Q1=(Jan Feb Mar!)"])
  expect report.describe(["Store Q1=(Jan Feb)"]) == "Jan Feb | Store |"
  expect report.describe(["Store Q1=(Feb)"]) == "Feb | Store |"
}

test "a hidden month doesn't bring back a freeze that was taken back from the locked ones" {
  var report = Report.new("Q1(Jan Feb) Notes")
  report.choose(:freeze("Q1", :left))
  report.choose(:hide("Feb"))
  report.describe(["Q1(Jan! Feb) Notes"])
  report.choose(:freeze("Q1", :scrolling))
  report.describe(["Q1(Jan Feb) Notes"])
  expect report.choose(:show("Feb")) == "| Jan Feb Notes |"
}

test "a column that's frozen by itself is frozen again after a lock" {
  var report = Report.new("Store Q1(Jan Feb Mar) Notes")
  report.choose(:freeze("Mar", :left))
  report.describe(["Store Q1(Jan Feb Mar!) Notes"])
  expect report.describe(["Store Q1(Jan Feb Mar) Notes"]) == "Mar | Store Jan Feb Notes |"
}

test "a group is whole after a lock, whatever was put between its pieces meanwhile" {
  var report = Report.new("Store Q1(Jan Feb Mar) Notes")
  report.choose(:freeze("Q1", :left))
  report.describe(["Store Q1(Jan Feb Mar!) Notes"])
  expect report.choose(:freeze("Store", :left)) == "Jan Feb Store | Mar Notes |"
  expect report.describe(["Store Q1(Jan Feb Mar) Notes"]) == "Jan Feb Mar Store | Notes |"
}

test "a hidden month that a lock left behind joins its group afterward" {
  var report = Report.new("Store Q1(Jan Feb Mar!) Notes")
  report.choose(:hide("Mar"))
  report.choose(:move("Q1", true, "Notes"))
  report.describe(["Store Q1(Jan Feb Mar) Notes"])
  expect report.choose(:show("Mar")) == "| Store Notes Jan Feb Mar |"
}

test "a new month joins those that are still frozen, so the locked one may simply leave" {
  var report = Report.new("Store Q1(Jan Feb) Notes")
  report.choose(:freeze("Q1", :left))
  expect report.describe(["Store Q1(Jan! Feb Mar) Notes"]) == "Feb Mar | Jan Store Notes |"
  expect report.describe(["Store Q1(Feb Mar) Notes"]) == "Feb Mar | Store Notes |"
}

test "a freeze outlasts a lock or a default during which all of its months leave" {
  mark = each("!", "<")
  var report = Report.new("Store Sales(Jan Feb)")
  report.choose(:freeze("Sales", :left))
  report.describe(["Store Sales(Feb{mark} Mar{mark})", "Store Sales(Mar{mark} Apr{mark})"])
  expect report.describe(["Store Sales(Mar Apr)"]) == "Mar Apr | Store |"
}

test "a column that's frozen apart stays so, though a move put its group beside it during a lock" {
  var report = Report.new("Store Q1(Jan Feb Mar) Notes")
  report.choose(:freeze("Mar", :right))
  report.describe(["Store Q1(Jan Feb Mar!) Notes"])
  expect report.choose(:move("Notes", false, "Store")) == "| Notes Store Jan Feb Mar |"
  expect report.describe(["Store Q1(Jan Feb Mar) Notes"]) == "| Notes Store Jan Feb | Mar"
}

test "nor does a group lose its freeze to a parted column that a lock has put it beside" {
  var report = Report.new("Store Q1(Jan Feb Mar) Notes")
  report.choose(:freeze("Q1", :left))
  report.choose(:move("Mar", true, "Store"))
  report.describe(["Store Q1(Jan! Feb! Mar) Notes"])
  expect report.choose(:move("Store", true, "Notes")) == "| Jan Feb Mar Notes Store |"
  expect report.describe(["Store Q1(Jan Feb Mar) Notes"]) == "Jan Feb | Mar Notes Store |"
}

test "a returning column keeps its freeze beside one that's only described in another region" {
  var report = Report.new("Sales(Total<) Notes")
  report.choose(:freeze("Sales", :right))
  report.describe(["Sales(Total< Jan) Notes", "Sales(Jan) Notes"])
  expect report.describe(["Sales(Total< Jan Feb) Notes"]) == "| Jan Feb Notes | Total"
}

test "preferences that don't say what was locked or open still load" {
  var report = Report.new("Store Sales(Feb Mar Total)")
  report.header.restore(
    json.decode<Preferences>(
      `{"order":["Store","Jan","Feb","Total"],"columns":[{"id":"Total","region":"right"}],`
        + `"sort":[],"membership":{"present":["Store","Feb","Mar","Total"],`
        + `"groups":{"Sales":{"Jan":true,"Feb":true,"Total":false,"Mar":true}}}}`
    )
  )

  expect report.describe(["Store Sales(Mar Apr Total)"]) == "| Store Mar Apr | Total"
}

// NOTES.md asks about this.
test "a month doesn't move when the column whose default kept it from its group only leaves" {
  var report = Report.new("Sales(Jan) Notes")
  report.choose(:freeze("Sales", :left))
  report.describe(["Sales(Jan Total>) Notes", "Sales(Jan Feb Total>) Notes"])
  expect report.describe(["Sales(Jan Feb) Notes"]) == "Jan | Feb Notes |"
  expect report.describe(["Sales(Jan Feb Total) Notes"]) == "Jan Feb Total | Notes |"
}

test "a hidden month stays with its group when a lock keeps its neighbor in another region" {
  var report = Report.new("Q1(Jan Late(Feb Mar)) Notes Store")
  report.choose(:freeze_up_to("Notes", :left))
  report.choose(:hide("Feb"))
  report.describe(["Q1(Jan Late(Feb Mar!)) Notes Store"])
  report.choose(:freeze("Notes", :right))
  expect report.choose(:show("Feb")) == "Jan Feb | Mar Store | Notes"
}

test "hidden months stay with their hidden group after the one that they followed has left" {
  var report = Report.new("Year(Q1(Jan Feb Mar))")
  for id in ["Jan", "Feb"] { report.choose(:hide(id)) }
  report.describe(["Year(Plan Q1(Jan Feb)) Place(Zip)"])
  report.choose(:hide("Plan"))
  report.describe(["Year(Plan Q1(Jan Feb)) Place(City Zip) Notes"])
  report.choose(:move("Notes", true, "City"))
  expect report.choose(:show("Year")) == "| City Notes Plan Jan Feb Zip |"
}

test "a column that's only regrouped for the length of a lock takes on no freeze" {
  var report = Report.new("Store Q1(Jan) Notes")
  report.choose(:freeze("Q1", :left))
  report.describe(["Store Notes"])
  report.choose(:move("Store", true, "Notes"))
  expect report.describe(["Store Q1=(Jan! Notes)", "Store Q1(Jan) Notes"]) == "Jan | Notes Store |"
}

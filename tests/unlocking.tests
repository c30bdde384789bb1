// What a lock or a default region does to the user's choices, while it lasts and once it's gone.

import ./describe { header_of, order, redescribe }
import ./world { Step, take_step }

test "an inseparable group stays frozen by a column that joined it during a lock" {
  var header = header_of("Store Q1=(Jan Feb)")
  header.freeze("Q1", :left)
  redescribe(edit header, "Store Q1=(Jan! Feb Mar)")
  expect redescribe(edit header, "Store Q1=(Feb Mar)") == "Feb Mar | Store |"
  expect redescribe(edit header, "Store Q1=(Mar)") == "Mar | Store |"
}

test "new months stay before a column that a lock unfreezes from the right" {
  var header = header_of("Store Sales(Jan Feb Total)")
  header.freeze("Total", :right)
  redescribe(edit header, "Store Sales(Mar Apr Total)")
  expect redescribe(edit header, "Store Sales(Mar Apr Total!)") == "| Store Mar Apr Total |"
}

test "a new column of another region isn't saved in the midst of a group" {
  var header = header_of("Q1(Jan)")
  header.freeze("Q1", :right)
  redescribe(edit header, "Store Q1(Jan Feb)")
  expect redescribe(edit header, "Store Q1(Jan! Feb!)") == "| Jan Feb Store |"
}

test "a month that's added during a lock or another default joins its frozen group afterward" {
  (meanwhile, seen) = each(
    ("Store! Q1(Jan! Feb! Mar!) Notes!", "| Jan Feb Mar Store Notes |"),
    ("Store Q1(Jan Feb Mar!) Notes", "Jan Feb | Store Mar Notes |"),
    ("Store Q1(Jan! Feb! Mar) Notes", "| Jan Feb Mar Store Notes |"),
    ("Store Q1(Jan< Feb< Mar<) Notes", "Jan Feb Mar | Store Notes |"),
  )

  var header = header_of("Store Q1(Jan Feb) Notes")
  header.freeze("Q1", :left)
  expect redescribe(edit header, meanwhile) == seen
  expect redescribe(edit header, "Store Q1(Jan Feb Mar) Notes") == "Jan Feb Mar | Store Notes |"
}

test "a month that returns while the rest of its frozen group is locked joins them afterward" {
  var header = header_of("Store Q1(Jan Feb Mar) Notes")
  header.freeze("Q1", :left)
  redescribe(edit header, "Store Q1(Jan Feb) Notes")
  expect redescribe(edit header, "Store Q1(Jan! Feb! Mar) Notes") == "| Jan Feb Mar Store Notes |"
  expect redescribe(edit header, "Store Q1(Jan Feb Mar) Notes") == "Jan Feb Mar | Store Notes |"
}

test "a freeze that's taken back during a lock stays so, and any other applies again" {
  (step, expected) = each(
    (Step.freeze("Q1", :scrolling), "| Jan Feb Mar Notes |"),
    (Step.freeze("Notes", :right), "Jan Feb Mar |  | Notes"),
  )

  var header = header_of("Q1(Jan Feb Mar) Notes")
  header.freeze("Q1", :left)
  expect redescribe(edit header, "Q1(Jan Feb Mar!) Notes") == "Jan Feb | Mar Notes |"
  expect take_step(edit header, step) is none
  expect redescribe(edit header, "Q1(Jan Feb Mar) Notes") == expected
}

test "a freeze line that's pulled back during a lock stays there" {
  var header = header_of("Store Q1(Jan Feb Mar) Notes")
  header.freeze_up_to("Q1", :left)
  redescribe(edit header, "Store Q1(Jan Feb Mar!) Notes")
  header.freeze_up_to("Store", :left)
  expect redescribe(edit header, "Store Q1(Jan Feb Mar) Notes") == "Store | Jan Feb Mar Notes |"
}

test "a line takes back no freeze that it wouldn't have passed without the lock" {
  var header = header_of("Store Jan Feb Notes")
  header.freeze_up_to("Feb", :left)
  expect redescribe(edit header, "Store! Jan Feb Notes") == "Jan Feb | Store Notes |"
  header.freeze_up_to("Jan", :left)
  expect redescribe(edit header, "Store Jan Feb Notes") == "Jan Store | Feb Notes |"
}

test "unfreezing what a lock has unfrozen takes the freeze back, unless that splits a group" {
  (id, expected) = each(("Q1", "| Jan Feb Mar Notes |"), ("Mar", "Jan Feb Mar | Notes |"))
  var header = header_of("Q1(Jan Feb Mar) Notes")
  header.freeze("Q1", :left)
  redescribe(edit header, "Q1(Jan! Feb! Mar!) Notes")
  header.freeze(id, :scrolling)
  expect redescribe(edit header, "Q1(Jan Feb Mar) Notes") == expected
}

test "asking for the line where a lock has already put it takes back no freeze" {
  var header = header_of("Store Q1(Jan Feb Mar) Notes")
  header.freeze_up_to("Q1", :left)
  expect redescribe(edit header, "Store Q1(Jan! Feb! Mar!) Notes") == "Store | Jan Feb Mar Notes |"
  header.freeze_up_to("Store", :left)
  expect redescribe(edit header, "Store Q1(Jan Feb Mar) Notes") == "Store Jan Feb Mar | Notes |"
}

test "a month that returns locked doesn't bring back a freeze that was taken back" {
  var header = header_of("Q1(Jan Feb) Notes")
  header.freeze("Q1", :left)
  redescribe(edit header, "Q1(Jan) Notes")
  header.freeze("Q1", :scrolling)
  redescribe(edit header, "Q1(Jan Feb!) Notes")
  expect redescribe(edit header, "Q1(Feb) Notes") == "| Feb Notes |"
}

test "an inseparable group that returns locked agrees on one region for later" {
  var header = header_of("Store Q1=(Jan Feb)")
  header.freeze("Q1", :right)
  redescribe(edit header, "Store Q1=(Jan)")
  header.freeze("Q1", :left)
  redescribe(edit header, "Store")
  redescribe(edit header, "Store Q1=(Jan Feb Mar!)")
  expect redescribe(edit header, "Store Q1=(Jan Feb)") == "Jan Feb | Store |"
  expect redescribe(edit header, "Store Q1=(Feb)") == "Feb | Store |"
}

test "a hidden month doesn't bring back a freeze that was taken back from the locked ones" {
  var header = header_of("Q1(Jan Feb) Notes")
  header.freeze("Q1", :left)
  header.hide("Feb")
  redescribe(edit header, "Q1(Jan! Feb) Notes")
  header.freeze("Q1", :scrolling)
  redescribe(edit header, "Q1(Jan Feb) Notes")
  header.show("Feb")
  expect order(header) == "| Jan Feb Notes |"
}

test "a column that's frozen by itself is frozen again after a lock" {
  var header = header_of("Store Q1(Jan Feb Mar) Notes")
  header.freeze("Mar", :left)
  redescribe(edit header, "Store Q1(Jan Feb Mar!) Notes")
  expect redescribe(edit header, "Store Q1(Jan Feb Mar) Notes") == "Mar | Store Jan Feb Notes |"
}

test "a group is whole after a lock, whatever was put between its pieces meanwhile" {
  var header = header_of("Store Q1(Jan Feb Mar) Notes")
  header.freeze("Q1", :left)
  redescribe(edit header, "Store Q1(Jan Feb Mar!) Notes")
  header.freeze("Store", :left)
  expect order(header) == "Jan Feb Store | Mar Notes |"
  expect redescribe(edit header, "Store Q1(Jan Feb Mar) Notes") == "Jan Feb Mar Store | Notes |"
}

test "a hidden month that a lock left behind joins its group afterward" {
  var header = header_of("Store Q1(Jan Feb Mar!) Notes")
  header.hide("Mar")
  header.move("Q1", :after("Notes"))
  redescribe(edit header, "Store Q1(Jan Feb Mar) Notes")
  header.show("Mar")
  expect order(header) == "| Store Notes Jan Feb Mar |"
}

test "a new month joins those that are still frozen, so the locked one may simply leave" {
  var header = header_of("Store Q1(Jan Feb) Notes")
  header.freeze("Q1", :left)
  expect redescribe(edit header, "Store Q1(Jan! Feb Mar) Notes") == "Feb Mar | Jan Store Notes |"
  expect redescribe(edit header, "Store Q1(Feb Mar) Notes") == "Feb Mar | Store Notes |"
}

test "a freeze outlasts a lock or a default during which all of its months leave" {
  mark = each("!", "<")
  var header = header_of("Store Sales(Jan Feb)")
  header.freeze("Sales", :left)
  redescribe(edit header, "Store Sales(Feb{mark} Mar{mark})")
  redescribe(edit header, "Store Sales(Mar{mark} Apr{mark})")
  expect redescribe(edit header, "Store Sales(Mar Apr)") == "Mar Apr | Store |"
}

test "a column that's frozen apart stays so, though a move put its group beside it during a lock" {
  var header = header_of("Store Q1(Jan Feb Mar) Notes")
  header.freeze("Mar", :right)
  redescribe(edit header, "Store Q1(Jan Feb Mar!) Notes")
  header.move("Notes", :before("Store"))
  expect order(header) == "| Notes Store Jan Feb Mar |"
  expect redescribe(edit header, "Store Q1(Jan Feb Mar) Notes") == "| Notes Store Jan Feb | Mar"
}

test "a group doesn't lose its freeze to a parted column that a lock has put it beside" {
  var header = header_of("Store Q1(Jan Feb Mar) Notes")
  header.freeze("Q1", :left)
  header.move("Mar", :after("Store"))
  redescribe(edit header, "Store Q1(Jan! Feb! Mar) Notes")
  header.move("Store", :after("Notes"))
  expect order(header) == "| Jan Feb Mar Notes Store |"
  expect redescribe(edit header, "Store Q1(Jan Feb Mar) Notes") == "Jan Feb | Mar Notes Store |"
}

test "a month doesn't move when the column whose default kept it from its group only leaves" {
  var header = header_of("Sales(Jan) Notes")
  header.freeze("Sales", :left)
  redescribe(edit header, "Sales(Jan Total>) Notes")
  redescribe(edit header, "Sales(Jan Feb Total>) Notes")
  expect redescribe(edit header, "Sales(Jan Feb) Notes") == "Jan | Feb Notes |"
  expect redescribe(edit header, "Sales(Jan Feb Total) Notes") == "Jan Feb Total | Notes |"
}

test "a column that's only regrouped for the length of a lock takes on no freeze" {
  var header = header_of("Store Q1(Jan) Notes")
  header.freeze("Q1", :left)
  redescribe(edit header, "Store Notes")
  header.move("Store", :after("Notes"))
  redescribe(edit header, "Store Q1=(Jan! Notes)")
  expect redescribe(edit header, "Store Q1(Jan) Notes") == "Jan | Notes Store |"
}

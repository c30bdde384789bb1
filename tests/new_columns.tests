// Where a new column starts, and that it stays there when the older ones leave.

import ./describe { header_of, redescribe }
import ./world { Step, take_step }

test "months that the user never froze go on scrolling when the last of the first ones leaves" {
  var header = header_of("Store Sales(Jan Feb Total)")
  step = each(Step.freeze("Total", :right), Step.freeze_up_to("Total", :right))
  expect take_step(edit header, step) is none
  expect redescribe(edit header, "Store Sales(Feb Mar Total)") == "| Store Feb Mar | Total"
  expect redescribe(edit header, "Store Sales(Mar Apr Total)") == "| Store Mar Apr | Total"
}

test "new columns follow the only old one just if it was frozen with its group" {
  (id, expected) = each(("Total", "| Store Mar Apr | Total"), ("Sales", "| Store | Mar Apr Total"))
  var header = header_of("Store Sales(Jan Feb Total)")
  header.freeze(id, :right)
  expect redescribe(edit header, "Store Sales(Mar Apr Total)") == expected
}

test "a move outlasts the months that it was made among" {
  var header = header_of("Store Sales(Jan Feb) Notes")
  header.move("Notes", :before("Sales"))
  expect redescribe(edit header, "Store Sales(Feb Mar) Notes") == "| Store Notes Feb Mar |"
  expect redescribe(edit header, "Store Sales(Mar Apr) Notes") == "| Store Notes Mar Apr |"
}

test "a month that started out scrolling isn't frozen when the column that split its group leaves" {
  var header = header_of("Store Sales(Jan Feb Total)")
  header.freeze("Sales", :left)
  header.freeze("Total", :right)
  expect redescribe(edit header, "Sales(Jan Feb Mar Total)") == "Jan Feb | Mar | Total"
  expect redescribe(edit header, "Sales(Jan Feb Mar)") == "Jan Feb | Mar |"
  expect redescribe(edit header, "Store Sales(Jan Feb Mar)") == "Jan Feb | Store Mar |"
}

test "a new column doesn't follow one that was frozen apart when that returns" {
  var header = header_of("Store Sales(Jan Total)")
  header.freeze("Total", :right)
  redescribe(edit header, "Store Sales(Jan Feb)")
  expect redescribe(edit header, "Store Sales(Feb Total)") == "| Store Feb | Total"
}

test "a new month joins a frozen group that was only split by a move" {
  var header = header_of("Store Sales(Jan Feb) Notes")
  header.freeze("Sales", :left)
  header.move("Store", :after("Jan"))
  expect redescribe(edit header, "Store Sales(Feb Mar) Notes") == "Store Feb Mar | Notes |"
}

test "a frozen group whose columns are all replaced at once starts as described" {
  var header = header_of("Store Sales(Jan Feb) Notes")
  header.freeze("Sales", :left)
  expect redescribe(edit header, "Store Sales(Mar Apr) Notes") == "| Store Mar Apr Notes |"
}

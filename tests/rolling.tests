// A report gains and loses months, and at times some of its columns are locked.

import json
import tableheader { Header, Preferences }
import ./describe { items_of, order }
import ./world { Step, take_step }

// Each test runs twice: once by set_columns, and once by restoring into a new header.
data Report { header: Header, restores: Bool }

fn Report.new(description: Str) -> Report {
  Report { header: Header.new(items_of(description), 2000), restores: each(false, true) }
}

// Returns the order that the last description gives.
fn Report.describe(edit self, descriptions: [Str]) -> ignorable Text {
  for description in descriptions {
    if @restores {
      saved = json.encode(@header.preferences())
      @header = Header.new(items_of(description), 2000)
      @header.restore(json.decode<Preferences>(saved))
    } else {
      @header.set_columns(items_of(description))
    }
  }

  order(@header)
}

fn Report.choose(edit self, step: Step) -> ignorable Text {
  expect take_step(edit @header, step) is none
  order(@header)
}

test "months that the user never froze go on scrolling when the last of the first ones leaves" {
  var report = Report.new("Store Sales(Jan Feb Total)")
  report.choose(each(Step.freeze("Total", :right), Step.freeze_up_to("Total", :right)))
  expect report.describe(["Store Sales(Feb Mar Total)"]) == "| Store Feb Mar | Total"
  expect report.describe(["Store Sales(Mar Apr Total)"]) == "| Store Mar Apr | Total"
}

test "new columns follow the only old one just if it was frozen with its group" {
  (id, expected) = each(("Total", "| Store Mar Apr | Total"), ("Sales", "| Store | Mar Apr Total"))
  var report = Report.new("Store Sales(Jan Feb Total)")
  report.choose(:freeze(id, :right))
  expect report.describe(["Store Sales(Mar Apr Total)"]) == expected
}

test "a move outlasts the months that it was made among" {
  var report = Report.new("Store Sales(Jan Feb) Notes")
  report.choose(:move("Notes", false, "Sales"))
  expect report.describe(["Store Sales(Feb Mar) Notes"]) == "| Store Notes Feb Mar |"
  expect report.describe(["Store Sales(Mar Apr) Notes"]) == "| Store Notes Mar Apr |"
}

import system { FakeLog, FakeStdout }

fn session() -> List<Text> {
  var stdout = FakeStdout.new()
  code = with Console = edit stdout, Log = FakeLog.new() { main() }
  expect code == 0
  stdout.out.utf8_lossy().trim_end().lines().map(line => "{line}")
}

fn picture(title: Str) -> List<Text> {
  lines = session()
  at = lines.find_where(line => line.starts_with(title)) else panic("the session has that step")
  copy lines[at + 1..at + 4]
}

test "the session restores the user's choices in a table that has a new column" {
  expect session().has("Freeze Sales: that would leave less than min_scroll_width to scroll in")
  expect picture("Restore the preferences") == [
    "  Store    |<Sales---------------------------------|Place-----",
    "           |Q1---------------------------|Total ^1 |City     |",
    "           |Jan      |Feb      |Mar      |         |         |",
  ]
}

test "a click collapses Sales to its total" {
  expect picture(`Sort by Feb, and click Sales: collapsed("Sales")`).first_items(2) == [
    "  Store    |+Sales ^1|Place----------|Owner    |",
    "           |Total    |City     |Zip  |         |",
  ]
}

test "one call freezes everything up to Feb, and another lets all but Store scroll again" {
  expect picture("Freeze everything up to Feb") == [
    "  Store    |<Sales-------------|<Sales---------|Place---------",
    "           |Q1-----------------|Q1---|Total    |City     |Zip",
    "           |Jan      |Feb ^1   |Mar  |         |         |",
  ]

  expect picture("Freeze only up to Store")[0]
    == "  Store    |<Sales-----------------------------|Place---------"
}

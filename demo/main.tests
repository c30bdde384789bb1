import system { FakeLog, FakeStdout }

test "the session ends with the user's choices in a table that has a new column" {
  var stdout = FakeStdout.new()
  code = with Console = edit stdout, Log = FakeLog.new() { main() }
  expect code == 0

  lines = stdout.out.utf8_lossy().trim_end().lines().map(line => "{line}")
  expect lines.has("Freeze Sales: that would leave less than min_scroll_width to scroll in")
  expect lines.last_items(3) == [
    "  Store    |Sales----------------------------------|Place-----",
    "           |Q1---------------------------|Total ^1 |City     |",
    "           |Jan      |Feb      |Mar      |         |         |",
  ]
}

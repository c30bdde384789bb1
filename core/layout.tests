import ../tests/describe { column, frozen, group, inseparable }
import ./catalog { Item }
import ./preferences { Membership, Preferences }
import ./restoring { restored_slots }

// Returns each row's spans, as in "G:2 c:1".
fn rows_of(items: [Item], room: Pixels) -> List<Text> {
  catalog = Catalog.new(items)
  layout = Layout.new(catalog, restored_slots(catalog, Preferences {}, Membership {}), Set(), room)
  layout.rows.map(row => {
    row.map(span => "{catalog.nodes[span.node].id}:{span.end - span.first}").join(" ")
  })
}

fn frozen_widths(items: [Item], room: Pixels) -> (Int, Int) {
  catalog = Catalog.new(items)
  layout = Layout.new(catalog, restored_slots(catalog, Preferences {}, Membership {}), Set(), room)
  (layout.left_width(), layout.right_width())
}

test "groups span their columns at each depth" {
  items = [column("a"), group("G", [column("b"), group("H", [column("c"), column("d")])])]
  expect rows_of(items, 0) == ["a:1 G:3", "a:1 b:1 H:2", "a:1 b:1 c:1 d:1"]
}

test "a freeze line cuts a group in two, unless the frozen columns have no room" {
  items = [group("G", [column("b"), frozen("a", :left), column("c")])]
  expect rows_of(items, 100) == ["G:1 G:2", "a:1 b:1 c:1"]
  expect rows_of(items, 99) == ["G:3", "a:1 b:1 c:1"]
}

test "as room runs out, the innermost frozen columns scroll, and the right side goes first" {
  items = [frozen("a", :left), frozen("b", :left), frozen("y", :right), frozen("z", :right)]
  expect [400, 399, 299, 199, 99].map(room => frozen_widths(items, room))
    == [(200, 200), (200, 100), (200, 0), (100, 0), (0, 0)]
}

test "an inseparable group that has no room scrolls as a whole" {
  region = each(Region.left, :right)
  items = [inseparable("G", [frozen("a", region), frozen("b", region)]), column("c")]
  expect frozen_widths(items, 199) == (0, 0)
}

test "a table with no columns has one empty row" { expect rows_of([], 100) == [""] }

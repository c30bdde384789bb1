// The preferences say which columns the user has left with their groups.

import json
import tableheader { Header, Item, Preferences }
import ./describe { column, columns, frozen, group, inseparable }
import ./world { Step, take_step }

fn around(items: [Item]) -> List<Item> { [column("x"), group("G", items), column("y")] }
fn table_of(ids: Str) -> List<Item> { around(columns(ids)) }

fn members(header: Header) -> Text {
  saved = json.decode<Preferences>(json.encode(header.preferences()))
  seen = (saved.membership else panic("something was moved")).groups["G"]
  seen.keys().filter(id => seen[id]).sorted().join(" ")
}

fn members_after(items: [Item], steps: [Step]) -> Text {
  var header = Header.new(items, 2000)
  for step in steps { expect take_step(edit header, step) is none }
  members(header)
}

test "a column is parted from its group by moving it, or by moving something else" {
  items = table_of("a b c")
  expect members_after(items, [:freeze("G", :left)]) == "a b c"
  expect members_after(items, [:freeze("c", :left)]) == "a b"
  expect members_after(items, [:move("y", true, "a")]) == "b c"
  expect members_after(table_of("a b c d"), [:move("y", true, "b")]) == ""
  expect members_after(table_of("a b"), [:freeze("a", :left)]) == ""
}

test "the columns that were taken away are the parted ones, however many they are" {
  pair = columns("d e")
  expect members_after(table_of("a b c"), [:freeze("a", :left), :freeze("b", :left)]) == ""
  expect members_after(table_of("a b c d e"), [:hide("b"), :hide("c"), :move("a", false, "x")])
    == "d e"
  expect members_after(around([group("H", columns("a b c"))][..] + pair), [:move("H", false, "x")])
    == "d e"
  expect members_after(around([inseparable("H", columns("a b c"))][..] + pair), [
    :freeze("a", :left),
  ]) == "d e"
}

test "a hidden column is parted when it follows its neighbor out of a whole group" {
  steps: List<Step> = [
    :move("c", true, "y"),
    :hide("c"),
    :move("G", true, "y"),
    :freeze("y", :left),
  ]
  expect members_after(table_of("a b c"), steps) == "a b"
}

fn members_after_lines(edit header: Header, ids: Str) -> Text {
  for id in ids.words() { header.freeze_up_to(id, :left) }
  members(header)
}

test "a freeze line parts the columns that it takes from a group, until it passes the rest" {
  (ids, expected) = each(("b", "c d e"), ("d", ""), ("G b", "a b"), ("d y", "a b c d e"))
  var header = Header.new(table_of("a b c d e"), 2000)
  expect members_after_lines(edit header, ids) == expected
}

test "a line that passes over all of a group neither parts a column nor takes one back" {
  var header = Header.new(table_of("a b c"), 2000)
  header.move("c", :after("y"))
  expect members_after_lines(edit header, "c") == "a b"
  header.set_columns(table_of("c"))
  expect members_after_lines(edit header, "x c") == "a b"
}

test "a group that's brought together has all its columns again" {
  mend = each(Step.move("G", false, "x"), Step.move("y", false, "x"))
  expect members_after(table_of("a b"), [:move("y", true, "a"), mend]) == "a b"
}

test "a parted column stays so while it's all that's left of its group, until that's moved" {
  var header = Header.new(table_of("a b c"), 2000)
  header.freeze("c", :left)
  header.set_columns(table_of("c"))
  header.move("y", :before("x"))
  expect members(header) == "a b"
  header.freeze("G", :right)
  expect members(header) == "a b c"
}

test "a new column belongs to its group, even while it's described in another region" {
  var header = Header.new(table_of("a"), 2000)
  header.move("y", :before("x"))
  header.set_columns(around(columns("a b") + [frozen("c", :right)]))
  expect members(header) == "a b c"
}

test "in older preferences, a group has its columns if they're together in the saved order" {
  (order, expected) = each(("y x a b", "a b"), ("y x a b c", "a b"), ("a x b y", ""), ("a z b", ""))
  var header = Header.new(table_of("a b"), 2000)
  header.restore(Preferences { order: order.words().map(id => Text(id)) })
  expect members(header) == expected
}

test "a column that they left in doubt belongs to its group once it returns there" {
  var header = Header.new(table_of(each("a b", "a c")), 2000)
  header.restore(Preferences { order: ["y", "x", "a", "b", "c"] })
  header.set_columns(table_of("a b c"))
  expect members(header) == "a b c"
}

test "so does a parted column whose place was forgotten" {
  var header = Header.new(table_of("a b c"), 2000)
  header.move("c", :before("x"))
  header.set_columns(table_of("a b"))
  header.move("y", :before("x"))
  header.set_columns(table_of("a b c"))
  expect members(header) == "a b c"
}

test "a column that has been described outside a group is no longer its member" {
  var header = Header.new(table_of("a b"), 2000)
  header.move("y", :before("x"))
  header.set_columns(table_of("a") + columns("b"))
  expect members(header) == "a"
}

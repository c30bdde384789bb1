// The preferences say which columns the user has left with their groups.

import json
import tableheader { Header, Preferences }
import ./describe { header_of, items_of }
import ./world { Step, take_step }

fn members(header: Header) -> Text {
  saved = json.decode<Preferences>(json.encode(header.preferences()))
  seen = (saved.membership else panic("something was moved")).groups["G"]
  seen.keys().filter(id => seen[id]).sorted().join(" ")
}

fn members_after(description: Str, steps: [Step]) -> Text {
  var header = header_of(description)
  for step in steps { expect take_step(edit header, step) is none }
  members(header)
}

test "a column is parted from its group by moving it, or by moving something else" {
  expect members_after("x G(a b c) y", [:freeze("G", :left)]) == "a b c"
  expect members_after("x G(a b c) y", [:freeze("c", :left)]) == "a b"
  expect members_after("x G(a b c) y", [:move("y", true, "a")]) == "b c"
  expect members_after("x G(a b c d) y", [:move("y", true, "b")]) == ""
  expect members_after("x G(a b) y", [:freeze("a", :left)]) == ""
}

test "the columns that were taken away are the parted ones, however many they are" {
  expect members_after("x G(a b c) y", [:freeze("a", :left), :freeze("b", :left)]) == ""
  expect members_after("x G(a b c d e) y", [:hide("b"), :hide("c"), :move("a", false, "x")])
    == "d e"
  expect members_after("x G(H(a b c) d e) y", [:move("H", false, "x")]) == "d e"
  expect members_after("x G(H=(a b c) d e) y", [:freeze("a", :left)]) == "d e"
}

test "a hidden column is parted when it follows its neighbor out of a whole group" {
  steps: List<Step> = [
    :move("c", true, "y"),
    :hide("c"),
    :move("G", true, "y"),
    :freeze("y", :left),
  ]
  expect members_after("x G(a b c) y", steps) == "a b"
}

fn members_after_lines(edit header: Header, ids: Str) -> Text {
  for id in ids.words() { header.freeze_up_to(id, :left) }
  members(header)
}

test "a freeze line parts the columns that it takes from a group, until it passes the rest" {
  (ids, expected) = each(("b", "c d e"), ("d", ""), ("G b", "a b"), ("d y", "a b c d e"))
  var header = header_of("x G(a b c d e) y")
  expect members_after_lines(edit header, ids) == expected
}

test "a line that passes over all of a group neither parts a column nor takes one back" {
  var header = header_of("x G(a b c) y")
  header.move("c", :after("y"))
  expect members_after_lines(edit header, "c") == "a b"
  header.set_columns(items_of("x G(c) y"))
  expect members_after_lines(edit header, "x c") == "a b"
}

test "a group that's brought together has all its columns again" {
  mend = each(Step.move("G", false, "x"), Step.move("y", false, "x"))
  expect members_after("x G(a b) y", [:move("y", true, "a"), mend]) == "a b"
}

test "a parted column stays so while it's all that's left of its group, until that's moved" {
  var header = header_of("x G(a b c) y")
  header.freeze("c", :left)
  header.set_columns(items_of("x G(c) y"))
  header.move("y", :before("x"))
  expect members(header) == "a b"
  header.freeze("G", :right)
  expect members(header) == "a b c"
}

test "a new column belongs to its group, even while it's described in another region" {
  var header = header_of("x G(a) y")
  header.move("y", :before("x"))
  header.set_columns(items_of("x G(a b c>) y"))
  expect members(header) == "a b c"
}

test "in older preferences, a group has its columns if they're together in the saved order" {
  (order, expected) = each(("y x a b", "a b"), ("y x a b c", "a b"), ("a x b y", ""), ("a z b", ""))
  var header = header_of("x G(a b) y")
  header.restore(Preferences { order: order.words().map(id => Text(id)) })
  expect members(header) == expected
}

test "a column that older preferences left in doubt belongs to its group once it returns there" {
  var header = header_of(each("x G(a b) y", "x G(a c) y"))
  header.restore(Preferences { order: ["y", "x", "a", "b", "c"] })
  header.set_columns(items_of("x G(a b c) y"))
  expect members(header) == "a b c"
}

test "a parted column whose place was forgotten belongs to its group once it returns there" {
  var header = header_of("x G(a b c) y")
  header.move("c", :before("x"))
  header.set_columns(items_of("x G(a b) y"))
  header.move("y", :before("x"))
  header.set_columns(items_of("x G(a b c) y"))
  expect members(header) == "a b c"
}

test "a column that has been described outside a group is no longer its member" {
  var header = header_of("x G(a b) y")
  header.move("y", :before("x"))
  header.set_columns(items_of("x G(a) y b"))
  expect members(header) == "a"
}

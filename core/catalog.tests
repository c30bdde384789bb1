import ../tests/describe { column, frozen, group, inseparable, summarized }

test "a group covers the columns at every depth below it" {
  catalog = Catalog.new([column("a"), group("G", [column("b"), group("H", [column("c")])])])
  expect catalog.nodes.map(node => "{node.id} {node.depth} {node.first}..{node.end}")
    == ["a 0 0..1", "G 0 1..3", "b 1 1..2", "H 1 2..3", "c 2 2..3"]
  expect catalog.row_count() == 3
  expect catalog.find("H") == 3 and catalog.find("z") is none
}

test "a column's own cell fills the rows below its groups" {
  catalog = Catalog.new([group("G", [column("a"), group("H", [column("b")])])])
  expect [0, 1, 2].map(row => catalog.nodes[catalog.node_at(0, row)].id) == ["G", "a", "a"]
}

test "an empty description or group is allowed" {
  expect Catalog.new([]).row_count() == 1
  expect Catalog.new([group("G", [group("H", [])]), column("a")]).row_count() == 1
}

test "an id can't be used twice, even by a column and a group" {
  expect Catalog.new([column("a"), column("a")]) fails :repeated_id("a")
  expect Catalog.new([group("a", [column("a")])]) fails :repeated_id("a")
}

test "a width has to be within its limits" {
  expect Catalog.new([:column(Column { id: "a", width: 23 })]) fails :width_outside_limits("a")
  expect Catalog.new([:column(Column { id: "a", max_width: 119 })]) fails :width_outside_limits("a")
  expect Catalog.new([:column(Column { id: "a", min_width: 120, max_width: 120 })]) succeeds
}

test "an inseparable group can't start out partly frozen" {
  members = [frozen("a", :left), column("b")]
  expect Catalog.new([inseparable("G", members)]) fails :frozen_apart("G")
  expect Catalog.new([group("G", members)]) succeeds
}

fn with_summary(id: Str) -> Catalog {
  inner = [column("b"), group("H", [column("c")])]
  Catalog.new([column("a"), summarized("G", id, inner), column("d")])
}

test "a summary has to be one of the group's own columns, at any depth" {
  expect ["b", "c"].map(id => with_summary(id).nodes[1].summary) == [1, 2]
  expect with_summary(each("a", "d", "G", "H", "z", "")) fails :summary_outside_group("G")
}

test "only a group with a summary can start collapsed" {
  plain = Group { id: "G", items: [column("a")], is_collapsed: true }
  expect Catalog.new([:group(plain)]) fails :collapsed_without_summary("G")
  expect Catalog.new([:group(Group { ..plain, summary: "a" })]) succeeds
}

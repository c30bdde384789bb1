import tableheader { Column, Header, SortKey, SortMark }
import ./describe { column, group, sorting }

fn sample() -> Header {
  Header.new(
    [
      group("G", [column("a"), column("b")]),
      :column(Column { id: "date", first_direction: :descending }),
      :column(Column { id: "photo", can_sort: false }),
    ],
    1000,
  )
}

test "a column goes through its first direction, the other one and unsorted" {
  var header = sample()
  for expected in ["date descending", "date ascending", ""] {
    header.cycle_sort("date")
    expect sorting(header) == expected
  }
}

test "an added column comes last, and keeps its priority when it turns round" {
  var header = sample()
  for id in ["b", "a", "date", "b"] { header.cycle_sort(id, keeps_others: true) }
  expect sorting(header) == "b descending, a ascending, date descending"

  header.cycle_sort("b", keeps_others: true)
  expect sorting(header) == "a ascending, date descending"
  expect header.frame().cells.filter_map(cell => cell.sort.map(mark => (cell.id, mark))) == [
    ("date", SortMark { direction: :descending, priority: 2 }),
    ("a", SortMark { direction: :ascending, priority: 1 }),
  ]
}

test "a plain click drops the other columns" {
  var header = sample()
  for id in ["a", "b"] { header.cycle_sort(id, keeps_others: true) }
  header.cycle_sort("b")
  expect sorting(header) == "b descending"
}

test "a column that's named twice keeps its first direction" {
  var header = sample()
  header.set_sort([
    SortKey { id: "b", direction: :descending },
    SortKey { id: "a", direction: :ascending },
    SortKey { id: "b", direction: :ascending },
  ])
  expect sorting(header) == "b descending, a ascending"
}

test "a sort that's refused changes nothing" {
  var header = sample()
  header.cycle_sort("a")
  expect header.cycle_sort("photo") fails :not_allowed("photo")
  expect header.cycle_sort("G") fails :not_a_column("G")

  keys = [SortKey { id: "b", direction: :ascending }, SortKey { id: "z", direction: :ascending }]
  expect header.set_sort(keys) fails :unknown_id("z")
  expect sorting(header) == "a ascending"
}

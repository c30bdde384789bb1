// The table that the examples of collapsing use: Store, Year (Q1 (Jan, Feb, T1), Q2 (Apr, May, T2),
// All), Notes. The summaries are T1, T2 and All.

import tableheader { Cell, Header, Item }
import ./describe { column, columns, summarized }

// `collapsed` has the ids of the groups that start collapsed.
pub fn report_items(collapsed: Str = "", q2: Item? = none) -> List<Item> {
  year = [
    summarized("Q1", "T1", columns("Jan Feb T1"), collapsed.contains("Q1")),
    q2 else summarized("Q2", "T2", columns("Apr May T2"), collapsed.contains("Q2")),
    column("All"),
  ]

  [column("Store"), summarized("Year", "All", year, collapsed.contains("Year")), column("Notes")]
}

pub fn report(collapsed: Str = "") -> Header { Header.new(report_items(collapsed), 2000) }

// The same table without Year and All.
pub fn quarters() -> List<Item> {
  [
    column("Store"),
    summarized("Q1", "T1", columns("Jan Feb T1")),
    summarized("Q2", "T2", columns("Apr May T2")),
    column("Notes"),
  ]
}

// Returns the columns that a frame draws, with a bar at each freeze line.
pub fn drawn(header: Header) -> Text {
  cells = header.frame().cells.filter(cell => not cell.is_group).sorted_by(cell => cell.column)
  cells.chunks_by(cell => cell.region).map(run => run.map(cell => cell.id).join(" ")).join(" | ")
}

pub fn folded(header: Header) -> Text {
  header.columns().filter(state => state.is_folded).map(state => state.id).join(" ")
}

pub fn cell_of(header: Header, id: Str) -> Cell {
  header.frame().cells.first_where(cell => cell.id == id) else panic("the cell is drawn")
}

// Which columns the collapsed groups leave to be drawn.
//
// A collapsed group draws one of its visible columns, its stand-in, and the rest are folded. The
// slots know nothing of this, so a folded column is a visible one to all that only reads them.

import ./catalog { Catalog }
import ./slots { Slot, visible_columns }

// Returns the outermost collapsed group over a column. `collapsed` has the groups' nodes.
pub fn deciding_group(catalog: Catalog, collapsed: Set<Size>, column: Size) -> Size? {
  try catalog.paths[column].first_where(node => collapsed.has(node))
}

pub fn folded_columns(catalog: Catalog, collapsed: Set<Size>, slots: [Slot]) -> Set<Size> {
  if collapsed.is_empty() { return Set() }
  folded_among(catalog, collapsed, visible_columns(slots))
}

fn folded_among(catalog: Catalog, collapsed: Set<Size>, visible: [Size]) -> Set<Size> {
  var stand_ins = Map<Size, Size>(), folded = Set<Size>()
  for column in visible {
    group = deciding_group(catalog, collapsed, column) else continue
    if not stand_ins.has(group) or catalog.nodes[group].summary == column {
      stand_ins[group] = column
    }
  }

  for column in visible {
    group = deciding_group(catalog, collapsed, column) else continue
    if stand_ins[group] != column { folded.add(column) }
  }

  folded
}

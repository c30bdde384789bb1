// Which columns the collapsed groups leave to be drawn.
//
// A collapsed group draws one of its visible columns, its stand-in, and the rest are folded. The
// slots know nothing of this, so a folded column is a visible one to all that only reads them.

import ./catalog { Catalog }
import ./slots { Slot, visible_columns }

// Returns the outermost collapsed group over a column. `collapsed` has the groups' nodes.
pub fn deciding_group(catalog: Catalog, collapsed: Set<Size>, column: Size) -> Size? {
  try catalog.paths[column].first_where(node => collapsed.has(node))
}

pub fn folded_columns(catalog: Catalog, collapsed: Set<Size>, slots: [Slot]) -> Set<Size> {
  if collapsed.is_empty() { return Set() }
  folded_among(catalog, collapsed, visible_columns(slots))
}

fn folded_among(catalog: Catalog, collapsed: Set<Size>, visible: [Size]) -> Set<Size> {
  // Only a collapsed group folds a column, and never its summary.
  claim every column in result {
    visible.has(column)
      and deciding_group(catalog, collapsed, column) is some(group)
      and catalog.nodes[group].summary != column
  }

  // It always keeps a column, so that there's a cell to expand it by, and it keeps only one.
  claim every column in visible {
    any other in visible {
      not result.has(other)
        and deciding_group(catalog, collapsed, other) == deciding_group(catalog, collapsed, column)
    }
  }

  claim every column in visible {
    every other in visible {
      if column != other
          and deciding_group(catalog, collapsed, column) is some(group)
          and deciding_group(catalog, collapsed, other) == group {
        result.has(column) or result.has(other)
      }
    }
  }

  stand_ins = stand_ins_of(catalog, collapsed, visible)
  folded = Set.of(visible.filter(column => {
    deciding_group(catalog, collapsed, column) is some(group) and stand_ins.get(group) != column
  }))

  prove every column in visible {
    if deciding_group(catalog, collapsed, column) is some(group) {
      stand_ins.get(group) is some(kept)
        and visible.has(kept)
        and not folded.has(kept)
        and deciding_group(catalog, collapsed, kept) == group
    } else {
      not folded.has(column)
    }
  }

  folded
}

// Returns the stand-in of each outermost collapsed group that has a visible column.
fn stand_ins_of(catalog: Catalog, collapsed: Set<Size>, visible: [Size]) -> Map<Size, Size> {
  claim are_stand_ins(catalog, collapsed, visible, result)

  var stand_ins = Map<Size, Size>()
  for column in visible {
    group = deciding_group(catalog, collapsed, column) else continue
    if not stand_ins.has(group) or catalog.nodes[group].summary == column {
      stand_ins[group] = column
    }
  }

  stand_ins
}

// Each group has one of its own visible columns, which is its summary if that's visible.
spec fn are_stand_ins(
  catalog: Catalog,
  collapsed: Set<Size>,
  visible: [Size],
  stand_ins: Map<Size, Size>,
) -> Bool {
  (every group, column in stand_ins {
    visible.has(column) and deciding_group(catalog, collapsed, column) == group
  })
    and every column in visible {
      if deciding_group(catalog, collapsed, column) is some(group) {
        stand_ins.get(group) is some(stand_in)
          and (catalog.nodes.get(group)?.summary != column or stand_in == column)
      }
    }
}

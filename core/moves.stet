// Works out the arrangement that a move would give. The grid decides whether to accept it.

import ./catalog { Catalog, Node, Region }
import ./refusal { Refusal }
import ./slots { Side, Slot, index_of }

// A place to drop something: on one side of a visible column, and in that column's region.
pub data Drop { column: Size, side: Side }

// Moves all of a node's columns, which brings a split group back together.
pub fn moved(catalog: Catalog, slots: [Slot], node: Node, drop: Drop) -> List<Slot> fails Refusal {
  lifted = lift(catalog, slots, node)
  at = index_of(slots, drop.column)
  gap = if drop.side == :left { at } else { at + 1 }
  gathered_at(in_region(slots, lifted, slots[at].region), gap, lifted)
}

// Puts a node's columns in a region, at the edge that's nearest to where they were. A column of an
// inseparable group takes the group with it.
pub fn frozen(catalog: Catalog, slots: [Slot], node: Node, region: Region) -> List<Slot>
    fails Refusal {
  whole = catalog.outermost_block(node)
  if slots.all(slot => not whole.has(slot.column) or slot.region == region) { return copy slots }

  in_region(slots, lift(catalog, slots, whole), region).sorted_by(slot => Int(slot.region))
}

// Returns the columns that move when the node does.
fn lift(catalog: Catalog, slots: [Slot], node: Node) -> Set<Size> fails Refusal {
  var lifted = Set<Size>()
  for slot in slots {
    if not node.has(slot.column) { continue }
    column = catalog.columns[slot.column]
    if not column.can_move { fail :not_allowed(column.id) }
    lifted.add(slot.column)
  }

  lifted
}

fn in_region(slots: [Slot], lifted: Set<Size>, region: Region) -> List<Slot> {
  slots.map(slot => if lifted.has(slot.column) { Slot { ..slot, region } } else { slot })
}

fn gathered_at(slots: [Slot], gap: Size, lifted: Set<Size>) -> List<Slot> {
  require gap <= slots.size

  // No column is lost or doubled.
  claim is_permutation(result, slots)

  slots[..gap].filter(slot => not lifted.has(slot.column))
    + slots.filter(slot => lifted.has(slot.column))
    + slots[gap..].filter(slot => not lifted.has(slot.column))
}

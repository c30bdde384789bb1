// Works out the arrangement that a move would give. The grid decides whether to accept it.

import ./catalog { Catalog, Node, Region }
import ./following { followed }
import ./refusal { Refusal }
import ./slots { Side, Slot, index_of, reordered, same_columns, visible_columns, widths_of }

// Moves all of a node's visible columns to one side of a visible column, and into its region. That
// brings a split group back together.
pub fn moved(catalog: Catalog, slots: [Slot], node: Node, beside: Size, side: Side) -> List<Slot>
    fails Refusal {
  claim if succeeds { same_columns(result, slots) }

  whole = moving_whole(catalog, slots, node)
  lifted = lift(catalog, slots, catalog.fence(whole), column => whole.has(column))
  at = index_of(slots, beside)
  gap = if side == :left { at } else { at + 1 }
  in_region = carried(slots, lifted, slots[at].region)
  after = gathered_at(in_region, gap, lifted)
  proof reordered(after, in_region)
  followed(catalog, slots, after, lifted)
}

// Puts a node's columns in a region, at the edge that's nearest to where they were. A column of an
// inseparable group takes the group with it.
pub fn frozen(catalog: Catalog, slots: [Slot], node: Node, region: Region) -> List<Slot>
    fails Refusal {
  claim if succeeds { same_columns(result, slots) }

  whole = catalog.outermost_block(node)
  elsewhere = Set.of(slots.filter(slot => slot.region != region).map(slot => slot.column))
  lifted = lift(catalog, slots, none, column => whole.has(column) and elsewhere.has(column))
  in_region = carried(slots, lifted, region)
  spec unsorted = in_region
  after = in_region.sorted_by(slot => Int(slot.region))
  proof reordered(after, unsorted)
  followed(catalog, slots, after, lifted)
}

// Puts a side's freeze line just past a visible column, which becomes that side's innermost. The
// visible columns keep their order.
pub fn frozen_up_to(catalog: Catalog, slots: [Slot], innermost: Size, side: Side) -> List<Slot>
    fails Refusal {
  claim if succeeds { same_columns(result, slots) }
  claim if succeeds { visible_columns(result) == visible_columns(slots) }

  gap = index_of(slots, innermost) + if side == :left { 1 } else { 0 }
  left = beside_line(catalog, slots[..gap], side, is_within: side == :left)
  right = beside_line(catalog, slots[gap..], side, is_within: side == :right)
  in_region = left + right
  prove widths_of(in_region) == widths_of(slots)

  // Any hidden column may hold back its inseparable group, even from beyond the line.
  var is_involved = List.filled(slots.size, false)
  for at, slot in slots {
    is_involved[slot.column] = slot.is_hidden or in_region[at].region != slot.region
  }

  lifted = lift(catalog, slots, none, column => is_involved[column])
  followed(catalog, slots, parted_at_line(left, right, side), lifted)
}

// Gives their new regions to the slots on one side of a line.
fn beside_line(catalog: Catalog, slots: [Slot], side: Side, is_within: Bool) -> List<Slot> {
  claim widths_of(result) == widths_of(slots) and visible_columns(result) == visible_columns(slots)
  claim every slot in result {
    slot.is_hidden or is_left_of_line(side, slot.region) == (is_within == (side == :left))
  }

  slots.map(slot => {
    if slot.is_hidden_and_locked(catalog) { return slot }
    Slot { ..slot, region: region_by_line(side, is_within, slot.region) }
  })
}

// Joins the slots on the two sides of a line. A hidden one that kept its region may have to cross.
fn parted_at_line(left: [Slot], right: [Slot], side: Side) -> List<Slot> {
  proved require every slot in left { slot.is_hidden or is_left_of_line(side, slot.region) }
  proved require every slot in right { slot.is_hidden or not is_left_of_line(side, slot.region) }
  claim same_columns(result, left + right)
  claim visible_columns(result) == visible_columns(left) + visible_columns(right)

  all = left + right
  parted = all.filter(slot => is_left_of_line(side, slot.region))
    + all.filter(slot => not is_left_of_line(side, slot.region))
  proof reordered(parted, all)
  proof none_crosses(left, side, true)
  proof none_crosses(right, side, false)
  parted
}

proof fn none_crosses(slots: [Slot], side: Side, is_left: Bool) {
  require every slot in slots {
    slot.is_hidden or is_left_of_line(side, slot.region) == is_left
  }

  claim visible_columns(slots.filter(slot => is_left_of_line(side, slot.region)))
    == if is_left { visible_columns(slots) } else { [] }
  claim visible_columns(slots.filter(slot => not is_left_of_line(side, slot.region)))
    == if is_left { [] } else { visible_columns(slots) }

  if slots.size > 0 { none_crosses(slots[..slots.size - 1], side, is_left) }
}

// Returns a column's new region, given whether it's between a side and that side's new line.
pub table region_by_line(side: Side, is_within: Bool, region: Region) -> Region {
  :left  | true  | _      => :left
  :right | true  | _      => :right
  :left  | false | :right => :right
  :right | false | :left  => :left
  _      | false | _      => :scrolling
}

fn is_left_of_line(side: Side, region: Region) -> Bool {
  if side == :left { region == :left } else { region != :right }
}

// Returns what really moves when a node is dragged. If it's all that can be seen of an inseparable
// group, then the two look the same to the user, and it's the group.
pub fn moving_whole(catalog: Catalog, slots: [Slot], node: Node) -> Node {
  others = slots.filter(slot => not slot.is_hidden and not node.has(slot.column))
  var whole = node
  for group in reverse catalog.groups_above(node) {
    above = catalog.nodes[group]
    if others.any(slot => above.has(slot.column)) { break }
    if above.is_inseparable { whole = above }
  }

  whole
}

// Returns the visible columns that are moving. A column that can't move holds back all that are
// inseparable from it inside the fence, even while it's hidden.
fn lift(catalog: Catalog, slots: [Slot], fence: Node?, is_moving: fn(Size) -> Bool) -> Set<Size>
    fails Refusal {
  moving = slots.filter(slot => is_moving(slot.column))
  lifted = moving.filter(slot => not slot.is_hidden).map(slot => slot.column)
  blocks = Set.of(lifted.map(column => catalog.block(column, fence)))
  for slot in moving {
    column = catalog.columns[slot.column]
    if not column.can_move and blocks.has(catalog.block(slot.column, fence)) {
      fail :not_allowed(column.id)
    }
  }

  Set.of(lifted)
}

// Puts the lifted columns in a region.
fn carried(slots: [Slot], lifted: Set<Size>, region: Region) -> List<Slot> {
  claim widths_of(result) == widths_of(slots)

  slots.map(slot => if lifted.has(slot.column) { Slot { ..slot, region } } else { slot })
}

// Returns the shortest range first..end that has every item that matches. There has to be one.
pub fn extent<T>(items: [T], matches: fn(T) -> Bool) -> (Size, Size) {
  first = items.find_where(item => matches(item)) else panic("something matches")
  last = items.find_last_where(item => matches(item)) else panic("something matches")
  (first, last + 1)
}

fn gathered_at(slots: [Slot], gap: Size, lifted: Set<Size>) -> List<Slot> {
  require gap <= slots.size

  // No column is lost or doubled.
  claim is_permutation(result, slots)

  slots[..gap].filter(slot => not lifted.has(slot.column))
    + slots.filter(slot => lifted.has(slot.column))
    + slots[gap..].filter(slot => not lifted.has(slot.column))
}

// Works out the arrangement that a move would give. The grid decides whether to accept it.

import ./catalog { Catalog, Node, Region }
import ./hiding { hosts_of }
import ./refusal { Refusal }
import ./slots { Side, Slot, index_of }

// A place to drop something: on one side of a visible column, and in that column's region.
pub data Drop { column: Size, side: Side }

// Moves all of a node's visible columns, which brings a split group back together.
pub fn moved(catalog: Catalog, slots: [Slot], node: Node, drop: Drop) -> List<Slot> fails Refusal {
  whole = moving_whole(catalog, slots, node)
  fence = catalog.fence(whole)
  hosts = hosts_of(catalog, slots)
  lifted = lift(catalog, slots, hosts, fence, host => whole.has(host))
  region = slots[index_of(slots, drop.column)].region
  gathered_at(carried(slots, hosts, lifted, region), gap_for(slots, hosts, fence, drop), lifted)
}

// Puts a node's columns in a region, at the edge that's nearest to where they were. A column of an
// inseparable group takes the group with it.
pub fn frozen(catalog: Catalog, slots: [Slot], node: Node, region: Region) -> List<Slot>
    fails Refusal {
  whole = catalog.outermost_block(node)
  elsewhere = Set.of(slots.filter(slot => slot.region != region).map(slot => slot.column))
  hosts = hosts_of(catalog, slots)
  lifted = lift(catalog, slots, hosts, none, host => whole.has(host) and elsewhere.has(host))
  carried(slots, hosts, lifted, region).sorted_by(slot => Int(slot.region))
}

// Returns what really moves when a node is dragged. If it's all that can be seen of an inseparable
// group, then the two look the same to the user, and it's the group.
pub fn moving_whole(catalog: Catalog, slots: [Slot], node: Node) -> Node {
  others = slots.filter(slot => not slot.is_hidden and not node.has(slot.column))
  var whole = node
  for group in reverse catalog.groups_above(node) {
    above = catalog.nodes[group]
    if others.any(slot => above.has(slot.column)) { break }
    if above.is_inseparable { whole = above }
  }

  whole
}

// Returns the visible columns that are moving, along with the hidden ones that can follow them.
fn lift(
  catalog: Catalog,
  slots: [Slot],
  hosts: [Size?],
  fence: Node?,
  is_moving: fn(Size) -> Bool,
) -> Set<Size> fails Refusal {
  var lifted = Set<Size>(), stuck_blocks = Set<Size>()
  for at, slot in slots {
    host = hosts[at] else continue
    if not is_moving(host) or (fence is some(group) and not group.has(slot.column)) { continue }
    lifted.add(slot.column)

    // A hidden column that can't move is left behind, unless it's inseparable from its host.
    column = catalog.columns[slot.column]
    if column.can_move { continue }
    block = catalog.block(slot.column, fence)
    if catalog.nodes[block].has(host) { fail :not_allowed(column.id) }
    stuck_blocks.add(block)
  }

  lifted.retain(column => not stuck_blocks.has(catalog.block(column, fence)))
  lifted
}

// Puts the lifted columns in a region. One whose neighbor is left behind holds on to its host.
fn carried(slots: [Slot], hosts: [Size?], lifted: Set<Size>, region: Region) -> List<Slot> {
  var after = copy slots
  for at, edit slot in after {
    if not lifted.has(slot.column) { continue }
    slot.region = region
    if slot.neighbor is some(neighbor) and not lifted.has(neighbor) { slot.neighbor = hosts[at] }
  }

  after
}

// Returns the gap among the slots for a drop. It's beyond the hidden columns that go with the
// drop's column, unless they're on the other side of the fence.
fn gap_for(slots: [Slot], hosts: [Size?], fence: Node?, drop: Drop) -> Size {
  (first, end) = extent(hosts, host => host == drop.column)
  gap = if drop.side == :left { first } else { end }

  group = fence else return gap
  (low, high) = extent(slots, slot => group.has(slot.column))
  inside = gap.clamp(low, high)
  if slots[min(gap, inside)..max(gap, inside)].all(slot => slot.is_hidden) { inside } else { gap }
}

// Returns the shortest range first..end that has every item that matches. There has to be one.
pub fn extent<T>(items: [T], matches: fn(T) -> Bool) -> (Size, Size) {
  first = items.find_where(item => matches(item)) else panic("something matches")
  last = items.find_last_where(item => matches(item)) else panic("something matches")
  (first, last + 1)
}

fn gathered_at(slots: [Slot], gap: Size, lifted: Set<Size>) -> List<Slot> {
  require gap <= slots.size

  // No column is lost or doubled.
  claim is_permutation(result, slots)

  slots[..gap].filter(slot => not lifted.has(slot.column))
    + slots.filter(slot => lifted.has(slot.column))
    + slots[gap..].filter(slot => not lifted.has(slot.column))
}

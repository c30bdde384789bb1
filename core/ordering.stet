// Puts a region's columns in a saved order, and finds places for those that it lacks.

import ./catalog { Catalog }
import ./slots { Side, Slot, kinship }

// Takes one region's slots in described order, and puts those that have a rank in that order. Each
// of the others is new, and goes beside the nearest ranked one that it was described beside.
pub fn in_order(catalog: Catalog, slots: [Slot], ranks: [Size?]) -> List<Slot> {
  claim is_permutation(result, slots)

  known = slots.filter(slot => ranks[slot.column] is not none)
  placed = known.sorted_by(slot => ranks[slot.column] else 0)
  var index = Map<Size, Size>()
  for at, slot in placed { index[slot.column] = at }

  // Many new columns may have to pass the same large group, so each search is only made once.
  var passes = Map<(Side, Size), List<Size>>(), openings = Map<Size, Openings>()

  // In a gap, those that hold on to its left come first, and then those that hold on to its right.
  // On each side, those that share more groups with it are nearer.
  keyed = slots.map(slot => {
    if index.get(slot.column) is some(at) { return (Int(at), (2, 0), slot) }
    (anchor, side) = anchor_for(catalog, known, slot.column) else return (0, (0, 0), slot)
    depth = catalog.shared_groups(anchor, slot.column).size
    at = index[anchor]
    passed = passes.get_or_insert_by((side, depth), () => {
      passes_by_anchor(catalog, placed, index, side, depth)
    })[at]

    nearest = if side == :left { at - passed } else { at + 1 + passed }
    open = openings.get_or_insert_by(depth, () => Openings.new(catalog, placed, index, depth))
    (gap, final_side) = open.detour(nearest, beside => {
      placed.get(beside) is some(other)
        and catalog.shared_groups(anchor, other.column).size >= depth
    }) else (nearest, side)

    (Int(gap), if final_side == :right { (0, -depth) } else { (1, depth) }, slot)
  })

  prove keyed.map(each => each.2) == slots
  keyed.sorted_by(((gap, turn, _)) => (gap, turn)).map(((_, _, slot)) => slot)
}

// Returns the known column that a new one should stay with, and the side of it to go on. As for a
// hidden column, that's the neighbor that shares more of its groups, or else the left one.
fn anchor_for(catalog: Catalog, known: [Slot], column: Size) -> (Size, Side)? {
  at = known.partition_point(slot => slot.column < column)
  left = known.get(at - 1) else return ((try known.get(at)).column, :left)
  right = known.get(at) else return (left.column, :right)
  if catalog.shared_groups(right.column, column).size
      > catalog.shared_groups(left.column, column).size {
    (right.column, :left)
  } else {
    (left.column, :right)
  }
}

// With each placed column as its anchor, returns how many others a new column has to pass on one
// side, so that it neither cuts a group that it isn't in, nor parts a hidden column of the same
// groups from the anchor. The new column shares `depth` groups with the anchor.
fn passes_by_anchor(
  catalog: Catalog,
  placed: [Slot],
  index: Map<Size, Size>,
  side: Side,
  depth: Size,
) -> List<Size> {
  step = if side == :left { -1 } else { 1 }
  var passes = List<Size>.filled(placed.size, 0)
  for i in 0..placed.size {
    start = if side == :left { i } else { placed.size - 1 - i }
    anchor = placed[start].column
    var next = start + step
    while placed.get(next) is some(slot) {
      decreases if side == :left { next + 1 } else { placed.size - next }

      shared = catalog.shared_groups(anchor, slot.column).size
      is_follower = slot.neighbor is some(neighbor)
        and index.get(neighbor) is some(at)
        and (next - at).sign() == step
        and ((start - at).sign() != step or catalog.shared_groups(anchor, neighbor).size > depth)
      if shared < depth { break }
      if shared == depth and not is_follower {
        // Once a group has been entered, the rest of it is passed too.
        with_last = catalog.shared_groups(placed[next - step].column, slot.column).size
        if with_last == depth { break }
      }

      // To pass a column is to pass all that holds on to it, which has been counted already.
      next = if side == :left { next - 1 - passes[next] } else { next + 1 + passes[next] }
    }

    passes[start] = (next - start).abs() - 1
  }

  passes
}

// Where a new column may go among the placed ones, at one depth.
type Openings {
  // The gaps that part no hidden column from its neighbor and cut no deeper group, in order.
  gaps: List<Size> = [],
  // For every gap, the number of visible columns before it.
  visible_before: List<Int> = [0],
}

fn Openings.new(catalog: Catalog, placed: [Slot], index: Map<Size, Size>, depth: Size) -> Openings {
  parted = parted_by_gap(catalog, placed, index, depth)
  var openings = Openings {}
  for at, slot in placed {
    if parted[at] == 0 and kinship(catalog, slot, placed.get(at - 1)) <= depth {
      openings.gaps.push(at)
    }

    openings.visible_before.push(openings.visible_before[at] + if slot.is_hidden { 0 } else { 1 })
  }

  openings.gaps.push(placed.size)
  openings
}

// If `start` isn't open, returns the opening that's past the fewest visible columns. It has to be
// beside a column of the new one's groups, and this also returns which side of that it's on.
fn Openings.detour(self, start: Size, is_kin: fn(Int) -> Bool) -> (Size, Side)? {
  next = @gaps.partition_point(gap => gap < start)
  if @gaps[next] == start { return none }

  (left, right) = (@gaps[next - 1], @gaps[next])
  choices: List<(Size, Side)> = [(left, :left), (left, :right), (right, :right), (right, :left)]
  choices
    .filter(((gap, side)) => is_kin(if side == :left { gap } else { gap - 1 }))
    .min_by(((gap, _)) => (@visible_before[gap] - @visible_before[start]).abs())
}

// Returns the number of hidden columns that each gap parts from their neighbors. It only counts
// those that stand inside `depth` of their neighbor's groups, since the others return beside one.
fn parted_by_gap(
  catalog: Catalog,
  placed: [Slot],
  index: Map<Size, Size>,
  depth: Size,
) -> List<Int> {
  visible = placed.filter(slot => not slot.is_hidden)
  var parted = List.filled(placed.size + 1, 0), seen = 0
  for at, slot in placed {
    if not slot.is_hidden { seen += 1 }
    neighbor = slot.neighbor else continue
    other = index.get(neighbor) else continue
    beyond = visible.get(if other < at { seen } else { seen - 1 }) else slot
    if [slot, beyond].all(each => catalog.shared_groups(each.column, neighbor).size < depth) {
      continue
    }

    parted[min(at, other) + 1] += 1
    parted[max(at, other) + 1] -= 1
  }

  for gap in 1..parted.size { parted[gap] += parted[gap - 1] }
  parted
}

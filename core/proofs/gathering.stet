// Why sorting by the keys brings each inseparable group together.

part of gathering

proof fn blocks_nest(catalog: Catalog, path: [Size]) {
  require is_lineage(catalog.ancestors, path)
  claim every k, node in blocks_in(catalog, path) {
    blocks_above(catalog, node) == blocks_in(catalog, path)[..k]
  }

  decreases path.size

  if path.size > 0 {
    spec rest = path[..path.size - 1]
    blocks_nest(catalog, rest)
  }
}

// A group comes after the same blocks in each of its columns.
proof fn begins_with_group(catalog: Catalog, slot: Slot, group: Size) {
  require group < catalog.nodes.size,
    catalog.nodes[group].is_inseparable,
    is_in(catalog, slot, group)

  spec level = blocks_above(catalog, group).size
  spec blocks = blocks_of(catalog, slot.column)
  claim level < blocks.size
    and blocks[level] == group
    and blocks[..level] == blocks_above(catalog, group)
}

proof fn between_shares_prefix(low: [Int], middle: [Int], high: [Int], count: Int) {
  require not (middle < low), not (high < middle), 0 <= count <= low.size, count <= high.size
  require every i in 0..count { low[i] == high[i] }
  claim count <= middle.size and every i in 0..count { middle[i] == low[i] }
  decreases count

  if count > 0 { between_shares_prefix(low, middle, high, count - 1) }
}

// Whatever sorts between two columns of a group is in that group too.
proof fn between_is_member(
  catalog: Catalog,
  slots: [Slot],
  starts: [Int],
  group: Size,
  low: Slot,
  middle: Slot,
  high: Slot,
) {
  require group < catalog.nodes.size, catalog.nodes[group].is_inseparable
  require is_in(catalog, low, group), is_in(catalog, high, group)
  require is_keyed(catalog, slots, starts, middle), is_keyed(catalog, slots, starts, high)
  require not (key_of(catalog, starts, middle.column) < key_of(catalog, starts, low.column))
  require not (key_of(catalog, starts, high.column) < key_of(catalog, starts, middle.column))
  claim is_in(catalog, middle, group) and middle.region == high.region

  spec level = blocks_above(catalog, group).size
  begins_with_group(catalog, low, group)
  begins_with_group(catalog, high, group)
  prove every i in 0..=level {
    blocks_of(catalog, low.column)[i] == blocks_of(catalog, high.column)[i]
  }

  between_shares_prefix(
    key_of(catalog, starts, low.column),
    key_of(catalog, starts, middle.column),
    key_of(catalog, starts, high.column),
    level + 1,
  )

  // Its block at that level starts at the same slot as the group, and a slot has only one there.
  spec other = blocks_of(catalog, middle.column)[level]
  prove is_in(catalog, middle, other)
    and other < catalog.nodes.size
    and catalog.nodes[other].is_inseparable
  prove starts[other] == starts[group]
  blocks_nest(catalog, catalog.paths[middle.column])
  prove blocks_above(catalog, other).size == level

  // So that block is the group.
  prove other == group
}

proof fn sorted_is_together(catalog: Catalog, slots: [Slot], starts: [Int], sorted: [Slot]) {
  require every slot in sorted { is_keyed(catalog, slots, starts, slot) }
  require sorted.sorted(
    (a, b) => key_of(catalog, starts, a.column) < key_of(catalog, starts, b.column)
  )
  claim groups_are_together(catalog, sorted)

  prove every group in 0..catalog.nodes.size {
    every j in 0..sorted.size {
      every i in 0..j {
        if catalog.nodes[group].is_inseparable
            and is_in(catalog, sorted[i], group)
            and is_in(catalog, sorted[j], group) {
          is_in(catalog, sorted[j - 1], group) and sorted[j - 1].region == sorted[j].region
        }
      }
    }
  } by {
    between_is_member(catalog, slots, starts, group, sorted[i], sorted[j - 1], sorted[j])
  }
}

// The caller's description of the columns and groups, and an index of it that never changes.

import ./refusal { Refusal }
import ./sorting { Direction }

// Distances fit in 32 bits, as they do on a screen, so that adding them up can't overflow.
pub const max_pixels = 0x7fff_ffff

pub type Pixels = Int where 0 <= it <= max_pixels
pub type Length = Int where 1 <= it <= max_pixels

// Where a column sits. The cases are in the order that they're drawn in.
pub type Region = left | scrolling | right

pub data Column {
  // Preferences are saved under the id, so it should stay the same from one release to the next.
  id: Text,
  label: Text = "",
  width: Length = 120,
  min_width: Length = 24,
  max_width: Length = max_pixels,
  region: Region = :scrolling,
  is_hidden: Bool = false,
  // The direction that the first click sorts in.
  first_direction: Direction = :ascending,
  can_sort: Bool = true,
  can_resize: Bool = true,
  can_hide: Bool = true,
  // A column that can't move is locked. It can't be frozen or unfrozen either, but others can still
  // move past it.
  can_move: Bool = true,
}

pub fn nearest_width(column: Column, wanted: Int) -> Length {
  require column.min_width <= column.max_width
  claim column.min_width <= result <= column.max_width
  claim every width in column.min_width..=column.max_width {
    (result - wanted).abs() <= (width - wanted).abs()
  }

  wanted.clamp(column.min_width, column.max_width)
}

pub data Group {
  id: Text,
  label: Text = "",
  items: List<Item>,
  // Nothing may come between the columns of an inseparable group, and they're frozen together.
  is_inseparable: Bool = false,
  // The id of one of its columns, at any depth. Only a group that has one can collapse.
  summary: Text? = none,
  is_collapsed: Bool = false,
}

pub type Item = column(Column) | group(Group)

// Returns a description's columns at every depth, in order.
pub spec fn columns_in(items: [Item]) -> [Column] { items.flat_map(item => columns_under(item)) }

spec fn columns_under(item: Item) -> [Column] {
  match item {
    :column(column) => [column]
    :group(group) => group.items.flat_map(inner => columns_under(inner))
  }
}

// A mistake in a description. Each case holds the id of the column or group.
pub type BadDescription =
  | repeated_id(Text)
  | width_outside_limits(Text)
  | frozen_apart(Text)
  | summary_outside_group(Text)
  | collapsed_without_summary(Text)

pub BadDescription is Shown {
  fn text(self) -> Text {
    match self {
      :repeated_id(id) => "more than one column or group has the id {id}"
      :width_outside_limits(id) => "the width of {id} isn't between its min_width and max_width"
      :frozen_apart(id) => "the columns of the inseparable group {id} are in different regions"
      :summary_outside_group(id) => "the summary of the group {id} isn't one of its columns"
      :collapsed_without_summary(id) => "the group {id} can't start collapsed without a summary"
    }
  }
}

// A column or a group. Columns are numbered in the order that they were described, so those under
// a node are always first..end.
pub data Node {
  id: Text,
  label: Text,
  // The number of groups above it, which is also its row in the header.
  depth: Size,
  first: Size,
  end: Size,
  is_group: Bool,
  // This is true of every column too.
  is_inseparable: Bool,
  // The column that a group collapses to.
  summary: Size? = none,
  starts_collapsed: Bool = false,
}

pub fn Node.has(self, column: Size) -> Bool { @first <= column < @end }

pub type Catalog {
  pub readonly columns: List<Column> = [],
  pub readonly nodes: List<Node> = [],
  // For each column, the nodes from its outermost group down to the column itself.
  pub readonly paths: List<List<Size>> = [],
  node_by_id: Map<Text, Size> = Map(),
  // For each column, whether its region is locked.
  region_locks: List<Bool> = [],
  // For each node, the groups above it.
  pub readonly ancestors: ProofOnly<List<List<Size>>> = proof_only([]),
}
  // The groups nest: every path through a node reaches it in the same way.
  claim @ancestors.size == @nodes.size
  claim every path in @paths { is_lineage(@ancestors, path) }

pub spec fn is_lineage(ancestors: [List<Size>], path: [Size]) -> Bool {
  every i, node in path { node < ancestors.size and ancestors[node] == path[..i] }
}

pub fn Catalog.new(items: [Item]) -> Catalog fails BadDescription {
  claim if succeeds { result.columns == columns_in(items) }

  var catalog = Catalog {}
  for item in items { catalog.add(item, []) }
  catalog.region_locks = catalog.find_region_locks()
  catalog
}

fn Catalog.add(edit self, item: Item, above: [Size]) fails BadDescription {
  proved require is_lineage(@ancestors, above)
  claim (old @ancestors).is_prefix_of(@ancestors)
  claim if succeeds { @columns == old @columns + columns_under(item) }

  number = @nodes.size
  var path = copy above
  path.push(number)

  node = node_for(item, above.size, @columns.size)
  if @node_by_id.has(node.id) { fail :repeated_id(node.id) }
  @node_by_id[node.id] = number
  @nodes.push(node)
  @ancestors = proof_only(@ancestors + [above])

  match item {
    :column(column) => {
      if not (column.min_width <= column.width <= column.max_width) {
        fail :width_outside_limits(column.id)
      }

      @columns.push(column)
      @paths.push(path)
    }
    :group(group) => for inner in group.items { @add(inner, path) }
  }

  @nodes[number].end = @columns.size
  members = @columns[node.first..]
  if node.is_inseparable and members.any(member => member.region != members[0].region) {
    fail :frozen_apart(node.id)
  }

  if item is :group(group) {
    @nodes[number].summary = @summary_of(group, @nodes[number])
    @nodes[number].starts_collapsed = group.is_collapsed
  }
}

// The group's columns have to have been added.
fn Catalog.summary_of(self, group: Group, node: Node) -> Size? fails BadDescription {
  id = group.summary else {
    if group.is_collapsed { fail :collapsed_without_summary(group.id) }
    return none
  }

  if @find_column(id) is some(column) and node.has(column) { return column }
  fail :summary_outside_group(group.id)
}

// Returns a node that has no columns yet.
fn node_for(item: Item, depth: Size, first: Size) -> Node {
  (id, label, is_inseparable) = match item {
    :column(column) => (column.id, column.label, true)
    :group(group) => (group.id, group.label, group.is_inseparable)
  }

  Node { id, label, depth, first, end: first, is_group: item is :group(_), is_inseparable }
}

// The other fields follow from these two.
pub fn Catalog.is_same_as(self, other: Catalog) -> Bool {
  @columns == other.columns and @nodes == other.nodes
}

pub fn Catalog.find(self, id: Str) -> Size? { try @node_by_id.get(id) }

pub fn Catalog.find_column(self, id: Str) -> Size? {
  node = @nodes[try @find(id)]
  if node.is_group { none } else { node.first }
}

pub fn Catalog.node_named(self, id: Str) -> Size fails Refusal {
  @find(id) else fail :unknown_id(id)
}

pub fn Catalog.column_named(self, id: Str) -> Size fails Refusal {
  node = @nodes[@node_named(id)]
  if node.is_group { fail :not_a_column(id) }
  node.first
}

// Hidden columns count too, so that the header keeps its height when they're hidden.
pub fn Catalog.row_count(self) -> Size { @paths.map(path => path.size).max() else 1 }

// Returns the node that's drawn over a column in a row. The column's own cell fills all the rows
// below its groups.
pub fn Catalog.node_at(self, column: Size, row: Size) -> Size {
  path = @paths[column]
  path[min(row, path.size - 1)]
}

// Returns the groups that two different columns are both in, from the outermost.
pub fn Catalog.shared_groups(self, a: Size, b: Size) -> [Size] {
  @paths[a].common_prefix(@paths[b])
}

// Returns the number of inseparable groups that two different columns are both in.
pub fn Catalog.bond(self, a: Size, b: Size) -> Int {
  @shared_groups(a, b).count(group => @nodes[group].is_inseparable)
}

// Returns the groups above a node, from the outermost. The node has to have a column.
pub fn Catalog.groups_above(self, node: Node) -> [Size] { @paths[node.first][..node.depth] }

// Returns the outermost inseparable group above a node, or else the node itself.
pub fn Catalog.outermost_block(self, node: Node) -> Node {
  group = @groups_above(node).first_where(group => @nodes[group].is_inseparable) else return node
  @nodes[group]
}

// Returns the innermost inseparable group above a node, which the node can't be moved out of.
pub fn Catalog.fence(self, node: Node) -> Node? {
  @nodes[try @groups_above(node).last_where(group => @nodes[group].is_inseparable)]
}

// Returns what has to move in one piece with a column that's inside a fence. That's its outermost
// inseparable group there, or else the column itself.
pub fn Catalog.block(self, column: Size, fence: Node?) -> Size {
  inside = @paths[column][(fence.map(group => group.depth + 1) else 0)..]
  inside.first_where(node => @nodes[node].is_inseparable) else panic("a path ends at its column")
}

// Whether a column has to stay in its described region, because it's locked or is inseparable from
// one that is.
pub fn Catalog.is_region_locked(self, column: Size) -> Bool { @region_locks[column] }

pub fn Catalog.has_locks(self) -> Bool { @region_locks.has(true) }

fn Catalog.find_region_locks(self) -> List<Bool> {
  var locks = List.filled(@columns.size, false)
  for number, column in @columns {
    if column.can_move or locks[number] { continue }
    block = @nodes[@block(number, none)]
    locks[block.first..block.end].fill(true)
  }

  locks
}

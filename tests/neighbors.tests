// Checks on random sessions that hidden columns return beside their old neighbors, while others are
// hidden, shown, moved, added and taken out of the table.

import random { Rng }
import tableheader { Column, ColumnState, Header }
import ./world {
  Step, Table, chance, options, pick, places, random_step, random_table, reload, take_step,
  used_header, visible,
}

// A header, and the old neighbor of each hidden column, wherever NOTES.md says which that is.
data Session { table: Table, header: Header, neighbors: Map<Text, Text> = Map() }

fn position(states: [ColumnState], id: Str) -> Int {
  states.find_where(state => state.id == id) else panic("the column is among these")
}

fn between(states: [ColumnState], a: Str, b: Str) -> List<ColumnState> {
  (i, j) = (position(states, a), position(states, b))
  if i == j { [] } else { copy states[min(i, j) + 1..max(i, j)] }
}

fn share_region(states: [ColumnState], a: Str, b: Str) -> Bool {
  states[position(states, a)].region == states[position(states, b)].region
}

// Each run of the node's columns takes the side that shares more groups, or else the left.
fn Session.hide(edit self, id: Str) {
  before = visible(@header)
  if take_step(edit @header, :hide(id)) is not none { return }

  runs = before.chunks_by(state => (@table.is_in(state.id, id), state.region))
  for run in runs {
    if not @table.is_in(run[0].id, id) { continue }
    first = position(before, run[0].id)
    ends = [(first, -1), (first + run.size - 1, 1)].filter(
      ((at, step)) => before.get(at + step)?.region == run[0].region
    )
    best = ends.max_by(((at, step)) => @table.shared_groups(before[at].id, before[at + step].id))
    (_, side) = best else continue
    for at in first..first + run.size { @neighbors[before[at].id] = before[at + side].id }
  }

  @forget(@neighbors.keys().filter(hidden => @is_crossed(hidden)))
}

// A column that returns replaces a neighbor if it's of a closer group, or comes between the two
// without others of its group being there already.
fn Session.show(edit self, id: Str) {
  if visible(@header).any(state => state.id == id) { return }
  crossed = @neighbors.keys().filter(hidden => @is_crossed(hidden))
  @header.show(id)
  @forget(crossed + [Text(id)])
  for hidden, neighbor in copy @neighbors {
    parting = between(@header.columns(), hidden, neighbor).filter(state => not state.is_hidden)
    comes_between = parting.any(state => state.id == id)
      and between(@header.columns(), hidden, id).all(state => state.is_hidden)
      and (parting.size == 1 or not @is_in_neighbors_group(id, hidden))
    if comes_between or @is_closer(id, hidden) { @neighbors[hidden] = id }
  }

  @forget(@neighbors.keys().filter(hidden => @closes_around(id, hidden) or @splits_way(id, hidden)))
}

// A column that's inside a group which its hidden neighbor is outside of may be parted from it.
fn Session.rearrange(edit self, step: Step) {
  if take_step(edit @header, step) is not none { return }
  @forget(@neighbors.keys().filter(hidden => {
    @leader_of(hidden) is some((leader, shared)) and @table.shared_groups(hidden, leader) > shared
  }))
}

// Adds one of the whole table's columns to the description, or takes it out.
fn Session.toggle(edit self, whole: Table, id: Str) {
  before = copy self
  saved = @header.preferences()
  @table = whole.changed(column => {
    if @table.columns.has(column.id) == (column.id == id) { none } else { column }
  })

  @header.set_columns(@table.items)

  // It may take its inseparable group elsewhere, and nothing follows that.
  others = [places(before.header), places(@header)].map(all => all.filter(place => place.0 != id))
  if whole.block_of(id) != id and others[0] != others[1] { @neighbors.clear() }

  @forget([])

  // Otherwise it keeps its neighbor, unless a group now has a better claim on it.
  has_place = saved.order.is_empty() or saved.order.has(id)
  @forget(@neighbors.keys().filter(hidden => {
    (@is_beside_kin(hidden) and not before.is_beside_kin(hidden))
      or (@table.columns.has(id)
        and (@is_closer(id, hidden) or @has_to_part(id, hidden, has_place)))
      or @header.columns().any(far => @closes_around(far.id, hidden))
  }))
}

// Whether an added column is between a hidden one and its neighbor for a good reason: that's its
// saved or described place, or where its group is.
fn Session.has_to_part(self, id: Str, hidden: Str, has_place: Bool) -> Bool {
  parting = between(@header.columns(), hidden, @neighbors[hidden])
  outside = @table.shared_groups(@neighbors[hidden], id)
  parting.any(state => state.id == id)
    and not @is_in_neighbors_group(id, hidden)
    and (has_place
      or parting.any(state => state.id != id and @table.shared_groups(state.id, id) > outside))
}

fn Session.is_in_neighbors_group(self, id: Str, hidden: Str) -> Bool {
  @table.shared_groups(id, @neighbors[hidden]) > @table.shared_groups(hidden, @neighbors[hidden])
}

fn Session.is_beside_kin(self, hidden: Str) -> Bool {
  visible(@header).any(state => @is_closer(state.id, hidden))
}

// Whether a column and a hidden one are in one run of a group that its neighbor isn't in.
fn Session.is_closer(self, id: Str, hidden: Str) -> Bool {
  shared = @table.shared_groups(hidden, @neighbors[hidden])
  @table.shared_groups(hidden, id) > shared
    and share_region(@header.columns(), hidden, id)
    and between(@header.columns(), hidden, id)
      .all(state => state.is_hidden and @table.shared_groups(hidden, state.id) > shared)
}

// Whether a stray column of a split group is on the far side of a hidden one that stood outside it.
fn Session.closes_around(self, id: Str, hidden: Str) -> Bool {
  states = @header.columns()
  (leader, _) = @leader_of(hidden) else return false
  id != leader
    and between(states, id, leader).any(state => state.id == hidden)
    and between(states, hidden, leader).filter(state => not state.is_hidden).any(state => {
      @table.shared_groups(state.id, id) >= @table.shared_groups(state.id, leader)
    })
}

// Whether a column that the user had put inside a group now cuts it between a hidden one and its
// leader.
fn Session.splits_way(self, id: Str, hidden: Str) -> Bool {
  (leader, shared) = @leader_of(hidden) else return false
  states = @header.columns()
  id != @neighbors[hidden]
    and (id == leader or between(states, hidden, leader).any(state => state.id == id))
    and between(states, hidden, id)
      .any(state => not state.is_hidden and @table.shared_groups(state.id, id) <= shared)
}

// Whether another hidden column and its neighbor alternate with this one and its own. Hiding or
// showing may then have to part one of the pairs.
fn Session.is_crossed(self, hidden: Str) -> Bool {
  pair = [Text(hidden), @neighbors[hidden]]
  inner = between(@header.columns(), pair[0], pair[1]).map(state => state.id)
  @header.preferences().columns.any(other => {
    other.neighbor is some(far)
      and not pair.has(other.id)
      and not pair.has(far)
      and inner.has(other.id) != inner.has(far)
  })
}

// Returns the visible column that following neighbors leads to, and the number of groups that they
// never leave.
fn Session.leader_of(self, id: Str) -> (Text, Int)? {
  var next = Text(id), shared = @table.paths[id].size
  for _ in 0..@neighbors.size {
    next = try @neighbors.get(next)
    shared = min(shared, @table.shared_groups(id, next))
    if visible(@header).any(state => state.id == next) { return (next, shared) }
  }

  none
}

// Forgets these columns, any that are gone or may be left behind, and those that follow one of
// them.
fn Session.forget(edit self, ids: [Text]) {
  @neighbors.retain(
    (id, _) => not ids.has(id) and @table.columns.has(id) and not @table.is_region_locked(id)
  )
  loose = @neighbors.keys().filter(id => @leader_of(id) is none)
  @neighbors.retain((id, _) => not loose.has(id))
}

fn Session.expect_return(self, id: Str) {
  (leader, shared) = @leader_of(id) else panic("the loose ones are forgotten")
  var shown = copy @header
  shown.show(id)
  expect share_region(visible(shown), id, leader)

  // Nothing is between the two but the rest of a group that it would otherwise break into.
  expect between(visible(shown), id, leader)
    .all(state => @table.shared_groups(state.id, leader) > shared)
}

fn Session.step(edit self, edit rng: Rng, whole: Table) {
  match rng.below(8) {
    0 | 1 => @hide(pick(edit rng, @table.columns.keys() + @table.groups))
    2 | 3 => @show(pick(edit rng, @table.columns.keys()))
    4 => if visible(@header).size > 1 { @toggle(whole, pick(edit rng, whole.columns.keys())) }
    else => for _ in 0..4 {
      step = random_step(edit rng, @table)
      if step is :move(_, _, _) | :freeze(_, _) | :freeze_up_to(_, _) { @rearrange(step) }
    }
  }

  if chance(edit rng, 6) { reload(edit @header) }
  @forget([])
}

test "whatever else is hidden, shown or added, a column returns beside its neighbor" (seed: u64) {
  var rng = random.new(seed)
  whole = random_table(edit rng)
  table = whole.changed(column => if chance(edit rng, 4) { none } else { column })
  if table.columns.is_empty() { return }

  var session = Session { table, header: Header.new(table.items, 200, options) }
  for _ in 0..60 {
    session.step(edit rng, whole)
    for id, _ in session.neighbors { session.expect_return(id) }
  }
}

test "a hidden column follows a neighbor that has been out of the table, as before" (seed: u64) {
  var rng = random.new(seed)
  table = random_table(edit rng).changed(column => Column { ..column, is_hidden: false })
  var session = Session { table, header: Header.new(table.items, 200, options) }
  for _ in 0..10 {
    step = random_step(edit rng, table)
    if step is :move(_, _, _) | :freeze(_, _) | :freeze_up_to(_, _) { session.rearrange(step) }
  }

  hidden = pick(edit rng, table.columns.keys())
  session.hide(hidden)
  if not session.neighbors.has(hidden) { return }

  for _ in 0..2 {
    away = table.changed(column => if chance(edit rng, 3) { none } else { column })
    session.header.set_columns(away.items)
    for id in away.columns.keys().filter(id => id != hidden and chance(edit rng, 3)) {
      for step in [Step.hide(id), :show(id)] { _ = take_step(edit session.header, step) }
    }

    reload(edit session.header)

    // A column of its own group that's left beside it replaces a neighbor outside that.
    if away.columns.has(hidden) and session.is_beside_kin(hidden) { return }
  }

  session.header.set_columns(table.items)
  session.forget([])
  for _ in 0..40 {
    step = random_step(edit rng, table)
    if step is :move(_, _, _) | :freeze(_, _) | :freeze_up_to(_, _) { session.rearrange(step) }
    for id, _ in session.neighbors { session.expect_return(id) }
  }
}

test "whatever is moved or frozen, a hidden column returns beside its old neighbor" (seed: u64) {
  var rng = random.new(seed)
  var table = random_table(edit rng)
  var header = used_header(edit rng, table)
  for _ in 0..10 {
    before = visible(header)
    if before.is_empty() { return }
    at = rng.below(before.size)
    id = before[at].id

    // These are the offsets to its neighbors, and max_by takes the first in a tie.
    sides = [-1, 1].filter(side => before.get(at + side)?.region == before[at].region)
    side = sides.max_by(side => table.shared_groups(id, before[at + side].id)) else continue
    neighbor = before[at + side].id

    // It belongs inside the groups that the two share. It may also be inside any of the neighbor's
    // that it stood in the midst of.
    outermost = table.shared_groups(id, neighbor)
    all = header.columns()
    place = all.find_where(state => state.id == id) else panic("it's in the table")
    beyond = if side < 0 { all[place..] } else { all[..place + 1] }
    innermost = beyond.map(state => table.shared_groups(state.id, neighbor)).max() else outermost
    if take_step(edit header, :hide(id)) is not none { continue }

    for _ in 0..20 {
      step = random_step(edit rng, table)
      if step is :move(_, _, _) | :freeze(_, _) | :freeze_up_to(_, _) {
        _ = take_step(edit header, step)
      }

      if chance(edit rng, 10) { header.restore(header.preferences()) }
    }

    header.show(id)

    // It's left behind if it can't move, or is inseparable from a hidden column that can't.
    own_groups =
      table.inseparable.filter(group => table.is_in(id, group) and not table.is_in(neighbor, group))
    is_left_behind = table.columns.any((other, column) => {
      not column.can_move and (other == id or own_groups.any(group => table.is_in(other, group)))
    })

    if is_left_behind { continue }

    after = visible(header)
    now = after.find_where(state => state.id == id) else panic("it's been shown")
    other = after.find_where(state => state.id == neighbor) else panic("it's still visible")
    expect (other - now).sign() == side and after[other].region == after[now].region

    // Nothing is between the two but the rest of a group that it would otherwise break into.
    block = table.paths[neighbor][outermost]
    expect after[min(now, other) + 1..max(now, other)].all(state => table.is_in(state.id, block))
    if after.get(now - side) is some(far) and far.region == after[now].region {
      expect table.shared_groups(far.id, after[now + side].id) <= innermost
    }
  }
}

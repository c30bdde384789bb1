// Checks collapsing on random tables that have summaries.

import random { Rng }
import tableheader {
  Collapse, ColumnState, Group, Header, Item, KeyPress, Outcome, Pointer, Preferences,
}
import ./describe { stroke }
import ./world {
  Step, Table, all_cells, chance, collapsed_over, drawn_states, options, pick, random_step, reload,
  table_with, take_step, used_header, visible,
}

fn summarized_groups(items: [Item]) -> List<Group> {
  var groups = List<Group>()
  for item in items {
    :group(group) = item else continue
    if group.summary is not none { groups.push(group) }
    groups += summarized_groups(group.items)
  }

  groups
}

// Returns the groups that should be collapsed, with outer ones before inner ones.
fn collapsed_groups(table: Table, chosen: Map<Text, Bool>) -> List<Group> {
  summarized_groups(table.items).filter(group => chosen.get(group.id) else group.is_collapsed)
}

fn expect_folding(table: Table, header: Header, collapsed: [Group]) {
  for state in header.columns() {
    group = collapsed.first_where(
      group => table.is_in(state.id, group.id) and not state.is_hidden
    ) else {
      expect not state.is_folded
      continue
    }

    members = visible(header).filter(member => table.is_in(member.id, group.id))
    stand_in = members.first_where(member => group.summary == member.id) else members[0]
    expect state.is_folded == (state.id != stand_in.id)
  }
}

fn expect_cells(table: Table, header: Header, collapsed: [Group]) {
  cells = all_cells(header)
  expect cells.filter(cell => cell.has_focus).map(cell => cell.id).join(" ")
    == (header.focused() else "")

  folded = header.columns().filter(state => state.is_folded).map(state => state.id)
  for cell in cells.filter(cell => cell.is_group) {
    if collapsed.any(group => group.id == cell.id) {
      first =
        header.sort_keys().find_where(key => folded.has(key.id) and table.is_in(key.id, cell.id))
      expect cell.collapse == :collapsed and cell.sort?.priority == first.map(at => at + 1)
    } else {
      has_summary = summarized_groups(table.items).any(group => group.id == cell.id)
      expect cell.collapse == if has_summary { Collapse.expanded } else { :cannot_collapse }
      expect cell.sort is none
    }
  }
}

// Takes a step, and returns the group that it collapsed or expanded, if it says that it did.
fn toggled_by(edit header: Header, step: Step) -> (Text, Bool)? {
  if step is :event(event) { return toggle_in(header.handle(event)) }
  if take_step(edit header, step) is not none { return none }
  match step {
    :collapse(id) => (id, true)
    :expand(id) => (id, false)
    else => none
  }
}

fn toggle_in(outcome: Outcome) -> (Text, Bool)? {
  match outcome {
    :collapsed(id) => (id, true)
    :expanded(id) => (id, false)
    else => none
  }
}

test "what's drawn follows from the user's choices, whatever else changes" (seed: u64) {
  var rng = random.new(seed)
  var table = table_with(edit rng, has_summaries: true), chosen = Map<Text, Bool>()
  var header = Header.new(table.items, 60, options)
  for _ in 0..60 {
    var toggled: (Text, Bool)? = none
    match rng.below(30) {
      0 | 1 => {
        table = table_with(edit rng, has_summaries: true)
        header.set_columns(table.items)
      }
      2 | 3 => reload(edit header)
      4 => {
        header.restore(Preferences {})
        chosen = Map()
      }
      5..=9 => {
        _ = header.handle(:cancel)
        toggled = toggle_in(stroke(edit header, rng.below(6), [rng.below(60)]))
      }
      else => toggled = toggled_by(edit header, random_step(edit rng, table))
    }

    if toggled is some((id, is_collapsed))
        and collapsed_groups(table, chosen).any(group => group.id == id) != is_collapsed {
      chosen[id] = is_collapsed
    }

    expect_folding(table, header, collapsed_groups(table, chosen))
    expect_cells(table, header, collapsed_groups(table, chosen))
  }
}

test "a click that collapses a group does what Enter would, and leaves it in view" (seed: u64) {
  var rng = random.new(seed)
  var header = used_header(edit rng, table_with(edit rng, has_summaries: true))
  for _ in 0..40 {
    header.set_width(10 + rng.below(30))
    header.scroll_to(rng.below(60))
    pointer = Pointer { x: rng.below(40), y: rng.below(6) }
    _ = header.handle(:press(pointer))
    var keyed = copy header
    :collapsed(id) = header.handle(:release(pointer)) else continue

    _ = keyed.handle(:cancel)
    expect keyed.handle(:key(KeyPress { key: :enter })) == :collapsed(id)
    expect header.frame() == keyed.frame() and header.frame().cells.any(cell => cell.id == id)
  }
}

fn unfolded(header: Header) -> List<ColumnState> {
  header.columns().map(state => ColumnState { ..state, is_folded: false })
}

test "collapsing and expanding change no other choice, even across a restore" (seed: u64) {
  var rng = random.new(seed)
  var header = used_header(edit rng, table_with(edit rng, has_summaries: true))
  table = table_with(edit rng, has_summaries: true)
  header.set_columns(table.items)
  for _ in 0..rng.below(20) { _ = take_step(edit header, random_step(edit rng, table)) }
  reload(edit header)

  before = header
  for group in summarized_groups(table.items).flat_map(group => List.filled(3, group)) {
    if chance(edit rng, 2) { header.collapse(group.id) } else { header.expand(group.id) }
    if chance(edit rng, 2) { reload(edit header) }
    expect unfolded(header) == unfolded(before) and header.sort_keys() == before.sort_keys()
    expect Preferences { ..header.preferences(), collapsed: none }
      == Preferences { ..before.preferences(), collapsed: none }
  }
}

fn expanded(table: Table, header: Header) -> Header {
  var open = copy header
  for group in summarized_groups(table.items) { open.expand(group.id) }
  open
}

test "a call on a stand-in does and saves what one on its expanded group would" (seed: u64) {
  var rng = random.new(seed)
  table = table_with(edit rng, has_summaries: true)
  var header = used_header(edit rng, table)
  header.set_width(1000)
  for _ in 0..60 {
    step = random_step(edit rng, table)
    plain: Step = match step {
      :freeze(id, region) => :freeze(collapsed_over(table, header, id), region)
      :move(id, is_after, other) => {
        // reordering.tests covers a target that's in pieces.
        target = collapsed_over(table, header, other)
        if not table.is_whole(target, visible(header)) { continue }
        :move(collapsed_over(table, header, id), is_after, target)
      }
      :freeze_up_to(id, side) => {
        // And lines.tests covers it here.
        target = collapsed_over(table, header, id)
        if not table.is_whole(target, visible(header)) { continue }
        :freeze_up_to(target, side)
      }
      :event(_) | :set_width(_) => continue
      else => step
    }

    var open = expanded(table, header)
    refusal = take_step(edit header, step)
    if refusal is some(:not_visible(id)) {
      expect not drawn_states(header).any(state => table.is_in(state.id, id))
      continue
    }

    expect take_step(edit open, plain) == refusal and unfolded(open) == unfolded(header)
    expect Preferences { ..header.preferences(), collapsed: none }
      == Preferences { ..open.preferences(), collapsed: none }
  }
}

// Moves, freezes or resizes something, by pointer, key or call.
fn rearrange(edit rng: Rng, table: Table, edit header: Header) {
  step = random_step(edit rng, table)
  match step {
    :collapse(_) | :expand(_) | :hide(_) | :show(_) => {}
    :event(:key(press)) => if press.key is :left | :right {
      header.focus_on(pick(edit rng, table.columns.keys() + table.groups)) catch :not_visible(_) {}
      outcome = header.handle(:key(press))
      expect outcome is not :refused(:splits_group(_))
    }
    :event(_) => {
      x = rng.below(60)
      outcome = stroke(edit header, rng.below(8), [x, x + 2, rng.below(70) - 5])
      expect outcome is not :refused(:splits_group(_))
    }
    else => _ = take_step(edit header, step)
  }
}

test "no move, freeze or resize toggles a group, or splits one that's collapsed" (seed: u64) {
  var rng = random.new(seed)
  table = table_with(edit rng, has_summaries: true)
  var header = used_header(edit rng, table)
  for _ in 0..5 {
    collapsed = summarized_groups(table.items).filter(_ => chance(edit rng, 2))
    header = expanded(table, header)
    whole = collapsed.filter(group => table.is_whole(group.id, visible(header)))
    for group in collapsed { header.collapse(group.id) }

    chosen = header.preferences().collapsed
    for _ in 0..30 {
      rearrange(edit rng, table, edit header)
      if chance(edit rng, 10) { reload(edit header) }
      expect_folding(table, header, collapsed)
      expect header.preferences().collapsed == chosen

      after = drawn_states(expanded(table, header))
      expect whole.all(group => table.is_whole(group.id, after))
    }
  }
}

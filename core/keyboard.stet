// Does by key all that a pointer can, to the cell that has the focus.

import ./catalog { Region }
import ./dropping { step_from }
import ./events { KeyPress, Outcome }
import ./focusing { nearest_drawn }
import ./gestures { click }
import ./grid { Grid }
import ./refusal { Refusal }
import ./slots { Side }
import ./sorting { SortList }
import ./targets { Spot }

type Command =
  | go(Side)
  | go_to_end(Side)
  | go_up
  | go_down
  | click(Bool)
  | move(Side)
  | resize(Side)
  | freeze(Side)
  | hide

fn command_for(press: KeyPress) -> Command? {
  side: Side = if press.key is :left | :home { :left } else { :right }
  match (press.key, press.shift, press.alt, press.control) {
    (:left | :right, false, false, false) => :go(side)
    (:left | :right, true, false, false) => :move(side)
    (:left | :right, false, true, false) => :resize(side)
    (:left | :right, false, false, true) => :freeze(side)
    (:home | :end, false, false, false) => :go_to_end(side)
    (:up, false, false, false) => :go_up
    (:down, false, false, false) => :go_down
    (:enter | :space, shift, false, false) => :click(shift)
    (:delete, false, false, false) => :hide
    else => none
  }
}

pub fn press_key(
  edit grid: Grid,
  edit sort: SortList,
  edit focus: Spot?,
  press: KeyPress,
) -> Outcome {
  command = command_for(press) else return :ignored
  edit spot = focus else {
    // Without a focus the user can't tell what a key would change, so it only shows the focus.
    first = grid.layout.drawn.first() else return :ignored
    focus = Spot { column: first.column, row: grid.layout.rows.size - 1 }
    grid.scroll_to(0)
    return :handled
  }

  outcome = run(edit grid, edit sort, edit spot, command) catch reason { return :refused(reason) }
  if outcome == :ignored { return :ignored }

  spot = nearest_drawn(grid, spot)
  grid.scroll_into_view(spot.column)
  outcome
}

fn run(edit grid: Grid, edit sort: SortList, edit spot: Spot, command: Command) -> Outcome
    fails Refusal {
  node = copy spot.node(grid)
  position = grid.layout.position_of(spot.column)

  match command {
    :go(side) => {
      span = grid.layout.span_at(spot.row, position)
      next = grid.layout.drawn.get(if side == :left { span.first - 1 } else { span.end })
      if next is some(slot) { spot.column = slot.column }
    }
    :go_to_end(side) => {
      spot.column =
        grid.layout.drawn[if side == :left { 0 } else { grid.layout.drawn.size - 1 }].column
    }
    // Past the top or the bottom, the caller may want to take the focus out of the header.
    :go_up => if node.depth == 0 { return :ignored } else { spot.row = node.depth - 1 }
    :go_down => if node.is_group { spot.row += 1 } else { return :ignored }
    :click(keeps_others) => return click(edit grid, edit sort, spot, keeps_others)
    :move(side) => if step_from(grid, node, position, side) is some(drop) {
      if grid.move(node, drop) { return :moved(node.id) }
    }
    :resize(side) => {
      if node.is_group { fail :not_a_column(node.id) }
      if not grid.catalog.columns[spot.column].can_resize { fail :not_allowed(node.id) }
      width = grid.width_of(spot.column)
      step = grid.options.resize_step
      grid.resize(spot.column, if side == :left { width - step } else { width + step }, width)
      if grid.width_of(spot.column) != width { return :resized(node.id) }
    }
    :freeze(side) => {
      region = region_toward(grid.layout.drawn[position].region, side)
      if grid.freeze(node, region) { return :moved(node.id) }
    }
    :hide => {
      grid.hide(node)
      return :hid(node.id)
    }
  }

  :handled
}

table region_toward(region: Region, side: Side) -> Region {
  :right | :left  => :scrolling
  _      | :left  => :left
  :left  | :right => :scrolling
  _      | :right => :right
}

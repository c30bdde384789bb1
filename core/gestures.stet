// Tells a click from a move or a resize.
//
// A press on a grip is a resize to the end. A press on a cell is a click until the pointer strays,
// and a move from then on.

import ./catalog { Length }
import ./dropping { drop_at }
import ./events { Outcome, Pointer }
import ./grid { Grid }
import ./sorting { SortList }
import ./targets { Grip, Spot, cell_at, target_at }

pub data Press { start: Pointer, spot: Spot }
pub data Move { pointer: Pointer, spot: Spot }

// Narrowing a column may pull the scroll back, so undoing a resize has to restore that too.
pub data Resize { start: Pointer, grip: Grip, old_width: Length, old_scroll: Int }

pub type Gesture =
  | idle
  // A cell is held, and the pointer has stayed close enough for a click.
  | pressed(Press)
  // The columns stay where they are until the release.
  | moving(Move)
  | resizing(Resize)

// Returns the id of the pointer that's making the gesture.
fn Gesture.owner(self) -> Int? {
  match self {
    :idle => none
    :pressed(press) => press.start.id
    :moving(move) => move.pointer.id
    :resizing(resize) => resize.start.id
  }
}

pub fn Gesture.press(edit self, edit grid: Grid, pointer: Pointer) -> Outcome {
  if @owner() is some(owner) and owner != pointer.id { return :ignored }

  // If this pointer was in a gesture, its release was lost. The user aimed at what was drawn, and
  // undoing a resize shifts that.
  target = target_at(grid, pointer.x, pointer.y)
  undone = @cancel(edit grid)
  self = match target {
    none => return undone
    some(:cell(spot)) => :pressed(Press { start: pointer, spot })
    some(:grip(grip)) => {
      old_width = grid.width_of(grip.column)
      :resizing(Resize { start: pointer, grip, old_width, old_scroll: grid.scroll })
    }
  }

  :handled
}

pub fn Gesture.drag(edit self, edit grid: Grid, pointer: Pointer) -> Outcome {
  if @owner() != pointer.id { return :ignored }

  match self {
    :idle => {}
    :pressed(press) => if is_far(press.start, pointer, grid) {
      self = :moving(Move { pointer, spot: press.spot })
    }
    :moving(move) => self = :moving(Move { ..move, pointer })
    :resizing(Resize { start, grip, old_width, .. }) => {
      growth = if grip.side == :right { pointer.x - start.x } else { start.x - pointer.x }
      grid.resize(grip.column, old_width + growth, old_width)
    }
  }

  :handled
}

fn is_far(start: Pointer, now: Pointer, grid: Grid) -> Bool {
  max((now.x - start.x).abs(), (now.y - start.y).abs()) > grid.options.click_tolerance
}

pub fn Gesture.release(
  edit self,
  edit grid: Grid,
  edit sort: SortList,
  pointer: Pointer,
) -> Outcome {
  // The release may be the first that we hear of a movement.
  if @drag(edit grid, pointer) == :ignored { return :ignored }

  match replace(edit self, :idle) {
    :idle => :handled
    :pressed(press) => {
      // The header may have been scrolled under the pointer.
      spot = cell_at(grid, pointer.x, pointer.y) else return :handled
      if spot.node(grid) != press.spot.node(grid) { return :handled }
      click(edit grid, edit sort, spot, pointer.shift)
    }
    :moving(move) => {
      node = copy move.spot.node(grid)
      has_moved = grid.move(node, drop_at(grid, node, pointer.x)) catch reason {
        return :refused(reason)
      }

      if has_moved { :moved(node.id) } else { :handled }
    }
    :resizing(Resize { grip, old_width, .. }) => {
      if grid.width_of(grip.column) == old_width { return :handled }
      :resized(grid.catalog.columns[grip.column].id)
    }
  }
}

// Collapses or expands a group that has a summary, or sorts by a column that allows that.
pub fn click(edit grid: Grid, edit sort: SortList, spot: Spot, keeps_others: Bool) -> Outcome {
  number = grid.catalog.node_at(spot.column, spot.row)
  node = copy grid.catalog.nodes[number]
  if node.summary is not none {
    grid.toggle(number)
    if not grid.collapsed.has(number) { return :expanded(node.id) }

    // The stand-in of a wide group may be far from where it was clicked.
    grid.scroll_into_view(grid.stand_in_for(spot.column))
    return :collapsed(node.id)
  }

  column = grid.catalog.columns[node.first]
  if node.is_group or not column.can_sort { return :handled }
  sort.cycle(column.id, column.first_direction, keeps_others)
  :sorted
}

// The caller has scrolled, and undoing a resize mustn't undo that.
pub fn Gesture.keep_scroll(edit self, scroll: Int) {
  if edit self is :resizing(resize) { resize.old_scroll = scroll }
}

// Ends the gesture, if there is one, and undoes what it has done.
pub fn Gesture.cancel(edit self, edit grid: Grid) -> ignorable Outcome {
  claim if old self is :resizing(resize) {
    grid.scroll == max(min(resize.old_scroll, grid.max_scroll()), 0)
  }

  match replace(edit self, :idle) {
    :idle => return :ignored
    :pressed(_) | :moving(_) => {}
    :resizing(Resize { grip, old_width, old_scroll, .. }) => {
      grid.resize(grip.column, old_width, old_width)
      grid.scroll_to(old_scroll)
    }
  }

  :handled
}

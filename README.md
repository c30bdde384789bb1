# tableheader
A Stet package for the header of a wide table. It handles dragging, resizing, freezing, hiding and sorting columns under nested group headers, collapses groups to their summary columns, and says which header cells to draw at any horizontal scroll. It does no drawing and no input or output, so it suits a page, a canvas or a terminal.

Add it with `stet add DIR you/tableheader`, where DIR is this folder.

```stet
import json
import you/tableheader { Column, Group, Header, Item, Pointer, Preferences }

fn main() {
  place: List<Item> = [
    :column(Column { id: "city", label: "City" }),
    :column(Column { id: "zip", label: "Zip", width: 80, max_width: 100 }),
  ]

  items: List<Item> = [
    :column(Column { id: "name", label: "Name", region: :left, can_hide: false }),
    :group(Group { id: "place", label: "Place", items: place, is_inseparable: true }),
  ]

  var header = Header.new(items, 800)  // The viewport is 800 pixels wide.

  // Pass on the user's events. These two are a click on City.
  _ = header.handle(:press(Pointer { x: 150, y: 40 }))
  if header.handle(:release(Pointer { x: 150, y: 40 })) == :sorted {
    for key in header.sort_keys() { Console.print("sort by {key.id}, {key.direction}") }
  }

  // Draw each cell, clipped to the part that isn't scrolled away or under a frozen column.
  for cell in header.frame().cells {
    Console.print("{cell.label}: {cell.visible_width} wide at {cell.visible_x}, {cell.y}")
  }

  // Save the user's choices. They can be restored even after the columns have changed.
  saved = json.encode(header.preferences())
  header.restore(json.decode<Preferences>(saved))
}
```

`stet run demo/main.stet` plays a longer session, and draws it as text:

```
Drag Place:
  Store    |Place----------|<Sales-----------------------|Owne
           |City     |Zip  |Q1-----------------|Total ^1 |
           |         |     |Jan      |Feb      |         |
                                                         ^ drop here
```

## Using it
Distances are whole pixels from the header's top left corner. Columns and groups share one set of ids. A `Column` has a width and its limits, a starting region and visibility, and the flags `can_sort`, `can_resize`, `can_hide` and `can_move`, which covers freezing too. `Options` sets the row height, the sizes that gestures go by, and `min_scroll_width`, the room that frozen columns have to leave.

| Call | What it does |
|-|-|
| `handle(event)` | Takes a `:press`, `:drag`, `:release`, `:cancel` or `:key`. Draw again unless it returns `:ignored`. Save after `:sorted`, `:resized`, `:moved`, `:hid`, `:collapsed` or `:expanded`. `:refused` has the reason. |
| `frame()` | Returns the cells in view, with their sort marks, their focus and whether they're collapsed. During a move, its `drag` has the drop marker, and the side to scroll toward. |
| `scroll_to(x)`, `set_width(w)` | Follow the viewport. Keys can scroll too, and so can a click that collapses a group, so draw the table's body at the frame's `scroll`. Passing that scroll back does no harm. |
| `hit(x, y)`, `is_idle()` | Say what's under the pointer, for a cursor or a menu, and whether it's free of a gesture. Capture it while it isn't. |
| `columns()`, `sort_keys()` | Return the columns in order, and the sort priority list. |
| `move`, `freeze`, `freeze_up_to`, `resize`, `hide`, `show`, `collapse`, `expand`, `set_sort`, `cycle_sort` | Make changes from a menu. The first eight undo any gesture that's under way. They all fail with a `Refusal`, and then change nothing else. |
| `focus_on(id)`, `focused()`, `clear_focus()` | Manage the cell that keys act on. |
| `preferences()`, `restore(saved)` | Save and restore what the user chose. `restore(Preferences {})` resets it all. |
| `set_columns(items)` | Replaces the description, and keeps what the user chose. |

| To | Pointer | Keys |
|-|-|-|
| Sort one way, then the other, then not at all | Click | Enter or Space |
| Do that and keep the other sorted columns | Shift and click | Shift and Enter or Space |
| Resize | Drag a column's right edge, or its left if it's frozen on the right | Alt and Left or Right |
| Move a column or a whole group | Drag its cell | Shift and Left or Right |
| Freeze or unfreeze | Drag it across a freeze line | Control and Left or Right |
| Hide | | Delete |
| Collapse or expand a group | Click its cell | Enter or Space |
| Move the focus | Press a cell | Arrows, Home and End |
| Undo a gesture that's under way | | Escape |

`freeze_up_to(id, :left)` freezes as a spreadsheet does. It puts the left freeze line right after a column or a group, so everything before it is frozen left, and nothing after it is. `:right` mirrors that. The visible columns keep their order, and the line goes on to the end of an inseparable or collapsed group. Like `freeze`, it's refused if it would leave too little room to scroll, or freeze or unfreeze a column that can't move.

A `Group` can collapse if it names one of its columns, at any depth, as its `summary`, and `is_collapsed` makes it start that way. It then draws only a stand-in, which is the summary, or if that's hidden, its leftmost column that isn't. Moving or freezing the stand-in takes the whole group, and a click or a key that collapses the group scrolls it into view. The other visible columns are *folded*, so the table's body should leave out each of `columns()` that `is_hidden` or `is_folded`. The user's choice is saved in the preferences' `collapsed`, and older ones without it still load.

An `Outcome`, a `Hit`, a `Cell`, a `SortKey` and a `ColumnState` can all be printed.

A column that returns to the table rejoins its group, unless the user had parted the two. Preferences record that in their `membership`. Older ones have none and still load. In those, a column counts as parted unless it's seen in the table with its group, in one piece. So one that's out of the table when they're restored returns to its saved place and region, as it used to.

Columns that leave or are new don't move the others, and those that come straight back are as they were. A lock (`can_move: false`) or a default region wins while it lasts, and afterward a group that the user never split is whole again, though NOTES.md has a case in which that waits, since the limit only left with its column. The `membership` records each column's last lock and default for that, so a restore gives what `set_columns` would. Older preferences lack the record, and a wrong freeze that they hold may stay.

There are three limits to what survives a change of columns:
- Descriptions that regroup columns may leave a group with two headers.
- A group whose columns are all replaced at once starts as described.
- A freeze line doesn't pass over columns that are out of the table.

NOTES.md has the finer rules. With 10,000 columns in three rows, bench/main.stet measures about 10 µs for a scroll and its frame, 0.5 ms for a step of a drag, and 6 ms for `set_columns`, or 20 to 30 ms if returning or unlocked columns affect every group. A move takes 2 ms, or about 3 ms if half of the columns are hidden, and freezing up to a column takes about as long. Collapsing or expanding a group takes under 1 ms.

## What's proved
The proofs cover calls that return, and most are about what the header holds inside. These parts of the rules below are only tested:
- That a valid description, move or freeze is accepted, and that a click does sort.
- That the header reads your input rightly: each column's groups, which groups are inseparable, their summaries, the viewport's width and the `Options`.
- That a frame's cells, and `width` and `is_folded` in `columns()`, match what it holds.

**Columns and groups**
- After any calls, events and restored preferences, `columns()` lists each column of the last accepted description once, with a width within its limits. That a description with a repeated id is refused is only tested.
- In that list, each inseparable group's columns are next to each other and in one region, hidden ones included. Every move and freeze is checked for that, and refused if it would split one. That such a group scrolls as a whole when its frozen side is short of room is only tested.
- The columns that are laid out for drawing are always just those that are neither hidden nor folded, each at its set width. A group's cell is laid out over only its own columns, and ends only at another cell, a freeze line or the table's edge.

**Sorting and gestures**
- The only events that can change the sort are a click, Enter and Space, and they then return `:sorted`. The only other calls that can are `set_sort`, `cycle_sort`, `restore` and `set_columns`.
- Once a press takes hold of a resize grip, or a frame shows a drag, no run of drags, releases and cancels changes the sort.
- A pointer that's dragged or released beyond `click_tolerance` of its press makes no click. Remembering where it was pressed is only tested.
- No column is in the sort list twice. The kind of sorting that keeps the other sorted columns leaves their order and directions alone. That Shift and `keeps_others` choose that kind is only tested.
- If a grip is pressed outside a gesture and dragged, with no other call in between, a `:cancel` puts the scroll back, as far as the table allows. That the width comes back, and the other ways to undo a resize, are only tested.
- An event that returns `:ignored` has changed nothing, and nor has a `scroll_to` that leaves the scroll where it was.

**Collapsing**
- The only events that can collapse or expand a group are a click, Enter and Space, and they then return `:collapsed` or `:expanded`. So a resize or a move by the pointer never does. The only other calls that can are `collapse`, `expand`, `restore` and `set_columns`.
- Outside a gesture, collapsing and expanding change no column's place, width, region or sort, and hide or show none.
- If `collapse` or `expand` is accepted, the group has the state that was asked for.
- Folding takes only visible columns of collapsed groups. An outermost collapsed group that has visible columns keeps exactly one, which is its summary if that's visible. That every collapsed group is found and folded is only tested, and so is that the leftmost column stands in for a hidden summary.

**Freezing**
- A frame's `left_width` and `right_width` leave at least `min_scroll_width` of the viewport, or else are both 0.
- A move or a freeze widens a frozen side only if there's room to scroll afterward. That's checked on every call. Adding up the widths for that check is only tested, and so is a call that interrupts a gesture.
- `freeze_up_to` never changes the order of the visible columns, and if it's refused outside a gesture, it changes nothing. Where it puts the line is only tested, and so is that asking twice is the same as asking once.

It isn't proved that a hidden column returns beside its neighbor, or that the user's choices survive a restore or a change of columns.

## What's only tested
Everything else is, by examples and on random tables and sessions. A third of those tables have summaries.

| In tests/ | What's checked on random sessions |
|-|-|
| rules.tests | Frames match a picture that's painted a pixel at a time, and moves match a plain list. A drop lands where its marker was drawn, a click sorts only the column under it, and Shift and an arrow keep every region. A new column starts in the right region. A hidden column returns beside its neighbor after any moves. A restored header goes on behaving the same. |
| choices.tests | Widths, hidden columns, the sort, the order and the regions survive columns that come and go, and limits that tighten and lift, while the user changes other things. A returning column gives up only its place and region, and only to keep a group whole. What's saved doesn't depend on when the header was last restored. |
| lines.tests | Freezing up to a column or a group matches a plain list, and is refused just when that says so. Asking again changes nothing, even after a restore. |
| locks.tests | A group that the user never split is whole once locks and default regions are lifted, whatever came, went or moved meanwhile. It's whole when the locked columns leave too, if none is hidden or inseparable. A freeze that's taken back during a lock stays so. |
| neighbors.tests | A hidden column returns beside its neighbor while others are hidden, shown, added and removed, and after that neighbor has been out of the table. The test stops following a column that can't move, or that may have had to give up its neighbor, as NOTES.md describes. |
| summaries.tests | The folded columns, each cell's state and its sort mark match a plain model through new descriptions, restores and resets, and the focus is always on a drawn cell. Collapsing changes nothing else that's saved. A click that collapses a group does what Enter would, and leaves it in view. A call on a stand-in does what it would on the expanded group. No move or freeze splits a group that was whole when it collapsed. |
| turnover.tests | Columns that leave or are new move no others, apart from an inseparable group that gains or loses its lock. A new column follows none that's frozen apart. Columns that come straight back are as they were. |
| undo.tests | However a resize is undone, the header is as if there had been none, and keeps any change that the caller made to the scroll meanwhile. |
| whole.tests | Groups that the user never splits stay whole, through hiding, showing, restoring, and columns that are new or that leave and return. It excuses a hidden column that can't move, and the rest of its inseparable group while all of that is hidden. It doesn't take those out of the table. A column that's frozen apart from its group, by itself or by a line, is still frozen when it returns. |

test/examples.sh builds the demo and the example above in a program of their own. test/large.sh runs the benchmark on 60,000 columns, with a time limit.

# tableheader
This Stet package runs the header of a wide table. It handles dragging, resizing, freezing, hiding and sorting columns under nested group headers, and collapses groups to their summary columns. You describe the columns and pass on the user's pointer and key events. It tells you which header cells to draw at any horizontal scroll, and gives you the user's choices to save. It does no drawing and no input or output, so it suits a page, a canvas or a terminal.

## A first program
In your own project, run `stet add DIR you/tableheader`, where DIR is this folder. Then put this in src/main.stet:

```stet
import json
import you/tableheader { Column, Group, Header, Item, Pointer, Preferences }

fn main() {
  place: List<Item> = [
    :column(Column { id: "city", label: "City" }),
    :column(Column { id: "zip", label: "Zip", width: 80, max_width: 100 }),
  ]

  items: List<Item> = [
    :column(Column { id: "name", label: "Name", region: :left, can_hide: false }),
    :group(Group { id: "place", label: "Place", items: place, is_inseparable: true }),
  ]

  var header = Header.new(items, 800)  // The viewport is 800 pixels wide.

  // Pass on the user's events. These two are a click on City.
  _ = header.handle(:press(Pointer { x: 150, y: 40 }))
  if header.handle(:release(Pointer { x: 150, y: 40 })) == :sorted {
    for key in header.sort_keys() { Console.print("sort by {key.id}, {key.direction}") }
  }

  // Draw each cell, clipped to the part that isn't scrolled away or under a frozen column.
  for cell in header.frame().cells {
    Console.print("{cell.label}: {cell.visible_width} wide at {cell.visible_x}, {cell.y}")
  }

  // Save the user's choices. They can be restored even after the columns have changed.
  saved = json.encode(header.preferences())
  header.restore(json.decode<Preferences>(saved))
}
```

`stet run src/main.stet` prints:

```text
sort by city, ascending
Name: 120 wide at 0, 0
Place: 200 wide at 120, 0
City: 120 wide at 120, 32
Zip: 80 wide at 240, 32
```

In this folder, `stet run demo/main.stet` plays a longer session, and draws each step as text. This is one of them:

```
Drag Place:
  Store    |Place----------|<Sales-----------------------|Owne
           |City     |Zip  |Q1-----------------|Total ^1 |
           |         |     |Jan      |Feb      |         |
                                                         ^ drop here
```

## Using it
Distances are whole pixels from the header's top left corner. Columns and groups share one set of ids. A `Column` has a width and its limits, a starting region and visibility, and the flags `can_sort`, `can_resize`, `can_hide` and `can_move`. One that can't move is *locked*, and can't be frozen or unfrozen either. A `Group` that `is_inseparable` always stays together. `Options` sets the row height, the sizes that gestures go by, and `min_scroll_width`, the room that frozen columns have to leave.

| Call | What it does |
|-|-|
| `handle(event)` | Takes a `:press`, `:drag`, `:release`, `:cancel` or `:key`. Draw again unless it returns `:ignored`. Save after `:sorted`, `:resized`, `:moved`, `:hid`, `:collapsed` or `:expanded`. `:refused` has the reason. |
| `frame()` | Returns the cells in view, with their sort marks, their focus and whether they're collapsed. During a move, its `drag` has the drop marker, and the side to scroll toward. |
| `scroll_to(x)`, `set_width(w)` | Follow the viewport. Keys can scroll too, and so can a click that collapses a group, so draw the table's body at the frame's `scroll`. Passing that scroll back does no harm. |
| `hit(x, y)`, `is_idle()` | Say what's under the pointer, for a cursor or a menu, and whether it's free of a gesture. Capture it while it isn't. |
| `columns()`, `sort_keys()` | Return the columns in order, and the sort priority list. |
| `move`, `freeze`, `freeze_up_to`, `resize`, `hide`, `show`, `collapse`, `expand`, `set_sort`, `cycle_sort` | Make changes from a menu. The first eight undo any gesture that's under way. They all fail with a `Refusal`, and then change nothing else. |
| `focus_on(id)`, `focused()`, `clear_focus()` | Manage the cell that keys act on. |
| `preferences()`, `restore(saved)` | Save and restore what the user chose. `restore(Preferences {})` resets it all. |
| `set_columns(items)` | Replaces the description, and keeps what the user chose. |

An `Outcome`, a `Hit`, a `Cell`, a `SortKey` and a `ColumnState` can all be printed.

### What the user can do
| To | Pointer | Keys |
|-|-|-|
| Sort one way, then the other, then not at all | Click | Enter or Space |
| Do that and keep the other sorted columns | Shift and click | Shift and Enter or Space |
| Resize | Drag a column's right edge, or its left if it's frozen on the right | Alt and Left or Right |
| Move a column or a whole group | Drag its cell | Shift and Left or Right |
| Freeze or unfreeze | Drag it across a freeze line | Control and Left or Right |
| Hide | | Delete |
| Collapse or expand a group | Click its cell | Enter or Space |
| Move the focus | Press a cell | Arrows, Home and End |
| Undo a gesture that's under way | | Escape |

A menu can also freeze as a spreadsheet does. `freeze_up_to(id, :left)` puts the left freeze line right after a column or a group, and `:right` mirrors that. Any freeze is refused if it would leave too little room to scroll.

A `Group` can collapse if it names one of its columns as its `summary`, and `is_collapsed` makes it start that way. It then draws only a *stand-in*, which is the summary, or if that's hidden, its leftmost column that isn't. Its other visible columns are *folded*. The table's body should leave out each of `columns()` that `is_hidden` or `is_folded`.

### When the columns change
The user's choices survive a new description, whether you call `set_columns` or restore their preferences into a new header. Columns that leave or are new don't move the others, and one that returns rejoins its group, unless the user had parted the two. A lock or a default region may split a group while it lasts.

There are three limits to what survives:
- Descriptions that regroup columns may leave a group with two headers.
- A group whose columns are all replaced at once starts as described.
- A freeze line doesn't pass over columns that are out of the table.

NOTES.md has the exact rules and their exceptions.

### Upgrading
Preferences that an older version saved still load, but they record less:
- If they don't say which groups were collapsed, each starts as it's described.
- If they don't say which columns were with their groups, a column counts as parted unless it's seen in the table with its group, in one piece. So one that's out of the table when they're restored returns to its saved place and region.
- If they don't say which locks and default regions applied, a wrong freeze that they hold may stay.

### Speed
With 10,000 columns in three rows, bench/main.stet measures under 10 µs for a scroll and its frame, and about 0.5 ms for a step of a drag or for collapsing a group. A move or a freeze takes 2 to 5 ms. `set_columns` takes about 7 ms, or 20 to 30 ms if returning or unlocked columns affect every group.

## What's proved
`stet prove` proves these rules for every call that returns. They're about the columns, groups and layout that the header holds inside.

**Columns and groups**
- After any calls, events and restored preferences, `columns()` lists each column of the last accepted description once, with a width within its limits.
- In that list, each inseparable group's columns are next to each other and in one region, hidden ones included. Every move and freeze is checked for that, and refused if it would split one.
- The columns that are laid out for drawing are always just those that are neither hidden nor folded, each at its set width. A group's cell is laid out over only its own columns, and ends only at another cell, a freeze line or the table's edge.

**Sorting and gestures**
- The only events that can change the sort are a click, Enter and Space, and they then return `:sorted`. The only other calls that can are `set_sort`, `cycle_sort`, `restore` and `set_columns`.
- Once a press takes hold of a resize grip, or a frame shows a drag, no run of drags, releases and cancels changes the sort.
- A pointer that's dragged or released beyond `click_tolerance` of its recorded press makes no click.
- No column is in the sort list twice. The kind of sorting that keeps the other sorted columns leaves their order and directions alone.
- If a grip is pressed outside a gesture and dragged, with no other call in between, a `:cancel` puts the scroll back, as far as the table allows.
- An event that returns `:ignored` has changed nothing, and nor has a `scroll_to` that leaves the scroll where it was.

**Collapsing**
- The only events that can collapse or expand a group are a click, Enter and Space, and they then return `:collapsed` or `:expanded`. So a resize or a move by the pointer never does. The only other calls that can are `collapse`, `expand`, `restore` and `set_columns`.
- Outside a gesture, collapsing and expanding change no column's place, width, region or sort, and hide or show none.
- If `collapse` or `expand` is accepted, the group has the state that was asked for.
- Folding takes only visible columns of collapsed groups. When an outermost collapsed group is folded, it keeps exactly one of its visible columns, which is its summary if that's visible.

**Freezing**
- A frame's `left_width` and `right_width` leave at least `min_scroll_width` of the viewport, or else are both 0.
- Outside a gesture, a move or a freeze widens a frozen side only if there's room to scroll afterward, by the header's own sum of the widths. That's checked on every call.
- `freeze_up_to` never changes the order of the visible columns, and if it's refused outside a gesture, it changes nothing.

## What's only tested
Everything else is only tested, by examples and on random tables and sessions. That includes two of the main rules: a hidden column returns beside its neighbor, and the user's choices survive a restore or a change of columns. It also includes these jobs around the proved rules:
- **Input.** The header reads your groups, which of them are inseparable, their summaries, the viewport's width and the `Options` rightly. It accepts a valid description, move or freeze, and refuses a repeated id.
- **Output.** A frame's cells, and `width` and `is_folded` in `columns()`, match what the header holds.
- **Gestures.** A press is recorded where it was made, a click does sort, and Shift and `keeps_others` keep the other sorted columns. A canceled resize gets its width back, and the other ways to undo one work too.
- **Collapsing.** Every collapsed group is found and folded, and the leftmost column stands in for a hidden summary.
- **Freezing.** The frozen widths are added up rightly, and a call that interrupts a gesture leaves room too. An inseparable group scrolls as a whole when its side is short of room. `freeze_up_to` puts the line in the right place, and asking twice is the same as asking once.

`stet test --scripts` runs the tests. These files in tests/ have the random sessions:

| File | What it checks |
|-|-|
| rules.tests | After any step or any preferences, the columns keep to their description. Frames match a picture that's painted a pixel at a time. A restored header goes on behaving the same. |
| reordering.tests | Moves match a plain list, and Shift and an arrow keep every region. |
| gestures.tests | A drop lands where its marker was drawn, and a click sorts only the column under it. |
| undo.tests | However a resize is undone, the header is as if there had been none, apart from the caller's own scrolling. |
| lines.tests | Freezing up to a column or a group matches a plain list, and asking again changes nothing. |
| summaries.tests | Folding matches a plain model, and changes no other choice. A call on a stand-in does what it would on the expanded group. |
| neighbors.tests | A hidden column returns beside its neighbor while others are moved, hidden, shown, added and removed. Columns that are locked, or that NOTES.md lets give up their neighbor, are excused. |
| whole.tests | Groups that the user never splits stay whole as columns hide, show, come and go. Hidden locked columns and their hidden inseparable groups are excused, and never leave the table. A column that's frozen apart is still frozen when it returns. |
| choices.tests | Widths, hidden columns, the sort, the order and the regions survive new descriptions, and a returning column gives way only to keep a group whole. |
| arrivals.tests | A new column starts in the right region. |
| turnover.tests | Columns that leave or are new move no others, apart from an inseparable group that gains or loses its lock. Those that come straight back are as they were. |
| trips.tests | Columns that were absent or locked get their regions back, and what the user moved meanwhile stays moved. |
| locks.tests | A group that the user never split is whole once locks and default regions are lifted. A freeze that's taken back during a lock stays so. |

test/examples.sh builds the demo and the first program in a project of their own, and compares the program's output with what's shown above. test/large.sh runs the benchmark on 60,000 columns, with a time limit.

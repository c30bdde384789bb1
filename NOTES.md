# Notes

A column is *locked* if it's described as unable to move.

## Rules that must always hold
1. A group's header spans exactly its drawn columns, which are those that are neither hidden nor folded.
2. An inseparable group stays together, on one side of a freeze line.
3. Resizing or moving never sorts the table, and never collapses or expands a group.
4. A hidden column comes back beside its old neighbor, or beside that neighbor's group where it would otherwise break into it, also after saving and restoring. A described or saved place wins over that. Among groups that I split, it may give way only in the three cases that are listed under Hiding. It also gives way to keep a hidden group whole.
5. Frozen columns never take the room that I need to scroll.
6. No column is ever lost, doubled, or given a width outside its limits.
7. My widths, order, hidden and frozen columns and sorting survive a change to the table's columns. A place or a region gives way only as far as rule 8 needs, and never in these two cases:
    - When columns only leave or are new, the visible columns that stay keep their order and their regions, except to keep an inseparable group together. Such a group goes back to where I put it when the column that held it elsewhere leaves, whether that one was locked or the group was gathered at it.
    - If columns leave and come straight back, my table's columns are as they were.
8. A group that I never split has one header, however its columns leave, return, hide and show, and also after saving and restoring. I split a group only by a move or a freeze that splits it on the screen. These are the only exceptions:
    - The description itself may split a group, by locks or default regions. The group is whole again once those are gone. But when one goes only because its column leaves, nothing moves, by rule 7, and the group is joined when a lock or a default next changes. That only arises if the group was described in two regions, or the locked column was hidden or in an inseparable group.
    - A description that regroups columns may leave a split.
    - A locked column stays in its described region. It returns there, and to its saved place even if that's now inside another group.
    - A hidden locked column may be left behind, and so split its group when it's shown. So may the rest of its inseparable group if all of that was hidden, which stays with it by rule 2.
    - Where one was left behind, a new column of its group starts in its described region, and may land beside it. So does a column that left before anything was moved.
9. A column that I froze by myself, apart from its innermost group, is still frozen when it returns.
10. An undone resize leaves the header looking as it did before, unless it was scrolled meanwhile. A scroll that leaves the scroll where it was doesn't count.
11. Collapsing and expanding never change my order, widths, sorting, or hidden and frozen columns, also when I save and restore in between.
12. A group that was whole when I collapsed it is whole when I expand it, whatever I moved or froze meanwhile. "Whole" counts folded columns, and not hidden ones.
13. Moving the freeze line never changes the order of my visible columns.
14. Asking for the same line twice gives the same table as asking once.

## Other rules
**Describing**
- A description is refused if an id is repeated, a width is outside its limits, or an inseparable group starts in two regions. Empty groups and tables are allowed.
- It's also refused if a group's summary isn't one of its own columns, at any depth, or if a group with no summary starts collapsed.
- The header's height counts hidden columns too, and a column's cell reaches from its group to the bottom.
- Tables run from left to right.

**Sorting and resizing**
- A click is a release on the pressed cell, by a pointer that never strayed beyond `click_tolerance`. A click on a group with no summary only gives it the focus.
- A click without Shift drops the other sorted columns, and takes its own column on from the direction that it had. So it may leave nothing sorted.
- A hidden column keeps its width and its place in the sort list.
- A grip in a group's row resizes the column at that edge.
- A frozen column stops growing where the room to scroll would run out.
- While one pointer is in a gesture, other pointers and all keys but Escape are ignored. A second press by the same pointer, or a change to the columns by a call, undoes the gesture. So does a menu's call for such a change that's refused. The second press takes hold of what was drawn under it.
- A resize that narrows the table may pull the scroll back. However it's undone, the scroll goes back to what it was at the press, as far as the table then allows. If the caller has scrolled since, it goes to where that scroll ended. A `scroll_to` or a `focus_on` counts only if it changes the scroll.

**Moving and freezing**
- A group that isn't inseparable may be split. It then has one header cell for each run of its columns, and dragging any of them moves the whole group. A split that the user made stays, through hiding and showing.
- A moved column joins the region of the column that it's dropped beside. So a drag can't freeze the first column of a side, though a key or a call can.
- A dragged column of an inseparable group stops at the group's ends, unless it's the only one visible, when the group moves with it. Freezing it freezes the group.
- A dragged group passes other groups in its row whole. Shift and an arrow never cross a freeze line, so they don't move a group that's on both sides of one.
- A locked column also holds back its groups, but others may move past it.
- A column is frozen next to the scrolling ones, and unfrozen next to the side that it came from.
- The frozen columns may be short of room after the window shrinks, a hidden one returns, a folded one is drawn again, a new one joins them, or preferences are restored. The innermost then scroll until there's room, starting with the right side, which keeps whatever room the left can't use. They still count as frozen.

**Freezing up to a column** (the right side mirrors the left)
- The left line takes the columns before it even if they were frozen right. After it, what was frozen left scrolls, and what's frozen right stays so.
- A line at a group goes after its last drawn column, and a line in an inseparable group goes on to its end. A line at a group or a stand-in passes the folded columns in that piece, and fetches no other piece.
- It's refused for an unknown id, for something that isn't drawn, and if it would widen a frozen side without leaving room to scroll, even if some of the columns would fit. It's also refused if it would change the region of a visible locked column, folded or not, or of one that's inseparable from a hidden locked column.
- Asking for the line where it already is is accepted, even on a side that's short of room, and saves nothing.
- A hidden column goes with its neighbor, or is left behind if it's locked. If its whole region is hidden, it goes by its own side of the line.
- A line that cuts a group splits it, and the columns that changed region count as the moved ones. One that passes over all of a group neither parts any of its columns nor takes any back, unless that joins its pieces.

**Hiding**
- A hidden column's old neighbor is the one that shares more of its groups, or else the left one. It goes wherever that neighbor goes, even across a freeze line.
- The last visible column can't be hidden. Showing is never refused for lack of room.
- A hidden column that stood outside its neighbor's group stays outside, at every depth, and returns beside the group on its old side. It still follows the same neighbor if that one later leaves the group.
- One that stood inside another group returns inside it, unless a move has since left it beyond all of that group's columns.
- A group that's moved or frozen takes its hidden columns along, except one that's locked or that the user had moved away from it. So a column of the group that's shown next to them, or that a new description leaves there, replaces any neighbor outside it.
- If a new description puts together a hidden group whose columns have different neighbors outside it, they all take one. It's the one that shares more of their groups, or else the left one.
- A hidden locked column is left where it was, along with any that are inseparable from it. The move is still accepted.
- A column that was cut off from its group by moving something else counts as moved away from it.
- A hidden column doesn't follow a neighbor that a new default or limit takes elsewhere. It takes the column that's now beside it.
- If its neighbor is hidden too, it follows that one's neighbor. If a column returns between the two, that's its new neighbor, unless others of the same group were between them already.
- Where groups are split, a hidden column may have to give up its neighbor for the column beside it. That happens if the group that it stood outside closes around it, if its hidden neighbor has to stay outside a group that it's in, or if it and its neighbor alternate with another such pair.
- While its neighbor is out of the table, it stays with the column beside it. It takes the old one back unless something was moved or frozen meanwhile.
- A column that was the last visible one in its region stays there until a freeze line passes over it, and takes the next to arrive as its neighbor.

**Collapsing**
- A stand-in is drawn under its usual headers, and the group's other visible columns are folded wherever they stand. A collapsed group whose columns are all hidden draws nothing.
- The outermost collapsed group decides. An inner group keeps its own state, which its cell shows if it's over the stand-in, and which can still be changed.
- A collapsed group's cell carries the sort mark of its folded column with the highest priority.
- A folded column keeps its sort, and calls can resize, sort, hide and show it. Moving, freezing or focusing it, or putting something beside it, is refused as not visible. The same goes for an inner group that isn't drawn.
- Moving or freezing a stand-in, or an inner group over it, takes the whole collapsed group, though freezing up to one takes only its piece. The outcome names the cell that was taken hold of.
- What's put beside a stand-in lands beside its whole piece of the collapsed group. What's put beside a group lands beside its first or last piece that's drawn, past that piece's folded columns. So a piece that's all folded is never a place to land.
- Otherwise folded columns count as visible: in the order that a move gives, as neighbors of hidden columns, in holding back their group if they're locked, and in deciding which column is the last visible one. So a move that only shifts folded columns is still a move, and Shift and an arrow leave a group that has a folded column across a freeze line.
- Only drawn columns count against the room to scroll. Expanding is never refused for lack of room.
- A click that collapses a group scrolls its stand-in into view. A click that expands one, and the calls, leave the scroll as it is, as far as the table allows.

**The focus**
- A key acts on the focused cell even if that's out of view. It then scrolls the focus into view, unless it was refused or ignored.
- A restore or a new description keeps the focus on its column or group, if that's still visible. In a split group, it goes to the first piece.
- If the focused cell is folded away, even by showing a summary, a restore or a new description, the collapsed group takes the focus. If it's hidden and its neighbor is folded, the focus stays in its row and goes to that one's stand-in.

**Preferences**
- Only what the user changed is saved, so new defaults apply to the rest. Something that they changed and changed back counts as chosen. Once anything is moved or frozen, the whole order is saved.
- Collapsing or expanding a group wins over its described state until a reset. That outlasts the group leaving the table or losing its summary, and a column joining it. Asking for the state that a group already has isn't a choice, and saves nothing.
- New limits win over preferences. A group that becomes inseparable is gathered at its first column.
- When a limit is lifted, what it overruled applies again, unless the user has taken that back. But a move or a freeze saves the whole order as it's seen, with any gathered group as it is, and sorting saves the whole sort list.
- A new column goes beside its described neighbor, preferring one in its own group. If there's a saved order, it parts no hidden column from its neighbor, unless its own group is between them.
- A new column, hidden or not, keeps the place and the region that it started in, whichever others leave. If it came while a column of the saved order was out of the table, its place is open: it's worked out again when a column returns, unless it depends on one that has left. That lasts until all of those are back, until the next move or freeze, or until hiding or showing depends on it.
- A new column starts in its described region, with one exception. Take its innermost group that has old columns, hidden or not. If they're described in that region too, and the user has put them all in one other, it joins them, and is then saved as being there. It doesn't if they were all frozen or unfrozen apart from the group, if it's locked, or if it's inseparable from a column that is.
- If preferences would hide every column, the first that's described as visible is shown. It's still saved as hidden, until the user shows another.

**Leaving and returning**
- A column that leaves the table keeps its settings until a reset. Its place is forgotten if the user moves or freezes something meanwhile, and its sort if they sort.
- If it wasn't apart from its group when it left, and its saved place or region would now split that group, it gives them up for good. It joins the group's columns that are in the table, hidden or not, in their region, beside its described neighbor. They stay put, and it keeps its width, its sort and whether it's hidden. This holds at every depth.
- It keeps its place and region if it comes straight back, if the user had parted it from the group, if the user has split the group already, if it's locked or inseparable from a column that is, or if they split nothing. It also goes to a region that only the description gives it. A hidden column that was left behind because it's locked doesn't make the group count as split.
- If none of a group is in the table, and those that return would split it, they join the longest run of them in the saved order.
- An inseparable group still gathers at its first column if that has just returned, and then stays there.
- A column whose saved place has come to be in the midst of another group, which the user hasn't split, returns right after that group.
- When a group is split, the piece with the most columns that weren't moved is still the group, and the others are parted from it. All are parted in a tie, or if that piece is one column. They stay parted until the user brings the group together or moves it whole, or they return with no saved place and land in it.
- A column that's frozen by itself, apart from its innermost group, is parted from its outer groups too, even if that freeze made one of them whole.
- A column that returns into a parted piece is parted too.
- A column that's described outside a group no longer returns to it. If it had been parted from the group, it stays parted.

**Locks and default regions**
- Neither parts a column from its group. While they split one, a move only counts as the user's split if it cuts a piece on the screen, or freezes or unfreezes a part of the group by itself and leaves it in pieces.
- A group that the user split stays so while only a lock keeps its pieces together. But it counts as never split while all of its parted columns are out of the table.
- When its lock or its default changes, a column joins a group that the user never split, as a returning one does. A region that the user chose wins over a default, then a visible column's over a hidden one's, and then that of a column whose description didn't change.
- So a locked column also loses its freeze if the user unfreezes all the rest of its group, and that never splits the group on the screen.
- A freeze is taken back by whatever would have changed the column's region but for its lock: freezing or unfreezing it or its group, or pulling a freeze line back past the place that it would have.
- Unfreezing takes a freeze back even if the lock has unfrozen the columns already, unless that would split a group unseen. Asking for the line where it already is doesn't.
- A new or returning column joins those of its group that aren't locked. So if only some of its frozen group is locked, it's frozen at once. If all are, it stays with them for as long as they're locked.
- A column that's locked, or that's new and frozen by default, takes on its group's freeze. It keeps that even if the older ones leave first.

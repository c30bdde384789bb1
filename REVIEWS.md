# Reviews
The five bugs below are fixed, and tests/rolling.tests has their cases. The owner has answered the questions, and NOTES.md has the rules.

## 2027-01-08, at 8fd0762
Three bugs were found, all in keeping the user's choices while columns come and go.

I drove the package from a program of its own. I tried freeze lines among hidden, folded, immovable and absent columns, narrow viewports, two pointers, and a report whose months roll forward. About 380,000 short random sessions checked rules 7, 11, 12 and 14, with some groups split by the user. Another 7 million random steps, with empty groups, ids that change between column and group, extreme numbers and tangled preferences, gave no panic and no breach of rule 17. The project's own tests passed a 12-minute random run. On ten shapes of table with 40,000 columns, no call took a second.

Below, `Sales(Jan Feb)` is a group, and everything else is a default unless it's named. Columns are 100 wide, and the viewport is 2000. Results have a bar at each freeze line.

### Bugs
**1. Columns that the user never froze become frozen.** Describe `Store Sales(Jan Feb Total)`, and roll the months forward.

| Call | Result |
|-|-|
| `freeze("Total", :right)` | `\| Store Jan Feb \| Total` |
| `set_columns` with `Store Sales(Feb Mar Total)` | `\| Store Feb Mar \| Total` |
| `set_columns` with `Store Sales(Mar Apr Total)` | `\| Store \| Mar Apr Total` |

The last should be `| Store Mar Apr | Total`. Mar was in the table and scrolling, and by rule 7 what's frozen survives a change of columns. Apr's group has old columns in two regions, so Apr should start where it's described. The wrong regions are saved as the user's own, and the next month is frozen too. If the user unfreezes the months, it happens again two months later. It also happens after `freeze_up_to("Total", :right)`, across a restore, and if the last call only takes Feb out.

**2. A move is undone when old columns leave.** Describe `Store Sales(Jan Feb) Notes`.

| Call | Result |
|-|-|
| `move("Notes", :before("Sales"))` | `\| Store Notes Jan Feb \|` |
| `set_columns` with `Store Sales(Feb Mar) Notes` | `\| Store Notes Feb Mar \|` |
| `set_columns` with `Store Sales(Mar Apr) Notes` | `\| Store Mar Apr Notes \|` |

The last should be `| Store Notes Mar Apr |`. By rule 7 the order survives, and gives way only to keep a group whole. Here Notes and Mar both stayed in the table and swapped places, with no group at risk. NOTES.md does say that a new column's place "stays open" while another is out, but rule 7 makes no exception for that, and it loses the user's only move.

**3. A move is undone when two columns leave and return together.** Describe `Store Q1(Jan Feb Mar T1) Notes`. Freeze Store left, and take T1 out.

| Call | Result |
|-|-|
| `move("Mar", :after("Notes"))` | `Store \| Jan Feb Notes Mar \|` |
| `set_columns` with every column | `Store \| Jan Feb Notes Mar T1 \|` |
| `set_columns` without Mar and Notes | `Store \| Jan Feb T1 \|` |
| `set_columns` with every column | `Store \| Jan Feb Mar T1 Notes \|` |

The last should be the same as the second, since the user did nothing in between. They split Q1 themselves, so rule 11 doesn't apply, and NOTES.md says that "a split that the user made stays". A restore doesn't bring their order back.

### For the owner to decide
NOTES.md allows each of these, or leaves it open, but a user could be hurt by it. Unless it's given, the table is `Store Q1(Jan Feb T1) Q2(Apr May T2) Notes`, with the summaries T1 and T2.

1. **Should new columns follow one that was frozen apart?** In bug 1's table, freeze Total right, and replace both months at once. The new months are frozen: `| Store | Mar Apr Total`. Yet if a whole group is frozen and all of its columns are replaced, the new ones scroll.
2. **Should moving the line forget an absent column's place?** Move Notes first, take it out, freeze left up to Store, and put it back: it's last. Or take Jan out, freeze left up to Feb, and put it back: `Store Feb | Jan T1 …`. Adding a sort key with Shift likewise forgets an absent column's sort.
3. **Should pulling the line back unfreeze absent columns?** Freeze left up to Q2, take Q2 out, freeze left up to Store, and put Q2 back: `Store Apr May T2 | Jan Feb T1 Notes |`. The same with Feb gives `Store Feb | Jan T1 …`, which splits Q1.
4. **Should a line strand a hidden column that can't move?** In `Store Q1(Jan Feb T1) Q2(Apr May) Notes`, Feb can't move. Hide it, freeze left up to Q2 and then up to Store, and show it: `Store | Jan T1 Apr May Feb Notes |`. Only the line was moved, but Q1 is split, and moving Feb back is refused. A column that can't move also splits its group if it returns after the group was frozen.
5. **Should a slipped click freeze or unfreeze columns?** Freeze left up to Feb. Press Q1's scrolling cell at (350, 5), to collapse it, and release at (355, 5). That's a move, which gathers Q1 there: `Store | Jan Feb T1 …`.
6. **Is the line "where it already is" if it only looks so?** Freeze left up to Jan, and collapse Q1, so that the line is drawn after Store. Freezing left up to Store now unfreezes the folded Jan, unseen. If Jan is described as frozen and unable to move, that call is refused.
7. **Should a hidden column stay outside a group that a line cuts?** Hide Store, move Feb before Jan, freeze left up to Feb, and show Store. It was first, and returns between Q1's pieces: `Feb | Store Jan T1 …`.
8. **Should a freeze stop later descriptions from regrouping columns?** Freeze Store, and then describe Notes as Q1's last column. It stays at the end, so Q1 has two headers, though the user never split it.

## 2027-01-08, a second review, at 9419a4e
Two more bugs were found. In both, a group that the user never split ends up on two sides of a freeze line, after a limit or a default has changed. The code is the same as in the review above, so its three bugs still stand.

I drove the package from a program of its own, and looked at keys, drags, the focus, saved JSON, and descriptions that change limits, defaults and groups. These showed no bug:
- About 145,000 random sessions of keys, clicks and drags in narrow viewports, which checked the focus, the drop marker, rule 14, and a restore after every step.
- About 900,000 visits to another description and straight back, such as an empty, flat, regrouped or locked one. All left the columns as they were. The bugs need something else to happen during the visit.
- About 295,000 sessions that checked rule 8 after hidden columns were regrouped.
- Preferences sent through JSON with odd ids (empty, quotes, NUL, emoji, 100 KB) and with 60,000 columns, and JSON that was cut short.

The notation is as above. A *locked* column is described with `can_move: false`.

### Bugs
**1. A column that arrives while its frozen group is locked stays out of it.** Describe `Store Q1(Jan Feb) Notes`.

| Call | Result |
|-|-|
| `freeze("Q1", :left)` | `Jan Feb \| Store Notes \|` |
| `set_columns` with `Store Q1(Jan Feb Mar) Notes`, all locked | `\| Jan Feb Mar Store Notes \|` |
| `set_columns` with the same, none locked | `Jan Feb \| Mar Store Notes \|` |

The last should be `Jan Feb Mar | Store Notes |`, as it is without the second call. Q1 has two headers, against rule 11. The user never split it, no description does, and no column is hidden or locked any longer. The split outlasts a restore, and the next new month scrolls too. It also happens after `freeze_up_to`, and in these two ways, which give the same last line:
- With no lock at all, if the second call describes Jan, Feb and Mar as frozen left, and the third as scrolling again.
- If Mar was frozen with Q1, leaves, and returns while Jan and Feb are locked. Once they're unlocked, Mar has lost the user's freeze, though it was never locked itself.

**2. A group that the user unfroze gets one column frozen again.** Describe `Q1(Jan Feb Mar) Notes`.

| Call | Result |
|-|-|
| `freeze("Q1", :left)` | `Jan Feb Mar \| Notes \|` |
| `set_columns` with Mar locked | `Jan Feb \| Mar Notes \|` |
| `freeze("Q1", :scrolling)`, which is accepted | `\| Jan Feb Mar Notes \|` |
| `set_columns` with none locked | `Mar \| Jan Feb Notes \|` |

The last should be the same as the third. The user only ever froze and unfroze all of Q1, and last saw it whole and scrolling. Now Mar is frozen alone, ahead of Jan, and Q1 has two headers, against rule 11. NOTES.md does say that what a limit overruled applies again "whatever else the user changed meanwhile", but here they took back that very freeze. If Mar is out of the table in place of being locked, the answer is right.

### For the owner to decide
NOTES.md allows each of these, or leaves it open, except for part of 5. Unless it's given, the table is `Store Q1(Jan Feb T1) Q2(Apr May T2) Notes`.

1. **Should a view without groups make a column forget its group?** In `Store Q1(Jan Feb Mar) Notes`, freeze Q1 left, and describe the same columns with no groups. Describe Q1 again without Mar, unfreeze it, and put Mar back: `Mar | Jan Feb Store Notes |`. Changing Q1's id while Mar is out does the same. NOTES.md says that such a column "no longer returns" to its group, but rule 11 has no such exception.
2. **Should a second Delete hide a whole group?** Click Store at (50, 10), and press Delete twice. The focus goes to Q1, so all of Q1 is hidden. After a click lower in the same cell, at (50, 50), the second Delete hides only Jan.
3. **Should one finger be able to block or undo another?** If a finger's release is lost, other pointers and keys are ignored until Escape, a cancel or a menu's change, and a touch screen may give each touch a new id. Also, `:cancel` names no pointer, so passing on a second finger's cancel undoes the first one's resize.
4. **Should a new label undo a gesture?** Drag a grip, and call `set_columns` with only another column's label changed. The width snaps back, and the release is ignored. A header with a live count in a label would be hard to resize or drag.
5. **What should a key do when the focus is out of view?** In a viewport of 400, focus Store, scroll to 200, and press Delete. Store is hidden unseen. If it can't be hidden, the key is refused and the scroll stays, though NOTES.md says that any key scrolls the focus into view.
6. **Should a drop in the empty middle unfreeze?** Freeze right up to Q2, and left up to Apr, as in the ticket's case 4. Drag May from (1750, 40) to (1690, 40), just across its freeze line. It's frozen left, at x = 500. While nothing scrolls, no drag can unfreeze a column.
7. **Should a new column of a hidden group start hidden?** Hide Q1, and add Mar to it. Q1 is back, over Mar. A collapsed group stays collapsed when a column joins it.
8. **Should a column that the user has never seen keep a freeze?** In `Store Code Notes`, Code is described as hidden. Freeze Store left, and then describe Code as visible and frozen right: `Store Code | Notes |`. It followed its neighbor, and that wins over its new default.
9. **Should a plain click on a second sort key clear the whole sort?** Sort by Store, and click Jan twice with Shift, so that it's descending. A plain click on Jan now leaves nothing sorted, where the user may have wanted Jan alone.
10. **Should columns that left long ago be forgotten?** A report has the last 30 days as groups of ten columns, and the user only freezes Store. The saved JSON starts at 9 KB, and is 63 KB after a year and 580 KB after ten. The calls stay fast.
